// Counts the calls in the latest slices of time, which is what a breaker's rates go by.

import ./settings { Rates }
import ./window { Call }

// A slow failure is among both the `failures` and the `slow_calls`.
pub data Counts { calls: Size = 0, failures: Size = 0, slow_calls: Size = 0 }

// Slices are numbered from 0. `before` counts the results in all earlier slices, so one subtraction
// counts those in this slice and the later ones.
data Slice { number: Int, before: Counts }

// The results of one closed period.
pub type Slices {
  pub readonly rates: Rates,
  // When the first result was counted, and the last. They mean nothing until there's been one.
  start: MonotonicTime = MonotonicTime.distant_past(),
  pub readonly latest: MonotonicTime = MonotonicTime.distant_past(),
  total: Counts = Counts {},
  // The slices that were recent at `latest`, oldest first. An empty one isn't stored, so a silence
  // costs nothing.
  stored: Deque<Slice> = Deque(),
  // Every result that was ever added. Only claims read this, and it takes no memory.
  history: ProofOnly<List<Entry>> = proof_only([]),
}
  claim @rates.is_usable() and @start <= @latest
  // Its memory doesn't grow with the traffic.
  claim @stored.size <= @rates.slices
  claim @stored.is_empty() == @history.is_empty()
  claim if @stored.last() is some(newest) {
    newest.number == @slice_of(@latest)
      and newest.number - @stored[0].number < @rates.slices
      and every entry in @history { entry.slice <= newest.number }
  }
  claim every i in 0..@stored.size {
    every j in 0..i { @stored[i].number - @stored[j].number >= i - j }
  }
  claim every i in 0..@stored.size {
    @total.spec_since(@stored[i].before) == counts_from(@history, @stored[i].number)
  }
  // A result is in a stored slice, unless it's too old.
  claim every i in 1..@stored.size {
    every entry in @history { not @stored[i - 1].number < entry.slice < @stored[i].number }
  }
  claim every entry in @history {
    entry.slice >= @stored[0].number or entry.slice <= @slice_of(@latest) - @rates.slices
  }

// A result, and the number of the slice that it was counted in.
data Entry { slice: Int, call: Call }

// Tests compare slices to show that nothing changed. `==` can't be derived for a record with a
// `ProofOnly` field, and `history` holds nothing at run time, so this compares all the others.
Slices is Equal {
  fn equals(self, other: Self) -> Bool {
    @rates == other.rates
      and @start == other.start
      and @latest == other.latest
      and @total == other.total
      and @stored == other.stored
  }
}

pub fn Slices.new(rates: Rates) -> Slices {
  proved require rates.is_usable()

  claim result.rates == rates and result.is_new()

  Slices { rates }
}

// Counts a result, and returns whether it left its kind at or above a percentage.
pub fn Slices.add(edit self, call: Call, time: MonotonicTime) -> Bool {
  proved require time >= @latest

  claim @has_added(old self, call, time)
  claim @counts_at(time) == (old self).counts_at(time).with_call(call)
  claim result == @counts_at(time).trips(call, @rates)

  if @stored.is_empty() { @start = time }
  @latest = time
  current = slice_number(time - @start, @rates)
  while @stored.first() is some(oldest) and not oldest.is_recent(current, @rates) {
    invariant @stored.size <= (old @stored).size and every i in 0..@stored.size {
      @stored[i] == (old @stored)[(old @stored).size - @stored.size + i]
    }

    invariant every i in 0..(old @stored).size - @stored.size {
      (old @stored)[i].number <= current - @rates.slices
    }

    decreases @stored.size

    @stored.pop_front()
  }

  if @stored.last()?.number != current {
    @stored.push_back(Slice { number: current, before: @total })
  }

  @total.add(call)
  @history = proof_only(@history + [Entry { slice: current, call }])
  if not call.has_failed and not call.is_slow { return false }

  recent = @recent(time)
  recent.calls >= @rates.min_calls
    and ((call.has_failed and reaches(recent.failures, recent.calls, @rates.failure_percent))
      or (call.is_slow and reaches(recent.slow_calls, recent.calls, @rates.slow_percent)))
}

// It multiplies both sides, so that nothing is rounded.
fn reaches(part: Size, whole: Size, percentage: Int?) -> Bool {
  proved require if percentage is some(percent) { 1 <= percent <= 100 }

  percentage is some(percent) and part * 100 >= whole * percent
}

// At the time of the latest result, this takes constant time, since the first slice is recent.
pub fn Slices.recent(self, time: MonotonicTime) -> Counts {
  proved require time >= @latest

  claim result.as_spec() == @counts_at(time)

  // No result is held against a service for longer than all of the slices together.
  claim if (time - @latest).micros() >= @rates.slices * @rates.slice.micros() {
    result == Counts {}
  }

  current = slice_number(time - @start, @rates)
  for slice in @stored {
    if slice.is_recent(current, @rates) { return @total.since(slice.before) }
  }

  Counts {}
}

fn slice_number(elapsed: Duration, rates: Rates) -> Int {
  proved require elapsed >= 0s and rates.slice > 0s

  // The slices are equal and have no gaps, and a time on a boundary is in the later one.
  claim result * rates.slice.micros() <= elapsed.micros() < (result + 1) * rates.slice.micros()

  elapsed / rates.slice
}

fn Slice.is_recent(self, current: Int, rates: Rates) -> Bool {
  proved require current >= 0 and rates.slices >= 1

  @number > current - rates.slices
}

fn Counts.add(edit self, call: Call) {
  @calls += 1
  if call.has_failed { @failures += 1 }
  if call.is_slow { @slow_calls += 1 }
}

fn Counts.since(self, before: Counts) -> Counts {
  proved require before.calls <= @calls
    and before.failures <= @failures
    and before.slow_calls <= @slow_calls

  Counts {
    calls: @calls - before.calls,
    failures: @failures - before.failures,
    slow_calls: @slow_calls - before.slow_calls,
  }
}

// The claims are written in terms of these definitions, which are never compiled.

// `Counts` for claims alone. Its numbers have no upper bound, so a claim can always add to them.
pub spec data SpecCounts { calls: Int, failures: Int, slow_calls: Int }

internal spec fn Counts.as_spec(self) -> SpecCounts { @spec_since(Counts {}) }

spec fn Counts.spec_since(self, before: Counts) -> SpecCounts {
  SpecCounts {
    calls: @calls - before.calls,
    failures: @failures - before.failures,
    slow_calls: @slow_calls - before.slow_calls,
  }
}

pub spec fn SpecCounts.with_call(self, call: Call) -> SpecCounts {
  SpecCounts {
    calls: @calls + 1,
    failures: @failures + Int(call.has_failed),
    slow_calls: @slow_calls + Int(call.is_slow),
  }
}

// Whether a call that's among these numbers opens the breaker by a rate.
pub spec fn SpecCounts.trips(self, call: Call, rates: Rates) -> Bool {
  @calls >= rates.min_calls
    and ((call.has_failed
        and rates.failure_percent is some(percent)
        and 100 * @failures >= percent * @calls)
      or (call.is_slow
        and rates.slow_percent is some(percent)
        and 100 * @slow_calls >= percent * @calls))
}

// The results in the latest slices, including the one that this time is in.
pub spec fn Slices.counts_at(self, time: MonotonicTime) -> SpecCounts {
  counts_from(@history, @slice_of(time) - @rates.slices + 1)
}

spec fn counts_from(history: [Entry], first: Int) -> SpecCounts {
  SpecCounts {
    calls: history.count(entry => entry.slice >= first),
    failures: history.count(entry => entry.slice >= first and entry.call.has_failed),
    slow_calls: history.count(entry => entry.slice >= first and entry.call.is_slow),
  }
}

spec fn Slices.slice_of(self, time: MonotonicTime) -> Int {
  (time - @start).micros() / @rates.slice.micros()
}

pub spec fn Slices.added(self) -> Int { @history.size }

// Whether it has no results, and can take its first at any time. `add` and `recent` need a time
// that isn't before `latest`, so that has to be the earliest there is.
pub spec fn Slices.is_new(self) -> Bool {
  @history.is_empty() and @latest == MonotonicTime.distant_past()
}

// Whether this is `before` with one more result.
pub spec fn Slices.has_added(self, before: Slices, call: Call, time: MonotonicTime) -> Bool {
  @rates == before.rates
    and @start == (if before.history.is_empty() { time } else { before.start })
    and @latest == time
    and @history == before.history + [Entry { slice: @slice_of(time), call }]
}
