// Counts the calls in the latest slices of time, which is what a breaker's rates go by.

import ./settings { Rates }
import ./window { Call }

// A slow failure is among both the `failures` and the `slow_calls`.
pub data Counts { calls: Size = 0, failures: Size = 0, slow_calls: Size = 0 }

// Slices are numbered from 0. `before` counts the results in all earlier slices, so one subtraction
// counts those in this slice and the later ones.
data Slice { number: Int, before: Counts }

// The results of one closed period.
pub type Slices {
  pub readonly rates: Rates,
  // When the first result was counted, and the last. They mean nothing until there's been one.
  start: MonotonicTime = MonotonicTime.distant_past(),
  pub readonly latest: MonotonicTime = MonotonicTime.distant_past(),
  total: Counts = Counts {},
  // The slices that were recent at `latest`, oldest first. An empty one isn't stored, so a silence
  // costs nothing.
  stored: Deque<Slice> = Deque(),
}

pub fn Slices.new(rates: Rates) -> Slices { Slices { rates } }

// Counts a result, and returns whether it left its kind at or above a percentage.
pub fn Slices.add(edit self, call: Call, time: MonotonicTime) -> Bool {
  if @stored.is_empty() { @start = time }
  @latest = time
  current = @number_at(time)
  while @stored.first() is some(oldest) and not @is_recent(oldest, current) {
    decreases @stored.size

    @stored.pop_front()
  }

  if @stored.last()?.number != current {
    @stored.push_back(Slice { number: current, before: @total })
  }

  @total = @total.with_call(call)
  if not call.has_failed and not call.is_slow { return false }

  recent = @recent(time)
  recent.calls >= @rates.min_calls
    and ((call.has_failed and reaches(recent.failures, recent.calls, @rates.failure_percent))
      or (call.is_slow and reaches(recent.slow_calls, recent.calls, @rates.slow_percent)))
}

// It multiplies both sides, so that nothing is rounded.
fn reaches(part: Size, whole: Size, percentage: Int?) -> Bool {
  percentage is some(percent) and part * 100 >= whole * percent
}

// At the time of the latest result, this takes constant time, since the first slice is recent.
pub fn Slices.recent(self, time: MonotonicTime) -> Counts {
  current = @number_at(time)
  for slice in @stored {
    if @is_recent(slice, current) { return @total.since(slice.before) }
  }

  Counts {}
}

fn Slices.number_at(self, time: MonotonicTime) -> Int { (time - @start) / @rates.slice }

fn Slices.is_recent(self, slice: Slice, current: Int) -> Bool {
  current - slice.number < @rates.slices
}

fn Counts.with_call(self, call: Call) -> Counts {
  Counts {
    calls: @calls + 1,
    failures: @failures + Int(call.has_failed),
    slow_calls: @slow_calls + Int(call.is_slow),
  }
}

fn Counts.since(self, before: Counts) -> Counts {
  Counts {
    calls: @calls - before.calls,
    failures: @failures - before.failures,
    slow_calls: @slow_calls - before.slow_calls,
  }
}
