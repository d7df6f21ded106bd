// Counts the recent calls of one kind, such as those that failed.

import ./settings { Settings }

// Calls are numbered in the order that their results are counted.
pub data Mark { number: Size, time: MonotonicTime }

// Holds the calls that were recent when the last one was added, oldest first. Other calls aren't
// stored, so a wide window costs nothing while all goes well.
pub type Tally {
  marks: Deque<Mark> = Deque(),
  // Every call that was ever added. Only claims read this, and it takes no memory.
  pub readonly history: ProofOnly<List<Mark>> = proof_only([]),
}
  // The marks are the end of the history.
  claim @marks.size <= @history.size
  claim every i in 0..@marks.size { @marks[i] == @history[@history.size - @marks.size + i] }
  claim every i in 0..@history.size {
    every j in 0..i { is_in_order(@history[j], @history[i]) }
  }

// Tests compare tallies to show that nothing changed. `==` can't be derived for a record with a
// `ProofOnly` field, and `history` holds nothing at run time, so this compares just the marks.
Tally is Equal {
  fn equals(self, other: Self) -> Bool { @marks == other.marks }
}

pub fn Tally.new() -> Tally {
  claim result.history.is_empty()

  Tally {}
}

// Adds the newest call, and returns how many of those added are still recent, including this one.
pub fn Tally.add(edit self, newest: Mark, settings: Settings) -> Int {
  proved require @is_valid_at(newest.number, newest.time, settings)

  claim @history == old @history + [newest]
  claim result == @count_recent(newest.number, newest.time, settings)
  claim @stored() == result
  claim @is_valid_at(newest.number, newest.time, settings)

  @marks.push_back(newest)
  @history = proof_only(@history + [newest])
  while @marks.first() is some(oldest) and not is_recent(oldest, newest, settings) {
    invariant every i in 0..@history.size - @marks.size {
      not @history[i].is_recent_at(newest.number, newest.time, settings)
    }

    decreases @marks.size

    @marks.pop_front()
  }

  proof count_of_recent_end(
    @history,
    @history.size - @marks.size,
    newest.number,
    newest.time,
    settings,
  )
  @marks.size
}

fn is_recent(mark: Mark, newest: Mark, settings: Settings) -> Bool {
  if settings.max_age is some(max_age) and newest.time - mark.time >= max_age { return false }
  newest.number - mark.number < settings.window
}

// The claims are written in terms of these definitions, which are never compiled. In each, `calls`
// is how many results have been counted by `time`.

pub spec fn Tally.count_recent(self, calls: Int, time: MonotonicTime, settings: Settings) -> Int {
  @history.count(mark => mark.is_recent_at(calls, time, settings))
}

pub spec fn Tally.stored(self) -> Int { @marks.size }

// A call is recent if it's among the last `window` results, and younger than any maximum age.
spec fn Mark.is_recent_at(self, calls: Int, time: MonotonicTime, settings: Settings) -> Bool {
  @number > calls - settings.window
    and (if settings.max_age is some(max_age) { time - @time < max_age })
}

// No call is from the future, and none that was dropped is still recent.
pub spec fn Tally.is_valid_at(self, calls: Int, time: MonotonicTime, settings: Settings) -> Bool {
  (every mark in @history { mark.number <= calls and mark.time <= time })
    and every i in 0..@history.size - @marks.size {
      not @history[i].is_recent_at(calls, time, settings)
    }
}

spec fn is_in_order(earlier: Mark, later: Mark) -> Bool {
  earlier.number <= later.number and earlier.time <= later.time
}

proof fn count_of_recent_end(
  history: [Mark],
  start: Int,
  calls: Int,
  time: MonotonicTime,
  settings: Settings,
) {
  require 0 <= start <= history.size
  require every i in 0..history.size {
    history[i].is_recent_at(calls, time, settings) == (i >= start)
  }

  claim history.count(mark => mark.is_recent_at(calls, time, settings)) == history.size - start

  if history.size > 0 {
    count_of_recent_end(
      history[..history.size - 1],
      min(start, history.size - 1),
      calls,
      time,
      settings,
    )
  }
}
