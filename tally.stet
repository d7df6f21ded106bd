// Counts the recent calls of one kind, such as those that failed.

import ./settings { Settings }

// Calls are numbered in the order that their results are counted.
pub data Mark { number: Size, time: MonotonicTime }

// Holds the calls that were recent when the last one was added, oldest first. Other calls aren't
// stored, so a wide window costs nothing while all goes well.
pub type Tally { marks: Deque<Mark> = Deque() }

pub fn Tally.new() -> Tally { Tally {} }

// Adds the newest call, and returns how many of those added are still recent, including this one.
pub fn Tally.add(edit self, newest: Mark, settings: Settings) -> Int {
  @marks.push_back(newest)
  while @marks.first() is some(oldest) and not is_recent(oldest, newest, settings) {
    @marks.pop_front()
  }

  @marks.size
}

fn is_recent(mark: Mark, newest: Mark, settings: Settings) -> Bool {
  if settings.max_age is some(max_age) and newest.time - mark.time >= max_age { return false }
  newest.number - mark.number < settings.window
}
