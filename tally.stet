// Counts the recent calls of one kind, such as those that failed.

// Holds the numbers of the calls that were recent when the last one was added, oldest first. Other
// calls aren't stored, so a wide window costs nothing while all goes well.
pub type Tally { calls: Deque<Int> = Deque() }

pub fn Tally.new() -> Tally { Tally {} }

// Adds a call, and returns how many of the last `window` calls have been added, including this
// one. Calls are numbered in the order that they're counted.
pub fn Tally.add(edit self, call: Size, window: Size) -> Int {
  @calls.push_back(call)
  while @calls.first() is some(oldest) and call - oldest >= window { @calls.pop_front() }
  @calls.size
}
