// What a closed breaker remembers of recent calls, and when that's enough to open it.

import ./settings { Settings }
import ./tally { Mark, Tally }

pub data Call { has_failed: Bool, is_slow: Bool }

pub type Window { calls: Size = 0, failures: Tally = Tally.new(), slow_calls: Tally = Tally.new() }

pub fn Window.new() -> Window { Window {} }

// Counts a result, and returns whether it brought the recent calls to a limit.
pub fn Window.add(edit self, call: Call, time: MonotonicTime, settings: Settings) -> Bool {
  @calls += 1
  mark = Mark { number: @calls, time }
  has_too_many_failures =
    call.has_failed and @failures.add(mark, settings) >= settings.failure_limit
  has_too_many_slow_calls = call.is_slow
    and settings.slow_calls is some(slow)
    and @slow_calls.add(mark, settings) >= slow.limit

  has_too_many_failures or has_too_many_slow_calls
}
