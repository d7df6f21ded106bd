// What a closed breaker remembers of recent calls, and when that's enough to open it.

import ./settings { Settings }
import ./tally { Mark, Tally }

pub data Call { has_failed: Bool, is_slow: Bool }

pub type Window { calls: Size = 0, failures: Tally = Tally.new(), slow_calls: Tally = Tally.new() }

pub fn Window.new() -> Window {
  claim result.is_empty()

  Window {}
}

// Counts a result, and returns whether it brought the recent calls to a limit. A kind of call whose
// limit is off isn't stored, since nothing would keep a wide window from filling with them.
// Without `inline`, test/large.stet takes about 1.3 times as long.
pub inline fn Window.add(edit self, call: Call, time: MonotonicTime, settings: Settings) -> Bool {
  proved require settings.problem() is none and @is_valid_at(time, settings)

  claim @has_added(old self, call, time, settings)
  claim result == (old self).reaches_limit_with(call, time, settings)
  claim @is_valid_at(time, settings)
  claim if not result and (old self).stores_less_than_limits(settings) {
    @stores_less_than_limits(settings)
  }

  @calls += 1
  mark = Mark { number: @calls, time }
  has_too_many_failures = call.has_failed
    and settings.failure_limit is some(limit)
    and @failures.add(mark, settings) >= limit
  has_too_many_slow_calls = call.is_slow
    and settings.slow_limit() is some(limit)
    and @slow_calls.add(mark, settings) >= limit

  has_too_many_failures or has_too_many_slow_calls
}

// The claims are written in terms of these definitions, which are never compiled.

pub spec fn Window.is_empty(self) -> Bool {
  @calls == 0 and @failures.history.is_empty() and @slow_calls.history.is_empty()
}

// Whether this is `before` with one more result.
pub spec fn Window.has_added(
  self,
  before: Window,
  call: Call,
  time: MonotonicTime,
  settings: Settings,
) -> Bool {
  mark = Mark { number: @calls, time }
  adds_failure = call.has_failed and settings.failure_limit is not none
  adds_slow_call = call.is_slow and spec_slow_limit(settings) is not none
  @calls == before.calls + 1
    and @failures.history
      == (if adds_failure { before.failures.history + [mark] } else { before.failures.history })
    and @slow_calls.history
      == (if adds_slow_call {
        before.slow_calls.history + [mark]
      } else {
        before.slow_calls.history
      })
}

// Whether one more result would bring the recent failures or slow calls to their limit.
pub spec fn Window.reaches_limit_with(
  self,
  call: Call,
  time: MonotonicTime,
  settings: Settings,
) -> Bool {
  failures = @failures.count_recent(@calls + 1, time, settings) + 1
  slow_calls = @slow_calls.count_recent(@calls + 1, time, settings) + 1
  (call.has_failed and settings.failure_limit is some(limit) and failures >= limit)
    or (call.is_slow and spec_slow_limit(settings) is some(limit) and slow_calls >= limit)
}

// How many of the failures so far will still be recent after `more` results.
pub spec fn Window.failures_after(self, more: Int, time: MonotonicTime, settings: Settings) -> Int {
  @failures.count_recent(@calls + more, time, settings)
}

pub spec fn Window.is_valid_at(self, time: MonotonicTime, settings: Settings) -> Bool {
  @failures.is_valid_at(@calls, time, settings) and @slow_calls.is_valid_at(@calls, time, settings)
}

pub spec fn Window.stores_less_than_limits(self, settings: Settings) -> Bool {
  fits_limit(@failures, settings.failure_limit)
    and fits_limit(@slow_calls, spec_slow_limit(settings))
}

// A tally stores fewer calls than its limit, and nothing if that's off.
spec fn fits_limit(tally: Tally, limit: Int?) -> Bool {
  if limit is some(calls) { tally.stored() < calls } else { tally.stored() == 0 }
}

// The code calls `Settings.slow_limit`. The claims don't, so that they'd catch a slip in it.
spec fn spec_slow_limit(settings: Settings) -> Int? {
  if settings.slow_calls is some(slow) { slow.limit } else { none }
}
