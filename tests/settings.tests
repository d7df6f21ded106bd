import breaker { InvalidSetting, Settings, SlowCalls }
import ./helpers { new_breaker }

test "the default settings are valid" { _ = new_breaker(Settings {}) }

test "a failure limit has to be one that the window can reach" {
  expect new_breaker(Settings { window: each(0, -1) }) fails :window
  expect new_breaker(Settings { window: 5, failure_limit: each(0, 6) }) fails :failure_limit
}

test "a result has to be recent for some time" {
  expect new_breaker(Settings { max_age: each(0s, -1s) }) fails :max_age
}

test "a slow call has to take some time" {
  slow_calls = SlowCalls { duration: each(0s, -1s), limit: 1 }
  expect new_breaker(Settings { slow_calls }) fails :slow_duration
}

test "a limit on slow calls has to be one that the window can reach" {
  slow_calls = SlowCalls { duration: 1s, limit: each(0, 21) }
  expect new_breaker(Settings { window: 20, slow_calls }) fails :slow_limit
}

test "recovery needs a trial, and a cool-down that isn't negative" {
  expect new_breaker(Settings { trials: each(0, -1) }) fails :trials
  expect new_breaker(Settings { cool_down: -1us }) fails :cool_down
}

test "a trial needs some time to come back" {
  expect new_breaker(Settings { trial_timeout: each(0s, -1s) }) fails :trial_timeout
}

expect "{InvalidSetting.window}" == "the circuit breaker's window must be at least 1"
