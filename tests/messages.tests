// The words in which a call or a setting is refused.

import breaker { InvalidSetting, Refusal }

test "a refusal's message says why the call may not be made" {
  expect "{Refusal.open(1500ms)}" == "the circuit breaker is open for another 1.5s"
  expect "{Refusal.trials_taken}" == "the circuit breaker is waiting for the results of its trials"
}

test "each message names its own setting, and what's allowed" {
  expect InvalidSetting.all.map(setting => (setting.name, "{setting}")) == [
    ("window", "the circuit breaker's window must be at least 1"),
    ("max_age", "the circuit breaker's max_age must be positive"),
    ("failure_limit", "the circuit breaker's failure_limit must be from 1 to window"),
    ("slow_duration", "the circuit breaker's slow_calls.duration must be positive"),
    ("slow_limit", "the circuit breaker's slow_calls.limit must be from 1 to window"),
    ("cool_down", "the circuit breaker's cool_down can't be negative"),
    ("trials", "the circuit breaker's trials must be at least 1"),
    ("trial_timeout", "the circuit breaker's trial_timeout must be positive"),
    (
      "no_limit",
      "the circuit breaker's limits can't all be off: set failure_limit, slow_calls.limit or a percentage in rates",
    ),
    ("slice", "the circuit breaker's rates.slice must be positive"),
    ("slices", "the circuit breaker's rates.slices must be from 1 to 10,000"),
    ("min_calls", "the circuit breaker's rates.min_calls must be at least 1"),
    ("failure_percent", "the circuit breaker's rates.failure_percent must be from 1 to 100"),
    ("slow_percent", "the circuit breaker's rates.slow_percent must be from 1 to 100"),
    ("no_slow_duration", "the circuit breaker's rates.slow_percent needs a slow_calls.duration"),
  ]
}
