import breaker { Breaker, Rates, Settings, SlowCalls, snapshot }
import ./helpers { at, judge, make_calls }

// `new` and `with_id` have to treat settings alike, so a test that calls this runs with each.
fn make_either_way(settings: Settings) -> Breaker<Int> {
  if each(true, false) {
    Breaker<Int>.new(judge, settings)
  } else {
    Breaker<Int>.with_id(7, judge, settings)
  }
}

test "the default settings are valid" { _ = make_either_way(Settings {}) }

test "the defaults are those in the README" {
  documented = Settings {
    window: 20,
    max_age: none,
    failure_limit: 10,
    slow_calls: none,
    rates: none,
    cool_down: 30s,
    trials: 3,
    trial_timeout: 60s,
  }

  expect Settings {} == documented
  expect Rates {}
    == Rates { slice: 1s, slices: 60, min_calls: 20, failure_percent: 50, slow_percent: none }
  expect snapshot(Breaker<Int>.with_id(0, judge))
    == snapshot(Breaker<Int>.with_id(0, judge, documented))
}

test "the smallest settings are accepted, and work" {
  var circuit = make_either_way(Settings {
    window: 1,
    max_age: 1us,
    failure_limit: 1,
    slow_calls: SlowCalls { duration: 1us, limit: 1 },
    cool_down: 0s,
    trials: 1,
    trial_timeout: 1us,
  })

  make_calls(edit circuit, [500])
  expect circuit.state(at(0s)) == :half_open
  make_calls(edit circuit, [200])
  expect circuit.state(at(0s)) == :closed
}

test "a failure limit has to be one that the window can reach" {
  expect make_either_way(Settings { window: each(0, -1) }) fails :window
  expect make_either_way(Settings { window: 5, failure_limit: each(0, 6) }) fails :failure_limit
}

test "a result has to be recent for some time" {
  expect make_either_way(Settings { max_age: each(0s, -1s) }) fails :max_age
}

test "a slow call has to take some time" {
  slow_calls = SlowCalls { duration: each(0s, -1s), limit: 1 }
  expect make_either_way(Settings { slow_calls }) fails :slow_duration
}

test "a limit on slow calls has to be one that the window can reach" {
  slow_calls = SlowCalls { duration: 1s, limit: each(0, 21) }
  expect make_either_way(Settings { window: 20, slow_calls }) fails :slow_limit
}

test "a limit that's off doesn't have to fit the window" {
  slow_calls = SlowCalls { duration: 1s, limit: 1 }
  expect make_either_way(Settings { window: 1, failure_limit: none, slow_calls }) succeeds
}

test "a limit can be given as a narrower integer, such as a u8" {
  limit: u8 = 3
  slow_calls = SlowCalls { duration: 1s, limit }
  expect make_either_way(Settings { failure_limit: limit, slow_calls }) succeeds
}

test "at least one limit has to be on" {
  slow_calls: SlowCalls? = each(none, SlowCalls { duration: 1s, limit: none })
  rates: Rates? = each(none, Rates { failure_percent: none })
  expect make_either_way(Settings { failure_limit: none, slow_calls, rates }) fails :no_limit
}

test "any one limit is enough" {
  rates = Rates { failure_percent: none }
  all_off = Settings {
    failure_limit: none,
    slow_calls: SlowCalls { duration: 1s, limit: none },
    rates,
  }

  expect make_either_way(
    each(
      Settings { ..all_off, failure_limit: 1 },
      Settings { ..all_off, slow_calls: SlowCalls { duration: 1s, limit: 1 } },
      Settings { ..all_off, rates: Rates { ..rates, failure_percent: 1 } },
      Settings { ..all_off, rates: Rates { ..rates, slow_percent: 100 } },
    )
  ) succeeds
}

test "a slice has to take some time" {
  expect make_either_way(Settings { rates: Rates { slice: each(0s, -1s) } }) fails :slice
  expect make_either_way(Settings { rates: Rates { slice: 1us } }) succeeds
}

test "there are from 1 to 10,000 slices" {
  expect make_either_way(Settings { rates: Rates { slices: each(0, 10_001) } }) fails :slices
  expect make_either_way(Settings { rates: Rates { slices: each(1, 10_000) } }) succeeds
}

test "a rate needs at least one call" {
  expect make_either_way(Settings { rates: Rates { min_calls: each(0, -1) } }) fails :min_calls
}

test "a percentage is from 1 to 100" {
  percent = each(0, 101)
  slow_calls = SlowCalls { duration: 1s, limit: none }
  expect make_either_way(Settings {
    rates: Rates { failure_percent: percent },
  }) fails :failure_percent

  expect make_either_way(Settings {
    slow_calls,
    rates: Rates { slow_percent: percent },
  }) fails :slow_percent
}

test "a slow percentage needs a slow duration" {
  expect make_either_way(Settings { rates: Rates { slow_percent: 50 } }) fails :no_slow_duration
}

test "recovery needs a trial, and a cool-down that isn't negative" {
  expect make_either_way(Settings { trials: each(0, -1) }) fails :trials
  expect make_either_way(Settings { cool_down: -1us }) fails :cool_down
}

test "a trial needs some time to come back" {
  expect make_either_way(Settings { trial_timeout: each(0s, -1s) }) fails :trial_timeout
}

test "a window that's too narrow for the default failure limit is refused for that limit" {
  expect make_either_way(Settings { window: 5 }) fails :failure_limit
}

test "a wrong window is named before wrong trials, and those before wrong rates" {
  expect make_either_way(Settings { window: 0, trials: 0 }) fails :window
  expect make_either_way(Settings { trials: 0, rates: Rates { slices: 0 } }) fails :trials
}

test "both ways to make a breaker refuse a setting with the same message" {
  _ = make_either_way(Settings { trials: 0 }) catch problem {
    expect "{problem}" == "the circuit breaker's trials must be at least 1"
    return
  }

  panic("a breaker with no trials was accepted")
}
