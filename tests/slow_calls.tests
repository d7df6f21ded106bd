import breaker { Settings, SlowCalls, State }
import ./helpers { at, make_call, make_calls, new_breaker, opened }

const settings = Settings {
  window: 3,
  failure_limit: 2,
  slow_calls: SlowCalls { duration: 2s, limit: 2 },
  cool_down: 10s,
}

test "slow calls open the breaker, even if they succeed" {
  var circuit = new_breaker(settings)
  make_call(edit circuit, 200, 0s, 2s)
  make_call(edit circuit, 200, 2s, 4s - 1us)
  expect circuit.state(at(4s)) == :closed
  make_call(edit circuit, 200, 4s, 6s)
  expect circuit.ask(at(6s)) fails :open(10s)
}

test "slow calls leave the window too" {
  var circuit = new_breaker(settings)
  make_call(edit circuit, 200, 0s, 2s)
  make_calls(edit circuit, [200, 200], 2s)
  make_call(edit circuit, 200, 2s, 4s)
  expect circuit.state(at(4s)) == :closed
}

test "a slow call stops counting once its result reaches the maximum age" {
  var circuit =
    new_breaker(Settings { max_age: 10s, slow_calls: SlowCalls { duration: 2s, limit: 2 } })
  make_call(edit circuit, 200, 0s, 2s)
  (start, end, state) = each((9s, 11s, State.open), (10s, 12s, State.closed))
  make_call(edit circuit, 200, start, end)
  expect circuit.state(at(end)) == state
}

test "failures and slow calls aren't added together" {
  var circuit = new_breaker(settings)
  make_calls(edit circuit, [500])
  make_call(edit circuit, 200, 0s, 2s)
  expect circuit.state(at(2s)) == :closed
}

test "a slow failure counts toward both limits" {
  var circuit = new_breaker(settings)
  make_call(edit circuit, 500, 0s, 2s)
  (status, end) = each((500, 2s), (200, 4s))
  make_call(edit circuit, status, 2s, end)
  expect circuit.state(at(4s)) == :open
}

test "a slow trial reopens the breaker" {
  var circuit = opened(settings)
  make_call(edit circuit, 200, 10s, 12s)
  expect circuit.ask(at(12s)) fails :open(10s)
}

test "a quick call isn't made slow by a wait to hand its ticket back" {
  var circuit = new_breaker(settings)
  ticket = circuit.ask(at(0s))
  make_call(edit circuit, 200, 0s, 9s)
  circuit.record(ticket, 200, at(1s))
  expect circuit.state(at(9s)) == :closed
}

// The breaker can't tell this from a log that's replayed call by call.
test "a call is timed from the breaker's latest time, if its ask is dated before that" {
  var circuit = new_breaker(settings)
  make_call(edit circuit, 200, 0s, 9s)
  end = each(11s - 1us, 11s)
  make_call(edit circuit, 200, 1s, end)
  expect circuit.state(at(end)) == if end == 11s { :open } else { :closed }
}

test "no call is slow unless the settings say so" {
  var circuit = new_breaker(Settings { ..settings, slow_calls: none })
  make_call(edit circuit, 200, 0s, 100h)
  make_call(edit circuit, 200, 100h, 200h)
  expect circuit.state(at(200h)) == :closed
}

test "with the failure count off, only slow calls open it, but a failed trial still reopens it" {
  var circuit = new_breaker(Settings { ..settings, failure_limit: none })
  make_calls(edit circuit, List.filled(50, 500))
  make_call(edit circuit, 200, 0s, 2s)
  make_call(edit circuit, 200, 2s, 4s)
  expect circuit.ask(at(4s)) fails :open(10s)
  make_calls(edit circuit, [500], 14s)
  expect circuit.ask(at(14s)) fails :open(10s)
}

test "with the slow count off, slow calls don't open it, but a slow trial still reopens it" {
  var circuit =
    new_breaker(Settings { ..settings, slow_calls: SlowCalls { duration: 2s, limit: none } })
  for number in 0..50 { make_call(edit circuit, 200, number * 2s, (number + 1) * 2s) }
  make_calls(edit circuit, [500, 500], 100s)
  make_call(edit circuit, 200, 110s, 112s)
  expect circuit.ask(at(112s)) fails :open(10s)
}
