import breaker { Breaker, Rates, Settings, SlowCalls, State }
import ./helpers { at, counts, make_call, make_calls, new_breaker, run_into_outage }

const rates = Rates { slice: 10s, slices: 3, min_calls: 4, failure_percent: 50 }
const settings = Settings { failure_limit: none, rates, cool_down: 10s, trials: 1 }

const with_slow_rate = Settings {
  ..settings,
  slow_calls: SlowCalls { duration: 2s, limit: none },
  rates: Rates { ..rates, slow_percent: 50 },
}

// Makes a call for each status, a second apart from 0s.
fn call_each_second(edit circuit: Breaker<Int>, statuses: [Int]) {
  for second, status in statuses { make_calls(edit circuit, [status], second * 1s) }
}

test "it opens on the failure that reaches the percentage" {
  var circuit = new_breaker(settings)
  call_each_second(edit circuit, [200, 200, 200, 500, 500])
  expect circuit.state(at(4s)) == :closed
  make_calls(edit circuit, [500], 5s)
  expect circuit.ask(at(5s)) fails :open(10s)
}

test "a share isn't rounded" {
  (failure_percent, state) = each((66, State.open), (67, State.closed))
  var circuit =
    new_breaker(Settings { ..settings, rates: Rates { ..rates, min_calls: 3, failure_percent } })
  make_calls(edit circuit, [200, 500, 500])
  expect circuit.state(at(0s)) == state
}

test "a good call that completes the minimum doesn't open it" {
  var circuit = new_breaker(settings)
  call_each_second(edit circuit, [500, 500, 500, 200])
  expect circuit.state(at(3s)) == :closed and circuit.recent(at(3s)) == counts(4, 3, 0)
  make_calls(edit circuit, [500], 4s)
  expect circuit.state(at(4s)) == :open
}

test "a slice stops counting at its boundary, whatever has been read" {
  var circuit = new_breaker(settings)
  make_call(edit circuit, 500, 0s, 5s)
  make_calls(edit circuit, [500], 14s)
  make_calls(edit circuit, [200], 15s)
  expect [34s, 35s, 45s].map(elapsed => circuit.recent(at(elapsed)))
    == [counts(3, 2, 0), counts(1, 0, 0), counts(0, 0, 0)]
  if each(true, false) {
    make_calls(edit circuit, [500], 34s)
    expect circuit.state(at(34s)) == :open
  } else {
    make_calls(edit circuit, [500], 35s)
    expect circuit.state(at(35s)) == :closed and circuit.recent(at(35s)) == counts(2, 1, 0)
  }
}

test "time passing doesn't open it, though it leaves only failures" {
  var circuit = new_breaker(settings)
  make_calls(edit circuit, List.filled(5, 200))
  make_calls(edit circuit, List.filled(4, 500), 10s)
  expect circuit.ask(at(30s)) succeeds
  expect circuit.recent(at(30s)) == counts(4, 4, 0)
}

test "only a slow call trips the slow rate" {
  var circuit = new_breaker(with_slow_rate)
  for start in [0s, 2s, 4s] { make_call(edit circuit, 200, start, start + 2s) }
  make_calls(edit circuit, [500], 6s)
  expect circuit.state(at(6s)) == :closed and circuit.recent(at(6s)) == counts(4, 1, 3)
  make_call(edit circuit, 500, 6s, 8s)
  expect circuit.state(at(8s)) == :open and circuit.recent(at(8s)) == counts(5, 2, 4)
  make_call(edit circuit, 200, 18s, 20s)
  expect circuit.ask(at(20s)) fails :open(10s)
}

test "only a failure trips the failure rate, even a slow one" {
  var circuit = new_breaker(with_slow_rate)
  make_calls(edit circuit, [500, 500, 500])
  status = each(200, 500)
  make_call(edit circuit, status, 0s, 2s)
  expect circuit.state(at(2s)) == if status == 500 { :open } else { :closed }
}

test "it closes with no recent calls, and new slices" {
  var circuit = new_breaker(settings)
  held = circuit.ask(at(0s))
  call_each_second(edit circuit, [500, 500, 500, 500])
  expect circuit.state(at(3s)) == :open
  make_calls(edit circuit, [500], 13s)
  for elapsed in [13s, 100s] { expect circuit.recent(at(elapsed)) == counts(4, 4, 0) }

  make_calls(edit circuit, [200], 23s)
  expect circuit.state(at(23s)) == :closed
  expect circuit.record(held, 500, at(24s)) == :late
  expect circuit.recent(at(24s)) == counts(0, 0, 0)
  make_calls(edit circuit, [500], 27s)
  expect circuit.recent(at(56s)) == counts(1, 1, 0) and circuit.recent(at(57s)) == counts(0, 0, 0)
}

test "a count opens it beside a rate" {
  var circuit = new_breaker(Settings { ..settings, window: 3, failure_limit: 3 })
  make_calls(edit circuit, List.filled(100, 200))
  make_calls(edit circuit, [500, 500], 1s)
  expect circuit.state(at(1s)) == :closed
  make_calls(edit circuit, [500], 1s)
  expect circuit.state(at(1s)) == :open and circuit.recent(at(1s)) == counts(103, 3, 0)
}

test "a rate opens it beside a count" {
  var circuit = new_breaker(Settings { ..settings, window: 3, failure_limit: 3 })
  make_calls(edit circuit, [200, 500, 200, 500])
  expect circuit.ask(at(0s)) fails :open(10s)
}

test "the default count stays on when rates are added" {
  var circuit = new_breaker(Settings { rates: Rates {} })
  make_calls(edit circuit, List.filled(100, 200) + List.filled(10, 500))
  expect circuit.state(at(0s)) == :open
}

test "rates with no percentage only watch" {
  var circuit = new_breaker(Settings {
    ..settings,
    window: 50,
    failure_limit: 50,
    rates: Rates { ..rates, failure_percent: none },
  })

  make_calls(edit circuit, List.filled(49, 500))
  expect circuit.state(at(0s)) == :closed and circuit.recent(at(0s)) == counts(49, 49, 0)
}

const last_minute = Settings { ..settings, rates: Rates { slice: 1s, slices: 60, min_calls: 5 } }

test "a rate rides out a short outage in a busy hour" {
  var circuit = new_breaker(last_minute)
  recovered = run_into_outage(edit circuit, good: 60s / 5ms, failures: 2s / 5ms)
  _ = run_into_outage(edit circuit, good: 8s / 5ms, failures: 0, start: recovered)
  expect circuit.recent(at(70s)) == counts(11800, 400, 0)
}

test "the same rate notices a dead provider in a quiet hour" {
  var circuit = new_breaker(last_minute)
  for elapsed in [0s, 10s, 20s, 30s] { make_calls(edit circuit, [500], elapsed) }
  expect circuit.state(at(30s)) == :closed
  make_calls(edit circuit, [500], 40s)
  expect circuit.state(at(40s)) == :open
}
