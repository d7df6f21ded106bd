import breaker { Breaker, Counts, Rates, Settings, SlowCalls, snapshot }
import ./helpers { at, counts, make_call, make_calls, new_breaker }

// These rates only watch, and it takes three failures in a row to open the breaker.
const settings = Settings {
  window: 3,
  failure_limit: 3,
  rates: Rates { slice: 10s, slices: 3, failure_percent: none },
  cool_down: 10s,
  trials: 1,
}

test "without rates, the reading is none in every state" {
  var circuit = new_breaker(Settings {})
  expect circuit.recent(at(0s)) is none
  make_calls(edit circuit, List.filled(10, 500))
  expect circuit.recent(at(each(0s, 30s))) is none
}

test "the slices start at the first result, and a boundary is in the later one" {
  var circuit = new_breaker(settings)
  expect circuit.recent(at(0s)) == counts(0, 0, 0)
  make_call(edit circuit, 500, 0s, 5s)
  make_calls(edit circuit, [500], 15s - 1us)
  make_calls(edit circuit, [200], 15s)
  expect circuit.recent(at(35s - 1us)) == counts(3, 2, 0)
  expect circuit.recent(at(35s)) == counts(1, 0, 0)
  expect circuit.recent(at(45s - 1us)) == counts(1, 0, 0)
  expect circuit.recent(at(45s)) == counts(0, 0, 0)
}

test "the slices go on through a silence, and don't start again" {
  var circuit = new_breaker(settings)
  make_calls(edit circuit, [200], 1s)
  make_calls(edit circuit, [500], 1000s)
  expect circuit.recent(at(1021s - 1us)) == counts(1, 1, 0)
  expect circuit.recent(at(1021s)) == counts(0, 0, 0)
}

test "an old time is moved forward, for a result and for a reading" {
  var circuit = new_breaker(settings)
  make_calls(edit circuit, [200])
  ticket = circuit.ask(at(30s))
  expect circuit.recent(at(0s)) == counts(0, 0, 0)
  circuit.record(ticket, 500, at(1s))
  expect circuit.recent(at(each(0s, 59s))) == counts(1, 1, 0)
}

test "the counts' window and maximum age play no part" {
  var circuit = new_breaker(Settings { ..settings, max_age: 1s })
  make_calls(edit circuit, [500, 200, 200, 200, 500])
  expect circuit.recent(at(29s)) == counts(5, 2, 0)
}

test "a slow failure is read as both, even with the slow count off" {
  var circuit =
    new_breaker(Settings { ..settings, slow_calls: SlowCalls { duration: 2s, limit: none } })
  make_call(edit circuit, 500, 0s, 2s)
  make_call(edit circuit, 200, 2s, 4s)
  expect circuit.recent(at(4s)) == counts(2, 1, 2)
}

test "a reading changes nothing, however far ahead it is" {
  var circuit = new_breaker(settings)
  make_calls(edit circuit, [500])
  before = snapshot(circuit)
  expect circuit.recent(at(100h)) == counts(0, 0, 0)
  expect snapshot(circuit) == before and circuit.recent(at(0s)) == counts(1, 1, 0)
}

test "a foreign result isn't read, and doesn't start the slices" {
  var circuit = new_breaker(settings), other = new_breaker(settings)
  expect circuit.record(other.ask(at(0s)), 500, at(0s)) == :foreign
  make_calls(edit circuit, [200], 5s)
  expect circuit.recent(at(34s)) == counts(1, 0, 0)
}

test "the numbers stay as they were at the opening, whatever becomes of the trials" {
  var circuit = new_breaker(Settings { ..settings, trials: 2, trial_timeout: 5s })
  make_calls(edit circuit, [200])
  make_calls(edit circuit, [200], 10s)
  make_calls(edit circuit, [500, 500, 500], 30s)
  expect circuit.recent(at(each(0s, 100h))) == counts(4, 3, 0)

  make_calls(edit circuit, [200], 40s)
  abandoned = circuit.ask(at(40s))
  expect circuit.recent(at(45s)) == counts(4, 3, 0)
  expect circuit.record(abandoned, 500, at(45s)) == :late
  make_calls(edit circuit, [200], 100s)
  expect circuit.recent(at(100s)) == counts(4, 3, 0)

  make_calls(edit circuit, [200], 100s)
  expect circuit.recent(at(100s)) == counts(0, 0, 0)
}
