import breaker { Settings, snapshot }
import ./helpers { at, make_calls, new_breaker }

test "it opens on the failure that reaches the limit" {
  var circuit = new_breaker(Settings { window: 5, failure_limit: 3 })
  make_calls(edit circuit, [500, 200, 503, 404])
  expect circuit.state(at(0s)) == :closed
  make_calls(edit circuit, [500])
  expect circuit.state(at(0s)) == :open
  expect circuit.ask(at(0s)) fails :open(30s)
}

test "failures that have left the window don't count" {
  var circuit = new_breaker(Settings { window: 3, failure_limit: 2 })
  make_calls(edit circuit, [500, 200, 200, 500, 200, 200, 500, 200])
  expect circuit.state(at(0s)) == :closed
  make_calls(edit circuit, [500])
  expect circuit.state(at(0s)) == :open
}

test "a limit as large as the window means failures in a row" {
  var circuit = new_breaker(Settings { window: 3, failure_limit: 3 })
  make_calls(edit circuit, [500, 500, 200, 500, 500])
  expect circuit.state(at(0s)) == :closed
  make_calls(edit circuit, [500])
  expect circuit.state(at(0s)) == :open
}

test "the window holds results in the order that they come back, and not that of their tickets" {
  var circuit = new_breaker(Settings { window: 2, failure_limit: 2 })
  first = circuit.ask(at(0s))
  second = circuit.ask(at(1s))
  third = circuit.ask(at(2s))
  expect circuit.record(first, 500, at(3s)) == :counted
  if each(true, false) {
    expect circuit.record(third, 500, at(3s)) == :counted
    expect circuit.state(at(3s)) == :open
    expect circuit.record(second, 200, at(3s)) == :late
  } else {
    expect circuit.record(third, 200, at(3s)) == :counted
    expect circuit.record(second, 500, at(3s)) == :counted
    expect circuit.state(at(3s)) == :closed
  }
}

test "old failures count unless there's a maximum age" {
  var circuit = new_breaker(Settings { failure_limit: 2 })
  make_calls(edit circuit, [500])
  make_calls(edit circuit, [500], 100h)
  expect circuit.state(at(100h)) == :open
}

test "the widest window with a maximum age measures time alone" {
  var circuit = new_breaker(Settings { window: Int.max_value(), max_age: 1m, failure_limit: 2 })
  make_calls(edit circuit, [500])
  make_calls(edit circuit, [500], 60s)
  make_calls(edit circuit, List.filled(1000, 200), 61s)
  expect circuit.state(at(61s)) == :closed
  make_calls(edit circuit, [500], 119s)
  expect circuit.state(at(119s)) == :open
}

test "a result that arrives after the breaker has opened is late" {
  var circuit = new_breaker(Settings { failure_limit: 1 })
  straggler = circuit.ask(at(0s))
  make_calls(edit circuit, [500])
  before = snapshot(circuit)
  expect circuit.record(straggler, each(200, 500), at(1s)) == :late
  expect snapshot(circuit) == before
}
