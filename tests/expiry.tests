import breaker { Settings, snapshot }
import ./helpers { at, make_calls, new_breaker, opened }

const settings = Settings { failure_limit: 1, cool_down: 10s, trials: 2, trial_timeout: 5s }

test "an abandoned trial reopens the breaker at the moment that it expires" {
  var circuit = opened(settings)
  _ = circuit.ask(at(10s))
  expect circuit.state(at(15s - 1us)) == :half_open
  expect circuit.state(at(15s)) == :open
  expect circuit.ask(at(18s)) fails :open(7s)
}

test "a quiet spell can cover both the expiry and the cool-down" {
  var circuit = opened(settings)
  _ = circuit.ask(at(10s))
  expect circuit.state(at(25s)) == :half_open
  make_calls(edit circuit, [200, 200], 25s)
  expect circuit.state(at(25s)) == :closed
}

test "with no cool-down, the ask that finds an expiry begins the next round" {
  var circuit = opened(Settings { ..settings, cool_down: 0s, trials: 1 })
  first = circuit.ask(at(0s))
  expect circuit.ask(at(4s)) fails :trials_taken
  second = circuit.ask(at(5s))
  expect circuit.record(first, 200, at(5s)) == :late
  expect circuit.state(at(5s)) == :half_open
  expect circuit.record(second, 200, at(6s)) == :counted
  expect circuit.state(at(6s)) == :closed
}

test "once a trial has expired, its whole round is late, though nobody has asked since" {
  var circuit = opened(settings)
  first = circuit.ask(at(10s))
  second = circuit.ask(at(14s))

  // The expiry is all that happens to it. Neither the outcomes nor their times leave a trace.
  var expired = copy circuit
  expect expired.ask(at(15s)) fails :open(10s)
  expect circuit.record(second, each(200, 500), at(each(15s, 100h))) == :late
  expect snapshot(circuit) == snapshot(expired)
  expect circuit.record(first, 200, at(15s)) == :late
  expect snapshot(circuit) == snapshot(expired)
}

test "once a result has found a trial expired, one with an earlier time can't undo that" {
  var circuit = opened(Settings { ..settings, trials: 3 })
  first = circuit.ask(at(10s))
  second = circuit.ask(at(14s))
  expect circuit.state(at(15s)) == :open
  expect circuit.record(second, 200, at(15s)) == :late
  expect circuit.record(first, 200, at(14s)) == :late
  expect circuit.ask(at(each(14s, 15s))) fails :open(10s)
  expect circuit.ask(at(25s - 1us)) fails :open(1us)
  _ = circuit.ask(at(25s))
}

test "neither a look at the state nor an older period's result makes a trial expire" {
  var circuit = new_breaker(Settings { ..settings, trials: 1 })
  straggler = circuit.ask(at(0s))
  make_calls(edit circuit, [500])
  trial = circuit.ask(at(10s))
  before = snapshot(circuit)
  expect circuit.state(at(15s)) == :open
  expect circuit.record(straggler, each(200, 500), at(15s)) == :late
  expect snapshot(circuit) == before
  expect circuit.record(trial, 200, at(14s)) == :counted
  expect circuit.state(at(15s)) == :closed
}

test "each trial has its own time to come back" {
  var circuit = opened(settings)
  first = circuit.ask(at(10s))
  second = circuit.ask(at(14s))
  expect circuit.record(first, 200, at(15s - 1us)) == :counted
  expect circuit.record(second, 200, at(18s)) == :counted
  expect circuit.state(at(18s)) == :closed
}

test "a round waits for as long as it takes its next trial to be asked for" {
  var circuit = opened(settings)
  make_calls(edit circuit, [200], 10s)
  make_calls(edit circuit, [200], 100h)
  expect circuit.state(at(100h)) == :closed
}

test "a ticket from a closed breaker doesn't expire" {
  var circuit = new_breaker(Settings {})
  ticket = circuit.ask(at(0s))
  expect circuit.record(ticket, 200, at(100h)) == :counted
}
