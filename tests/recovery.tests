import breaker { Settings, snapshot }
import ./helpers { at, make_calls, new_breaker, opened }

const settings = Settings { failure_limit: 2, cool_down: 10s, trials: 2 }

test "nothing is admitted until the cool-down is over" {
  var circuit = opened(settings)
  expect circuit.ask(at(4s)) fails :open(6s)
  expect circuit.ask(at(10s - 1us)) fails :open(1us)
  expect circuit.state(at(10s)) == :half_open
  _ = circuit.ask(at(10s))
}

test "it closes once every trial has passed, and forgets the old failures" {
  var circuit = opened(settings)
  make_calls(edit circuit, [200], 10s)
  expect circuit.state(at(10s)) == :half_open
  make_calls(edit circuit, [200, 500], 11s)
  expect circuit.state(at(11s)) == :closed
}

test "a trial that has passed doesn't make room for another" {
  var circuit = opened(settings)
  first = circuit.ask(at(10s))
  second = circuit.ask(at(11s))
  expect circuit.ask(at(11s)) fails :trials_taken
  circuit.record(second, 200, at(12s))
  expect circuit.ask(at(12s)) fails :trials_taken
  circuit.record(first, 200, at(13s))
  expect circuit.state(at(13s)) == :closed
}

test "a trial that fails starts a whole new cool-down" {
  var circuit = opened(settings)
  make_calls(edit circuit, [200, 500], 12s)
  expect circuit.ask(at(12s)) fails :open(10s)
}

test "a result from before the breaker opened is late, even after it has closed again" {
  var circuit = new_breaker(settings)
  straggler = circuit.ask(at(0s))
  make_calls(edit circuit, [500, 500])
  make_calls(edit circuit, each([200].list(), [200, 200].list(), [200, 200, 500].list()), 10s)
  before = snapshot(circuit)
  expect circuit.record(straggler, each(200, 500), at(11s)) == :late
  expect snapshot(circuit) == before
}

test "a trial from one round doesn't count in the next" {
  var circuit = opened(settings)
  straggler = circuit.ask(at(10s))
  make_calls(edit circuit, [500], 10s)
  make_calls(edit circuit, [200], 20s)
  expect circuit.record(straggler, each(200, 500), at(20s)) == :late
  expect circuit.state(at(20s)) == :half_open
}

test "a time that goes backward doesn't shorten the cool-down" {
  var circuit = new_breaker(settings)
  ticket = circuit.ask(at(0s))
  make_calls(edit circuit, [500], 8s)
  circuit.record(ticket, 500, at(1s))
  expect circuit.ask(at(11s)) fails :open(7s)
}

test "a refused ask moves the time forward, so an earlier one has no longer to wait" {
  var circuit = opened(Settings { failure_limit: 1 })
  expect circuit.ask(at(20s)) fails :open(10s)
  expect circuit.ask(at(5s)) fails :open(10s)
  expect circuit.ask(at(30s)) succeeds
}

test "with no cool-down, trials begin at once" {
  var circuit = opened(Settings { ..settings, cool_down: 0s })
  expect circuit.state(at(0s)) == :half_open
}
