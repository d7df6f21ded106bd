import breaker { Breaker, Settings, Ticket }
import ./helpers { at, judge, make_calls, new_breaker }

const settings = Settings { failure_limit: 1, cool_down: 10s, trials: 1, trial_timeout: 5s }

// Returns a breaker that opened at 0s, and the ticket for its only trial, from 10s.
fn on_trial() -> (Breaker<Int>, Ticket<Int>) {
  var circuit = new_breaker(settings)
  make_calls(edit circuit, [500])
  trial = circuit.ask(at(10s))
  (circuit, trial)
}

test "a replaced breaker's failures don't count toward opening the new one" {
  var circuit = Breaker<Int>.new(judge)
  tickets = List.filled_by(10, _ => circuit.ask(at(0s)))
  circuit = Breaker<Int>.new(judge)
  for ticket in take tickets { expect circuit.record(ticket, 500, at(5s)) == :foreign }

  make_calls(edit circuit, List.filled(9, 500), 6s)
  expect circuit.state(at(6s)) == :closed
  make_calls(edit circuit, [500], 6s)
  expect circuit.state(at(6s)) == :open
  expect circuit.ask(at(6s)) fails :open(30s)
}

test "another breaker's success doesn't take a trial's place" {
  var (ours, trial) = on_trial()
  (_, stranger) = on_trial()
  expect ours.record(stranger, 200, at(11s)) == :foreign
  expect ours.state(at(11s)) == :half_open
  expect ours.record(trial, 500, at(12s)) == :counted
  expect ours.ask(at(12s)) fails :open(10s)
}

test "another breaker's result doesn't make a trial expire" {
  var (ours, trial) = on_trial()
  (_, stranger) = on_trial()
  expect ours.record(stranger, 500, at(100s)) == :foreign
  expect ours.record(trial, 200, at(14s)) == :counted
  expect ours.state(at(14s)) == :closed
}

test "a ticket from a breaker with another id changes nothing" {
  var ours = Breaker<Int>.new(judge, settings, id: 1)
  var theirs = Breaker<Int>.new(judge, settings, id: 2)
  before = ours
  expect ours.record(theirs.ask(at(0s)), 500, at(0s)) == :foreign
  expect ours == before
}

test "even with the same id, a trial that was never admitted doesn't count" {
  var ours = new_breaker(settings), theirs = new_breaker(settings)
  make_calls(edit ours, [500])
  make_calls(edit theirs, [500])
  _ = ours.ask(at(10s))
  before = ours
  expect ours.record(theirs.ask(at(11s)), each(200, 500), at(12s)) == :foreign
  expect ours == before
}

test "even with the same id, no ticket changes an open breaker" {
  var ours = new_breaker(settings), theirs = new_breaker(settings)

  // This brings both to their third change of state, which opens ours and closes theirs.
  make_calls(edit ours, [500])
  make_calls(edit ours, [500], 10s)
  make_calls(edit theirs, [500])
  make_calls(edit theirs, [200], 10s)
  before = ours
  expect ours.record(theirs.ask(at(11s)), each(200, 500), at(12s)) == :foreign
  expect ours == before
}
