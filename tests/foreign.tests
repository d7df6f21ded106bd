import breaker { Breaker, Settings }
import ./helpers { at, judge, make_calls, new_breaker }

const settings = Settings { failure_limit: 1, cool_down: 10s, trials: 1 }

test "a ticket from a breaker with another id changes nothing" {
  var ours = Breaker<Int>.new(judge, settings, id: 1)
  var theirs = Breaker<Int>.new(judge, settings, id: 2)
  before = ours
  expect ours.record(theirs.ask(at(0s)), 500, at(0s)) == :foreign
  expect ours == before
}

test "even with the same id, a trial that was never admitted doesn't count" {
  var ours = new_breaker(settings), theirs = new_breaker(settings)
  make_calls(edit ours, [500])
  make_calls(edit theirs, [500])
  _ = ours.ask(at(10s))
  before = ours
  expect ours.record(theirs.ask(at(11s)), each(200, 500), at(12s)) == :foreign
  expect ours == before
}

test "even with the same id, no ticket changes an open breaker" {
  var ours = new_breaker(settings), theirs = new_breaker(settings)

  // This brings both to their third change of state, which opens ours and closes theirs.
  make_calls(edit ours, [500])
  make_calls(edit ours, [500], 10s)
  make_calls(edit theirs, [500])
  make_calls(edit theirs, [200], 10s)
  before = ours
  expect ours.record(theirs.ask(at(11s)), each(200, 500), at(12s)) == :foreign
  expect ours == before
}
