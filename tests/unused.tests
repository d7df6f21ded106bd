import breaker { Breaker, Rates, Settings, SlowCalls, Verdict, snapshot }
import ./helpers { at, counts, make_calls, new_breaker, opened }

const settings = Settings {
  window: 2,
  failure_limit: 2,
  cool_down: 10s,
  trials: 2,
  trial_timeout: 5s,
}

const with_slow_calls = Settings { ..settings, slow_calls: SlowCalls { duration: 2s, limit: 1 } }
const with_one_trial = Settings { ..settings, trials: 1 }

test "an unused ticket isn't slow, and takes no room in the window" {
  var circuit = new_breaker(with_slow_calls)
  make_calls(edit circuit, [500])
  expect circuit.return_unused(circuit.ask(at(1s)), at(4s)) == :accepted
  expect circuit.state(at(4s)) == :closed
  make_calls(edit circuit, [500], 5s)
  expect circuit.state(at(5s)) == :open
}

test "an unused ticket isn't read, and doesn't start the slices" {
  var circuit =
    new_breaker(Settings { ..settings, rates: Rates { slice: 10s, slices: 1, min_calls: 4 } })
  circuit.return_unused(circuit.ask(at(0s)), at(1s))
  expect circuit.recent(at(1s)) == counts(0, 0, 0)
  make_calls(edit circuit, [500], 5s)
  expect circuit.recent(at(14s)) == counts(1, 1, 0) and circuit.recent(at(15s)) == counts(0, 0, 0)
}

test "an unused trial frees one place at once, and closing still takes every trial" {
  var circuit = opened(settings)
  first = circuit.ask(at(10s))
  second = circuit.ask(at(10s))
  expect circuit.ask(at(10s)) fails :trials_taken
  expect circuit.return_unused(first, at(11s)) == :accepted
  third = circuit.ask(at(11s))
  expect circuit.ask(at(11s)) fails :trials_taken
  circuit.record(second, 200, at(12s))
  expect circuit.state(at(12s)) == :half_open
  circuit.record(third, 200, at(13s))
  expect circuit.state(at(13s)) == :closed
}

test "with no trial out, the round waits, and keeps those that have passed" {
  var circuit = opened(settings)
  first = circuit.ask(at(10s))
  second = circuit.ask(at(10s))
  circuit.record(first, 200, at(11s))
  circuit.return_unused(second, at(12s))
  expect circuit.state(at(100s)) == :half_open
  third = circuit.ask(at(100s))
  expect circuit.ask(at(100s)) fails :trials_taken
  circuit.record(third, 200, at(101s))
  expect circuit.state(at(101s)) == :closed
}

test "the next trial in a freed place has a full timeout of its own" {
  var circuit = opened(with_one_trial)
  circuit.return_unused(circuit.ask(at(10s)), at(14s))
  _ = circuit.ask(at(14s))
  expect circuit.state(at(18s)) == :half_open
  expect circuit.ask(at(19s)) fails :open(10s)
}

test "an unused trial is neither slow nor good" {
  var circuit = opened(with_slow_calls)
  first = circuit.ask(at(10s))
  second = circuit.ask(at(10s))
  circuit.record(second, 200, at(11s))
  circuit.return_unused(first, at(13s))
  expect circuit.state(at(13s)) == :half_open
  make_calls(edit circuit, [500], 13s)
  expect circuit.ask(at(13s)) fails :open(10s)
}

test "a place can be passed on any number of times" {
  var circuit = opened(with_one_trial)
  for _ in 0..1000 {
    expect circuit.return_unused(circuit.ask(at(10s)), at(10s)) == :accepted
  }

  expect circuit.state(at(10s)) == :half_open
  make_calls(edit circuit, [200], 10s)
  expect circuit.state(at(10s)) == :closed
}

test "the trial that's still out keeps its own expiry" {
  var circuit = opened(settings)
  first = circuit.ask(at(10s))
  second = circuit.ask(at(12s))
  (unused, expiry) = if each(true, false) { (first, 17s) } else { (second, 15s) }
  circuit.return_unused(unused, at(14s))
  expect circuit.state(at(expiry - 1us)) == :half_open
  expect circuit.ask(at(expiry)) fails :open(10s)
}

test "an unused ticket moves the time forward, and never back" {
  var circuit = new_breaker(settings)
  first = circuit.ask(at(0s))
  second = circuit.ask(at(0s))
  circuit.return_unused(first, at(8s))
  circuit.return_unused(second, at(1s))
  make_calls(edit circuit, [500, 500], 2s)
  expect circuit.ask(at(12s)) fails :open(6s)
}

test "an unused ticket that's late doesn't move the time" {
  var circuit = new_breaker(Settings { failure_limit: 1, trials: 1 })
  kept = circuit.ask(at(0s))
  make_calls(edit circuit, [500])
  make_calls(edit circuit, [200], 30s)
  expect circuit.state(at(30s)) == :closed
  expect circuit.return_unused(kept, at(1000s)) == :late
  make_calls(edit circuit, [500], 31s)
  expect circuit.ask(at(41s)) fails :open(20s)
}

test "once a trial has expired, handing a ticket back only makes that final" {
  var circuit = opened(settings)
  first = circuit.ask(at(10s))
  second = circuit.ask(at(14s))
  (finder, other) = if each(true, false) { (first, second) } else { (second, first) }

  var expired = copy circuit
  expect expired.ask(at(15s)) fails :open(10s)
  expect circuit.return_unused(finder, at(each(15s, 100h))) == :late
  expect snapshot(circuit) == snapshot(expired)
  expect circuit.return_unused(other, at(14s)) == :late
  expect snapshot(circuit) == snapshot(expired)
}

test "an unused ticket from one round frees no place in the next" {
  // With no cool-down, every ticket here has the same time.
  var circuit = opened(Settings { ..settings, cool_down: 0s })
  straggler = circuit.ask(at(0s))
  make_calls(edit circuit, [500])
  for _ in 0..2 { _ = circuit.ask(at(0s)) }
  before = snapshot(circuit)
  expect circuit.return_unused(straggler, at(each(0s, 100h))) == :late
  expect snapshot(circuit) == before
}

test "another breaker's unused ticket frees no place" {
  var ours = opened(with_one_trial), theirs = opened(with_one_trial)
  _ = ours.ask(at(10s))
  before = snapshot(ours)
  expect ours.return_unused(theirs.ask(at(10s)), at(each(11s, 100h))) == :foreign
  expect snapshot(ours) == before
}

test "by default, a dropped trial costs 90 seconds of refusals, and an unused one none" {
  var circuit = opened(Settings {})
  ticket = circuit.ask(at(30s))
  make_calls(edit circuit, [200, 200], 30s)
  if each(true, false) {
    circuit.return_unused(ticket, at(30s))
    make_calls(edit circuit, [200], 30s)
    expect circuit.state(at(30s)) == :closed
  } else {
    expect circuit.ask(at(30s)) fails :trials_taken
    expect circuit.ask(at(120s - 1us)) fails :open(1us)
  }
}

fn never_asked(_status: Int) -> Verdict { panic("the judge was asked") }

test "the judge isn't asked about an unused ticket" {
  var circuit = Breaker<Int>.new(never_asked, settings)
  expect circuit.return_unused(circuit.ask(at(0s)), at(1s)) == :accepted
}
