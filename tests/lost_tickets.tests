// What a lost ticket costs, and the README's ways not to lose one.

import breaker { Breaker, Settings }
import sim
import tasks
import ./helpers { at, make_calls, new_breaker }

const settings = Settings { failure_limit: 1, trials: 1 }

type NoReply {}

fn failing_call() -> Int { fail NoReply {} }

fn panicking_call() -> Int { panic("the call has a bug") }

fn pass_failure_on(edit circuit: Breaker<Int>, now: MonotonicTime) {
  ticket = circuit.ask(now)
  circuit.record(ticket, failing_call(), now)
}

fn record_and_pass_failure_on(edit circuit: Breaker<Int>, now: MonotonicTime) {
  ticket = circuit.ask(now)
  status = failing_call() catch problem {
    circuit.record(ticket, 500, now)
    fail problem
  }

  circuit.record(ticket, status, now)
}

test "a failure that's passed on drops its ticket, which isn't counted, and abandons a trial" {
  var circuit = new_breaker(settings)
  expect pass_failure_on(edit circuit, at(0s)) fails NoReply {}
  expect circuit.state(at(100s)) == :closed
  make_calls(edit circuit, [500], 100s)
  expect pass_failure_on(edit circuit, at(130s)) fails NoReply {}
  expect circuit.state(at(189s)) == :half_open
  expect circuit.ask(at(190s)) fails :open(30s)
}

test "a failure that's recorded before it's passed on is counted" {
  var circuit = new_breaker(settings)
  expect record_and_pass_failure_on(edit circuit, at(0s)) fails NoReply {}
  expect circuit.state(at(0s)) == :open
}

test "a panic in an isolated call can be counted" {
  sim.allow_panics(1)
  var circuit = new_breaker(settings)
  ticket = circuit.ask(at(0s))
  status = tasks.isolated(() => panicking_call()) catch _ { 500 }
  expect circuit.record(ticket, status, at(0s)) == :counted
  expect circuit.state(at(0s)) == :open
}
