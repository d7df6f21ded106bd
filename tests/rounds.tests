// The limit on trials is for one round, so it takes the caller's own timeout to limit how many run.

import breaker { Breaker, Settings, Ticket }
import random
import ./generators { small_settings }
import ./helpers { at, make_calls, new_breaker, opened }

const settings = Settings { failure_limit: 1, cool_down: 1s }

test "trials from earlier rounds hold no place, and free none" {
  var circuit = opened(settings), hung = List<Ticket<Int>>()
  for elapsed in [1s, 2s] {
    for _ in 0..2 { hung.push(circuit.ask(at(elapsed))) }
    make_calls(edit circuit, [500], elapsed)
  }

  trials = List.filled_by(3, _ => circuit.ask(at(3s)))
  expect circuit.ask(at(3s)) fails :trials_taken
  for ticket in take hung { expect circuit.record(ticket, 500, at(3s)) == :late }
  expect circuit.ask(at(3s)) fails :trials_taken
  for ticket in take trials { expect circuit.record(ticket, 200, at(4s)) == :counted }
  expect circuit.state(at(4s)) == :closed
}

type Running { ticket: Ticket<Int>, is_trial: Bool, ends_at: Duration }

// Makes calls at random, of which most hang until the timeout, and returns the most trials that ran
// at once.
fn most_trials_at_once(chosen: Settings, timeout: Duration, edit rng: random.Rng) -> Int {
  var circuit = new_breaker(chosen), running = List<Running>(), now = 0s, most = 0
  for _ in 0..300 {
    if rng.below(4) == 0 { now += 500ms }
    while running.find_where(call => call.ends_at <= now) is some(index) {
      Running { ticket, .. } = running.remove(index)
      circuit.record(ticket, if rng.below(4) == 0 { 200 } else { 500 }, at(now))
    }

    ticket = circuit.ask(at(now)) catch _ { continue }
    ends_at = if rng.below(3) == 0 { now } else { now + timeout }
    running.push(Running { ticket, is_trial: circuit.state(at(now)) == :half_open, ends_at })
    most = max(most, running.count(call => call.is_trial))
  }

  most
}

test "no more trials run at once than a round's, for each cool-down in the timeout" (seed: u64) {
  var rng = random.new(seed)
  (cool_down, timeout) = (1 + rng.below(3), 1 + rng.below(7))
  drawn = Settings { ..small_settings(edit rng), cool_down: cool_down * 1s }
  expect most_trials_at_once(drawn, timeout * 1s, edit rng)
    <= drawn.trials * timeout.ceil_div(cool_down)
}

test "trials pile up only if the timeout is longer than the cool-down" {
  timeout = each(1s, 5s)
  var rng = random.new(1)
  most = most_trials_at_once(settings, timeout, edit rng)
  expect if timeout == 1s { most == 3 } else { 3 < most <= 15 }
}
