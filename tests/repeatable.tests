// An id may be random, so it must have no effect on what a breaker does with its own tickets.

import breaker { Breaker, Counts, Receipt, Refusal, State, Ticket }
import random
import ./helpers { at, judge, new_breaker, small_settings }

type Answer = admitted | refused(Refusal) | recorded(Receipt) | state(State) | recent(Counts?)

// Returns every answer to the events that `rng` draws.
fn answers(take circuit: Breaker<Int>, take rng: random.Rng) -> List<Answer> {
  var log = List<Answer>(), out = List<Ticket<Int>>(), now = 0s
  for _ in 0..150 {
    match rng.below(10) {
      0..=3 => {
        out.push(circuit.ask(at(now)))
        log.push(:admitted)
      } catch refusal {
        log.push(:refused(refusal))
      }
      4..=7 => if not out.is_empty() {
        ticket = out.remove(rng.below(out.size))
        status = if rng.below(3) == 0 { 500 } else { 200 }
        log.push(:recorded(circuit.record(ticket, status, at(now))))
      }
      else => now = max(now + (rng.below(5) - 1) * 1s, 0s)
    }

    log.push(:state(circuit.state(at(now))))
    log.push(:recent(circuit.recent(at(now))))
  }

  log
}

test "the same events get the same answers, whichever way the breaker was made" (seed: u64) {
  var rng = random.new(seed)
  settings = small_settings(edit rng)
  expected = answers(Breaker<Int>.with_id(7, judge, settings), rng)
  for _ in 0..2 { expect answers(new_breaker(settings), rng) == expected }
}
