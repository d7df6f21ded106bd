// An id may be random, so it must have no effect on what a breaker does with its own tickets.

import breaker { Acceptance, Breaker, Counts, Receipt, Refusal, State, Ticket }
import random
import ./generators { draw_event, small_settings }
import ./helpers { at, judge, new_breaker }

type Answer =
  | admitted
  | refused(Refusal)
  | recorded(Receipt)
  | returned(Acceptance)
  | state(State)
  | recent(Counts?)

// Returns every answer to the events that `rng` draws.
fn answers(take circuit: Breaker<Int>, take rng: random.Rng, returns_unused: Bool) -> List<Answer> {
  var log = List<Answer>(), out = List<Ticket<Int>>(), now = 0s
  for _ in 0..150 {
    match draw_event(edit rng, now, out.size, returns_unused) {
      :ask => {
        out.push(circuit.ask(at(now)))
        log.push(:admitted)
      } catch refusal {
        log.push(:refused(refusal))
      }
      :record(index, status) =>
        log.push(:recorded(circuit.record(out.remove(index), status, at(now))))
      :return_unused(index) =>
        log.push(:returned(circuit.return_unused(out.remove(index), at(now))))
      :set_time(elapsed) => now = elapsed
    }

    log.push(:state(circuit.state(at(now))))
    log.push(:recent(circuit.recent(at(now))))
  }

  log
}

test "the same events get the same answers, whichever way the breaker was made" (seed: u64) {
  var rng = random.new(seed)
  settings = small_settings(edit rng)
  returns_unused = each(false, true)
  expected = answers(Breaker<Int>.with_id(7, judge, settings), rng, returns_unused)
  for _ in 0..2 {
    expect answers(new_breaker(settings), rng, returns_unused) == expected
  }
}
