// Passes a trial's place on millions of times, in a round that has many other trials out.
import breaker { Breaker, Settings, Verdict }

const trials = 100

fn judge(is_ok: Bool) -> Verdict {
  if is_ok { :success } else { :failure }
}

fn main() {
  settings = Settings { failure_limit: 1, trials }
  var circuit = Breaker<Bool>.new(judge, settings), now = Clock.monotonic()
  circuit.record(circuit.ask(now), false, now)

  now += settings.cool_down
  tickets = List.filled_by(trials - 1, _ => circuit.ask(now))
  for _ in 0..10_000_000 {
    now += 1us
    circuit.return_unused(circuit.ask(now), now)
  }

  for ticket in take tickets { circuit.record(ticket, true, now) }
  if circuit.state(now) != :half_open { panic("it should still need one good trial") }
  circuit.record(circuit.ask(now), true, now)
  if circuit.state(now) != :closed { panic("the trials should have closed it") }
}
