// Runs millions of calls through a very wide window, and then a very large round of trials.
import breaker { Breaker, Settings, Ticket, Verdict }

const window = 2_000_000
const trials = 20_000

fn judge(is_ok: Bool) -> Verdict {
  if is_ok { :success } else { :failure }
}

fn main() {
  settings = Settings { window, max_age: 1h, failure_limit: window / 2 + 1, trials }
  var circuit = Breaker<Bool>.new(judge, settings), now = Clock.monotonic()

  // Every other call fails, which stays one short of the limit.
  for number in 0..5 * window {
    now += 1us
    circuit.record(circuit.ask(now), number % 2 == 1, now)
  }

  for _ in 0..2 { circuit.record(circuit.ask(now), false, now) }
  if circuit.state(now) != :open { panic("two failures in a row should have opened it") }

  now += settings.cool_down
  var tickets = List<Ticket<Bool>>()
  for _ in 0..trials {
    now += 1us
    tickets.push(circuit.ask(now))
  }

  for ticket in take tickets { circuit.record(ticket, true, now) }
  if circuit.state(now) != :closed { panic("the trials should have closed it") }
}
