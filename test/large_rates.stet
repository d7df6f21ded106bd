// Runs millions of calls through as many slices as are allowed, with both counts off.
import breaker { Breaker, Counts, Rates, Settings, Verdict }

const slices = 10_000
const calls_in_a_slice = 4
const recent_calls = slices * calls_in_a_slice

fn judge(is_ok: Bool) -> Verdict {
  if is_ok { :success } else { :failure }
}

fn main() {
  // Nothing may be stored for the failure count, however wide its window is.
  settings = Settings {
    window: Int.max_value(),
    failure_limit: none,
    rates: Rates {
      slice: calls_in_a_slice * 1us,
      slices,
      min_calls: recent_calls,
      failure_percent: 51,
    },
  }

  var circuit = Breaker<Bool>.new(judge, settings), now = Clock.monotonic()

  // Every other call fails, which stays just under the percentage.
  for number in 0..10_000_000 {
    now += 1us
    circuit.record(circuit.ask(now), number % 2 == 1, now)
  }

  if circuit.recent(now) != Counts { calls: recent_calls, failures: recent_calls / 2 } {
    panic("every slice should be full")
  }

  now += 1h
  if circuit.recent(now) != Counts {} { panic("a silence should have left no recent calls") }
  for _ in 0..recent_calls { circuit.record(circuit.ask(now), false, now) }
  if circuit.state(now) != :open {
    panic("the minimum of calls, all failed, should have opened it")
  }
}
