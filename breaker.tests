fn as_is(verdict: Verdict) -> Verdict { verdict }

// All that a breaker holds, which tests compare to show that nothing changed.
pub type Snapshot<Outcome> {
  id: Int,
  judge: fn(Outcome) -> Verdict,
  settings: Settings,
  phase: Phase,
  slices: Slices?,
  period: Size,
  latest: MonotonicTime,
}

pub fn snapshot<Outcome>(circuit: Breaker<Outcome>) -> Snapshot<Outcome> {
  // This pattern has no `..`, so it stops compiling if a breaker gets another field.
  Breaker { id, judge, settings, phase, slices, period, latest } = circuit
  Snapshot { id, judge, settings, phase, slices, period, latest }
}

// The claim only bounds the count, so this shows that the trials are really counted.
test "a rush of callers gets all of a round's trials" {
  start = MonotonicTime.distant_past()
  var circuit = Breaker<Verdict>.new(as_is, Settings { failure_limit: 1, trials: 3 })
  circuit.record(circuit.ask(start), :failure, start)
  events = List.filled_by(10, _ => Event.ask(start + 30s))
  expect count_trials(edit circuit, circuit.period + 1, events) == 3
}

test "an ordinary breaker differs from one with a given id in nothing but the id" {
  circuit = Breaker<Verdict>.new(as_is)
  expect snapshot(circuit) == snapshot(Breaker<Verdict>.with_id(circuit.id, as_is, Settings {}))
}

test "snapshots differ if any one field does" {
  var circuit = Breaker<Verdict>.with_id(1, as_is)
  before = snapshot(circuit)
  match each(0..7) {
    0 => circuit.id = 2
    1 => circuit.judge = always_fails
    2 => circuit.settings = Settings { trials: 1 }
    3 => circuit.record(circuit.ask(circuit.latest), :success, circuit.latest)
    4 => circuit.period = 1
    5 => circuit.slices = Slices.new(Rates {})
    else => circuit.latest += 1us
  }

  expect snapshot(circuit) != before
}

fn always_fails(_verdict: Verdict) -> Verdict { :failure }
