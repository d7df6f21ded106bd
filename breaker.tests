fn as_is(verdict: Verdict) -> Verdict { verdict }

// The claim only bounds the count, so this shows that the trials are really counted.
test "a rush of callers gets all of a round's trials" {
  start = MonotonicTime.distant_past()
  var circuit = Breaker<Verdict>.new(as_is, Settings { failure_limit: 1, trials: 3 })
  circuit.record(circuit.ask(start), :failure, start)
  events = List.filled_by(10, _ => Event.ask(start + 30s))
  expect count_trials(edit circuit, circuit.period + 1, events) == 3
}

test "an ordinary breaker differs from one with a given id in nothing but the id" {
  circuit = Breaker<Verdict>.new(as_is)
  expect circuit == Breaker<Verdict>.with_id(circuit.id, as_is, Settings {})
}
