import breaker { Breaker, Counts, Settings, Verdict }

// The outcomes in these tests are HTTP statuses.
pub fn judge(status: Int) -> Verdict {
  if status >= 500 { :failure } else { :success }
}

pub fn new_breaker(settings: Settings) -> Breaker<Int> { Breaker<Int>.new(judge, settings) }

pub fn at(elapsed: Duration) -> MonotonicTime { MonotonicTime.distant_past() + elapsed }

pub fn counts(calls: Size, failures: Size, slow_calls: Size) -> Counts {
  Counts { calls, failures, slow_calls }
}

pub fn make_call(edit circuit: Breaker<Int>, status: Int, start: Duration, end: Duration) {
  ticket = circuit.ask(at(start))
  expect circuit.record(ticket, status, at(end)) == :counted
}

// Makes a call for each status, one after another, which takes no time.
pub fn make_calls(edit circuit: Breaker<Int>, statuses: [Int], elapsed: Duration = 0s) {
  for status in statuses { make_call(edit circuit, status, elapsed, elapsed) }
}

// Returns a breaker that opened at 0s, by reaching its failure limit. With no id, it draws one.
pub fn opened(settings: Settings, id: Int? = none) -> Breaker<Int> {
  limit = settings.failure_limit else panic("these settings have no failure limit")
  var circuit = if id is some(given) {
    Breaker<Int>.with_id(given, judge, settings)
  } else {
    new_breaker(settings)
  }

  make_calls(edit circuit, List.filled(limit, 500))
  circuit
}

// Makes 200 calls a second, first the good ones and then the failures. Returns when the next is
// due.
pub fn run_into_outage(
  edit circuit: Breaker<Int>,
  good: Size,
  failures: Size,
  start: Duration = 0s,
) -> Duration {
  for number in 0..good + failures {
    make_calls(edit circuit, [if number < good { 200 } else { 500 }], start + number * 5ms)
  }

  start + (good + failures) * 5ms
}
