import breaker { Breaker, Settings, Verdict }

// The outcomes in these tests are HTTP statuses.
pub fn judge(status: Int) -> Verdict {
  if status >= 500 { :failure } else { :success }
}

pub fn new_breaker(settings: Settings) -> Breaker<Int> { Breaker<Int>.new(judge, settings) }

pub fn at(elapsed: Duration) -> MonotonicTime { MonotonicTime.distant_past() + elapsed }

// Makes a call for each status, one after another, which takes no time.
pub fn make_calls(edit circuit: Breaker<Int>, statuses: [Int], elapsed: Duration = 0s) {
  for status in statuses {
    ticket = circuit.ask(at(elapsed))
    expect circuit.record(ticket, status, at(elapsed)) == :counted
  }
}
