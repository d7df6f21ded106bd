import breaker { Breaker, Settings, Verdict }

// The outcomes in these tests are HTTP statuses.
pub fn judge(status: Int) -> Verdict {
  if status >= 500 { :failure } else { :success }
}

pub fn new_breaker(settings: Settings) -> Breaker<Int> { Breaker<Int>.new(judge, settings) }

// Makes a call for each status, one after another.
pub fn make_calls(edit circuit: Breaker<Int>, statuses: [Int]) {
  for status in statuses { expect circuit.record(circuit.ask(), status) == :counted }
}
