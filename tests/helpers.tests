import breaker { Breaker, Counts, Rates, Settings, SlowCalls, Verdict }
import random

// The outcomes in these tests are HTTP statuses.
pub fn judge(status: Int) -> Verdict {
  if status >= 500 { :failure } else { :success }
}

pub fn new_breaker(settings: Settings) -> Breaker<Int> { Breaker<Int>.new(judge, settings) }

pub fn at(elapsed: Duration) -> MonotonicTime { MonotonicTime.distant_past() + elapsed }

pub fn counts(calls: Size, failures: Size, slow_calls: Size) -> Counts {
  Counts { calls, failures, slow_calls }
}

pub fn make_call(edit circuit: Breaker<Int>, status: Int, start: Duration, end: Duration) {
  ticket = circuit.ask(at(start))
  expect circuit.record(ticket, status, at(end)) == :counted
}

// Makes a call for each status, one after another, which takes no time.
pub fn make_calls(edit circuit: Breaker<Int>, statuses: [Int], elapsed: Duration = 0s) {
  for status in statuses { make_call(edit circuit, status, elapsed, elapsed) }
}

// Returns a breaker that opened at 0s, by reaching its failure limit. With no id, it draws one.
pub fn opened(settings: Settings, id: Int? = none) -> Breaker<Int> {
  limit = settings.failure_limit else panic("these settings have no failure limit")
  var circuit = if id is some(given) {
    Breaker<Int>.with_id(given, judge, settings)
  } else {
    new_breaker(settings)
  }

  make_calls(edit circuit, List.filled(limit, 500))
  circuit
}

// Small settings make ties and changes of state common.
pub fn small_settings(edit rng: random.Rng) -> Settings {
  window = 1 + rng.below(6)
  max_age = (1 + rng.below(8)) * 1s
  slow_calls = SlowCalls { duration: (1 + rng.below(4)) * 1s, limit: limit_up_to(window, edit rng) }
  has_slow_calls = rng.below(2) == 0
  rates = Rates {
    slice: (1 + rng.below(3)) * 1s,
    slices: 1 + rng.below(4),
    min_calls: 1 + rng.below(5),
    failure_percent: percentage(edit rng),
    slow_percent: if has_slow_calls { percentage(edit rng) } else { none },
  }

  settings = Settings {
    window,
    max_age: if rng.below(2) == 0 { max_age } else { none },
    failure_limit: limit_up_to(window, edit rng),
    slow_calls: if has_slow_calls { slow_calls } else { none },
    rates: if rng.below(2) == 0 { rates } else { none },
    cool_down: rng.below(4) * 1s,
    trials: 1 + rng.below(3),
    trial_timeout: (1 + rng.below(5)) * 1s,
  }

  has_limit = settings.failure_limit is not none
    or (settings.slow_calls is some(slow) and slow.limit is not none)
    or (settings.rates is not none and (rates.failure_percent else rates.slow_percent) is not none)
  if has_limit { settings } else { small_settings(edit rng) }
}

// One limit in three is off.
fn limit_up_to(most: Int, edit rng: random.Rng) -> Int? {
  if rng.below(3) == 0 { none } else { 1 + rng.below(most) }
}

// A share of a few calls often lands on one of these, or just beside it.
fn percentage(edit rng: random.Rng) -> Int? {
  choices = [1, 25, 33, 34, 50, 51, 66, 67, 100]
  choices[(try limit_up_to(choices.size, edit rng)) - 1]
}
