// The figures that README.md gives for riding out an outage.

import breaker { Breaker, Rates, Settings }
import ./helpers { at, counts, make_calls, new_breaker, run_into_outage }

// test/readme_rates.sh checks that these are the ones in README.md.
const from_readme = Settings {
  window: 1000,
  failure_limit: 1000,
  rates: Rates { slice: 1s, slices: 60, min_calls: 5, failure_percent: 50 },
}

test "the README's settings ride out less than five seconds of a busy hour's outage" {
  var circuit = new_breaker(from_readme)
  _ = run_into_outage(edit circuit, good: 60s / 5ms, failures: 5s / 5ms)
  expect circuit.state(at(65s)) == :open
}

test "the README's settings notice a quiet hour's outage within a minute" {
  var circuit = new_breaker(from_readme)
  for number in 0..12 { make_calls(edit circuit, [200], number * 10s) }
  for elapsed in [120s, 130s, 140s] { make_calls(edit circuit, [500], elapsed) }
  expect circuit.state(at(140s)) == :open
}

test "with the README's settings, five failures open a breaker that's new or has just closed" {
  var circuit = new_breaker(from_readme), start = 0s
  if each(false, true) {
    start = run_into_outage(edit circuit, 2000, 1000) + 30s
    make_calls(edit circuit, [200, 200, 200], start)
  }

  _ = run_into_outage(edit circuit, 0, 5, start)
  expect circuit.ask(at(start + 25ms)) fails :open(29_995ms)
}

test "with the README's settings, 400 good calls don't ride out a two-second outage" {
  var circuit = new_breaker(from_readme)
  end = run_into_outage(edit circuit, 400, 399)
  expect circuit.state(at(end)) == :closed
  make_calls(edit circuit, [500], end)
  expect circuit.state(at(end)) == :open and circuit.recent(at(end)) == counts(800, 400, 0)
}

test "with the README's settings, 401 good calls do" {
  var circuit = new_breaker(from_readme)
  end = run_into_outage(edit circuit, 401, 400)
  expect circuit.state(at(end)) == :closed and circuit.recent(at(end)) == counts(801, 400, 0)
}

fn with_minimum(min_calls: Int) -> Breaker<Int> {
  readme_rates = from_readme.rates else panic("it has rates")
  new_breaker(Settings { ..from_readme, rates: Rates { ..readme_rates, min_calls } })
}

test "a minimum of 801 rides out an early two-second outage, and one of 800 may not" {
  (min_calls, good) = (each(800, 801), each(0..=410))
  var circuit = with_minimum(min_calls)
  end = run_into_outage(edit circuit, good, 400)
  expect (circuit.state(at(end)) == :open) == (min_calls == 800 and good == 400)
}

test "a minimum of 801 sends a dead provider that many calls, or 1,000 in a quiet hour" {
  (gap, calls) = each((5ms, 801), (10s, 1000))
  var circuit = with_minimum(801)
  for number in 0..calls { make_calls(edit circuit, [500], number * gap) }
  expect circuit.state(at(calls * gap)) == :open
}
