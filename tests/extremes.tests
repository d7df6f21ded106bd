import breaker { Rates, Settings, SlowCalls }
import ./helpers { at, counts, make_calls, new_breaker, opened }

const end_of_time = MonotonicTime.distant_future()
const longest = end_of_time - MonotonicTime.distant_past()

test "a cool-down that would end after the last possible time isn't cut short" {
  var circuit = new_breaker(Settings { failure_limit: 1, cool_down: 30s })
  make_calls(edit circuit, [500], longest - 1s)
  expect circuit.ask(end_of_time) fails :open(29s)
}

test "a trial that would expire after the last possible time still counts" {
  var circuit = opened(Settings { failure_limit: 1, trials: 1 })
  make_calls(edit circuit, [200], longest)
  expect circuit.state(end_of_time) == :closed
}

test "the largest settings work" {
  most = Int.max_value()
  var circuit = new_breaker(Settings {
    window: most,
    max_age: longest,
    failure_limit: most,
    slow_calls: SlowCalls { duration: longest, limit: 1 },
    cool_down: longest,
    trials: most,
    trial_timeout: longest,
  })

  ticket = circuit.ask(at(0s))
  circuit.record(ticket, 500, end_of_time)
  expect circuit.ask(end_of_time) fails :open(longest)
}

test "the longest slices keep a result to the end of time" {
  rates = Rates { slice: longest, slices: 10_000, min_calls: Int.max_value(), failure_percent: 1 }
  var circuit = new_breaker(Settings { failure_limit: none, rates })
  make_calls(edit circuit, [500])
  make_calls(edit circuit, [500], longest)
  expect circuit.recent(end_of_time) == counts(2, 2, 0) and circuit.state(end_of_time) == :closed
}

test "the shortest slices cross the longest silence at once" {
  rates = Rates { slice: 1us, slices: each(1, 10_000), min_calls: 1, failure_percent: 100 }
  var circuit = new_breaker(Settings { failure_limit: none, rates })
  make_calls(edit circuit, [200])
  make_calls(edit circuit, [500], longest)
  expect circuit.recent(end_of_time) == counts(1, 1, 0) and circuit.state(end_of_time) == :open
}

test "a result that's dated before its ticket isn't slow" {
  var circuit = new_breaker(Settings { slow_calls: SlowCalls { duration: 1s, limit: 1 } })
  ticket = circuit.ask(end_of_time)
  expect circuit.record(ticket, 200, at(0s)) == :counted
  expect circuit.state(end_of_time) == :closed
}

test "after one time that's far ahead, a cool-down only runs from that time" {
  year = 365 * 24h
  var circuit = new_breaker(Settings { failure_limit: 1, cool_down: 30s })
  make_calls(edit circuit, [200], year)
  make_calls(edit circuit, [500], 1s)
  expect circuit.ask(at(each(31s, 100h, year))) fails :open(30s)
  expect circuit.ask(at(year + 30s)) succeeds
}
