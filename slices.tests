const good = Call { has_failed: false, is_slow: false }

fn at(elapsed: Duration) -> MonotonicTime { MonotonicTime.distant_past() + elapsed }

test "heavy traffic stores no more than the number of slices" {
  var slices = Slices.new(Rates { slice: 1s, slices: 3 })
  for number in 0..10_000 {
    _ = slices.add(good, at(number * 1ms))
    expect slices.stored.size == min(number / 1000 + 1, 3)
  }
}

test "a silence stores nothing" {
  var slices = Slices.new(Rates { slice: 1us, slices: 10_000 })
  for elapsed in [0s, 5ms] { _ = slices.add(good, at(elapsed)) }
  expect slices.stored.size == 2
  _ = slices.add(good, at(100h))
  expect slices.stored.size == 1
}
