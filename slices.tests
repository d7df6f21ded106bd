const good = Call { has_failed: false, is_slow: false }

fn at(elapsed: Duration) -> MonotonicTime { MonotonicTime.distant_past() + elapsed }

test "heavy traffic stores no more than the number of slices" {
  var slices = Slices.new(Rates { slice: 1s, slices: 3 })
  for number in 0..10_000 {
    _ = slices.add(good, at(number * 1ms))
    expect slices.stored.size == min(number / 1000 + 1, 3)
  }
}

test "a silence stores nothing" {
  var slices = Slices.new(Rates { slice: 1us, slices: 10_000 })
  for elapsed in [0s, 5ms] { _ = slices.add(good, at(elapsed)) }
  expect slices.stored.size == 2
  _ = slices.add(good, at(100h))
  expect slices.stored.size == 1
}

// Many tests compare whole breakers to show that nothing changed, which relies on this.
test "slices differ if any one field does" {
  var slices = Slices.new(Rates {})
  _ = slices.add(good, at(1s))
  var other = copy slices
  expect other == slices
  match each(0..5) {
    0 => other.rates = Rates { slices: 1 }
    1 => other.start = at(0s)
    2 => other.latest += 1us
    3 => other.total.calls += 1
    else => other.stored.clear()
  }

  expect other != slices
}
