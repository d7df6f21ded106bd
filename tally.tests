fn mark(number: Size, elapsed: Duration = 0s) -> Mark {
  Mark { number, time: MonotonicTime.distant_past() + elapsed }
}

test "a call counts until the window has moved past it" {
  settings = Settings { window: 3 }
  var tally = Tally.new()
  expect tally.add(mark(1), settings) == 1
  expect tally.add(mark(3), settings) == 2
  expect tally.add(mark(4), settings) == 2
  expect tally.add(mark(7), settings) == 1
}

test "a call counts until it reaches the maximum age" {
  settings = Settings { max_age: 5s }
  var tally = Tally.new()
  expect tally.add(mark(1, 0s), settings) == 1
  expect tally.add(mark(2, 5s - 1us), settings) == 2
  expect tally.add(mark(3, 5s), settings) == 2
  expect tally.add(mark(4, 10s), settings) == 1
}

test "adding a call drops those that have left the window" {
  var tally = Tally.new()
  for number in 0..1000 { _ = tally.add(mark(number), Settings { window: 10 }) }
  expect tally.marks.size == 10
}

// Many tests compare whole breakers to show that nothing changed, which relies on this.
test "tallies are equal only if they hold the same calls" {
  var tally = Tally.new(), other = Tally.new()
  _ = tally.add(mark(1), Settings {})
  expect tally != other
  second = each(mark(1), mark(2), mark(1, 1s))
  _ = other.add(second, Settings {})
  expect (tally == other) == (second == mark(1))
}
