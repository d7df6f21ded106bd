test "a call counts until the window has moved past it" {
  var tally = Tally.new()
  expect tally.add(1, 3) == 1
  expect tally.add(3, 3) == 2
  expect tally.add(4, 3) == 2
  expect tally.add(7, 3) == 1
}

test "calls that have left the window aren't kept" {
  var tally = Tally.new()
  for call in 0..1000 { _ = tally.add(call, 10) }
  expect tally.calls.size == 10
}
