
// This follows counting.template, for the example of an unused ticket.
type Outage { orders: Int = 0 }

Outage is World {
  fn next_ending(self) -> Ending { :times_out }

  fn has_hung_up(edit self) -> Bool {
    @orders += 1
    @orders % 2 == 1
  }
}

test "three of 1,000 orders reach a dead provider, if every other one hangs up" with World = Outage {} {
  var payments = Breaker<Reply>.new(judge, Settings { failure_limit: 3 })
  for _ in 0..1000 { guard(edit payments) catch _ {} }
  expect World.next_ending.calls.size == 3 and payments.state(Clock.monotonic()) == :open
}
