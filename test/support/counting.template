// Runs one of README.md's examples, with a call that ends as the test chooses.
import local/breaker { Counts, Rates }
INCLUDE declarations

type Ending = returns(Reply) | times_out | breaks
type TimedOut {}
type Broken {}

port World {
  next_ending() -> Ending
  has_hung_up() -> Bool
}

fn has_hung_up() -> Bool { World.has_hung_up() }

fn charge() -> Reply {
  match World.next_ending() {
    :returns(reply) => reply
    :times_out => fail TimedOut {}
    :breaks => fail Broken {}
  }
}

INCLUDE sharing

fn guard(edit payments: Breaker<Reply>) {
  INCLUDE guard
}

fn guard_shared() {
  INCLUDE guard_shared
}

test "every call that's made is counted" (orders: u8, is_shared: Bool) {
  watching = Settings { window: 9999, failure_limit: 9999, rates: Rates { failure_percent: none } }
  var payments = Breaker<Reply>.new(judge, watching)
  recent = if is_shared {
    with Payments = take payments {
      for _ in 0..orders { guard_shared() catch _ {} }
      Payments.recent(Clock.monotonic())
    }
  } else {
    for _ in 0..orders { guard(edit payments) catch _ {} }
    payments.recent(Clock.monotonic())
  }

  calls = World.next_ending.calls
  good = calls.count(call => call.result is some(:returns(:paid | :declined)))
  expect recent == Counts { calls: calls.size, failures: calls.size - good }
}
