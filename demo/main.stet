// A shop guards its payment provider through an outage. The demo moves the time along itself, so it
// finishes at once. A real program would pass `Clock.monotonic()` at each step.
import breaker { Breaker, Settings, SlowCalls, Verdict }

type Reply = paid | declined | unavailable

// A declined card is bad news for the customer, but the provider is working.
fn judge(reply: Reply) -> Verdict {
  match reply {
    :paid | :declined => :success
    :unavailable => :failure
  }
}

type NoReply {}

// Stands in for the provider, which is down from second 4 to second 15. At first it says so, and
// then its calls fail with no reply.
fn charge(second: Int) -> Reply fails NoReply {
  if 6 <= second <= 15 { fail NoReply {} }
  if 4 <= second <= 5 { :unavailable } else if second == 2 { :declined } else { :paid }
}

// Stands in for a call that hangs, and at last times out.
fn charge_slowly() -> Reply fails NoReply { fail NoReply {} }

fn main() {
  settings = Settings {
    window: 5,
    failure_limit: 3,
    slow_calls: SlowCalls { duration: 2s, limit: 3 },
    cool_down: 5s,
    trials: 2,
  }

  var payments = Breaker<Reply>.new(judge, settings)
  start = Clock.monotonic()

  // This call hangs until the outage is over.
  straggler = payments.ask(start)

  for second in 0..=22 by 2 {
    now = start + second * 1s
    ticket = payments.ask(now) catch refusal {
      Console.print("{second}s: not sent, since {refusal}")
      continue
    }

    // Without this `catch`, a failure would skip `record`, and never be counted.
    reply = charge(second) catch _ { Reply.unavailable }
    payments.record(ticket, reply, now)
    Console.print("{second}s: {reply}, and the breaker is {payments.state(now)}")
  }

  now = start + 24s
  reply = charge_slowly() catch _ { Reply.unavailable }
  receipt = payments.record(straggler, reply, now)
  Console.print("24s: a failure from 0s is {receipt}, and the breaker is {payments.state(now)}")
}
