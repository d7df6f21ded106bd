# breaker
This package is a circuit breaker, which stops a program from calling something that keeps failing,
such as a payment provider or a sensor. You ask the breaker for a ticket, make your call, and hand
the ticket back with the outcome. Outcomes are your own type, and a function of yours, the *judge*,
says which are failures. You pass in the time too, so the same events at the same times always give
the same decisions.

A breaker is in one of three states.
- It starts **closed,** and admits every call. Too many recent failures or slow calls open it.
- While it's **open,** it refuses every call, for a time that's called the *cool-down*.
- It's then **half open,** and admits a *round* of a few calls, the *trials*, to see whether the
  provider has recovered. It closes if they all go well, and opens again if one doesn't.

## Guarding a call
In this program the provider is down. Three orders reach it, and the last two are refused.

```stet example=first
import local/breaker { Breaker, Settings, SlowCalls, Verdict }

type Reply = paid | declined | unavailable
type NoReply {}

// A declined card means that the provider is working.
fn judge(reply: Reply) -> Verdict { if reply is :unavailable { :failure } else { :success } }

// Stands in for the real call. Give that a timeout, so that a hang comes back as a failure.
fn charge() -> Reply fails NoReply { fail NoReply {} }

fn main() {
  settings = Settings { failure_limit: 3, slow_calls: SlowCalls { duration: 2s, limit: 5 } }
  var payments = Breaker<Reply>.new(judge, settings)

  for order in 1..=5 {
    ticket = payments.ask(Clock.monotonic()) catch refusal {
      Console.print("order {order}: {refusal}")
      continue
    }

    // Without this `catch`, a failure would skip `record`, and never be counted.
    reply = charge() catch _ { Reply.unavailable }
    payments.record(ticket, reply, Clock.monotonic())
    Console.print("order {order}: {reply}")
  }
}
```

**A failure that's passed on, or a panic, loses the ticket** if it comes between `ask` and `record`,
and nothing warns you of a ticket that's lost or dropped. While the breaker is closed, that call is
never counted, so it can stay closed with the provider down. While it's half open, the trial holds
its place until it times out and reopens the breaker, which with the default settings can mean 90
seconds of refusals. So catch the call's failure, and make it an outcome that your judge calls a
failure. To pass it on, call `record` inside the `catch` before you `fail`. To catch a panic too,
make the call inside `tasks.isolated`. Do anything else that can fail before `ask` or after `record`.

To run the example, make it your project's src/main.stet, and add the package with
`stet add PATH_TO_THIS_FOLDER local/breaker`. `new` draws a random [id](#ids), so put this grant
below the package's entry in your package.stet. Then use `stet run`.

```text example=grant
  may use Random.bytes
```

To watch a whole outage and the recovery, run the demo from this folder with `stet run demo`.

### Handing a ticket back unused
If you get a ticket and then don't make the call, say because the customer hung up or your cache had
the answer, hand it to `return_unused`.

```stet example=unused
ticket = payments.ask(Clock.monotonic())
if has_hung_up() {
  payments.return_unused(ticket, Clock.monotonic())
  return
}

reply = charge() catch _ { Reply.unavailable }
payments.record(ticket, reply, Clock.monotonic())
```

That counts as no call at all, so it takes no room among the recent calls, and your judge isn't asked.
If the ticket was for a trial, the next caller can have its place at once, with a full timeout of its
own. A place can be passed on any number of times, and the trials that have passed stay counted.

**It's your job to do this only if the call was never made,** since the breaker can't tell. If you
began a call, `record` it, even if it timed out or you gave up on it. Otherwise its failure is hidden,
and a round can send any number of calls to a provider that's still down.

### Sharing a breaker
To share one breaker among tasks or cores, put it behind a port.

```stet example=sharing
locked port Payments = Breaker<Reply> { ask, record, return_unused, state, recent }
```

Then write `Payments.ask(…)` and `_ = Payments.record(…)` inside
`with Payments = Breaker<Reply>.new(judge, settings) { … }`. No lock is held during your own call.
Your judge does run under the lock, so a panic in it ends the whole program, even from an isolated
task. Outcomes may borrow, as a `Str` does, just as they may alone.

## Calls
| Call | What it does |
|-|-|
| `Breaker<Outcome>.new(judge, settings)` | Returns a closed breaker, or fails with an `InvalidSetting`. `judge` is a named function that returns `:success` or `:failure`. `settings` is optional. |
| `Breaker<Outcome>.with_id(id, judge, settings)` | Does the same, with an Int of your own as the id. |
| `ask(now)` | Returns a ticket. Or it fails with `:open(left)`, which holds the rest of the cool-down, or `:trials_taken`. |
| `record(ticket, outcome, now)` | Uses the ticket up. Returns `:counted`, or else `:late` or `:foreign`, and then the result is ignored. |
| `return_unused(ticket, now)` | Uses up a ticket whose call was never made. Returns an `Acceptance`: `:accepted`, or else `:late` or `:foreign` just as `record` would, and then no place is freed. |
| `state(now)` | Returns `:closed`, `:open` or `:half_open`, as `ask` would find it at that time. It changes nothing. |
| `recent(now)` | Returns a *reading*, which is `Counts { calls, failures, slow_calls }` for the rates' recent calls, or none if there are no rates. It changes nothing. |

A ticket's type is `Ticket<Outcome>`, which is short for `TicketFor<fn(Outcome) -> Verdict>`. You'll
see the long name in errors. You need it in a trait line, as in `TicketFor<Judge> is Named`, and in
the bare pattern `TicketFor { .. }`.

## Settings
A breaker has four limits: a count and a percentage of failures, and the same of slow calls. A result
that reaches any one of them opens it, and at least one has to be on. A slow failure counts as both
kinds.

| Setting | Default | Meaning |
|-|-|-|
| `window` | 20 | Only this many of the latest results are recent. |
| `max_age` | none | A result also stops being recent once it's this old. To go by time alone, set `window` to `Int.max_value()`. |
| `failure_limit` | 10 | This many recent failures open the breaker. It can't be more than `window`, and if they're equal, it means failures in a row. `none` turns this count off. |
| `slow_calls` | none | A call that takes at least `duration` is slow, and `limit` recent ones open the breaker. `limit: none` turns this count off, and `duration` still says which calls and trials are slow. |
| `rates` | none | This holds the percentages, which are described below. |
| `cool_down` | 30s | It stays open for this long. |
| `trials` | 3 | It admits this many calls in each round. |
| `trial_timeout` | 60s | A trial that's out for this long *expires*. Make it longer than a healthy call takes, or the breaker can never close. |

### Opening on a rate
If no count suits both your busy and your quiet hours, import `Rates` too. These settings open the
breaker when half of the last minute's calls have failed, or 1,000 have failed in a row.

```stet example=rates
settings = Settings {
  window: 1000,
  failure_limit: 1000,
  rates: Rates { slice: 1s, slices: 60, min_calls: 5, failure_percent: 50 },
}
```

| In `Rates` | Default | Meaning |
|-|-|-|
| `slice` | 1s | Time is cut into slices of this length. |
| `slices` | 60 | The recent calls are those in this many of the latest slices, including the current one. It can be from 1 to 10,000. |
| `min_calls` | 20 | No rate opens the breaker on fewer recent calls than this. |
| `failure_percent` | 50 | A failure opens it if at least this percentage of the recent calls have then failed. It can be from 1 to 100, or none. |
| `slow_percent` | none | This does the same for a slow call. It needs `slow_calls`, for the duration. |

**The default count stays on until you change it.** With just `Settings { rates: Rates {} }`, 10
failures among the last 20 results still open the breaker. To go by rates alone, add
`failure_limit: none`.

**Rates go by slices of time,** and not by `window` or `max_age`. The first slice starts at the first
result since the breaker was made or last closed, and the rest follow without gaps. A time on a
boundary is in the later slice. A result belongs to the slice in which it's counted, and a trial's to
none. An unused ticket isn't in any slice, and doesn't start the first.

**Only a result of its own kind trips a rate,** and nothing is rounded. Time passing doesn't, and nor
does a good call that completes the minimum. So a rate alone never opens the breaker in hours that
are too quiet to reach `min_calls`.

To choose a percentage, or to explain an opening, read the numbers that the rates go by. Rates with
no percentage only watch.

```stet example=reading
if payments.recent(Clock.monotonic()) is some(recent) {
  Console.print("of {recent.calls} calls, {recent.failures} failed and {recent.slow_calls} were slow")
}
```

A reading of a closed breaker is for the time that you give. From an opening until it closes, the
numbers stay as they were just after the result that opened it, whichever limit that reached.

### Riding out a short outage
Whether the settings above ride out an outage depends on the good calls before it, which have to
outnumber the last minute's failures. At 200 calls a second, a two-second outage is 400 failures, so
it takes at least 401 recent good calls. After a healthy minute, the count opens the breaker five
seconds into a longer outage. But a breaker that's new or has just closed has no good calls to set
against one, so five failures, or 25ms at that pace, open it for the whole cool-down. At one call in
ten seconds, the rate notices a dead provider within a minute.

A higher `min_calls` protects that start. With 801, which is over twice the outage's calls, one such
outage alone can't open it, whenever it comes. In return, a new breaker sends a dead provider 801
calls, and the rate can't open it in any minute that has fewer. At one call in ten seconds, that
leaves the count, which takes nearly three hours. To avoid that, keep `min_calls` no higher than the
calls in your quietest minute.

## The rules in detail
### When a ticket counts
A ticket counts only until the next change of state. After that it's `:late`, even if the breaker has
closed again. It can't be copied, so it can't count twice. A call counts only once its ticket comes
back, so give each a timeout of your own. Calls that hang forever leave the breaker closed.

### Trials
A trial that has a result doesn't make room for another. If every trial succeeds and isn't slow, the
breaker closes with no recent calls. The first that fails, is slow or expires reopens it, and after
an expiry, the cool-down runs from the moment that the trial expired. With no trial out, the breaker
waits half open for as long as nobody asks.

**An expiry is final once it's found,** by an `ask` or by the result or unused ticket of any trial in
that round, which is then `:late`. `state` only looks ahead. Until the expiry is found, an `ask` or a
result that's dated before it still finds the round going on, even if `state` has said `:open` for a
later time.

**`trials` limits one round, and not the calls that are running.** A trial from an earlier round
holds no place, and `trial_timeout` doesn't stop your call, so trials that hang can pile up. Rounds
are at least a cool-down apart. So if your own timeout ends each call within `cool_down` of its
`ask`, no more than `trials` run at once. With a longer timeout, multiply that by timeout /
`cool_down`, rounded up: 3 trials, a timeout of 5s and a cool-down of 1s allow at most 15. With no
timeout, or a cool-down of 0s, there's no limit.

### Time
**Time never goes backward.** A time before the latest `ask`, counted result, accepted unused ticket
or final expiry is treated as that latest time. So take all times from one clock. A single time
that's far ahead isn't undone, and stops the breaker's time until the others catch up. Until then, no
cool-down runs out and no new call looks slow.

**A call is timed** from its `ask`, moved forward by that rule, to the time that you give `record`,
as it stands. So replay a log's asks and results in order of time, and not call by call, or slow
calls that overlap will look quick. In a replay or a test, make times as
`MonotonicTime.distant_past() + elapsed`.

### Ids
A ticket counts only with the breaker that issued it, which knows it by an id. Any other breaker
calls it `:foreign` and is left exactly as it was, so you can replace one while calls are out. The
id has no other effect on a decision.

`new` draws the id, and two given breakers get the same one with a chance of at most 1 in 2^62. That
takes real random numbers, and not a fake that repeats them. `with_id` needs no grant, but keeping the
ids apart is then your job, even when one breaker replaces another.
Breakers with the same id and type of outcome may count each other's tickets. One can then open for
calls that it never admitted, or close though one of its own trials failed.

A breaker can't be copied, or compared with `==`. You can move it, store it or share it through a
port, and its tickets still count. Stet does let test code `copy` a breaker or a ticket, and such a
copy has the same id.

### Memory and speed
For a count that's on, a breaker stores each failure or slow call. One that has left the window no
longer counts, but is only dropped when the next of its kind arrives. For rates, it stores four
numbers for each slice that had a result. Each call takes constant time (amortized), except that a
reading may look through the slices, and handing back a trial's ticket looks through the trials that
are out. So a round isn't meant to be quick with more than 1,000 trials out at once.

## Where it can't be used
| Limit | What to do instead |
|-|-|
| Under `must not panic`, a release refuses `ask`, `record`, `return_unused` and `recent`. `stet prove` tells you sooner. | Write `must only panic explicitly`. It still proves your own code's guards, but allows a call of `panic`, and doesn't cover packages. |
| A breaker can't be kept in `shared_state`, which copies its state so that it can roll back. | Give it a `locked port` of its own, as above, and call that outside your changes. |
| `Settings` can't be read straight from JSON, since it holds Durations. | Read a record of your own, with `time.Milliseconds` for each duration, and build `Settings` from that. |

## What's proved
These rules hold for any valid settings, and for times in any order, once they're
[moved forward](#time). Each names its proof. Those that begin with `Breaker` are claims in
breaker.stet, `Slices` is in slices.stet, and the rest are under the same heading in proved.stet.

### While it's closed
| Rule | Proof |
|-|-|
| It admits every call. | `Breaker.ask` |
| It opens exactly when a result reaches a limit that's on. For a count, that's enough recent failures or slow calls. For a rate, a failed or slow call has to leave its kind at or above the percentage, with at least `min_calls` recent calls. A good call never opens it. | `Breaker.record` |
| `failure_limit` failures in a row, all at the same time, always open it. | `opens_in_an_outage` |
| With a failure percentage, so do `min_calls` of them, if no recent call has succeeded. | `rate_opens_in_an_outage` |
| With both counts off, fewer than `min_calls` results never open a new breaker. | `needs_its_minimum` |

### Once it has opened
| Rule | Proof |
|-|-|
| It admits nothing until an `ask` is dated a whole cool-down after the opening. | `admits_nothing_while_open`, `admits_nothing_after_expiry` |
| Until then, each refusal holds exactly the time that's left. | `Breaker.ask` |
| A round admits up to `trials` calls, and refuses none until it has that many. Tickets that it took back unused aren't among them. | `count_trials`, `Breaker.ask` |
| It closes only when all of the round's trials have passed. The first that fails, is slow or expires reopens it. | `closes_only_on_results`, `Breaker.record`, `Breaker.state` |
| Nobody is locked out for good. An `ask` succeeds if it comes `trial_timeout` plus `cool_down` after the last ticket was issued or result was counted. Refusals, late results and handing tickets back unused can't put that off. | `is_never_locked_out` |
| It can always recover. If it's left alone for that long, `trials` good calls in a row, all at the same time, close it. | `can_always_recover` |

### Tickets
| Rule | Proof |
|-|-|
| If the state changed while a ticket was out, it's `:late`, whether it has a result or is unused. It changes nothing, except that if it's the first to find that its round has expired, that's final. | `ignores_late_ticket` |
| Once one ticket has been late, so is every other that was issued before the same change of state. | `stays_late` |
| A ticket from a breaker with another id is `:foreign`, and changes nothing. | `Breaker.record`, `Breaker.return_unused` |
| A breaker that's only handed its own tickets never calls one `:foreign`. | `knows_its_own_tickets` |
| An unused ticket never counts as a call, good or bad. One that's accepted only moves the time along and frees any place that it held. | `remembers_only_results`, `Breaker.return_unused` |
| The next `ask` at that time then succeeds. | `passes_its_place_on` |

### Readings
| Rule | Proof |
|-|-|
| While it's closed, a reading counts exactly the results in the latest slices. | `Breaker.recent`, `Breaker.record` |
| A rate decides by the numbers that you could read just after the result. | `decides_by_its_reading` |
| No late or foreign result alters a reading. | `reads_only_counted_results` |
| From an opening, the reading stays the same until the breaker closes, and is then all zeros. | `keeps_reading_until_closed` |

### Ids and their effect
| Rule | Proof |
|-|-|
| `new` draws its id afresh from std's `random_id`, among at least 2^62 numbers. An id never changes. | `Breaker.new`, `Breaker` |
| Two breakers that differ only in their ids give the same answers to the same events, if each is handed its own tickets. | `asks_alike`, `takes_back_alike` |

### Settings and memory
| Rule | Proof |
|-|-|
| `new` and `with_id` accept every valid choice of settings and no other. When they fail, they name a setting that's wrong. | `Breaker.new`, `Breaker.with_id` |
| However long it runs, it stores fewer failures and slow calls than their limits, and none for a count that's off. It stores at most `slices` slices, and `trials` trials that are out. | `Breaker`, `Slices` |

### Where the proofs stop
- **They aren't checked for your own outcome type and judge.** Each rule is proved for one or two
  sample types, such as the demo's. The same code runs for yours, and only passes an outcome to your
  judge.
- **They cover an expiry only once it's [found](#trials),** and not from when `state` reports it.
- **They don't keep apart two breakers with the same id.** That drawn ids differ rests on `random_id`
  and the system's random numbers, and is only tested.
- **They cover calls that return.** Your judge may panic, and so would the breaker if its count of
  results or of changes of state passed 2^56.

## What's only tested
The defaults, the messages, the grant and sharing through a port are only tested. So are the figures
for outages, the limit on trials that run at once, and that your judge isn't asked about an unused
ticket. The tests in tests/ also compare the breaker with a slow model on random events, with and
without unused tickets.

The scripts in test/ try the package as a user would.
- The three readme_ scripts run this page's examples, and check that they count each call, whether it
  returns or fails.
- grants.sh checks which way of making a breaker needs the grant.
- limits.sh tries each place where a breaker can't be used, and what to do instead.
- misuse.sh checks that the compiler rejects a program that reuses, copies, forges or alters a ticket,
  hands one to a breaker of another outcome type, or copies a breaker.
- large.stet, large_rates.stet and large_unused.stet each take ten million tickets, though nothing
  checks how long that takes.

It's the compiler, and not a test, that enforces that `ask`, `record`, `return_unused`, `state` and
`recent` use nothing but their arguments.

To check the proofs, run `stet prove`. To run the tests and the scripts, use `stet test --scripts`.
