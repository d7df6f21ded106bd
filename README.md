# breaker
A circuit breaker, which stops a program from calling something that keeps failing. Ask it for a
ticket, make the call, and hand the ticket back with the outcome. Outcomes are your own type, and you
pass in the time, so the package uses no clock, and the same events at the same times always give
the same decisions.

Add it with `stet add PATH_TO_THIS_FOLDER local/breaker`. Each breaker draws a random id, so put
this grant below the package's entry in your package.stet, or else give the ids yourself (see
[Making a breaker](#making-a-breaker)). If your program says `must not panic`, first see
[Where it can't be used](#where-it-cant-be-used).

```text example=grant
  may use Random.bytes
```

```stet example=first
import local/breaker { Breaker, Settings, SlowCalls, Verdict }

type Reply = paid | declined | unavailable
type NoReply {}

// A declined card means that the provider is working.
fn judge(reply: Reply) -> Verdict { if reply is :unavailable { :failure } else { :success } }

// Stands in for the real call. Give that a timeout, so that a hang comes back as a failure.
fn charge() -> Reply fails NoReply { fail NoReply {} }

fn main() {
  settings = Settings { failure_limit: 3, slow_calls: SlowCalls { duration: 2s, limit: 5 } }
  var payments = Breaker<Reply>.new(judge, settings)

  for order in 1..=5 {
    ticket = payments.ask(Clock.monotonic()) catch refusal {
      Console.print("order {order}: {refusal}")
      continue
    }

    // Without this `catch`, a failure would skip `record`, and never be counted.
    reply = charge() catch _ { Reply.unavailable }
    payments.record(ticket, reply, Clock.monotonic())
    Console.print("order {order}: {reply}")
  }
}
```
Three orders reach the provider, and the last two are refused. demo/main.stet follows a whole outage
and the recovery.

**A failure that's passed on, or a panic, loses the ticket** if it comes between `ask` and `record`,
and nothing warns you. While the breaker is closed, that call is never counted, so it can stay closed
with the provider down. While it's half open, the trial holds its place until it's abandoned, which
with the default settings can mean 90 seconds of refusals. So catch the call's failure, and make it
an outcome that your judge calls a failure. To pass it on, call `record` inside the `catch` before you
`fail`. To catch a panic too, make the call inside `tasks.isolated`. Do anything else that can fail
before `ask` or after `record`.

To share one breaker among tasks or cores, put it behind a port. Then write `Payments.ask(…)` and
`_ = Payments.record(…)` inside `with Payments = Breaker<Reply>.new(judge, settings) { … }`. No lock
is held during your own call. Your judge does run under the lock, so a panic in it ends the whole
program, even from an isolated task. Outcomes may borrow, as a `Str` does, just as they may alone.

```stet example=sharing
locked port Payments = Breaker<Reply> { ask, record, return_unused, state, recent }
```

## Handing a ticket back unused
If you get a ticket and then don't make the call, say because the customer hung up or your cache had
the answer, hand it to `return_unused`. It counts as no call at all, and if it was for a trial, the
next caller can have its place at once. Dropping a trial's ticket instead abandons the trial, which
with the default settings can mean 90 seconds of refusals.

```stet example=unused
ticket = payments.ask(Clock.monotonic())
if has_hung_up() {
  payments.return_unused(ticket, Clock.monotonic())
  return
}

reply = charge() catch _ { Reply.unavailable }
payments.record(ticket, reply, Clock.monotonic())
```

**It's your job to do this only if the call was never made,** since the breaker can't tell. If you
began a call, `record` it, even if it timed out or you gave up on it. Otherwise its failure is hidden,
and a round can send any number of calls to a provider that's still down.

## Opening on a rate
If no count suits both your busy and your quiet hours, import `Rates` too. These settings open the
breaker when half of the last minute's calls have failed, or 1,000 have failed in a row.

```stet example=rates
settings = Settings {
  window: 1000,
  failure_limit: 1000,
  rates: Rates { slice: 1s, slices: 60, min_calls: 5, failure_percent: 50 },
}
```
**Whether that rides out an outage depends on the good calls before it,** which have to outnumber the
last minute's failures. At 200 calls a second, a two-second outage is 400 failures, so it takes at
least 401 recent good calls. After a healthy minute, the count opens it five seconds into a longer
outage. But a breaker that's new or has just closed has no good calls to set against one, so five
failures, or 25ms at that pace, open it for the whole cool-down. At one call in ten seconds, the rate
notices a dead provider within a minute.

A higher `min_calls` protects that start. With 801, which is over twice the outage's calls, one such
outage alone can't open it, whenever it comes. In return, a new breaker sends a dead provider 801
calls, and the rate can't open it in any minute that has fewer. At one call in ten seconds, that
leaves the count, which takes nearly three hours. To avoid that, keep `min_calls` no higher than the
calls in your quietest minute.

**The default count stays on until you change it.** With just `Settings { rates: Rates {} }`, 10
failures among the last 20 results still open the breaker. To go by rates alone, add
`failure_limit: none`.

To choose a percentage, or to explain an opening, read the numbers that the rates go by. Rates with
no percentage only watch.

```stet example=reading
if payments.recent(Clock.monotonic()) is some(recent) {
  Console.print("of {recent.calls} calls, {recent.failures} failed and {recent.slow_calls} were slow")
}
```

## Making a breaker
A ticket counts only with the breaker that issued it, which knows it by an id. Any other breaker
calls it `:foreign` and is left exactly as it was, so you can replace one while calls are out. The
id has no other effect on a decision.

| Way | Grant | Limit |
|-|-|-|
| `Breaker<Reply>.new(judge, settings)` | `may use Random.bytes` | Two given breakers get the same id with a chance of at most 1 in 2^62. That takes real random numbers, and not a fake that repeats them. |
| `Breaker<Reply>.with_id(1, judge, settings)` | none | Keeping the ids apart is your job, even when one breaker replaces another. |

Breakers with the same id and type of outcome may count each other's tickets. One can then open for
calls that it never admitted, or close though one of its own trials failed.

A breaker can't be copied, or compared with `==`. You can move it, store it or share it through a
port, and its tickets still count. Stet does let test code `copy` a breaker or a ticket, and such a
copy has the same id.

## Where it can't be used
| Limit | What to do instead |
|-|-|
| Under `must not panic`, a release refuses `ask`, `record`, `return_unused` and `recent`. `stet prove` tells you sooner. | Write `must only panic explicitly`. It still proves your own code's guards, but allows a call of `panic`, and doesn't cover packages. |
| A breaker can't be kept in `shared_state`, which copies its state so that it can roll back. | Give it a `locked port` of its own, as above, and call that outside your changes. |
| `Settings` can't be read straight from JSON, since it holds Durations. | Read a record of your own, with `time.Milliseconds` for each duration, and build `Settings` from that. |

## Calls
| Call | What it does |
|-|-|
| `Breaker<Outcome>.new(judge, settings)` | Returns a closed breaker, or fails with an `InvalidSetting`. `judge` is a named function that returns `:success` or `:failure`. `settings` is optional. |
| `Breaker<Outcome>.with_id(id, judge, settings)` | Does the same, with an Int of your own as the id. |
| `ask(now)` | Returns a ticket. Or it fails with `:open(left)`, which holds the rest of the cool-down, or `:trials_taken`. |
| `record(ticket, outcome, now)` | Uses the ticket up. Returns `:counted`, or else `:late` or `:foreign`, and then the result is ignored. |
| `return_unused(ticket, now)` | Uses up a ticket whose call was never made. Returns an `Acceptance`: `:accepted`, or else `:late` or `:foreign` just as `record` would, and then no place is freed. |
| `state(now)` | Returns `:closed`, `:open` or `:half_open`, as `ask` would find it at that time. It changes nothing. |
| `recent(now)` | Returns `Counts { calls, failures, slow_calls }` for the rates' recent calls, or none if there are no rates. It changes nothing. |

A ticket's type is `Ticket<Outcome>`, which is short for `TicketFor<fn(Outcome) -> Verdict>`. You'll
see the long name in errors. You need it in a trait line, as in `TicketFor<Judge> is Named`, and in
the bare pattern `TicketFor { .. }`.

| Setting | Default | Meaning |
|-|-|-|
| `window` | 20 | Only this many of the latest results are recent. |
| `max_age` | none | A result also stops being recent once it's this old. To go by time alone, set `window` to `Int.max_value()`. |
| `failure_limit` | 10 | This many recent failures open the breaker. It can't be more than `window`, and if they're equal, it means failures in a row. `none` turns this count off. |
| `slow_calls` | none | A call that takes at least `duration` is slow, and `limit` recent ones open the breaker. A slow failure counts toward both limits. `limit: none` turns this count off, and `duration` still says which calls and trials are slow. |
| `rates` | none | A `Rates`, with the settings below. |
| `cool_down` | 30s | How long it stays open. |
| `trials` | 3 | How many calls it admits in each round of testing recovery. Those from earlier rounds may still be running. |
| `trial_timeout` | 60s | A trial that's out for this long is abandoned. Make it longer than a healthy call takes, or the breaker can never close. |

| In `Rates` | Default | Meaning |
|-|-|-|
| `slice` | 1s | The length of a slice of time. |
| `slices` | 60 | The recent calls are those in this many of the latest slices, including the current one. From 1 to 10,000. |
| `min_calls` | 20 | No rate opens the breaker on fewer recent calls than this. |
| `failure_percent` | 50 | A failure opens it if at least this percentage of the recent calls have then failed. From 1 to 100, or none. |
| `slow_percent` | none | The same for a slow call. It needs `slow_calls`, for the duration. |

At least one of the four limits, the two counts and the two percentages, has to be on.

## How it behaves
- **Closed,** it admits every call, until a result reaches any one limit that's on. A call counts
  only once it comes back, so give each a timeout of your own: calls that hang forever leave it
  closed.
- **Rates go by slices of time,** and not by `window` or `max_age`. The first slice starts at the
  first result since the breaker was made or last closed, and the rest follow without gaps. A time
  on a boundary is in the later slice. A result belongs to the slice in which it's counted, and a
  trial's to none.
- **Only a result of its own kind trips a rate,** and nothing is rounded. Time passing doesn't, and
  nor does a good call that completes the minimum. A slow failure is of both kinds.
- **A reading** of a closed breaker is for the time that you give. From an opening until it closes,
  the numbers stay as they were just after the result that opened it, whichever limit that reached.
- **Open,** it admits nothing for the cool-down.
- **Half open,** it admits a round of `trials` calls in all, so one that has a result doesn't make
  room for another. If each succeeds and isn't slow, it closes with no recent calls. The first that
  fails, is slow or is abandoned reopens it. After an abandoned trial, the cool-down runs from the
  moment that it expired.
- **`trials` limits one round, and not the calls that are running.** A trial from an earlier round
  holds no place, and `trial_timeout` doesn't stop your call, so trials that hang can pile up. Rounds
  are at least a cool-down apart. So if your own timeout ends each call within `cool_down` of its
  `ask`, no more than `trials` run at once. With a longer timeout, multiply that by timeout /
  `cool_down`, rounded up: 3 trials, a timeout of 5s and a cool-down of 1s allow at most 15. With no
  timeout, or a cool-down of 0s, there's no limit.
- **An unused ticket** isn't a success, a failure or a slow call, and your judge isn't asked. It takes
  no room in the window, isn't in a reading and doesn't start the first slice. A trial's place can be
  passed on any number of times, each with a full `trial_timeout`, and the trials that have passed
  stay counted. With no trial out, the breaker waits half open for as long as nobody asks.
- **An expiry is final once it's found,** by an `ask` or by the result or unused ticket of any trial
  in that round, which is then `:late`. Time ended that round, so the result's outcome leaves no
  trace, and the unused ticket frees no place. `state` only looks ahead: until the expiry is found, a
  trial's result that's dated before it still counts, even if `state` has said `:open` for a later
  time.
- **A ticket counts only until the next change of state.** After that, its result is `:late`, even if
  the breaker has closed again. A ticket can't be copied, but you may drop one. That counts for
  nothing while the breaker is closed, and abandons a trial while it's half open.
- **Time never goes backward.** A time before the latest `ask`, counted result, accepted unused
  ticket or final expiry is treated as that latest time. So take all times from one clock: a single
  time that's far ahead isn't undone, and stops the breaker's time, and any cool-down, until the
  others catch up.
- **A call is timed** from its `ask`, moved forward by that rule, to the time that you give `record`,
  as it stands. So replay a log's asks and results in order of time, and not call by call, or slow
  calls that overlap will look quick. In a replay or a test, make times as
  `MonotonicTime.distant_past() + elapsed`.

For a count that's on, a breaker stores each failure or slow call. One that has left the window no
longer counts, but is only dropped when the next of its kind arrives. For rates, it stores four
numbers for each slice that had a result. Each call takes constant time (amortized), except that a
reading may look through the slices, and handing back a trial's ticket looks through the trials that
are out. So a round isn't meant to be quick with more than 1,000 trials out at once.

## What's proved
These rules hold for any valid settings, and for times in any order. A time that goes backward is
moved forward, as described above. The rules about many calls are in proved.stet.

**While it's closed**
- It admits every call.
- It opens exactly when a result reaches a limit that's on. For a count, that's enough recent failures
  or slow calls. For a rate, a failed or slow call has to leave its kind at or above the percentage,
  with at least `min_calls` recent calls. A good call never opens it.
- `failure_limit` failures in a row, all at the same time, always open it. With a failure percentage,
  so do `min_calls` of them, if no recent call has succeeded.
- With both counts off, fewer than `min_calls` results never open a new breaker.

**Once it has opened**
- It admits nothing until an `ask` is dated a whole cool-down after the opening. Until then, each
  refusal holds exactly the time that's left.
- A round admits up to `trials` calls, and refuses none until it has that many. Tickets that it took
  back unused aren't among them.
- It closes only when all of the round's trials have passed. The first that fails, is slow or expires
  reopens it.
- Nobody is locked out for good. An `ask` succeeds if it comes `trial_timeout` plus `cool_down` after
  the last ticket was issued or result was counted. Refusals, late results and handing tickets back
  unused can't put that off.
- It can always recover. If it's left alone for that long, `trials` good calls in a row, all at the
  same time, close it.

**Tickets**
- If the state changed while a ticket was out, it's `:late`, whether it has a result or is unused. It
  changes nothing, except that if it's the first to find that its round has expired, that's final.
- Once one ticket has been late, so is every other that was issued before the same change of state.
- A ticket from a breaker with another id is `:foreign`, and changes nothing. A breaker that's only
  handed its own tickets never calls one `:foreign`.
- An unused ticket never counts as a call, good or bad. One that's accepted only moves the time
  along and frees any place that it held, and the next `ask` at that time succeeds.

**Readings**
- While it's closed, a reading counts exactly the results in the latest slices. A rate decides by the
  numbers that you could read just after the result.
- No late or foreign result alters a reading.
- From an opening, the reading stays the same until the breaker closes, and is then all zeros.

**Settings, ids and memory**
- `new` and `with_id` accept every valid choice of settings and no other. When they fail, they name a
  setting that's wrong.
- `new` draws its id afresh from std's `random_id`, among at least 2^62 numbers. An id never changes.
- Two breakers that differ only in their ids give the same answers to the same events, if each is
  handed its own tickets.
- However long it runs, it stores fewer failures and slow calls than their limits, and none for a
  count that's off. It stores at most `slices` slices, and `trials` trials that are out.

### Where the proofs stop
- **They aren't checked for your own outcome type and judge.** Each rule is proved for one or two
  sample types, such as the demo's. The same code runs for yours, and only passes an outcome to your
  judge.
- **An expiry binds only once it's found,** by an `ask` or by a ticket of that round that comes back.
  `state` doesn't find it. So after `state` has said `:open`, an `ask` or a result with an earlier time
  can still find the round going on.
- **They don't keep apart two breakers with the same id.** That drawn ids differ rests on `random_id`
  and the system's random numbers, and is only tested.
- **They cover calls that return.** Your judge may panic, and so would the breaker if its count of
  results or of changes of state passed 2^56.

### What's checked in other ways
The compiler enforces that `ask`, `record`, `return_unused`, `state` and `recent` use nothing but
their arguments. It also rejects a program that reuses, copies, forges or alters a ticket, hands one
to a breaker of another outcome type, or copies a breaker, and test/misuse.sh tries each of those
misuses.

test/readme_*.sh run this page's examples, and check that they count each call, whether it returns or
fails. test/limits.sh tries each place where a breaker can't be used, and what to do instead.

The defaults, the messages, the grant and sharing through a port are only tested. So are the figures
for outages, the limit on trials that run at once, and that your judge isn't asked about an unused
ticket. The tests also compare the breaker with a slow model on random events, with and without
unused tickets. Nothing checks how long a call takes, though test/large.stet, test/large_rates.stet
and test/large_unused.stet each run ten million of them.
