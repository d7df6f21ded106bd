# Reviews

## 2027-01-06, at 18c28f5
**No bug found.**

### What I tried
All of it was from a separate project that imports the package.
- Six million random events, against a model written apart from the project's own. They had ties,
  times out of order and at both ends of time, invalid and extreme settings, replaced breakers, and
  late, foreign and unused tickets. Every answer matched, in a build and in a release.
- Two million more with no unused tickets. The version from before `return_unused` gave the same
  answers.
- The README's examples and its figures for outages, ten outcome types, and sixteen ways to reuse,
  copy or forge a ticket or a breaker. None of the sixteen compiles.
- Eight workers on four cores, through a port. Of 2.4 million tickets, the reading counted exactly
  the 1.6 million that were used. A round of 1,000 trials, whose places were passed on all the while,
  let exactly 1,000 be kept.
- Fifty million calls with each of three kinds of window. Each run took under a second and 40 MB.
- Fourteen slips, planted in a copy of the code. `stet prove` refused thirteen. The other let the id
  choose the first period's number, which changes no answer.

### Gaps for the owner to decide
I saw each of these. README.md names all but the last, so none is counted as a bug. Worst first:
1. **One time that's far ahead stops the breaker's clock,** and an unused ticket can bring it too.
   With `failure_limit: 1`, I handed one back dated a year ahead, and failed a call at 1s. On day 300
   it still refused, with "open for another 30s". With slow calls of 2s and a limit of 1, a call of an
   hour wasn't slow.
2. **Calls that hang never open it.** With 1,000 out for a day, and a slow limit of 1, it was closed.
3. **A rate alone may never open it in quiet hours.** With `failure_limit: none` and the default
   `Rates`, 1,000 failures in a row, 4s apart, left it closed, since a minute held only 15.
4. **A healthy call that outlasts `trial_timeout` keeps it from closing.** With the default of 60s, a
   hundred good trials of 61s never closed it.
5. **A shared breaker's judge can end the program.** Its panic did, from inside `tasks.isolated`.
6. **A used ticket that's handed back as unused hides its call.** One round of 3 trials gave out 1,000
   tickets that way, each held for 5s, and stayed half open.
7. **Breakers that are given the same id count each other's tickets.** One's failure opened the other.
8. **A log that's replayed call by call hides slow calls.** Six of 5s, begun 1s apart, left it closed,
   with a limit of three at 2s.
9. **`state` can say `:open` and take it back.** It said so for 90s, when the only trial was due to
   expire. That trial's success, dated 89s, then closed the breaker.
10. **A very large round is slow.** Handing back 1,000 trials took 0.2ms, and 100,000 took 1.3s.
11. **A breaker whose outcomes borrow can't be shared.** `Breaker<Str>` works alone, but the README's
    `locked port` line doesn't compile for it, or for `[u8]` or a record that holds a `Str`. The error
    blames `ask`, and not the outcome. `Text` and `List<u8>` work.

## 2027-01-06, at 8d8d209
**No bug found.** The code is as it was at the review above, so I looked at what surrounds it.

### What I tried
- An HTTP server on four cores, with the README's port, in front of a real provider that was healthy,
  failing or hanging. Of 64 callers that rushed in after a cool-down, exactly 3 reached it. Results
  that were out at an opening were late, and the readings matched the replies.
- Tasks that were canceled with a ticket out. `record` and `return_unused` still worked.
- The project's tests as JavaScript, as Wasm and optimized. Each way, 125 passed, and 6 on sharing
  can't be run.
- 5,000 random scripts, each replayed with its times shifted or stretched in four ways. No answer
  changed.
- More ways to get a second ticket or breaker: a constant, JSON, a cleanup and `shared_state`. None
  compiles. Drawn ids also stay apart in a user's generated tests and simulations.
- A judge that holds a list, two ports of one type, and a Map of 200,000 breakers (0.2s, 126 MB).
- A million calls, each with a reading, took 0.07s with 1, 60 or 10,000 slices. The slowest reading,
  of 10,000 slices after a silence, took 20us.
- `stet publish` passes, in five minutes. It warns that six rules in proved.stet aren't proved for
  every importer, as README.md leads one to expect.

### More gaps for the owner to decide
I saw each of these. They follow from rules that README.md gives, or from the language, so none is
counted as a bug. Worst first:
1. **A call that fails in Stet's usual way is never counted.** I kept the README's three lines (`ask`,
   `reply = charge()`, `record`), and had `charge` use std's `web.Client`. Its failure skips `record`
   and drops the ticket, and `stet check` gives no warning. All of 1,000 calls that got a 500, and 100
   that timed out, reached the provider, and the breaker stayed closed with a reading of all zeros. With
   a `catch` on `charge`, the tenth failure opened it. A panic loses the ticket too, and a cleanup can't
   hold one. README.md says that a dropped ticket counts for nothing, but not that a failure drops it.
2. **The README's rate settings don't always ride out a two-second outage.** At 200 calls a second,
   they need over two seconds of good calls first, and a breaker that's new or has just closed has
   none. An outage of 25ms at the start opened it for 30s. So did one of two seconds that began a
   second after it closed.
3. **Trials from earlier rounds may still be running, and don't hold a place.** With 3 trials and a
   cool-down of 1s, two of each round hung and the third failed. After 50s, 98 were out at once. With a
   cool-down of 0s, which is valid, none of 9,999 calls was refused.
4. **Some programs can't use it as it is.** Under `must not panic`, a call of `ask` or `record` isn't
   ready for a release, though `must only panic explicitly` is fine. A breaker can't be kept in
   `shared_state`, and `Settings` can't be read from JSON, since it holds Durations.
