# Notes

## Open questions about the spec
- **Should a call that hangs count as slow before it comes back?** Here only results count while the
  breaker is closed, so 1,000 calls that never return leave it closed, and the user has to give each
  a timeout. The alternative is to store every call that's out, and expire it as a trial expires.
- **May the judge run under a shared breaker's lock?** Here `record` calls it, so its panic ends the
  program. To avoid that, judging would have to be a separate step that the user calls first.
- **Should an `ask` with an old time be timed from that time?** Here it's timed from the latest time
  that the breaker has seen, so a wait for a shared breaker isn't blamed on the call. But in a log
  that's replayed call by call, 5s calls that began 1s apart all look like 1s calls after the first,
  and never open it. The breaker can't tell the two apart, so timing from the caller's own time
  would mend the replay, and make such a wait count as slow.
- **Should a breaker recover from one time that's far ahead?** Here it doesn't. After a result that's
  dated a year ahead, failures stop aging and no call is slow, and once it opens it refuses for that
  year, saying each time that 30s are left. A real monotonic clock never does this. The alternative
  is a setting for how far a time may fall behind, and an error beyond that.
- **May a late result reveal that a trial has expired?** The spec says that a late result leaves the
  breaker untouched, and that an open breaker admits nothing. When a trial's result is the first to
  find its round expired, keeping both to the letter is impossible: if nothing were stored, a result
  with an earlier time could revive the round. Here the expiry is stored, as `ask` would store it, and
  the result's own outcome and time are ignored.
- **Should `state` settle an expiry too?** Here it only looks ahead. So it can say `:open` for 15s,
  and a trial's result that's dated 14s can still arrive, count and keep the breaker from opening.
  To rule that out, `state` would have to change the breaker.
- **How do the trials decide?** The spec doesn't say. Here every trial has to succeed without being
  slow, and the first that doesn't reopens the breaker.
- **Is a threshold a count or a rate?** "Too many" is read as a count, such as 5 of the last 20
  calls. A rate would need a minimum number of calls too, and could be crossed by a good call.
- **What is "allowed" a limit on?** Here it's all the trials of one round, and not only those that
  are out at once, so a trial that has come back doesn't make room for another.
- **Does a round have to cope with a huge number of trials?** Here the work grows with the square of
  those that are out at once. 1,000 take no noticeable time, 100,000 take 1.5s and a million take
  over 100s. A sorted tree would mend that, at the cost of more code and proofs.

## Rules that must always hold
1. While the breaker is open, no call gets through, for the whole cool-down.
2. While it tests recovery, no more trials get through than I allowed, and it closes only once all
   of them have gone well.
3. A result from before any change of state leaves the breaker untouched, even if it has since
   closed again. No result counts twice.
4. The breaker opens when too many recent calls failed or were slow, and not before. A good call
   never opens it.
5. Trials that never come back can't lock me out for good.
6. The same events at the same times give the same decisions on every run, whichever way the breaker
   was made.
7. A ticket counts only with the breaker that issued it. Any other breaker calls it foreign and is
   left exactly as it was, unless I gave both the same id myself. A breaker can't be copied.
