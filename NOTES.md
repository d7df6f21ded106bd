# Notes

## Open questions about the spec
- Is it all right that two uses of a ticket's name no longer build? You asked that every one should,
  and also that borrowed outcomes can be shared (rule 14). I found no way to do that but to make
  `Ticket` an alias, and Stet takes no alias in a trait line, `Ticket<T> is Named`, or in the bare
  pattern `Ticket { .. }`. Both need `TicketFor` now. `Ticket<Reply>` works as a type as before.

## Rules that must always hold
1. While the breaker is open, no call gets through, for the whole cool-down.
2. While it tests recovery, no more trials get through in one round than I allowed, and it closes
   only once all of them have gone well. A trial from an earlier round holds no place. A ticket
   that's handed back unused was no trial, and its place is free.
3. A result from before any change of state leaves the breaker untouched, even if it has since
   closed again. A late result may store an expiry that it's the first to find, since time ended
   that round, and the result's outcome leaves no trace. No result counts twice. The same goes for
   a ticket that's handed back unused.
4. The breaker opens when too many recent calls failed or were slow, by any one of the limits that
   are on, and not before. At least one limit is on. A good call never opens it.
5. Trials that never come back can't lock me out for good.
6. The same events at the same times give the same decisions on every run, whichever way the breaker
   was made.
7. A ticket counts only with the breaker that issued it. Any other breaker calls it foreign and is
   left exactly as it was, unless I gave both the same id myself. A breaker can't be copied.
8. A rate opens the breaker exactly when a failed or slow call leaves its kind at or above my
   percentage of the recent calls, and never on fewer calls than my minimum.
9. The numbers that I read are the ones that it decides by, and no late or foreign result alters
   them. From an opening until it closes, they stay as they were just after the result that opened it.
10. The memory for rates is bounded by the number of slices, however heavy the traffic.
11. A ticket handed back unused never counts as a call, good or bad.
12. A program that never hands one back unused gets the same answers as if there were no way to.
13. If I guard a call as README.md shows, it's counted, whether it returns an outcome or fails.
14. An outcome type that borrows works in a shared breaker just as it does alone.
