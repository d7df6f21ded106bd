# Notes

## Rules that must always hold
1. A closed breaker opens exactly when a failed or slow call brings its own kind to a limit that's on,
   whether that's a count or a percentage of the recent calls. At least one limit is on. A good call
   never opens it, and a percentage never does on fewer calls than my minimum.
2. While the breaker is open, no call gets through, for the whole cool-down.
3. While it tests recovery, no more trials get through in one round than I allowed, and it closes
   only once all of them have gone well. A trial from an earlier round holds no place.
4. Trials that never come back can't lock me out for good.
5. A ticket from before any change of state leaves the breaker untouched, however it comes back, and
   even if the breaker has since closed again. It may store an expiry that it's the first to find,
   since time ended that round, but its outcome leaves no trace. No ticket comes back twice.
6. A ticket counts only with the breaker that issued it. Any other breaker calls it foreign and is
   left exactly as it was, unless I gave both the same id myself. A breaker can't be copied.
7. A ticket that's handed back unused never counts as a call or a trial, good or bad, and any place
   that it still held in a round is free.
8. The same events at the same times give the same decisions on every run, whichever way the breaker
   was made.
9. The numbers that I read are the ones that it decides by, and no late or foreign result alters
   them. From an opening until it closes, they stay as they were just after the result that opened it.
10. The memory for rates is bounded by the number of slices, however heavy the traffic.
11. If I guard a call as README.md shows, it's counted, whether it returns an outcome or fails.
12. An outcome type that borrows works in a shared breaker just as it does alone.
