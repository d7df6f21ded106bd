# Notes

## Open questions about the spec
None.

## Rules that must always hold
1. While the breaker is open, no call gets through, for the whole cool-down.
2. While it tests recovery, no more trials get through than I allowed, and it closes only once all
   of them have gone well.
3. A result from before any change of state leaves the breaker untouched, even if it has since
   closed again. A late result may store an expiry that it's the first to find, since time ended
   that round, and the result's outcome leaves no trace. No result counts twice.
4. The breaker opens when too many recent calls failed or were slow, and not before. A good call
   never opens it.
5. Trials that never come back can't lock me out for good.
6. The same events at the same times give the same decisions on every run, whichever way the breaker
   was made.
7. A ticket counts only with the breaker that issued it. Any other breaker calls it foreign and is
   left exactly as it was, unless I gave both the same id myself. A breaker can't be copied.
