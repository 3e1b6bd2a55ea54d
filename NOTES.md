# Notes

## Open questions
None.

## Rules that must always hold
1. Every answer is the one that a sorted array would give, and an edit never loses, repeats or
   changes any other entry.
2. Selecting at a stored key's rank returns that key.
3. A cursor gives each entry within its bounds, in order, whichever way it moves, and never gives
   one from outside them.
4. No order of inserts and removals makes a lookup or an edit worse than logarithmic, and walking a
   range adds only time in proportion to the entries visited.
5. Bulk loading sorted input takes linear time, and gives the same contents as inserting one by one.
