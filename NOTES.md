# Notes

## Open questions
README.md gives the choices that the spec leaves to the builder. This one is for the owner:

1. May small keys that have a float be a little slower, so that large keys are much faster? The ticket
   asks both for a cheaper NaN check and that no program is slower, and I found no way to write
   `ascending` that does both. A key with no float now pays nothing, and a long one with floats pays
   half. But adding a key such as `(F64, Int)` or `(Text, F64)` takes a tenth to a fifth longer. A key
   that's just an F64 takes about as long natively, but 1.3 to 2.5 times as long in a JavaScript
   build.

## Rules that must always hold
1. Every answer is the one that a sorted array would give, and an edit never loses, repeats or
   changes any other entry.
2. Selecting at a stored key's rank returns that key.
3. A cursor gives each entry within its bounds, in order, whichever way it moves, and never gives
   one from outside them.
4. No order of inserts and removals makes a lookup or an edit worse than logarithmic, and walking a
   range adds only time in proportion to the entries visited.
5. Bulk loading sorted input takes linear time, and gives the same contents as inserting one by one.
6. After any calls, even one that failed, every total and every search for an amount gives what
   adding up the weights of a sorted array would. Totals and amounts are exact, even beyond 2^63 - 1.
7. No single total, search or edit of a weighted map or set is worse than logarithmic, whatever the
   weights and the order of edits, and its sorted load is linear too.
8. A negative weight is never stored.
9. A plain map or set pays nothing for weights, in time or in memory.
10. After a move, the entry is at the rank that the call gave, with its new key exactly as given and
    the value that it had. A call that says that it didn't move the entry has changed nothing.
11. A move takes logarithmic time, and no other call pays for it.
12. Each key and value that's given to a map or set is cleaned up exactly once, and never while it's
    still stored. One that a call returns is the caller's to drop.
13. Keys and values that have a cleanup work in every call, plain or weighted, and don't stop a
    program's release.
14. `ascending` and `descending` don't look for a NaN in a key whose type has no float, and otherwise
    look through only one of the two keys, unless that one holds a NaN.

## Other rules
- `range_by_rank` and `seek` keep to the ranks that exist, so one that's out of range isn't an error.
- `NotSorted` gives the index of the first key that belongs before the previous one.
- If the closure that's given to `update` fails, the failure passes on, and what it had changed stays,
  and is weighed.
- A cursor that turns back and forth at one spot may take logarithmic time for each step.
- An entry is only weighed as it's stored. So a key or a value that a `put`, an `add`, a load or a
  refused `move` drops is never given to the rule.
