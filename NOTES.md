# Notes

## Rules that must always hold
1. Every answer is the one that a sorted array would give, so selecting at a stored key's rank returns
   that key. An edit never loses, repeats or changes any other entry.
2. A cursor gives each entry within its bounds, in order, whichever way it moves, and never gives
   one from outside them.
3. Each lookup, edit, move, total and search for an amount takes logarithmic time, whatever the
   weights and the order of edits. Walking a range adds only time in proportion to the entries visited.
4. A bulk load gives the same contents as inserting one by one. Loading sorted input takes linear
   time, with or without weights.
5. After any calls, even one that failed, every total and every search for an amount gives what
   adding up the weights of a sorted array would. Totals and amounts are exact, even beyond 2^63 - 1.
6. A negative weight is never stored.
7. A plain map or set pays nothing for weights, in time or in memory.
8. After a move, the entry is at the rank that the call gave, with its new key exactly as given and
   the value that it had. A call that says that it didn't move the entry has changed nothing.
9. Keys and values that have a cleanup work in every call, plain or weighted, and don't stop a
   program's release. Each is cleaned up exactly once, and never while it's still stored. One that a
   call returns is the caller's to drop.
10. `ascending` and `descending` don't look for a NaN in a key whose type has no float, and otherwise
    look through only one of the two keys, unless that one holds a NaN.

## Other rules
- A cursor that turns back and forth at one spot may take logarithmic time for each step.
- An entry is only weighed as it's stored. So a key or a value that a `put`, an `add`, a load or a
  refused `move` drops is never given to the rule.
