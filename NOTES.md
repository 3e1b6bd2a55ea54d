# Notes

## Open questions
README.md gives the choices that the spec leaves to the builder. These are for the owner:

1. Should `ascending` and `descending` take float keys? They do, and all keys that are or hold a NaN
   are one key, the largest. So `(NaN, "Ann")` and `(NaN, "Bo")` share an entry, and `descending`
   puts it first. Refusing floats at compile time would be safer, and faster for other keys, but
   would break the callers that use them.
2. Should a broken comparator be reported? The spec leaves it to the caller, so it isn't. With `<=`,
   a set stores a key twice and then can't find it. One more comparison in each `put` and `add`
   could catch that mistake with a panic, though not two different comparators on one map.

## Rules that must always hold
1. Every answer is the one that a sorted array would give, and an edit never loses, repeats or
   changes any other entry.
2. Selecting at a stored key's rank returns that key.
3. A cursor gives each entry within its bounds, in order, whichever way it moves, and never gives
   one from outside them.
4. No order of inserts and removals makes a lookup or an edit worse than logarithmic, and walking a
   range adds only time in proportion to the entries visited.
5. Bulk loading sorted input takes linear time, and gives the same contents as inserting one by one.

## Other rules
- `range_by_rank` and `seek` keep to the ranks that exist, so one that's out of range isn't an error.
- `NotSorted` gives the index of the first key that belongs before the previous one.
- If the closure that's given to `update` fails, the failure passes on, and what it had changed stays.
- A cursor that turns back and forth at one spot may take logarithmic time for each step.
- Keys and values needn't be copyable, but they have to own their data, so use Text and not Str.
