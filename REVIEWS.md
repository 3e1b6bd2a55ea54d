# Reviews

## 2027-01-07, at 4a2cd96
One bug was found. No call gave a wrong answer, lost an entry or was slow.

### Bug: a plain map or set refuses any key or value type that has a `cleanup`
The input is this program, in a project that has added the package:

```stet
import local/ranked { SortedMap, ascending }

unique type Hold { name: Text } cleanup release(name)

fn release(name: Str) { Log.line("released {name}") }

fn main() {
  var holds = SortedMap<Int, Hold>.new()
  _ = holds.put(1, Hold { name: "Ann" }, ascending)
  Console.print("{holds.size()}")
}
```

**The right answer** is to print `1` and log `released Ann`. SPEC.md and README.md promise any key
and value types, and the tickets for weights and for `move` include those that can't be copied.
NOTES.md only asks that they own their data. A cleanup is Stet's usual way to release a hold or a
lock, so a map of holds by the time that they expire is an ordinary use.

**What it did:** it doesn't compile, under `stet run` or `stet build`.

    error: effect-not-allowed: What answers for the type that's chosen here uses `Log.line` through
    the cleanup of `Hold`, `release`, which isn't allowed where the generic code calls it.

The same goes for a `SortedSet` of such keys, for a `Box<Hold>` value, and for a cleanup that uses no
port. A weighted map takes such a value, and so does Stet's own `Map`. It's a regression: the program
gives the right answer at 43d9c8f, before weights were added, and is refused from cc8d730 on.

### For the owner to decide
- A type that says `must finish` is refused too, as it was before weights. That may be right, since
  a map can drop what it holds, but neither README.md nor NOTES.md says so.
- A program that says `must not panic` can't be released if it uses a map. `put`, `move` and even
  `size` are each reported as calls that may panic.
- In a book of 995 → 40 and 1000 → 25, moving 995 to 1000 returns none, just as moving a missing
  key does. A caller that takes none for "already gone" leaves 40 shares on offer at the old price.
  This is the open question in NOTES.md.
- Two that you've settled still lose or repeat data with no warning. Putting `(NaN, "Ann")` → 1 and
  then `(NaN, "Bo")` → 2 leaves only `(NaN, "Ann")` → 2. With `<=` as the comparator, a set stores 1
  twice and then doesn't find it.

### What was tried
All of it was from programs outside the repository.

- About 3 million random edits of a weighted map with Text keys, in an optimized build, beside a
  sorted list written for this review. They included moves, and updates that fail. Searches, cursors,
  totals beyond 2^63 and `reach` were compared too. Maps began at each size from 0 to 699, and at
  several up to 520,000.
- Five patterns of moves on 10 thousand, 1 million and 10 million entries, with each call timed. The
  slowest took 0.4 ms. Loading 10 million entries that share two keys took 0.3 s.
- Passing a key from `last`, `reach` or a cursor back to an edit, and moving large values. Neither
  slows down as the map grows. The compiler refuses an edit while a cursor is in use.
- NaN in floats, records, arrays, lists, Boxes and Frozens; empty and non-ASCII Texts; the least and
  greatest Ints as keys and ranks; optional and `()` keys; and values that are 16 KB, files, stored
  functions, other maps or a recursive type.
- The README's three examples, and a release of the demo in another project.
