# Reviews

## 2027-01-07, at 4a2cd96
One bug was found. No call gave a wrong answer, lost an entry or was slow.

### Bug: a plain map or set refuses any key or value type that has a `cleanup`
The input is this program, in a project that has added the package:

```stet
import local/ranked { SortedMap, ascending }

unique type Hold { name: Text } cleanup release(name)

fn release(name: Str) { Log.line("released {name}") }

fn main() {
  var holds = SortedMap<Int, Hold>.new()
  _ = holds.put(1, Hold { name: "Ann" }, ascending)
  Console.print("{holds.size()}")
}
```

**The right answer** is to print `1` and log `released Ann`. SPEC.md and README.md promise any key
and value types, and the tickets for weights and for `move` include those that can't be copied.
NOTES.md only asks that they own their data. A cleanup is Stet's usual way to release a hold or a
lock, so a map of holds by the time that they expire is an ordinary use.

**What it did:** it doesn't compile, under `stet run` or `stet build`.

    error: effect-not-allowed: What answers for the type that's chosen here uses `Log.line` through
    the cleanup of `Hold`, `release`, which isn't allowed where the generic code calls it.

The same goes for a `SortedSet` of such keys, for a `Box<Hold>` value, and for a cleanup that uses no
port. A weighted map takes such a value, and so does Stet's own `Map`. It's a regression: the program
gives the right answer at 43d9c8f, before weights were added, and is refused from cc8d730 on.

### For the owner to decide
- A type that says `must finish` is refused too, as it was before weights. That may be right, since
  a map can drop what it holds, but neither README.md nor NOTES.md says so.
- A program that says `must not panic` can't be released if it uses a map. `put`, `move` and even
  `size` are each reported as calls that may panic.
- In a book of 995 → 40 and 1000 → 25, moving 995 to 1000 returns none, just as moving a missing
  key does. A caller that takes none for "already gone" leaves 40 shares on offer at the old price.
  This is the open question in NOTES.md.
- Two that you've settled still lose or repeat data with no warning. Putting `(NaN, "Ann")` → 1 and
  then `(NaN, "Bo")` → 2 leaves only `(NaN, "Ann")` → 2. With `<=` as the comparator, a set stores 1
  twice and then doesn't find it.

### What was tried
All of it was from programs outside the repository.

- About 3 million random edits of a weighted map with Text keys, in an optimized build, beside a
  sorted list written for this review. They included moves, and updates that fail. Searches, cursors,
  totals beyond 2^63 and `reach` were compared too. Maps began at each size from 0 to 699, and at
  several up to 520,000.
- Five patterns of moves on 10 thousand, 1 million and 10 million entries, with each call timed. The
  slowest took 0.4 ms. Loading 10 million entries that share two keys took 0.3 s.
- Passing a key from `last`, `reach` or a cursor back to an edit, and moving large values. Neither
  slows down as the map grows. The compiler refuses an edit while a cursor is in use.
- NaN in floats, records, arrays, lists, Boxes and Frozens; empty and non-ASCII Texts; the least and
  greatest Ints as keys and ranks; optional and `()` keys; and values that are 16 KB, files, stored
  functions, other maps or a recursive type.
- The README's three examples, and a release of the demo in another project.

## 2027-01-07, at d3cbb5b
This review looked where the first one didn't, and found one new bug, which is about speed. No call
gave a wrong answer or lost an entry. The bug above, with types that have a `cleanup`, is still there.

### Bug: `ascending` and `descending` are many times slower than README.md says for a key that holds a list
The input is this program, in a project that has added the package:

```stet
import local/ranked { SortedSet, ascending }

data Clip is Ordered { start: Int, samples: List<F64> }

fn time(name: Str, before: fn(Clip, Clip) -> Bool) {
  clips = List.filled_by(20_000, i => Clip {
    start: i * 7919 % 20_000,
    samples: List.filled(1000, 0.5),
  })

  var set = SortedSet<Clip>.new()
  began = Clock.monotonic()
  for clip in take clips { _ = set.add(clip, before) }
  Console.print("{name}: {set.size()} in {Clock.monotonic() - began}")
}

fn main() {
  time("<", (a, b) => a < b)
  time("ascending", ascending)
}
```

**The right answer** is a second time that's at most 1.5 times the first. README.md says that looking
for a NaN "adds up to half to the time" for keys other than Int, and tells the user to compare floats
with `ascending` or `descending`. Every `start` differs, so the samples never decide the order.

**What it did:** it took about 40 times as long, under both `stet build` and `stet release`, and so
did `descending`. The gap grows with the list, and it's there even if the key can't hold a NaN:

| The list in each key | `<` | `ascending` |
|-|-|-|
| 10 floats | 7 ms | 15 ms |
| 100 floats | 7 ms | 100 ms |
| 1,000 floats | 23 ms | 920 ms |
| 10,000 floats | 120 ms | 9,200 ms |
| 20 short Texts | 17 ms | 90 ms |

Keys that were just a Text or a list of Ints stayed at about README.md's figure, or under it.

### For the owner to decide
- README.md says that a map takes up to about 50 bytes for each entry after many removals, but the
  process can hold much more. After 10 million random Int entries were put and nine in ten removed at
  random, it held 100 MB, or 105 bytes for each. Some of that was reused by a second map, and `clear`
  gave nearly all of it back, so it isn't a leak. It matters to someone who sets a memory limit by
  that figure.
- A map or set can't be compared with `==` or be a field of a `Json` record, and an
  `Entry<Int, Text>` can't be printed. The compiler says so, and nothing promises them, but a
  leaderboard that's saved has to copy its entries out and load them again.

### What was tried
All of it was from programs outside the repository.

- JavaScript and WebAssembly builds, each with 260,000 random calls on a weighted map beside a sorted
  list. The keys were on both sides of 2^53, and the weights were 0, small or near 2^63.
- A cursor's iterator methods, copies of cursors and maps, and reading `rank()` in or after a `for`.
  The compiler refuses the uses that would give a stale rank.
- Callers that are generic over the key or the rule, a generic rule, weighted maps inside a weighted
  map, a recursive weighted type, and a set in a constant or a `where`.
- Comparators that are stored, log, read a neighboring field or answer at random. None made a call
  panic, and reading a field didn't copy it.
- Eight tasks that edit one locked set, and reading one from several cores.
- That a weighted map runs each key's and value's cleanup once, in `put`, `move`, `clear` and `of`.
- Keys that are Decimals, Moments, F32s, u64s, i128s, Bools, Chars, infinities and -0.0, and values of
  256 KB.
- `of` on 4 million entries in five orders, with many repeats, which took at most 0.6 s. The ticket's
  case 6 took 0.1 s. Memory matched README.md for large maps that were filled in order or at random.
- In a user's project: a release under `must only panic explicitly`, claims about a set, and
  `stet prove deps`. All passed, though the last took 13 minutes on a busy machine.
