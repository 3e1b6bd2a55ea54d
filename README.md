# ranked
This Stet package has maps and sets that keep their keys in order, and that can also be read by
position. A leaderboard can use one to find a player's rank or the top ten, and a trading system can
use one to find the nearest price level. If you give the entries weights, such as the shares at each
price, it can also add up any range and find the entry at which an amount is reached.

You choose the order by passing a comparator. The entries are kept in a B-tree that counts how many
lie under each node, so lookups and edits take logarithmic time, whether they go by key or by position.

Keys and values can have any type, even one that can't be copied or has a cleanup, with two limits.
A type has to own its data, so use Text and not Str. And it can't say `must finish`, or hold something
that does, since a map may drop what it holds.

## A first program
Run these commands in an empty folder. They expect this package's folder to be beside that one and to
be called `ranked`, so change `../ranked` if it's somewhere else.

```sh
stet new . tool empty
stet add ../ranked local/ranked
cat > src/main.stet <<'EOF'
import local/ranked { SortedMap, ascending }

fn main() {
  var offers = SortedMap<Int, Text>.new()
  _ = offers.put(1010, "Cy", ascending)
  _ = offers.put(995, "Ann", ascending)
  _ = offers.put(1000, "Bo", ascending)

  Console.print("{offers.rank(1010, ascending)} offers are cheaper than 1010")
  if offers.select(0) is some(best) { Console.print("{best.value} is cheapest") }
  if offers.floor(1005, ascending) is some(near) { Console.print("1005 rounds down to {near.key}") }

  for offer in offers.range(:included(1000), :unbounded, ascending) {
    Console.print("{offer.key} from {offer.value}")
  }
}
EOF
stet run
```

The program prints this:

```text
2 offers are cheaper than 1010
Ann is cheapest
1005 rounds down to 1000
1000 from Bo
1010 from Cy
```

You can run the other programs on this page in the same way, by putting one in src/main.stet. For a
longer example, demo/main.stet has a leaderboard and an order book.

## What's proved, in short
Stet proves these for a sample type of key and value, and for a sample comparator:

- Lookups, edits, ranks, ranges and cursors give what a sorted array would, and an edit leaves every
  other entry as it was.
- A bulk load gives the same contents as inserting the entries one by one.
- Totals are exact, and they stay right after every edit, even one that fails.
- The tree stays balanced, so its depth is at most the logarithm of its size.
- No call on a plain map or set, which is one without weights, panics or runs forever. That leaves out
  your own closures, running out of memory or stack, and a map of 2^55 entries.

These are only tested:

- The calls give the right answers for other types and comparators.
- Each key and value is cleaned up exactly once.
- A weighted map or set doesn't panic, unless a weight is negative.
- Each call's time grows as this page says.

The last two sections, [The proofs](#the-proofs) and [The tests](#the-tests), give the details.

## Comparators
A comparator is a function or a closure, `before(a, b)`, that says whether `a` comes strictly before
`b`. So write it with `<`, and never with `<=`. `ascending` and `descending` are ready to use.

- Pass the same one to every call on a map or set, and make it a consistent order. Otherwise the
  answers are wrong, an edit may overwrite or remove another key's entry, and nothing reports it.
- `<` on floats isn't a consistent order if a key is NaN, so compare floats with `ascending` or
  `descending`. To them, all keys that are or hold a NaN are the same key, which is the largest.
- Two keys are the same key if neither is before the other, and each key is stored once. To keep
  ties, as a leaderboard does, break them in the comparator by a name or an id.
- "First", "floor" and "low" all go by the comparator. With `descending`, the first key is the
  largest.

If a key has a float among other fields, go field by field, and use `ascending` for just the float:

```stet
data Run { seconds: F64, name: Text, laps: List<F64> }

fn is_faster(a: Run, b: Run) -> Bool {
  if ascending(a.seconds, b.seconds) { return true }
  if ascending(b.seconds, a.seconds) { return false }
  a.name < b.name
}
```

Runs whose time is NaN then come last, and their names still tell them apart. It reads `name` only if
the times tie, and never reads `laps`. Given a whole key, `ascending` would read it all (see
[Time and memory](#time-and-memory)).

## Calls
This table is for `SortedMap<K, V>`, which gives entries as `Entry { key, value }`. `SortedSet<K>`
gives keys instead, has `add` in place of `put`, and has no `get` or `update`. Its `add` and `remove`
return whether they changed it. Ranks start at 0, and a call that finds nothing returns none.

| Call | What it does |
|-|-|
| `new()` | Makes an empty map. |
| `from_sorted(entries, before)` | Loads a sorted list in linear time, or fails with `NotSorted`. |
| `of(entries, before)` | Sorts a list, and then loads it. |
| `size()`, `is_empty()`, `clear()` | Count or drop all the entries. |
| `get(key, before)`, `has(key, before)` | Look a key up. |
| `put(key, value, before)` | Stores a value, and returns the one that it replaced. |
| `update(key, before, change)` | Lets `change` edit a value in place, and says whether there was one. |
| `remove(key, before)` | Removes a key, and returns its value. |
| `move(key, new_key, before)` | Gives an entry a new key, and returns its rank before and after. |
| `floor(key, before)`, `ceiling(…)` | Find the nearest entry at or before a key, or at or after it. |
| `predecessor(key, before)`, `successor(…)` | Find the nearest entry strictly before a key, or after it. |
| `rank(key, before)` | Counts the keys before a key, which needn't be stored. |
| `select(rank)`, `first()`, `last()` | Read an entry by its position. |
| `remove_at(rank)`, `pop_first()`, `pop_last()` | Remove an entry by its position, and return it. |
| `count(low, high, before)` | Counts the keys between two bounds, without visiting them. |
| `range(low, high, before)` | Returns a cursor over the entries between two bounds. |
| `range_by_rank(start, end)`, `cursor()` | Return a cursor over the ranks `start..end`, or over everything. |

- A bound is `:included(key)`, `:excluded(key)` or `:unbounded`. Bounds that cross give an empty range.
- `range_by_rank` keeps to the ranks that exist, so one that's out of range isn't an error.
- If a key is put or loaded twice, the map keeps the first key and the last value.
- `NotSorted` gives the index of the first key that belongs before the previous one.
- If `change` fails, `update` passes the failure on. What it had changed stays, and a weighted map's
  totals include that change.

## Moving an entry
`move` gives an entry a new key, such as a player's new score or a level's new price. In a map the
value goes with it, and in a set the new key takes the old one's place.

```stet
import local/ranked { SortedMap, ascending }

fn main() {
  var offers = SortedMap<Int, Text>.new()
  _ = offers.put(995, "Ann", ascending)
  _ = offers.put(1000, "Bo", ascending)

  if offers.move(1000, 990, ascending) is some(moved) {
    Console.print("Bo goes from rank {moved.old_rank} to rank {moved.new_rank}")  // 1 to 0
  } else {
    Console.print("There's no offer at 1000, or there's already one at 990")
  }
}
```

- It returns a `Moved { old_rank, new_rank }`, which has the entry's ranks before and after the call.
- It returns none, and changes nothing, if the present key isn't stored, or if another entry already
  has the new key. So it never overwrites an entry. `has(key, before)` then tells you which it was.
  The new key is dropped, as it is by an `add` that changes nothing.
- The new key is stored exactly as given, even if the comparator calls it the same as the present
  one. That counts as a move, with both ranks equal.
- A weighted map or set weighs the entry again, with its new key.

## Cleanups
Each key and value that you give to a map or set is cleaned up exactly once, and never while it's
stored.

- One that a call returns, as `put`, `remove` and `pop_first` do, is yours to drop.
- One that a call neither keeps nor returns is dropped by that call. That's so for the key that
  `remove` or `move` takes out, a repeated key, a value that a load replaces, and all the input of a
  load that fails.
- `clear` drops all the entries, and so does dropping the map. Neither promises an order.

## Cursors
A cursor rests between two entries, and begins at the start of its range. `next()` and `previous()`
move over one entry and return it, or return none at a bound. `for` walks it forward, and
`for entry in cursor.reversed()` walks the same entries from last to first. `count()` says how many
are ahead, and `rank()` gives its position in the whole map. `seek_start()`, `seek_end()` and
`seek(rank)` jump within the range, so `cursor.seek(map.rank(key, before))` goes to a key. A seek to a
rank outside the range stops at the nearer bound.

A cursor borrows its map, so the compiler refuses an edit while one is still in use. To edit during a
walk, save `cursor.rank()`, make the edit, and carry on with `range_by_rank`, allowing for any entries
that you added or removed before that rank.

## Weights
To make a map or set weighted, declare a type that says what an entry weighs, and give it as the last
type argument. This order book finds the level that fills an order:

```stet
import local/ranked { Entry, SortedMap, Weight, WeightRule, ascending }

type Level = Entry<Int, Weight>  // A price, and the shares that are offered at it.
type Shares {}

Shares is WeightRule<Level> {
  fn weight(level: Level) -> Weight { level.value }
}

fn main() {
  var offers = SortedMap<Int, Weight, Shares>.new()
  _ = offers.put(995, 40, ascending)
  _ = offers.put(1000, 25, ascending)
  _ = offers.put(1010, 60, ascending)

  Console.print("{offers.total_between(:unbounded, :included(1007), ascending)} up to 1007")  // 65

  // An order for 70 shares, at no more than 1020, takes all of two levels and 5 shares at 1010.
  if offers.reach(70, :unbounded, :included(1020), :forward, ascending) is some(fill) {
    Console.print("{fill.rank} whole levels, and {fill.part} shares at {fill.entry.key}")
  }
}
```

A set's rule weighs a key, as in `Points is WeightRule<Standing>` for a `SortedSet<Standing, Points>`.
A weighted map or set has all the calls above, and its totals follow every edit. It also has these:

| Call | What it does |
|-|-|
| `total()` | Adds up all the weights. |
| `total_between(low, high, before)` | Adds up the entries that `range` would give. |
| `total_by_rank(start, end)` | Adds up the entries that `range_by_rank` would give. |
| `reach(amount, low, high, direction, before)` | Finds the first entry within the bounds at which the running total is at least `amount`. |

`reach` goes `:forward` from the low bound, or `:backward` from the high one, and changes nothing. It
returns a `Reached { entry, rank, part }`. The rank is in the whole map, and `part` is the amount less
the weights passed before that entry, so it's from 1 to the entry's weight. It returns none if the
amount is 0 or less, or is more than the range's total.

- A `Weight` is an Int from 0 to 2^63 - 1. Totals and amounts are i128s, so they're always exact.
- If your rule works out a negative number, it panics in the call that would have stored the entry.
  To rule that out, keep the quantity as a `Weight`, as above, and test outside input by `Weight.of`.
- The rule has to give the same entry the same weight every time, and can't use a port. For a key or
  a value that has a cleanup, name its type in the rule, since Stet refuses a rule that's generic
  in it.
- Weights aren't stored, so a total or a search may call the rule some hundreds of times, as may an
  edit that splits or merges a node. Keep it cheap: if a level has a queue of orders, keep their sum
  in the value too.
- A cursor's type has the rule, as in `Cursor<Level, Shares>`. A plain map's rule is `Unweighted`, so a
  function that's generic over `W: WeightRule<Level>` takes either kind.

## Time and memory
The figures here come from one machine. [bench/README.md](bench/README.md) has the measurements.

Each lookup, edit, move, count, seek, total or `reach` takes logarithmic time in the worst case, whatever
the weights, and `total()` takes constant time. A walk in one direction takes one search, and then
constant time for each entry on average. `clear` takes linear time. So do the methods that a cursor has
just because it's an iterator, such as `last()` and `reversed().count()`. For the last entry of a range,
write `reversed().first()`.

- With a million Int keys in random order, a `get` takes about 160 ns and a `put` about 260 ns. With ten
  million they take a little over twice as long.
- Calls near the first or last key are much faster, because those leaves are kept beside the tree. That
  suits queues, sliding windows and order books.
- A `move` takes up to a fifth longer than a `remove`, a `put` and two `rank`s, which wouldn't notice
  that the new key is in use.
- A weighted map's edits take about as long as a plain one's if its rule is cheap. A total of a range or
  a `reach` takes about 0.4 to 1.1 us on a million entries.
- Nodes are sized for entries of 16 to 32 bytes, and an edit moves up to a leaf's worth of them. So
  consider keeping a value of hundreds of bytes in a `Box`.
- In a large map, a comparator that follows a pointer, as comparing Texts does, waits for memory at
  most steps. That can take half of a caller's time.
- While a map of millions shrinks, a rare removal takes several milliseconds, as Stet's allocator
  gives memory back to the system.

`ascending` and `descending` look for a NaN. That's free if the key's type has no float anywhere in
it. If it has one, each comparison reads the whole of one key, even its Texts and the fields that
don't decide the order. So the cost grows with the size of the key, without limit. Adding a small key
such as `(F64, Text)` takes up to two fifths longer than with `<`, and adding one that has 1,000 floats
takes about 100 times as long. A key that's just an F64 pays more in a JavaScript build than in a native
one. For a large key that has a float, write a comparator that goes field by field, as under
[Comparators](#comparators). If you know that no key holds a NaN, `(a, b) => a < b` also saves the cost.

A map of Int keys and values uses 17 bytes for each entry if it was loaded or filled in order, and about
24 if it was filled at random. After many removals it can use up to about 50.

- After removals the process holds more than the map uses, since Stet's allocator keeps much of what's
  freed. It held 110 bytes for each entry when one in ten was left, and 520 when one in a hundred was.
  It can hold all that it did when the map was largest, so set a memory limit by that size, and not by
  the entries that are left.
- A bulk load holds its input until the tree is built, so for a moment it needs room for both.
- A weighted map's totals take 16 bytes for each node, which is about 0.3 for each entry. A plain map or
  set keeps no totals, and an optimized build does no work for them.

## The proofs
The proofs about maps and sets use one sample key type, a record, with Int values. Where order matters,
they use one comparator, which goes by an Int in the key and so allows ties. Your own types and
comparator run the same code, but aren't part of the proofs.

These are proved of the tree under both types:

- It acts as a list. Reading, removing and loading by position give exactly what a list would.
- It stays balanced after any edits. No node outgrows its width, the leaves at the two ends stay
  within a fixed size, and the tree's depth is at most the logarithm of its size.

These are proved of the calls, in proved.stet and laws/:

- A new, cleared or loaded map or set has its keys in order, and every edit keeps them so.
- While they're in order, `get`, `has`, the four nearest-key searches, `rank`, `count` and `range`
  give what a sorted array would, and selecting at a stored key's rank returns that key.
- So do the calls that go by position, such as `select`, `first`, `pop_last` and `range_by_rank`.
- Putting or adding a new key, and removing a key, change just that entry.
- Putting a key that's already there returns the old value, keeps the stored key, stores the new
  value and changes nothing else. Adding one to a set leaves its keys exactly as they were.
- `move` moves an entry exactly when its key is stored and no other entry has the new key. The entry
  was at `old_rank` and is now at `new_rank`, with exactly the new key and the value that it had.
  All the others are as they were. If it returns none, it has changed no entry.
- `update` says whether the key is there, and can only change that key's value, even if `change`
  fails. `change` gets the stored value, what it leaves is stored, and its failure is passed on.
  Those last three are proved of the one helper that `update` calls, for a sample `change` that adds
  any amount and may then fail.
- `from_sorted` fails exactly when its input is out of order, and gives the first index at which it
  is. Otherwise its result is what inserting the entries one by one gives, even if keys repeat. So is
  `of`'s, for input in any order.
- A cursor's `next` and `previous` give each entry in its range in turn, and none from outside it.
  `reversed` gives the entries that are still ahead of the cursor, from last to first, so it gives
  none after `seek_end`. A seek goes to the place that's asked for, or to the nearer bound. A
  cursor's `rank` is its position in the whole map, even if its range is empty.
- `ascending` and `descending` are consistent orders for every Int and F64, including NaN. For other
  keys, such as a tuple that holds a float, that's only tested.
- No call on a plain map or set panics or runs forever, whatever its arguments are and whatever the
  comparator answers, apart from the limits below.

These are proved of weights, in laws/weights.stet:

- A weighted map's or set's calls return and change just what a plain one's do.
- The totals that it keeps are right when it's new or loaded, and after every edit, even an `update`
  that fails.
- So `total` and `total_by_rank` give the exact sum of their entries' weights. While the keys are in
  order, so does `total_between`.
- While they're in order, `reach` finds nothing exactly when the amount is 0 or less, or more than the
  range's total. Otherwise it gives the entry, the rank and the part that a walk from that bound would.
- No edit, load, total or `reach` runs forever.

The proofs have these limits:

- Most proofs about weights hold for any weight rule that always returns. Those about what a load
  contains, about panics and about running forever use a sample rule, which reads an Int in the entry.
- With that rule, a weighted edit or load can only panic if a total overflows or the map grows too
  large. No memory holds enough entries for either, but that's an argument and not a proof.
- Your own closure or weight rule may still panic, and a program may run out of memory or of stack.
  A recursion only goes as deep as the tree. An insert panics if it would pass 2^55 entries, which no
  memory holds.
- `stet add` reports 58 unproved guards, which are checks at run time, because it doesn't use these
  proofs. They're proved never to fail (laws/no_panics.stet), except for those on the stack, on the
  limit of 2^55 and on weights. Even so, they stop the release of a program that says
  `must not panic`, if it so much as calls `put` or `size`.

## The tests
The tests compare the public calls with a plain sorted array, under three comparators, and
test/large.stet and test/large_weights.stet check maps of a million entries. These are tested and not
proved:

- The calls work with other key and value types, and with other comparators.
- Each key and value is cleaned up once, and not while it's stored (tests/cleanups.tests). A program
  whose types have a cleanup can be released (test/release.sh).
- A weighted map's or set's calls don't panic, and a negative weight does (test/misuse.sh).
- Running time grows as it should. The tests limit the comparisons of every call that makes any.
  test/work.stet counts all the work of lookups, edits, moves, totals, `reach`, walks and sorted loads,
  with and without weights, and limits how it grows with the size. For single calls that's the average
  of 500, so it could miss a rare slow one. It also limits how much of a key `ascending` and
  `descending` read.

No proof or test shows that weights cost a plain map nothing. That was only measured.

To check the package yourself, run `stet prove --thorough` and then `stet test --thorough --scripts` in
its folder. The first proof takes ten minutes or so.
