// Sorted maps and sets that can also be read by position.
//
// A call that compares keys takes a comparator, `before`, which says whether its first key comes
// strictly before its second, as `<` does. Two keys are the same if neither is before the other.
// Pass the same comparator to every call on one map or set.
//
// A map or set that has a `WeightRule` also gives totals of its entries' weights.

pub module

part map, set

import ./cursor
import ./node { Side, Widths }
import ./tree { Tree }
import ./weight

// The most entries in one node. Wide leaves keep the branches few enough to stay in the cache.
const node_widths = Widths { leaf: 127, branch: 63 }

pub type Cursor<T: Owned, W: WeightRule<T> = Unweighted> = cursor.Cursor<T, W>
pub type Reversed<T: Owned, W: WeightRule<T> = Unweighted> = cursor.Reversed<T, W>

// A whole number from 0 to 2^63 - 1.
pub type Weight = weight.Weight

// Says what a map's entry or a set's key weighs. To make a map or set weighted, declare a type that
// meets this, and give it as the last type argument, as in `SortedMap<Int, Weight, Shares>`.
pub trait WeightRule<T: Owned> = weight.WeightRule<T>

pub type Direction = weight.Direction
pub type Reached<T: Owned> = weight.Reached<T>

// The rule of a map or set that has no weights.
pub type Unweighted = weight.Unweighted

// One end of a range. "Low" and "high" go by the comparator, so with `descending` the low bound is
// the larger key.
pub type Bound<K: Owned> = unbounded | included(read K) | excluded(read K)

// The input to `from_sorted` wasn't sorted. The key at this index belongs before the previous one.
pub data NotSorted { index: Size }

NotSorted is Shown {
  fn text(self) -> Text { "the key at index {@index} is out of order" }
}

// The rank that an entry had before a move, and the one that it has after it.
pub data Moved { old_rank: Size, new_rank: Size }

// The comparator for smallest first. As in a `sort`, the keys that are or hold a NaN tie with each
// other, and come last. By `<` alone they'd tie with other keys too, and so replace them.
pub fn ascending<K: Ordered>(a: K, b: K) -> Bool {
  // If the lesser key by `<` has no NaN, it's in the right place whatever the other holds. It's
  // picked by an index, since a branch on `is_less` would be mispredicted all through a search.
  is_less = a < b
  pair: [read K; 2] = [b, a]
  if not has_nan(pair[Int(is_less)]) { return is_less }

  // Otherwise that key belongs last, unless both have a NaN, and so tie.
  pair.count(has_nan) == 1 and not is_less
}

// The comparator for largest first, which is the reverse of that.
pub fn descending<K: Ordered>(a: K, b: K) -> Bool { ascending(b, a) }

// `max` returns its first operand if that holds a NaN, and here it otherwise returns the second.
// Unlike `key != key`, it doesn't read a key whose type has no float.
inline fn has_nan<K: Ordered>(key: K) -> Bool {
  first: (Int, read K) = (0, key)
  second: (Int, read K) = (1, key)
  max(first, second).0 == 0
}

// Whether a stored key lies on the given side of another key.
inline fn lies<K>(stored: K, side: Side, key: K, before: fn(K, K) -> Bool) -> Bool {
  match side {
    :early => before(stored, key)
    :late => before(key, stored)
  }
}

// Returns the ranks that a move would give, or none if it can't be made. `item_lies` is `lies`, for
// an item's own key.
inline fn plan_move<K, T: Owned, W: WeightRule<T>>(
  tree: Tree<T, W>,
  key: K,
  new_key: K,
  item_lies: fn(T, Side, K) -> Bool,
) -> Moved? {
  old_rank = tree.count_early(item => item_lies(item, :early, key))
  if item_lies(try tree.get(old_rank), :late, key) { return none }

  // If another item has the new key, one of the two would be lost.
  gap = tree.count_early(item => item_lies(item, :early, new_key))
  if gap != old_rank and tree.get(gap) is some(other) and not item_lies(other, :late, new_key) {
    return none
  }

  // An item that moves later was itself counted among those before the gap.
  Moved { old_rank, new_rank: if gap > old_rank { gap - 1 } else { gap } }
}

// Returns the index of the first item that doesn't come after the one before it, or else the number
// of items.
fn rising_prefix<T>(items: [T], before: fn(T, T) -> Bool) -> Int {
  claim min(items.size, 1) <= result <= items.size
  claim every i in 1..result { before(items[i - 1], items[i]) }

  for index in 1..items.size {
    if not before(items[index - 1], items[index]) { return index }
  }

  items.size
}

// Builds a tree from items that have to be sorted. `merge` and `merged` are as in `Node.put`.
fn load_sorted<T: Owned, W: WeightRule<T>>(
  take items: List<T>,
  before: fn(T, T) -> Bool,
  merge: fn(edit T, edit T),
  merged: fn(T, T) -> ProofOnly<T>,
) -> Tree<T, W> fails NotSorted {
  rising = rising_prefix(items, before)
  for index in rising..items.size {
    if before(items[index], items[index - 1]) { fail NotSorted { index } }
  }

  merge_repeats(edit items, rising, before, merge, merged)
  Tree.of(items, node_widths)
}

// The same, for items in any order.
fn load<T: Owned, W: WeightRule<T>>(
  take items: List<T>,
  before: fn(T, T) -> Bool,
  merge: fn(edit T, edit T),
  merged: fn(T, T) -> ProofOnly<T>,
) -> Tree<T, W> {
  items.sort_with(before)
  merge_repeats(edit items, rising_prefix(items, before), before, merge, merged)
  Tree.of(items, node_widths)
}

// Merges each of some sorted items into the first that it ties with. The first `rising` don't tie.
fn merge_repeats<T: Owned>(
  edit items: List<T>,
  rising: Int,
  before: fn(T, T) -> Bool,
  merge: fn(edit T, edit T),
  merged: fn(T, T) -> ProofOnly<T>,
) {
  require min(items.size, 1) <= rising <= items.size
  spec given = old items
  spec is_rising = every i in 1..rising { before(given[i - 1], given[i]) }
  claim if is_rising { identical(items, without_repeats(given, before, merged)) }

  proof if is_rising { rising_has_no_repeats(given[..rising], before, merged) }
  var kept = rising
  for index in rising..items.size {
    invariant every i in index..items.size { identical(items[i], given[i]) }
    invariant if is_rising {
      identical(items[..kept], without_repeats(given[..index], before, merged))
    }

    if before(items[kept - 1], items[index]) {
      items.swap(kept, index)
      kept += 1
    } else {
      items.edit_two(kept - 1, index, merge)
    }
  }

  items.truncate(kept)
}

// What's left when each item that doesn't come after the last one kept is merged into that.
internal spec fn without_repeats<T: Owned>(
  items: [T],
  before: fn(T, T) -> Bool,
  merged: fn(T, T) -> ProofOnly<T>,
) -> [T] {
  item = items.last() else return []
  kept = without_repeats(items[..items.size - 1], before, merged)
  if kept.last() is some(last) and not before(last, item) {
    kept.with_item_at(kept.size - 1, merged(last, item))
  } else {
    kept + [item]
  }
}

proof fn rising_has_no_repeats<T: Owned>(
  items: [T],
  before: fn(T, T) -> Bool,
  merged: fn(T, T) -> ProofOnly<T>,
) {
  require every i in 1..items.size { before(items[i - 1], items[i]) }
  claim identical(without_repeats(items, before, merged), items)

  if items.size > 0 {
    rising_has_no_repeats(items[..items.size - 1], before, merged)
  }
}
