// Sorted maps and sets that can also be read by position.
//
// A call that compares keys takes a comparator, `before`, which says whether its first key comes
// strictly before its second, as `<` does. Two keys are the same if neither is before the other.
// Pass the same comparator to every call on one map or set.
//
// A map or set that has a `WeightRule` also gives totals of its entries' weights.

pub module

part map, set, ranks, load

import ./cursor
import ./node { Side, Widths }
import ./tree { Tree }
import ./weight

// The most entries in one node. Wide leaves keep the branches few enough to stay in the cache.
const node_widths = Widths { leaf: 127, branch: 63 }

pub type Cursor<T: Owned, W: WeightRule<T> = Unweighted> = cursor.Cursor<T, W>
pub type Reversed<T: Owned, W: WeightRule<T> = Unweighted> = cursor.Reversed<T, W>

// A whole number from 0 to 2^63 - 1.
pub type Weight = weight.Weight

// Says what a map's entry or a set's key weighs. To make a map or set weighted, declare a type that
// meets this, and give it as the last type argument, as in `SortedMap<Int, Weight, Shares>`.
pub trait WeightRule<T: Owned> = weight.WeightRule<T>

pub type Direction = weight.Direction
pub type Reached<T: Owned> = weight.Reached<T>

// The rule of a map or set that has no weights.
pub type Unweighted = weight.Unweighted

// One end of a range. "Low" and "high" go by the comparator, so with `descending` the low bound is
// the larger key.
pub type Bound<K: Owned> = unbounded | included(read K) | excluded(read K)

// The input to `from_sorted` wasn't sorted. The key at this index belongs before the previous one.
pub data NotSorted { index: Size }

NotSorted is Shown {
  fn text(self) -> Text { "the key at index {@index} is out of order" }
}

// The rank that an entry had before a move, and the one that it has after it.
pub data Moved { old_rank: Size, new_rank: Size }

// The comparator for smallest first. As in a `sort`, the keys that are or hold a NaN tie with each
// other, and come last. By `<` alone they'd tie with other keys too, and so replace them.
pub fn ascending<K: Ordered>(a: K, b: K) -> Bool {
  // If the lesser key by `<` has no NaN, it's in the right place whatever the other holds. It's
  // picked by an index, since a branch on `is_less` would be mispredicted all through a search.
  is_less = a < b
  pair: [read K; 2] = [b, a]
  if not has_nan(pair[Int(is_less)]) { return is_less }

  // Otherwise that key belongs last, unless both have a NaN, and so tie.
  pair.count(has_nan) == 1 and not is_less
}

// The comparator for largest first, which is the reverse of that.
pub fn descending<K: Ordered>(a: K, b: K) -> Bool { ascending(b, a) }

// `max` returns its first operand if that holds a NaN, and here it otherwise returns the second.
// Unlike `key != key`, it doesn't read a key whose type has no float.
inline fn has_nan<K: Ordered>(key: K) -> Bool {
  first: (Int, read K) = (0, key)
  second: (Int, read K) = (1, key)
  max(first, second).0 == 0
}
