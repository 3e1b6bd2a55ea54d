// Sorted maps and sets that can also be read by position.
//
// A call that compares keys takes a comparator, `before`, which says whether its first key comes
// strictly before its second, as `<` does. Two keys are the same if neither is before the other.
// Pass the same comparator to every call on one map or set.

pub module

part map, set

import ./cursor
import ./node { Side, Widths }
import ./tree { Tree }

// The most entries in one node. Wide leaves keep the branches few enough to stay in the cache.
const node_widths = Widths { leaf: 127, branch: 63 }

pub type Cursor<T> = cursor.Cursor<T>
pub type Reversed<T> = cursor.Reversed<T>

// One end of a range. "Low" and "high" go by the comparator, so with `descending` the low bound is
// the larger key.
pub type Bound<K: Owned> = unbounded | included(read K) | excluded(read K)

// The input to `from_sorted` wasn't sorted. The key at this index belongs before the previous one.
pub data NotSorted { index: Size }

NotSorted is Shown {
  fn text(self) -> Text { "the key at index {@index} is out of order" }
}

// The comparator for smallest first.
pub fn ascending<K: Ordered>(a: K, b: K) -> Bool { a < b }

// The comparator for largest first.
pub fn descending<K: Ordered>(a: K, b: K) -> Bool { b < a }

// Whether a stored key lies on the given side of another key.
inline fn lies<K>(stored: K, side: Side, key: K, before: fn(K, K) -> Bool) -> Bool {
  match side {
    :early => before(stored, key)
    :late => before(key, stored)
  }
}

fn check_sorted<T>(items: [T], before: fn(T, T) -> Bool) fails NotSorted {
  for index in 1..items.size {
    if before(items[index], items[index - 1]) { fail NotSorted { index } }
  }
}

// Builds a tree from sorted items. One that's the same as the last is passed to `merge` instead.
fn load<T: Owned>(
  take items: List<T>,
  before: fn(T, T) -> Bool,
  merge: fn(edit T, take T),
) -> Tree<T> {
  claim if every i in 1..items.size { before(items[i - 1], items[i]) } {
    identical(result.items(), items)
  }

  var distinct = List<T>()
  distinct.reserve_exact(items.size)
  spec given = items
  for index, item in take items {
    invariant if every i in 1..given.size { before(given[i - 1], given[i]) } {
      identical(distinct, given[..index])
    }

    if edit distinct.last() is some(last) and not before(last, item) {
      merge(edit last, item)
    } else {
      distinct.push(item)
    }
  }

  Tree.of(distinct, node_widths)
}
