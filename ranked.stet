// Sorted maps and sets that can also be read by position.
//
// A call that compares keys takes a comparator, `before`, which says whether its first key comes
// strictly before its second, as `<` does. Two keys are the same if neither is before the other.
// Pass the same comparator to every call on one map or set.

pub module

part map

import ./cursor
import ./tree { Gap, Tree }

// The most entries in one node.
const node_width = 63

pub type Cursor<T> = cursor.Cursor<T>
pub type Reversed<T> = cursor.Reversed<T>

// One end of a range. "Low" and "high" go by the comparator, so with `descending` the low bound is
// the larger key.
pub type Bound<K: Owned> = unbounded | included(read K) | excluded(read K)

// The comparator for smallest first.
pub fn ascending<K: Ordered>(a: K, b: K) -> Bool { a < b }

// The comparator for largest first.
pub fn descending<K: Ordered>(a: K, b: K) -> Bool { b < a }
