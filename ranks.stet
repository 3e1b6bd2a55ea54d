// Turns keys into ranks, in the same way for a map and a set.

part of ranked

// Whether a stored key lies on the given side of another key.
inline fn lies<K>(stored: K, side: Side, key: K, before: fn(K, K) -> Bool) -> Bool {
  match side {
    :early => before(stored, key)
    :late => before(key, stored)
  }
}

// Returns the ranks at which a range starts and ends. If its bounds cross, it ends where it starts.
// `item_lies` is `lies`, for an item's own key.
inline fn ranks_between<K: Owned, T: Owned, W: WeightRule<T>>(
  tree: Tree<T, W>,
  low: Bound<K>,
  high: Bound<K>,
  item_lies: fn(T, Side, K) -> Bool,
) -> (Size, Size) {
  start = match low {
    :unbounded => 0
    :included(key) => tree.count_early(item => item_lies(item, :early, key))
    :excluded(key) => tree.count_early(item => not item_lies(item, :late, key))
  }

  end = match high {
    :unbounded => tree.size()
    :included(key) => tree.count_early(item => not item_lies(item, :late, key))
    :excluded(key) => tree.count_early(item => item_lies(item, :early, key))
  }

  (start, max(start, end))
}

// Returns the ranks that a move would give, or none if it can't be made. `item_lies` is as above.
inline fn plan_move<K, T: Owned, W: WeightRule<T>>(
  tree: Tree<T, W>,
  key: K,
  new_key: K,
  item_lies: fn(T, Side, K) -> Bool,
) -> Moved? {
  old_rank = tree.count_early(item => item_lies(item, :early, key))
  if item_lies(try tree.get(old_rank), :late, key) { return none }

  // If another item has the new key, one of the two would be lost.
  gap = tree.count_early(item => item_lies(item, :early, new_key))
  if gap != old_rank and tree.get(gap) is some(other) and not item_lies(other, :late, new_key) {
    return none
  }

  // An item that moves later was itself counted among those before the gap.
  Moved { old_rank, new_rank: if gap > old_rank { gap - 1 } else { gap } }
}
