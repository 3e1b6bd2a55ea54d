// Builds the tree of a map or set from a list.

part of ranked

// Builds a tree from items that have to be sorted. `merge` and `merged` are as in `Node.put`.
fn load_sorted<T: Owned, W: WeightRule<T>>(
  take items: List<T>,
  before: fn(T, T) -> Bool,
  merge: fn(edit T, edit T),
  merged: fn(T, T) -> ProofOnly<T>,
) -> Tree<T, W> fails NotSorted {
  rising = rising_prefix(items, before)
  for index in rising..items.size {
    if before(items[index], items[index - 1]) { fail NotSorted { index } }
  }

  merge_repeats(edit items, rising, before, merge, merged)
  Tree.of(items, node_widths)
}

// The same, for items in any order.
fn load<T: Owned, W: WeightRule<T>>(
  take items: List<T>,
  before: fn(T, T) -> Bool,
  merge: fn(edit T, edit T),
  merged: fn(T, T) -> ProofOnly<T>,
) -> Tree<T, W> {
  items.sort_with(before)
  merge_repeats(edit items, rising_prefix(items, before), before, merge, merged)
  Tree.of(items, node_widths)
}

// Returns the index of the first item that doesn't come after the one before it, or else the number
// of items.
fn rising_prefix<T>(items: [T], before: fn(T, T) -> Bool) -> Int {
  claim min(items.size, 1) <= result <= items.size
  claim every i in 1..result { before(items[i - 1], items[i]) }

  for index in 1..items.size {
    if not before(items[index - 1], items[index]) { return index }
  }

  items.size
}

// Merges each of some sorted items into the first that it ties with. The first `rising` don't tie.
fn merge_repeats<T: Owned>(
  edit items: List<T>,
  rising: Int,
  before: fn(T, T) -> Bool,
  merge: fn(edit T, edit T),
  merged: fn(T, T) -> ProofOnly<T>,
) {
  require min(items.size, 1) <= rising <= items.size
  spec given = old items
  spec is_rising = every i in 1..rising { before(given[i - 1], given[i]) }
  claim if is_rising { identical(items, without_repeats(given, before, merged)) }

  proof if is_rising { rising_has_no_repeats(given[..rising], before, merged) }
  var kept = rising
  for index in rising..items.size {
    invariant every i in index..items.size { identical(items[i], given[i]) }
    invariant if is_rising {
      identical(items[..kept], without_repeats(given[..index], before, merged))
    }

    if before(items[kept - 1], items[index]) {
      items.swap(kept, index)
      kept += 1
    } else {
      items.edit_two(kept - 1, index, merge)
    }
  }

  items.truncate(kept)
}

// What's left when each item that doesn't come after the last one kept is merged into that.
internal spec fn without_repeats<T: Owned>(
  items: [T],
  before: fn(T, T) -> Bool,
  merged: fn(T, T) -> ProofOnly<T>,
) -> [T] {
  item = items.last() else return []
  kept = without_repeats(items[..items.size - 1], before, merged)
  if kept.last() is some(last) and not before(last, item) {
    kept.with_item_at(kept.size - 1, merged(last, item))
  } else {
    kept + [item]
  }
}

proof fn rising_has_no_repeats<T: Owned>(
  items: [T],
  before: fn(T, T) -> Bool,
  merged: fn(T, T) -> ProofOnly<T>,
) {
  require every i in 1..items.size { before(items[i - 1], items[i]) }
  claim identical(without_repeats(items, before, merged), items)

  if items.size > 0 {
    rising_has_no_repeats(items[..items.size - 1], before, merged)
  }
}
