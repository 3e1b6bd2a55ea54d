// Why a bulk load gives the same contents as inserting one by one. `insert` is the law for one
// insert. These lemmas are proved for the map's and for the set's, each with its own comparator.

part of proved

spec fn one_by_one<T: Owned>(items: [T], insert: fn([T], T) -> [T]) -> [T] {
  last = items.last() else return []
  insert(one_by_one(items[..items.size - 1], insert), last)
}

spec fn never_falls<T: Owned>(items: [T], before: fn(T, T) -> Bool) -> Bool {
  every i in 1..items.size { not before(items[i], items[i - 1]) }
}

// Each item of a sorted list goes at the end, or is merged into the one that's there.
proof fn sorted_load_inserts<T: Owned>(
  items: [T],
  before: fn(T, T) -> Bool,
  merged: fn(T, T) -> ProofOnly<T>,
  insert: fn([T], T) -> [T],
) {
  require never_falls(items, before)

  spec loaded = ranked.without_repeats(items, before, merged)
  claim identical(loaded, one_by_one(items, insert))
  claim every j in 0..loaded.size {
    every i in 0..j { before(loaded[i], loaded[j]) }
  }

  claim every item in loaded { items.size > 0 and not before(items[items.size - 1], item) }

  if items.size > 0 {
    sorted_load_inserts(items[..items.size - 1], before, merged, insert)
  }
}
