// Why a bulk load gives the same contents as inserting one by one. `insert` is the law for one
// insert. These lemmas are proved for the map's and for the set's, each with its own comparator.

part of proved

spec fn one_by_one<T: Owned>(items: [T], insert: fn([T], T) -> [T]) -> [T] {
  last = items.last() else return []
  insert(one_by_one(items[..items.size - 1], insert), last)
}

spec fn never_falls<T: Owned>(items: [T], before: fn(T, T) -> Bool) -> Bool {
  every i in 1..items.size { not before(items[i], items[i - 1]) }
}

// Each item of a sorted list goes at the end, or is merged into the one that's there.
proof fn sorted_load_inserts<T: Owned>(
  items: [T],
  before: fn(T, T) -> Bool,
  merged: fn(T, T) -> ProofOnly<T>,
  insert: fn([T], T) -> [T],
) {
  require never_falls(items, before)

  spec loaded = ranked.without_repeats(items, before, merged)
  claim identical(loaded, one_by_one(items, insert))
  claim every j in 0..loaded.size {
    every i in 0..j { before(loaded[i], loaded[j]) }
  }

  claim every item in loaded { items.size > 0 and not before(items[items.size - 1], item) }

  if items.size > 0 {
    sorted_load_inserts(items[..items.size - 1], before, merged, insert)
  }
}

// Unsorted input is given a stable sort first, and there's only one such order. So it's enough to
// show that an insertion sort gives it, and that this makes no difference to inserting one by one.
proof fn any_load_inserts<T: Owned>(
  items: [T],
  sorted: [T],
  before: fn(T, T) -> Bool,
  merged: fn(T, T) -> ProofOnly<T>,
  insert: fn([T], T) -> [T],
) {
  require sorted.sorted(before), keeps_ties(sorted, items, before)
  claim identical(ranked.without_repeats(sorted, before, merged), one_by_one(items, insert))

  sort_is_stable(items, before)
  keeps_ties_by_indexes(insertion_sorted(items, before), items, sources(items, before), before)
  stable_sorts_agree(sorted, insertion_sorted(items, before), items, before)
  sorted_load_inserts(sorted, before, merged, insert)
  sorting_changes_nothing(items, before, insert)
}

// Where an insertion sort puts an item, which is after any that it ties with.
spec fn insertion_point<T: Owned>(item: T, sorted: [T], before: fn(T, T) -> Bool) -> Int {
  sorted.find_where(other => before(item, other)) else sorted.size
}

spec fn insertion_sorted<T: Owned>(items: [T], before: fn(T, T) -> Bool) -> [T] {
  claim result.size == items.size
  claim every j in 0..result.size {
    every i in 0..j { not before(result[j], result[i]) }
  }

  last = items.last() else return []
  sorted = insertion_sorted(items[..items.size - 1], before)
  point = insertion_point(last, sorted, before)
  sorted[..point] + [last] + sorted[point..]
}

// The index that each of those came from.
spec fn sources<T: Owned>(items: [T], before: fn(T, T) -> Bool) -> [Int] {
  claim result.size == items.size and every source in result { 0 <= source < items.size }

  last = items.last() else return []
  earlier = sources(items[..items.size - 1], before)
  point = insertion_point(last, insertion_sorted(items[..items.size - 1], before), before)
  earlier[..point] + [items.size - 1] + earlier[point..]
}

proof fn sort_is_stable<T: Owned>(items: [T], before: fn(T, T) -> Bool) {
  spec sorted = insertion_sorted(items, before)
  spec indexes = sources(items, before)
  claim every i, item in sorted { identical(item, items[indexes[i]]) }
  claim every index in 0..items.size { indexes.count_of(index) == 1 }
  claim every j in 0..sorted.size {
    every i in 0..j { indexes[i] < indexes[j] or before(sorted[i], sorted[j]) }
  }

  if items.size > 0 { sort_is_stable(items[..items.size - 1], before) }
}

proof fn sorting_changes_nothing<T: Owned>(
  items: [T],
  before: fn(T, T) -> Bool,
  insert: fn([T], T) -> [T],
) {
  claim identical(one_by_one(insertion_sorted(items, before), insert), one_by_one(items, insert))

  if items.last() is some(last) {
    sorting_changes_nothing(items[..items.size - 1], before, insert)
    sorted = insertion_sorted(items[..items.size - 1], before)
    insert_can_wait(sorted, insertion_point(last, sorted, before), last, before, insert)
  }
}

// An item can just as well be inserted last, if it's before all those that it waits for.
proof fn insert_can_wait<T: Owned>(
  items: [T],
  point: Int,
  item: T,
  before: fn(T, T) -> Bool,
  insert: fn([T], T) -> [T],
) {
  require 0 <= point <= items.size, every i in point..items.size { before(item, items[i]) }
  claim identical(
    one_by_one(items[..point] + [item] + items[point..], insert),
    insert(one_by_one(items, insert), item),
  )

  if point < items.size {
    rest = items[..items.size - 1]
    insert_can_wait(rest, point, item, before, insert)
    inserts_keep_order(rest, before, insert)
    inserts_commute(one_by_one(rest, insert), item, items[items.size - 1], before, insert)
  }
}

proof fn inserts_keep_order<T: Owned>(
  items: [T],
  before: fn(T, T) -> Bool,
  insert: fn([T], T) -> [T],
) {
  claim is_rising(one_by_one(items, insert), before)

  if items.size > 0 { inserts_keep_order(items[..items.size - 1], before, insert) }
}

proof fn inserts_commute<T: Owned>(
  items: [T],
  a: T,
  b: T,
  before: fn(T, T) -> Bool,
  insert: fn([T], T) -> [T],
) {
  require is_rising(items, before), before(a, b)
  claim identical(insert(insert(items, a), b), insert(insert(items, b), a))
}
