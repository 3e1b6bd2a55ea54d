// Binary searches of a node's items. In a large tree, most of a search's time goes in waiting for
// memory, so these ask for several cache lines at once.

// How many items are taken to share a cache line. It's right for items of 16 bytes.
internal const items_per_line = 4

// Starts loading all of a short list.
internal inline fn prefetch_all<T>(items: [T]) {
  for start in 0..items.size by 8 * items_per_line {
    for line in 0..8 { items.prefetch(start + line * items_per_line) }
  }
}

// Counts the items that pass a test, which have to come before those that don't.
internal inline fn anywhere<T>(items: [T], is_early: fn(T) -> Bool) -> Int {
  claim 0 <= result <= items.size
  claim if items.is_partitioned(is_early) { is_gap(items, result, is_early) }

  prefetch_all(items)
  items.partition_point(is_early)
}

// The same, but faster for a leaf of the usual size. The first five steps only test items that were
// prefetched, however large an item is.
internal inline fn in_leaf<T>(items: [T], is_early: fn(T) -> Bool) -> Int {
  claim 0 <= result <= items.size
  claim if items.is_partitioned(is_early) { is_gap(items, result, is_early) }

  if not 64 <= items.size < 128 { return anywhere(items, is_early) }

  // The two halves have 63 items each, so they may overlap.
  upper = items.size - 63
  for group in 0..16 { items.prefetch(4 * group + 3) }
  for group in 0..15 { items.prefetch(upper + 4 * group + 3) }

  var start = if is_early(items[63]) { upper } else { 0 }
  start = if is_early(items[start + 31]) { start + 32 } else { start }
  start = if is_early(items[start + 15]) { start + 16 } else { start }
  start = if is_early(items[start + 7]) { start + 8 } else { start }
  start = if is_early(items[start + 3]) { start + 4 } else { start }
  start = if is_early(items[start + 1]) { start + 2 } else { start }
  if is_early(items[start]) { start + 1 } else { start }
}

// The same, for a list that's in the cache, where the answer is likely to be near the end. Each
// step makes three tests that don't wait for each other, and keeps a quarter of the items.
internal inline fn near_end<T>(items: [T], is_early: fn(T) -> Bool) -> Int {
  claim 0 <= result <= items.size
  claim if items.is_partitioned(is_early) { is_gap(items, result, is_early) }

  if items.size < 64 { return items.partition_point(is_early) }
  var start = items.size - 63
  if not is_early(items[start - 1]) { return items[..start - 1].partition_point(is_early) }
  start += 16 * quarters_passed(items, start, 16, is_early)
  start += 4 * quarters_passed(items, start, 4, is_early)
  start + quarters_passed(items, start, 1, is_early)
}

inline fn quarters_passed<T>(items: [T], start: Int, quarter: Int, is_early: fn(T) -> Bool) -> Int {
  Int(is_early(items[start + quarter - 1]))
    + Int(is_early(items[start + 2 * quarter - 1]))
    + Int(is_early(items[start + 3 * quarter - 1]))
}

// Whether the items before a position pass a test, and the rest don't.
internal spec fn is_gap<T: Exact>(items: [T], position: Int, is_early: fn(T) -> Bool) -> Bool {
  0 <= position <= items.size and every i, item in items { is_early(item) == (i < position) }
}

// The position of the first item that doesn't pass a test.
internal spec fn rank<T: Exact>(items: [T], is_early: fn(T) -> Bool) -> Int {
  items.find_where(item => not is_early(item)) else items.size
}

// Whether the early items come first and aren't late, and all the others are late, except perhaps
// for the first, which is then a tie.
internal spec fn is_in_order<T: Exact>(
  items: [T],
  is_early: fn(T) -> Bool,
  is_late: fn(T) -> Bool,
) -> Bool {
  position = rank(items, is_early)
  is_gap(items, position, is_early)
    and every i, item in items { i == position or is_late(item) == (i > position) }
}
