// Totals and searches for an amount give what adding up a sorted array's weights would. They rely
// on `is_weighed`, which every way of making or editing a weighted map or set leaves true.

part of proved

spec fn sum_of<T: Owned, W: WeightRule<T>>(items: [T]) -> Int { items.sum(it => W.weight(it)) }

// Whether the items that a walk meets before an index fall short of an amount by `part`, and the
// item there makes that up. No weight is negative, so only one index can be like that.
spec fn is_reached<T: Owned, W: WeightRule<T>>(
  items: [T],
  index: Int,
  part: Int,
  amount: Int,
  direction: Direction,
) -> Bool {
  0 <= index < items.size
    and 1 <= part <= W.weight(items[index])
    and amount - part
      == sum_of<T, W>(if direction is :forward { items[..index] } else { items[index + 1..] })
}

// What lies on each side of an item in a range is the same, however it's counted.
proof fn slices_of_range<T: Owned>(items: [T], start: Int, end: Int, rank: Int) {
  require 0 <= start <= rank < end <= items.size
  claim identical(items[start..end][..rank - start], items[start..rank])
  claim identical(items[start..end][rank - start + 1..], items[rank + 1..end])
}

pub fn map_starts_weighed<W: WeightRule<Pair> of i128>(
  entries: List<Pair>,
  origin: Origin,
) -> Dictionary<W> {
  claim if succeeds { result.is_weighed() }

  make_map<W>(entries, origin)
}

// That's so whatever the comparator answers and whatever `change` does, even if it fails.
pub fn map_stays_weighed<W: WeightRule<Pair> of i128, E>(
  edit map: Dictionary<W>,
  step: Edit,
  key: Key,
  number: Int,
  change: fn(edit Int) fails E,
) fails E {
  proved require map.is_weighed()
  claim map.is_weighed()

  edit_map(edit map, step, key, number, change)
}

pub fn map_total<W: WeightRule<Pair> of i128>(map: Dictionary<W>) -> i128 {
  proved require map.is_weighed()
  claim result == sum_of<Pair, W>(map.entries())

  map.total()
}

pub fn map_total_by_rank<W: WeightRule<Pair> of i128>(
  map: Dictionary<W>,
  start: Int,
  end: Int,
) -> i128 {
  proved require map.is_weighed()
  claim result == sum_of<Pair, W>(between_ranks(map.entries(), start, end))

  map.total_by_rank(start, end)
}

pub fn map_total_between<W: WeightRule<Pair> of i128>(
  map: Dictionary<W>,
  low: Bound<Key>,
  high: Bound<Key>,
) -> i128 {
  proved require map.is_weighed() and is_rising(map.entries(), by_key)
  claim result == sum_of<Pair, W>(map.entries().filter(it => is_within(it.key, low, high)))

  cursor = map.range(low, high, before)
  proof filter_is_slice(
    map.entries(),
    it => is_within(it.key, low, high),
    cursor.rank(),
    cursor.count(),
  )
  map.total_between(low, high, before)
}

pub fn map_reach<W: WeightRule<Pair> of i128>(
  map: Dictionary<W>,
  amount: i128,
  low: Bound<Key>,
  high: Bound<Key>,
  direction: Direction,
) -> Reached<Pair>? {
  from map
  proved require map.is_weighed() and is_rising(map.entries(), by_key)
  spec within = map.entries().filter(it => is_within(it.key, low, high))
  spec start = first_rank(map.entries(), it => is_within(it.key, low, :unbounded))
  claim (result is not none) == (0 < amount <= sum_of<Pair, W>(within))
  claim if result is some(found) {
    map.entries().get(found.rank) == found.entry
      and is_reached<Pair, W>(within, found.rank - start, found.part, amount, direction)
  }

  cursor = map.range(low, high, before)
  proof filter_is_slice(
    map.entries(),
    it => is_within(it.key, low, high),
    cursor.rank(),
    cursor.count(),
  )
  prove cursor.rank() == start
  reached = map.reach(amount, low, high, direction, before)
  proof if reached is some(found) {
    slices_of_range(map.entries(), start, start + cursor.count(), found.rank)
  }

  reached
}

pub fn set_starts_weighed<W: WeightRule<Key> of i128>(
  keys: List<Key>,
  origin: Origin,
) -> SortedSet<Key, W> {
  claim if succeeds { result.is_weighed() }

  make_set<W>(keys, origin)
}

pub fn set_stays_weighed<W: WeightRule<Key> of i128>(
  edit set: SortedSet<Key, W>,
  step: Edit,
  key: Key,
  rank: Int,
) {
  proved require set.is_weighed()
  claim set.is_weighed()

  edit_set(edit set, step, key, rank)
}

pub fn set_total<W: WeightRule<Key> of i128>(set: SortedSet<Key, W>) -> i128 {
  proved require set.is_weighed()
  claim result == sum_of<Key, W>(set.keys())

  set.total()
}

pub fn set_total_by_rank<W: WeightRule<Key> of i128>(
  set: SortedSet<Key, W>,
  start: Int,
  end: Int,
) -> i128 {
  proved require set.is_weighed()
  claim result == sum_of<Key, W>(between_ranks(set.keys(), start, end))

  set.total_by_rank(start, end)
}

pub fn set_total_between<W: WeightRule<Key> of i128>(
  set: SortedSet<Key, W>,
  low: Bound<Key>,
  high: Bound<Key>,
) -> i128 {
  proved require set.is_weighed() and is_rising(set.keys(), before)
  claim result == sum_of<Key, W>(set.keys().filter(it => is_within(it, low, high)))

  cursor = set.range(low, high, before)
  proof filter_is_slice(set.keys(), it => is_within(it, low, high), cursor.rank(), cursor.count())
  set.total_between(low, high, before)
}

pub fn set_reach<W: WeightRule<Key> of i128>(
  set: SortedSet<Key, W>,
  amount: i128,
  low: Bound<Key>,
  high: Bound<Key>,
  direction: Direction,
) -> Reached<Key>? {
  from set
  proved require set.is_weighed() and is_rising(set.keys(), before)
  spec within = set.keys().filter(it => is_within(it, low, high))
  spec start = first_rank(set.keys(), it => is_within(it, low, :unbounded))
  claim (result is not none) == (0 < amount <= sum_of<Key, W>(within))
  claim if result is some(found) {
    set.keys().get(found.rank) == found.entry
      and is_reached<Key, W>(within, found.rank - start, found.part, amount, direction)
  }

  cursor = set.range(low, high, before)
  proof filter_is_slice(set.keys(), it => is_within(it, low, high), cursor.rank(), cursor.count())
  prove cursor.rank() == start
  reached = set.reach(amount, low, high, direction, before)
  proof if reached is some(found) {
    slices_of_range(set.keys(), start, start + cursor.count(), found.rank)
  }

  reached
}
