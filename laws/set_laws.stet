// The same laws for a set.

part of proved

spec fn has_key(keys: [Key], key: Key) -> Bool { keys.any(it => it.place == key.place) }

spec fn rank_among(keys: [Key], key: Key) -> Int {
  keys.find_where(it => it.place >= key.place) else keys.size
}

pub proof fn set_searches<W: WeightRule<Key>>(set: SortedSet<Key, W>, key: Key) {
  require is_rising(set.keys(), before)

  spec keys = set.keys()
  claim set.has(key, before) == has_key(keys, key)
  claim set.floor(key, before) == keys.last_where(it => it.place <= key.place)
  claim set.ceiling(key, before) == keys.first_where(it => it.place >= key.place)
  claim set.predecessor(key, before) == keys.last_where(it => it.place < key.place)
  claim set.successor(key, before) == keys.first_where(it => it.place > key.place)
}

pub fn set_rank<W: WeightRule<Key>>(set: SortedSet<Key, W>, key: Key) -> Size {
  proved require is_rising(set.keys(), before)
  claim result == rank_among(set.keys(), key)

  set.rank(key, before)
}

pub fn set_select<W: WeightRule<Key>>(set: SortedSet<Key, W>, rank: Int) -> Key? {
  claim result == set.keys().get(rank)

  set.select(rank)
}

pub fn set_size<W: WeightRule<Key>>(set: SortedSet<Key, W>) -> (Size, Bool) {
  claim result.0 == set.keys().size and result.1 == (set.keys().size == 0)

  (set.size(), set.is_empty())
}

pub fn set_ends<W: WeightRule<Key>>(set: SortedSet<Key, W>) -> (Key?, Key?) {
  claim result.0 == set.keys().first() and result.1 == set.keys().last()

  (set.first(), set.last())
}

// Selecting at a stored key's rank returns that key.
pub fn set_select_at_rank<W: WeightRule<Key>>(set: SortedSet<Key, W>, key: Key) -> Key? {
  proved require is_rising(set.keys(), before) and set.keys().has(key)
  claim result == key

  set.select(set.rank(key, before))
}

pub fn set_range<W: WeightRule<Key>>(
  set: SortedSet<Key, W>,
  low: Bound<Key>,
  high: Bound<Key>,
) -> Cursor<Key, W> {
  proved require is_rising(set.keys(), before)
  claim result.range() == set.keys().filter(it => is_within(it, low, high))
  claim result.index() == 0
  claim result.rank() == first_rank(set.keys(), it => is_within(it, low, :unbounded))

  cursor = set.range(low, high, before)
  proof filter_is_slice(set.keys(), it => is_within(it, low, high), cursor.rank(), cursor.count())
  cursor
}

pub fn set_cursor<W: WeightRule<Key>>(set: SortedSet<Key, W>) -> Cursor<Key, W> {
  claim result.range() == set.keys() and result.index() == 0 and result.rank() == 0

  set.cursor()
}

pub fn set_range_by_rank<W: WeightRule<Key>>(
  set: SortedSet<Key, W>,
  start: Int,
  end: Int,
) -> Cursor<Key, W> {
  claim result.range() == between_ranks(set.keys(), start, end) and result.index() == 0
  claim result.rank() == min(max(start, 0), set.keys().size)

  set.range_by_rank(start, end)
}

pub fn set_count<W: WeightRule<Key>>(
  set: SortedSet<Key, W>,
  low: Bound<Key>,
  high: Bound<Key>,
) -> Size {
  proved require is_rising(set.keys(), before)
  claim result == set.keys().filter(it => is_within(it, low, high)).size

  _ = set_range(set, low, high)  // This brings in the law above.
  set.count(low, high, before)
}

// Adding a key that's already there changes nothing.
spec fn after_add(keys: [Key], key: Key) -> [Key] {
  rank = rank_among(keys, key)
  if has_key(keys, key) { keys } else { keys[..rank] + [key] + keys[rank..] }
}

pub fn set_add<W: WeightRule<Key>>(edit set: SortedSet<Key, W>, key: Key) -> Bool {
  proved require is_rising(set.keys(), before)
  spec was = (old set).keys()
  claim result == not has_key(was, key)
  claim set.keys() == after_add(was, key) and is_rising(set.keys(), before)

  set.add(key, before)
}

pub fn set_remove<W: WeightRule<Key>>(edit set: SortedSet<Key, W>, key: Key) -> Bool {
  proved require is_rising(set.keys(), before)
  spec was = (old set).keys()
  claim result == has_key(was, key) and is_rising(set.keys(), before)
  claim set.keys() == was.filter(it => it.place != key.place)

  set.remove(key, before)
}

pub fn set_move<W: WeightRule<Key>>(edit set: SortedSet<Key, W>, key: Key, new_key: Key) -> Moved? {
  proved require is_rising(set.keys(), before)
  spec was = (old set).keys()
  spec is_taken = new_key.place != key.place and has_key(was, new_key)
  claim (result is not none) == (has_key(was, key) and not is_taken)
  claim if result is none { set.keys() == was }
  claim if result is some(moved) {
    was.get(moved.old_rank)?.place == key.place and set.keys().get(moved.new_rank) == new_key
  }

  // No other key is lost, repeated or changed.
  claim if result is some(moved) {
    set.keys().without(moved.new_rank) == was.without(moved.old_rank)
  }

  claim is_rising(set.keys(), before)

  set.move(key, new_key, before)
}

pub fn set_remove_at<W: WeightRule<Key>>(edit set: SortedSet<Key, W>, rank: Int) -> Key? {
  spec was = (old set).keys()
  claim result == was.get(rank)
  claim set.keys() == if result is none { was } else { was.without(rank) }
  claim if is_rising(was, before) { is_rising(set.keys(), before) }

  set.remove_at(rank)
}

pub fn set_pop_first<W: WeightRule<Key>>(edit set: SortedSet<Key, W>) -> Key? {
  spec was = (old set).keys()
  claim result == was.first() and set.keys() == was[min(1, was.size)..]

  set.pop_first()
}

pub fn set_pop_last<W: WeightRule<Key>>(edit set: SortedSet<Key, W>) -> Key? {
  spec was = (old set).keys()
  claim result == was.last() and set.keys() == was[..max(was.size - 1, 0)]

  set.pop_last()
}

pub fn set_clear<W: WeightRule<Key>>(edit set: SortedSet<Key, W>) {
  claim set.keys().size == 0

  set.clear()
}

pub fn set_new<W: WeightRule<Key>>() -> SortedSet<Key, W> {
  claim result.keys().size == 0

  SortedSet.new()
}

pub fn set_from_sorted<W: WeightRule<Key>>(take keys: List<Key>) -> SortedSet<Key, W> {
  claim fails == any i in 1..keys.size { keys[i].place < keys[i - 1].place }
  claim if fails NotSorted { index } {
    0 < index < keys.size
      and every i in 1..=index { (keys[i].place < keys[i - 1].place) == (i == index) }
  }

  claim if is_rising(keys, before) { succeeds and result.keys() == keys }
  claim if succeeds {
    result.keys() == one_by_one(keys, after_add) and is_rising(result.keys(), before)
  }

  proof if never_falls(keys, before) {
    sorted_load_inserts(keys, before, ranked.unchanged, after_add)
  }

  SortedSet.from_sorted(keys, before)
}

pub fn set_of<W: WeightRule<Key>>(take keys: List<Key>) -> SortedSet<Key, W> {
  claim result.keys() == one_by_one(keys, after_add) and is_rising(result.keys(), before)

  proof inserts_keep_order(keys, before, after_add)
  prove every sorted: List<Key> {
    if sorted.sorted(before) and keeps_ties(sorted, keys, before) {
      ranked.without_repeats(sorted, before, ranked.unchanged) == one_by_one(keys, after_add)
    }
  } by {
    any_load_inserts(keys, sorted, before, ranked.unchanged, after_add)
  }

  SortedSet.of(keys, before)
}

// Like `map_loads_by_rule`, this is only here to have the two laws above proved, for a plain set
// and for a weighted one.
pub fn set_loads_by_rule(keys: List<Key>) {
  _ = (set_of<Unweighted>(keys), set_of<Labels>(keys))
  _ = (set_from_sorted<Unweighted>(keys), set_from_sorted<Labels>(keys))
}
