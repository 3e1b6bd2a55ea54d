// The same laws for a set.

part of proved

// In order, with no key twice.
spec fn is_rising(keys: [Key]) -> Bool {
  every j in 0..keys.size {
    every i in 0..j { keys[i].weight < keys[j].weight }
  }
}

spec fn has_key(keys: [Key], key: Key) -> Bool { keys.any(it => it.weight == key.weight) }

spec fn rank_among(keys: [Key], key: Key) -> Int {
  keys.find_where(it => it.weight >= key.weight) else keys.size
}

pub proof fn set_searches(set: SortedSet<Key>, key: Key) {
  require is_rising(set.keys())

  spec keys = set.keys()
  claim set.has(key, before) == has_key(keys, key)
  claim set.floor(key, before) == keys.last_where(it => it.weight <= key.weight)
  claim set.ceiling(key, before) == keys.first_where(it => it.weight >= key.weight)
  claim set.predecessor(key, before) == keys.last_where(it => it.weight < key.weight)
  claim set.successor(key, before) == keys.first_where(it => it.weight > key.weight)
}

pub fn set_rank(set: SortedSet<Key>, key: Key) -> Size {
  proved require is_rising(set.keys())
  claim result == rank_among(set.keys(), key)

  set.rank(key, before)
}

pub fn set_select(set: SortedSet<Key>, rank: Int) -> Key? {
  claim result == set.keys().get(rank)

  set.select(rank)
}

// Selecting at a stored key's rank returns that key.
pub fn set_select_at_rank(set: SortedSet<Key>, key: Key) -> Key? {
  proved require is_rising(set.keys()) and set.keys().has(key)
  claim result == key

  set.select(set.rank(key, before))
}

pub fn set_range(set: SortedSet<Key>, low: Bound<Key>, high: Bound<Key>) -> Cursor<Key> {
  proved require is_rising(set.keys())
  claim result.range() == set.keys().filter(it => is_within(it, low, high))
  claim result.index() == 0

  set.range(low, high, before)
}

pub fn set_count(set: SortedSet<Key>, low: Bound<Key>, high: Bound<Key>) -> Size {
  proved require is_rising(set.keys())
  claim result == set.keys().filter(it => is_within(it, low, high)).size

  _ = set_range(set, low, high)  // This brings in the law above.
  set.count(low, high, before)
}

// Adding a key that's already there changes nothing.
spec fn after_add(keys: [Key], key: Key) -> [Key] {
  rank = rank_among(keys, key)
  if has_key(keys, key) { keys } else { keys[..rank] + [key] + keys[rank..] }
}

pub fn set_add(edit set: SortedSet<Key>, key: Key) -> Bool {
  proved require is_rising(set.keys())
  spec was = (old set).keys()
  claim result == not has_key(was, key)
  claim set.keys() == after_add(was, key) and is_rising(set.keys())

  set.add(key, before)
}

pub fn set_remove(edit set: SortedSet<Key>, key: Key) -> Bool {
  proved require is_rising(set.keys())
  spec was = (old set).keys()
  claim result == has_key(was, key) and is_rising(set.keys())
  claim set.keys() == was.filter(it => it.weight != key.weight)

  set.remove(key, before)
}

pub fn set_from_sorted(take keys: List<Key>) -> SortedSet<Key> {
  claim fails == any i in 1..keys.size { keys[i].weight < keys[i - 1].weight }
  claim if fails NotSorted { index } {
    0 < index < keys.size
      and every i in 1..=index { (keys[i].weight < keys[i - 1].weight) == (i == index) }
  }

  claim if is_rising(keys) { succeeds and result.keys() == keys }
  claim if succeeds {
    result.keys() == one_by_one(keys, after_add) and is_rising(result.keys())
  }

  proof if never_falls(keys, before) {
    sorted_load_inserts(keys, before, ranked.unchanged, after_add)
  }

  SortedSet.from_sorted(keys, before)
}

pub fn set_of(take keys: List<Key>) -> SortedSet<Key> {
  claim result.keys() == one_by_one(keys, after_add) and is_rising(result.keys())

  proof inserts_keep_order(keys, before, after_add)
  prove every sorted: List<Key> {
    if sorted.sorted(before) and keeps_ties(sorted, keys, before) {
      ranked.without_repeats(sorted, before, ranked.unchanged) == one_by_one(keys, after_add)
    }
  } by {
    any_load_inserts(keys, sorted, before, ranked.unchanged, after_add)
  }

  SortedSet.of(keys, before)
}
