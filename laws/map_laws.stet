// A claim on a function covers the calls that return, so most laws here wrap one call.

part of proved

pub type Pair = Entry<Key, Int>
pub type Dictionary<W: WeightRule<Pair>> = SortedMap<Key, Int, W>

fn by_key(a: Pair, b: Pair) -> Bool { before(a.key, b.key) }

spec fn lookup(entries: [Pair], key: Key) -> Int? {
  entries.first_where(entry => entry.key.place == key.place)?.value
}

spec fn rank_in(entries: [Pair], key: Key) -> Int {
  entries.find_where(entry => entry.key.place >= key.place) else entries.size
}

pub proof fn map_searches<W: WeightRule<Pair>>(map: Dictionary<W>, key: Key) {
  require is_rising(map.entries(), by_key)

  spec entries = map.entries()
  claim map.get(key, before) == lookup(entries, key)
  claim map.has(key, before) == entries.any(it => it.key.place == key.place)
  claim map.floor(key, before) == entries.last_where(it => it.key.place <= key.place)
  claim map.ceiling(key, before) == entries.first_where(it => it.key.place >= key.place)
  claim map.predecessor(key, before) == entries.last_where(it => it.key.place < key.place)
  claim map.successor(key, before) == entries.first_where(it => it.key.place > key.place)
}

pub fn map_rank<W: WeightRule<Pair>>(map: Dictionary<W>, key: Key) -> Size {
  proved require is_rising(map.entries(), by_key)
  claim result == rank_in(map.entries(), key)

  map.rank(key, before)
}

pub fn map_select<W: WeightRule<Pair>>(map: Dictionary<W>, rank: Int) -> Pair? {
  claim result == map.entries().get(rank)

  map.select(rank)
}

pub fn map_size<W: WeightRule<Pair>>(map: Dictionary<W>) -> (Size, Bool) {
  claim result.0 == map.entries().size and result.1 == (map.entries().size == 0)

  (map.size(), map.is_empty())
}

pub fn map_ends<W: WeightRule<Pair>>(map: Dictionary<W>) -> (Pair?, Pair?) {
  claim result.0 == map.entries().first() and result.1 == map.entries().last()

  (map.first(), map.last())
}

// Selecting at a stored key's rank returns that key.
pub fn map_select_at_rank<W: WeightRule<Pair>>(map: Dictionary<W>, entry: Pair) -> Pair? {
  proved require is_rising(map.entries(), by_key) and map.entries().has(entry)
  claim result == entry

  map.select(map.rank(entry.key, before))
}

pub fn map_range<W: WeightRule<Pair>>(
  map: Dictionary<W>,
  low: Bound<Key>,
  high: Bound<Key>,
) -> Cursor<Pair, W> {
  proved require is_rising(map.entries(), by_key)
  claim result.range() == map.entries().filter(it => is_within(it.key, low, high))
  claim result.index() == 0
  claim result.rank() == first_rank(map.entries(), it => is_within(it.key, low, :unbounded))

  cursor = map.range(low, high, before)
  proof filter_is_slice(
    map.entries(),
    it => is_within(it.key, low, high),
    cursor.rank(),
    cursor.count(),
  )
  cursor
}

pub fn map_cursor<W: WeightRule<Pair>>(map: Dictionary<W>) -> Cursor<Pair, W> {
  claim result.range() == map.entries() and result.index() == 0 and result.rank() == 0

  map.cursor()
}

pub fn map_range_by_rank<W: WeightRule<Pair>>(
  map: Dictionary<W>,
  start: Int,
  end: Int,
) -> Cursor<Pair, W> {
  claim result.range() == between_ranks(map.entries(), start, end) and result.index() == 0
  claim result.rank() == min(max(start, 0), map.entries().size)

  map.range_by_rank(start, end)
}

pub fn map_count<W: WeightRule<Pair>>(
  map: Dictionary<W>,
  low: Bound<Key>,
  high: Bound<Key>,
) -> Size {
  proved require is_rising(map.entries(), by_key)
  claim result == map.entries().filter(it => is_within(it.key, low, high)).size

  _ = map_range(map, low, high)  // This brings in the law above.
  map.count(low, high, before)
}

// A key that's already there stays, and gets the new value.
spec fn after_put(entries: [Pair], entry: Pair) -> [Pair] {
  rank = rank_in(entries, entry.key)
  if rank < entries.size and entries[rank].key.place == entry.key.place {
    entries.with_item_at(rank, Pair { key: entries[rank].key, value: entry.value })
  } else {
    entries[..rank] + [entry] + entries[rank..]
  }
}

pub fn map_put<W: WeightRule<Pair>>(edit map: Dictionary<W>, key: Key, value: Int) -> Int? {
  proved require is_rising(map.entries(), by_key)
  spec was = (old map).entries()
  claim result == lookup(was, key)
  claim map.entries() == after_put(was, Pair { key, value })
  claim is_rising(map.entries(), by_key) and lookup(map.entries(), key) == value

  map.put(key, value, before)
}

// Whatever `change` does, and even if it fails, only its key's value can change.
pub fn map_update<W: WeightRule<Pair>, E>(
  edit map: Dictionary<W>,
  key: Key,
  change: fn(edit Int) fails E,
) -> Bool fails E {
  proved require is_rising(map.entries(), by_key)
  spec was = (old map).entries()
  claim (fails or result) == (lookup(was, key) is not none)
  claim map.entries().size == was.size and every i, entry in map.entries() {
    entry.key == was[i].key and (entry.value == was[i].value or entry.key.place == key.place)
  }

  claim is_rising(map.entries(), by_key)

  map.update(key, before, change)
}

// `change` gets the stored value, what it leaves is stored, and its failure is passed on. A proof
// needs a particular edit, so this one adds any amount.
pub fn map_update_stores<W: WeightRule<Pair>>(
  edit map: Dictionary<W>,
  key: Key,
  amount: Int,
  should_fail: Bool,
) -> Bool {
  proved require is_rising(map.entries(), by_key)
  spec was = (old map).entries()
  claim fails == (should_fail and lookup(was, key) is not none)
  claim if lookup(was, key) is some(value) {
    map.entries() == after_put(was, Pair { key, value: value +% amount })
  }

  map.update_as_described(
    key,
    before,
    (edit value) => {
      value +%= amount
      if should_fail { fail Refused {} }
    },
    (value, now, has_failed) => holds(now == value +% amount and has_failed == should_fail),
  )
}

fn holds(fact: Bool) -> ProofOnly<Bool> { proof_only(fact) }

pub fn map_remove<W: WeightRule<Pair>>(edit map: Dictionary<W>, key: Key) -> Int? {
  proved require is_rising(map.entries(), by_key)
  spec was = (old map).entries()
  claim result == lookup(was, key) and is_rising(map.entries(), by_key)
  claim map.entries() == was.filter(it => it.key.place != key.place)

  spec rank = rank_in(was, key)
  prove if lookup(was, key) is none { was.filter(it => it.key.place != key.place) == was }
  prove if lookup(was, key) is not none {
    was.filter(it => it.key.place != key.place) == was.without(rank)
  }

  map.remove(key, before)
}

pub fn map_move<W: WeightRule<Pair>>(edit map: Dictionary<W>, key: Key, new_key: Key) -> Moved? {
  proved require is_rising(map.entries(), by_key)
  spec was = (old map).entries()
  spec is_taken = new_key.place != key.place and lookup(was, new_key) is not none
  claim (result is not none) == (lookup(was, key) is not none and not is_taken)
  claim if result is none { map.entries() == was }
  claim if result is some(moved) {
    was.get(moved.old_rank) is some(entry)
      and entry.key.place == key.place
      and map.entries().get(moved.new_rank) == Pair { key: new_key, value: entry.value }
  }

  // No other entry is lost, repeated or changed.
  claim if result is some(moved) {
    map.entries().without(moved.new_rank) == was.without(moved.old_rank)
  }

  claim is_rising(map.entries(), by_key)

  map.move(key, new_key, before)
}

pub fn map_remove_at<W: WeightRule<Pair>>(edit map: Dictionary<W>, rank: Int) -> Pair? {
  spec was = (old map).entries()
  claim result == was.get(rank)
  claim map.entries() == if result is none { was } else { was.without(rank) }
  claim if is_rising(was, by_key) { is_rising(map.entries(), by_key) }

  map.remove_at(rank)
}

pub fn map_pop_first<W: WeightRule<Pair>>(edit map: Dictionary<W>) -> Pair? {
  spec was = (old map).entries()
  claim result == was.first() and map.entries() == was[min(1, was.size)..]

  map.pop_first()
}

pub fn map_pop_last<W: WeightRule<Pair>>(edit map: Dictionary<W>) -> Pair? {
  spec was = (old map).entries()
  claim result == was.last() and map.entries() == was[..max(was.size - 1, 0)]

  map.pop_last()
}

pub fn map_clear<W: WeightRule<Pair>>(edit map: Dictionary<W>) {
  claim map.entries().size == 0

  map.clear()
}

pub fn map_new<W: WeightRule<Pair>>() -> Dictionary<W> {
  claim result.entries().size == 0

  SortedMap.new()
}

// The steps of these two laws spell out `by_key` as the closure that the load itself makes, since
// the prover doesn't see that the two are the same.
pub fn map_from_sorted<W: WeightRule<Pair>>(take entries: List<Pair>) -> Dictionary<W> {
  claim fails == any i in 1..entries.size { entries[i].key.place < entries[i - 1].key.place }
  claim if fails NotSorted { index } {
    0 < index < entries.size and every i in 1..=index {
      (entries[i].key.place < entries[i - 1].key.place) == (i == index)
    }
  }

  claim if is_rising(entries, by_key) { succeeds and result.entries() == entries }
  claim if succeeds {
    result.entries() == one_by_one(entries, after_put) and is_rising(result.entries(), by_key)
  }

  proof if never_falls(entries, (a, b) => before(a.key, b.key)) {
    sorted_load_inserts(entries, (a, b) => before(a.key, b.key), ranked.with_value_of, after_put)
  }

  SortedMap.from_sorted(entries, before)
}

pub fn map_of<W: WeightRule<Pair>>(take entries: List<Pair>) -> Dictionary<W> {
  claim result.entries() == one_by_one(entries, after_put) and is_rising(result.entries(), by_key)

  proof inserts_keep_order(entries, (a, b) => before(a.key, b.key), after_put)
  prove every sorted: List<Pair> {
    if sorted.sorted((a, b) => before(a.key, b.key))
        and keeps_ties(sorted, entries, (a, b) => before(a.key, b.key)) {
      ranked.without_repeats(sorted, (a, b) => before(a.key, b.key), ranked.with_value_of)
        == one_by_one(entries, after_put)
    }
  } by {
    any_load_inserts(
      entries,
      sorted,
      (a, b) => before(a.key, b.key),
      ranked.with_value_of,
      after_put,
    )
  }

  SortedMap.of(entries, before)
}

// This claims nothing, but the two laws above aren't proved without it. They use the lemmas about
// loading, which need a particular comparator. So Stet only proves them where they're called, and
// these calls have them proved for a plain map and for a weighted one.
pub fn map_loads_by_rule(entries: List<Pair>) {
  _ = (map_of<Unweighted>(entries), map_of<Labels>(entries))
  _ = (map_from_sorted<Unweighted>(entries), map_from_sorted<Labels>(entries))
}
