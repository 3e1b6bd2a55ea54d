part of ranked

pub data Entry<K: Owned, V: Owned> { key: K, value: V }

// A map whose keys are kept in the order of a comparator. It holds each key once.
pub type SortedMap<K: Owned, V: Owned, W: WeightRule<Entry<K, V>> = Unweighted> {
  tree: Tree<Entry<K, V>, W>,
}

pub fn SortedMap.new() -> SortedMap<K, V, W> { SortedMap { tree: Tree.new(node_widths) } }

// Builds a map in linear time from entries that are in order, and fails if they aren't. The result
// is as if each had been `put` in turn, so a repeated key has its last value.
pub fn SortedMap.from_sorted(
  take entries: List<Entry<K, V>>,
  before: fn(K, K) -> Bool,
) -> SortedMap<K, V, W> fails NotSorted {
  SortedMap {
    tree: load_sorted(entries, (a, b) => before(a.key, b.key), swap_values, with_value_of),
  }
}

// Builds a map from entries in any order, as if each had been `put` in turn.
pub fn SortedMap.of(
  take entries: List<Entry<K, V>>,
  before: fn(K, K) -> Bool,
) -> SortedMap<K, V, W> {
  SortedMap { tree: load(entries, (a, b) => before(a.key, b.key), swap_values, with_value_of) }
}

pub fn SortedMap.size(self) -> Size { @tree.size() }

pub fn SortedMap.is_empty(self) -> Bool { @size() == 0 }

pub fn SortedMap.clear(edit self) { self = SortedMap.new() }

pub fn SortedMap.has(self, key: K, before: fn(K, K) -> Bool) -> Bool {
  @get(key, before) is not none
}

pub fn SortedMap.get(self, key: K, before: fn(K, K) -> Bool) -> read V? {
  from self

  entry = try @tree.first_not_early(entry => before(entry.key, key))
  if before(key, entry.key) { none } else { entry.value }
}

// Stores a value, and returns the one that it replaced, if any. A key that's already stored stays,
// and the given one is dropped.
pub fn SortedMap.put(edit self, take key: K, take value: V, before: fn(K, K) -> Bool) -> V? {
  replaced =
    try @tree.put(Entry { key, value }, (a, b) => before(a.key, b.key), swap_values, with_value_of)
  replaced.value
}

fn swap_values<K: Owned, V: Owned>(edit a: Entry<K, V>, edit b: Entry<K, V>) {
  swap(edit a.value, edit b.value)
}

// What `swap_values` leaves in `a`.
internal fn with_value_of<K: Owned, V: Owned>(
  a: Entry<K, V>,
  b: Entry<K, V>,
) -> ProofOnly<Entry<K, V>> {
  proof_only(Entry { key: a.key, value: b.value })
}

// Lets `change` edit a key's value in place. Returns false, without calling it, if there's no such
// key.
pub fn SortedMap.update<K: Owned, V: Owned, W: WeightRule<Entry<K, V>>, E>(
  edit self,
  key: K,
  before: fn(K, K) -> Bool,
  change: fn(edit V) fails E,
) -> Bool fails E {
  @update_as_described(key, before, change, is_any_outcome)
}

// The same, for a law that knows what its `change` does. `is_outcome` is as in `Node.update`.
internal inline fn SortedMap.update_as_described<K: Owned, V: Owned, W: WeightRule<Entry<K, V>>, E>(
  edit self,
  key: K,
  before: fn(K, K) -> Bool,
  change: fn(edit V) fails E,
  is_outcome: fn(V, V, Bool) -> ProofOnly<Bool>,
) -> Bool fails E {
  @tree.update(
    (entry, side) => lies(entry.key, side, key, before),
    (edit entry) => change(edit entry.value),
    (was, now, has_failed) => keeps_key(was, now, is_outcome(was.value, now.value, has_failed)),
  )
}

fn is_any_outcome<V>(_was: V, _now: V, _has_failed: Bool) -> ProofOnly<Bool> { proof_only(true) }

fn keeps_key<K: Owned, V: Owned>(
  was: Entry<K, V>,
  now: Entry<K, V>,
  is_value_right: ProofOnly<Bool>,
) -> ProofOnly<Bool> {
  proof_only(identical(now.key, was.key) and is_value_right)
}

// Removes a key and returns its value, or returns none if there's no such key.
pub fn SortedMap.remove(edit self, key: K, before: fn(K, K) -> Bool) -> V? {
  removed = try @tree.remove((entry, side) => lies(entry.key, side, key, before))
  removed.value
}

// Gives an entry a new key, which is stored as given even if it's the same key as the present one.
// Returns none, and changes nothing, if `key` isn't stored or another entry has `new_key`.
pub fn SortedMap.move(edit self, key: K, take new_key: K, before: fn(K, K) -> Bool) -> Moved? {
  moved = try plan_move(@tree, key, new_key, (entry, side, it) => lies(entry.key, side, it, before))
  removed = @remove_at(moved.old_rank) else never
  _ = @put(new_key, removed.value, before)
  moved
}

// Returns the number of stored keys that come before a key, whether or not that one is stored.
pub fn SortedMap.rank(self, key: K, before: fn(K, K) -> Bool) -> Size {
  @tree.count_early(entry => before(entry.key, key))
}

// Returns the entry that has this many before it, or none if the rank is out of range.
pub fn SortedMap.select(self, rank: Int) -> read Entry<K, V>? { @tree.get(rank) }

// Removes and returns the entry that `select` would find.
pub fn SortedMap.remove_at(edit self, rank: Int) -> Entry<K, V>? { @tree.remove_at(rank) }

pub fn SortedMap.first(self) -> read Entry<K, V>? { @select(0) }

pub fn SortedMap.last(self) -> read Entry<K, V>? { @select(@size() - 1) }

pub fn SortedMap.pop_first(edit self) -> Entry<K, V>? { @remove_at(0) }

pub fn SortedMap.pop_last(edit self) -> Entry<K, V>? { @remove_at(@size() - 1) }

// Returns the last entry at or before a key.
pub fn SortedMap.floor(self, key: K, before: fn(K, K) -> Bool) -> read Entry<K, V>? {
  from self

  @tree.last_early(entry => not before(key, entry.key))
}

// Returns the first entry at or after a key.
pub fn SortedMap.ceiling(self, key: K, before: fn(K, K) -> Bool) -> read Entry<K, V>? {
  from self

  @tree.first_not_early(entry => before(entry.key, key))
}

// Returns the last entry strictly before a key.
pub fn SortedMap.predecessor(self, key: K, before: fn(K, K) -> Bool) -> read Entry<K, V>? {
  from self

  @tree.last_early(entry => before(entry.key, key))
}

// Returns the first entry strictly after a key.
pub fn SortedMap.successor(self, key: K, before: fn(K, K) -> Bool) -> read Entry<K, V>? {
  from self

  @tree.first_not_early(entry => not before(key, entry.key))
}

fn SortedMap.ranks(self, low: Bound<K>, high: Bound<K>, before: fn(K, K) -> Bool) -> (Size, Size) {
  claim result.0 <= result.1

  ranks_between(@tree, low, high, (entry, side, key) => lies(entry.key, side, key, before))
}

// Returns the number of keys between two bounds, without visiting them.
pub fn SortedMap.count(self, low: Bound<K>, high: Bound<K>, before: fn(K, K) -> Bool) -> Size {
  (start, end) = @ranks(low, high, before)
  end - start
}

// Returns a cursor at the start of all the entries.
pub fn SortedMap.cursor(self) -> Cursor<Entry<K, V>, W> { @tree.cursor(0, @size()) }

// Returns a cursor at the start of the entries between two bounds. There are none if the bounds
// cross.
pub fn SortedMap.range(
  self,
  low: Bound<K>,
  high: Bound<K>,
  before: fn(K, K) -> Bool,
) -> Cursor<Entry<K, V>, W> {
  from self

  (start, end) = @ranks(low, high, before)
  @tree.cursor(start, end)
}

// Returns a cursor at the start of the entries whose ranks are at least `start` and less than
// `end`. So `range_by_rank(0, 10)` is the first ten, or all of them if there are fewer.
pub fn SortedMap.range_by_rank(self, start: Int, end: Int) -> Cursor<Entry<K, V>, W> {
  @tree.cursor(start, end)
}

// The calls below are only for a weighted map, which is what `of i128` says.

// Returns what all the entries weigh.
pub fn SortedMap.total<K, V, W: WeightRule<Entry<K, V>> of i128>(self) -> i128 { @tree.total() }

// Returns what the entries that `range` would give weigh, without visiting them all.
pub fn SortedMap.total_between<K, V, W: WeightRule<Entry<K, V>> of i128>(
  self,
  low: Bound<K>,
  high: Bound<K>,
  before: fn(K, K) -> Bool,
) -> i128 {
  (start, end) = @ranks(low, high, before)
  @total_by_rank(start, end)
}

// The same, for the entries that `range_by_rank` would give.
pub fn SortedMap.total_by_rank<K, V, W: WeightRule<Entry<K, V>> of i128>(
  self,
  start: Int,
  end: Int,
) -> i128 {
  @tree.total_by_rank(start, end)
}

// Returns the first entry between two bounds at which the running total, with its own weight, is at
// least an amount. Returns none if the amount is 0 or less, or is more than the range's total.
pub fn SortedMap.reach<K, V, W: WeightRule<Entry<K, V>> of i128>(
  self,
  amount: i128,
  low: Bound<K>,
  high: Bound<K>,
  direction: Direction,
  before: fn(K, K) -> Bool,
) -> Reached<Entry<K, V>>? {
  from self

  (start, end) = @ranks(low, high, before)
  @tree.reach(amount, start, end, direction)
}

// All the entries, in order. This is for claims.
pub spec fn SortedMap.entries(self) -> [Entry<K, V>] { @tree.items() }

// Whether the map is weighted, and the totals that it keeps are right. This is for claims.
pub spec fn SortedMap.is_weighed(self) -> Bool { @tree.is_weighed() }
