part of ranked

// A set whose keys are kept in the order of a comparator. It holds each key once.
pub type SortedSet<K: Owned, W: WeightRule<K> = Unweighted> { tree: Tree<K, W> }

pub fn SortedSet.new() -> SortedSet<K, W> { SortedSet { tree: Tree.new(node_widths) } }

// Builds a set in linear time from keys that are in order, and fails if they aren't. The result is
// as if each had been added in turn.
pub fn SortedSet.from_sorted(take keys: List<K>, before: fn(K, K) -> Bool) -> SortedSet<K, W>
    fails NotSorted {
  SortedSet { tree: load_sorted(keys, before, keep_stored, unchanged) }
}

// Builds a set from keys in any order, as if each had been added in turn.
pub fn SortedSet.of(take keys: List<K>, before: fn(K, K) -> Bool) -> SortedSet<K, W> {
  SortedSet { tree: load(keys, before, keep_stored, unchanged) }
}

fn keep_stored<K>(edit _stored: K, edit _given: K) {}

// What `keep_stored` leaves in `key`.
internal fn unchanged<K: Owned>(key: K, _other: K) -> ProofOnly<K> { proof_only(key) }

pub fn SortedSet.size(self) -> Size { @tree.size() }

pub fn SortedSet.is_empty(self) -> Bool { @size() == 0 }

pub fn SortedSet.clear(edit self) { self = SortedSet.new() }

pub fn SortedSet.has(self, key: K, before: fn(K, K) -> Bool) -> Bool {
  @ceiling(key, before) is some(stored) and not before(key, stored)
}

// Adds a key, and returns true if it's new. Otherwise the stored key stays, and this one is
// dropped.
pub fn SortedSet.add(edit self, take key: K, before: fn(K, K) -> Bool) -> Bool {
  @tree.put(key, before, keep_stored, unchanged) is none
}

// Removes a key, and returns true if it was there.
pub fn SortedSet.remove(edit self, key: K, before: fn(K, K) -> Bool) -> Bool {
  @tree.remove((stored, side) => lies(stored, side, key, before)) is not none
}

// Replaces a key with a new one, which is stored as given even if it's the same key. Returns none,
// and changes nothing, if `key` isn't stored or another stored key is the same as `new_key`.
pub fn SortedSet.move(edit self, key: K, take new_key: K, before: fn(K, K) -> Bool) -> Moved? {
  moved = try plan_move(@tree, key, new_key, (stored, side, it) => lies(stored, side, it, before))
  _ = @remove_at(moved.old_rank)
  _ = @add(new_key, before)
  moved
}

// Returns the number of stored keys that come before a key, whether or not that one is stored.
pub fn SortedSet.rank(self, key: K, before: fn(K, K) -> Bool) -> Size {
  @tree.count_early(stored => before(stored, key))
}

// Returns the key that has this many before it, or none if the rank is out of range.
pub fn SortedSet.select(self, rank: Int) -> read K? { @tree.get(rank) }

// Removes and returns the key that `select` would find.
pub fn SortedSet.remove_at(edit self, rank: Int) -> K? { @tree.remove_at(rank) }

pub fn SortedSet.first(self) -> read K? { @select(0) }

pub fn SortedSet.last(self) -> read K? { @select(@size() - 1) }

pub fn SortedSet.pop_first(edit self) -> K? { @remove_at(0) }

pub fn SortedSet.pop_last(edit self) -> K? { @remove_at(@size() - 1) }

// Returns the last stored key at or before a key.
pub fn SortedSet.floor(self, key: K, before: fn(K, K) -> Bool) -> read K? {
  from self

  @tree.last_early(stored => not before(key, stored))
}

// Returns the first stored key at or after a key.
pub fn SortedSet.ceiling(self, key: K, before: fn(K, K) -> Bool) -> read K? {
  from self

  @tree.first_not_early(stored => before(stored, key))
}

// Returns the last stored key strictly before a key.
pub fn SortedSet.predecessor(self, key: K, before: fn(K, K) -> Bool) -> read K? {
  from self

  @tree.last_early(stored => before(stored, key))
}

// Returns the first stored key strictly after a key.
pub fn SortedSet.successor(self, key: K, before: fn(K, K) -> Bool) -> read K? {
  from self

  @tree.first_not_early(stored => not before(key, stored))
}

fn SortedSet.ranks(self, low: Bound<K>, high: Bound<K>, before: fn(K, K) -> Bool) -> (Size, Size) {
  claim result.0 <= result.1

  ranks_between(@tree, low, high, (stored, side, key) => lies(stored, side, key, before))
}

// Returns the number of keys between two bounds, without visiting them.
pub fn SortedSet.count(self, low: Bound<K>, high: Bound<K>, before: fn(K, K) -> Bool) -> Size {
  (start, end) = @ranks(low, high, before)
  end - start
}

// Returns a cursor at the start of all the keys.
pub fn SortedSet.cursor(self) -> Cursor<K, W> { @tree.cursor(0, @size()) }

// Returns a cursor at the start of the keys between two bounds. There are none if the bounds cross.
pub fn SortedSet.range(
  self,
  low: Bound<K>,
  high: Bound<K>,
  before: fn(K, K) -> Bool,
) -> Cursor<K, W> {
  from self

  (start, end) = @ranks(low, high, before)
  @tree.cursor(start, end)
}

// Returns a cursor at the start of the keys whose ranks are at least `start` and less than `end`.
// So `range_by_rank(0, 10)` is the first ten, or all of them if there are fewer.
pub fn SortedSet.range_by_rank(self, start: Int, end: Int) -> Cursor<K, W> {
  @tree.cursor(start, end)
}

// The calls below are only for a weighted set, which is what `of i128` says.

// Returns what all the keys weigh.
pub fn SortedSet.total<K, W: WeightRule<K> of i128>(self) -> i128 { @tree.total() }

// Returns what the keys that `range` would give weigh, without visiting them all.
pub fn SortedSet.total_between<K, W: WeightRule<K> of i128>(
  self,
  low: Bound<K>,
  high: Bound<K>,
  before: fn(K, K) -> Bool,
) -> i128 {
  (start, end) = @ranks(low, high, before)
  @total_by_rank(start, end)
}

// The same, for the keys that `range_by_rank` would give.
pub fn SortedSet.total_by_rank<K, W: WeightRule<K> of i128>(self, start: Int, end: Int) -> i128 {
  @tree.total_by_rank(start, end)
}

// Returns the first key between two bounds at which the running total, with its own weight, is at
// least an amount. Returns none if the amount is 0 or less, or is more than the range's total.
pub fn SortedSet.reach<K, W: WeightRule<K> of i128>(
  self,
  amount: i128,
  low: Bound<K>,
  high: Bound<K>,
  direction: Direction,
  before: fn(K, K) -> Bool,
) -> Reached<K>? {
  from self

  (start, end) = @ranks(low, high, before)
  @tree.reach(amount, start, end, direction)
}

// All the keys, in order. This is for claims.
pub spec fn SortedSet.keys(self) -> [K] { @tree.items() }

// Whether the set is weighted, and the totals that it keeps are right. This is for claims.
pub spec fn SortedSet.is_weighed(self) -> Bool { @tree.is_weighed() }
