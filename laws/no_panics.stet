// No call panics or runs forever, on any map or set and whatever the comparator answers.
//
// Stet can only rule out a full stack if a recursion counts its levels as it runs. Ours go down the
// tree, whose depth is at most the logarithm of its size (`depth_is_logarithmic`). And an insert is
// only covered below 2^55 entries, which is more than any memory holds. That limit is written out
// here, so that the code can't lower it.
//
// A `must` line in ranked.stet would say much the same, but it's checked again on each user's
// machine. There `stet add` took minutes, and a release was refused for the guards that need
// claims. So a new public call has to be added here, or to laws/calls.stet if it makes or edits a
// map or set.

part of proved

pub data Arguments { key: Key, low: Bound<Key>, high: Bound<Key>, start: Int, end: Int }

pub fn map_reads(map: Dictionary<Unweighted>, given: Arguments) {
  claim never panics except ["deep recursion"]
  claim terminates

  _ = (map.size(), map.is_empty(), map.first(), map.last(), map.select(given.start))
  _ = map.get(given.key, (_, _) => Answers.next())
  _ = map.has(given.key, (_, _) => Answers.next())
  _ = map.rank(given.key, (_, _) => Answers.next())
  _ = map.floor(given.key, (_, _) => Answers.next())
  _ = map.ceiling(given.key, (_, _) => Answers.next())
  _ = map.predecessor(given.key, (_, _) => Answers.next())
  _ = map.successor(given.key, (_, _) => Answers.next())
  _ = map.count(given.low, given.high, (_, _) => Answers.next())
  _ = map.range(given.low, given.high, (_, _) => Answers.next())
  _ = (map.cursor(), map.range_by_rank(given.start, given.end))
}

// What these laws give to `update`. It may store any value, and may fail.
inline fn store_or_fail(edit value: Int, number: Int) {
  value = number
  if number < 0 { fail Refused {} }
}

pub fn map_edits(edit map: Dictionary<Unweighted>, step: Edit, key: Key, number: Int) {
  proved require step is not (:put | :move(_)) or map.entries().size < 1 << 55
  claim never panics except ["deep recursion"]
  claim terminates

  edit_map(edit map, step, key, number, (edit value) => store_or_fail(edit value, number))
}

pub fn map_loads(entries: List<Pair>, origin: Origin) {
  claim never panics except ["deep recursion"]
  claim terminates

  _ = make_map<Unweighted>(entries, origin)
}

pub fn set_reads(set: SortedSet<Key>, given: Arguments) {
  claim never panics except ["deep recursion"]
  claim terminates

  _ = (set.size(), set.is_empty(), set.first(), set.last(), set.select(given.start))
  _ = set.has(given.key, (_, _) => Answers.next())
  _ = set.rank(given.key, (_, _) => Answers.next())
  _ = set.floor(given.key, (_, _) => Answers.next())
  _ = set.ceiling(given.key, (_, _) => Answers.next())
  _ = set.predecessor(given.key, (_, _) => Answers.next())
  _ = set.successor(given.key, (_, _) => Answers.next())
  _ = set.count(given.low, given.high, (_, _) => Answers.next())
  _ = set.range(given.low, given.high, (_, _) => Answers.next())
  _ = (set.cursor(), set.range_by_rank(given.start, given.end))
}

pub fn set_edits(edit set: SortedSet<Key>, step: Edit, key: Key, rank: Int) {
  proved require step is not (:put | :update | :move(_)) or set.keys().size < 1 << 55
  claim never panics except ["deep recursion"]
  claim terminates

  edit_set(edit set, step, key, rank)
}

pub fn set_loads(keys: List<Key>, origin: Origin) {
  claim never panics except ["deep recursion"]
  claim terminates

  _ = make_set<Unweighted>(keys, origin)
}

pub type CursorStep = next | previous | seek(Int) | seek_start | seek_end

pub fn cursor_steps(take cursor: Cursor<Pair>, step: CursorStep) {
  claim never panics
  claim terminates

  _ = (cursor.rank(), cursor.count())
  match step {
    :next => _ = cursor.next()
    :previous => _ = cursor.previous()
    :seek(rank) => cursor.seek(rank)
    :seek_start => cursor.seek_start()
    :seek_end => cursor.seek_end()
  }

  var backward = cursor.reversed()
  _ = backward.next()
}

// A weighted map or set runs the same code, and also keeps totals. So these cover the calls that
// change one. An i128 holds any total that's right, but that a total never overflows isn't proved.
// And `check_room`, which doesn't look at weights, is only proved to pass for the plain types
// above.

pub fn weighted_map_edits(edit map: Dictionary<Labels>, step: Edit, key: Key, number: Int) {
  claim never panics except ["deep recursion", Tally.add, Tally.subtract, tree.check_room]
  claim terminates

  edit_map(edit map, step, key, number, (edit value) => store_or_fail(edit value, number))
}

pub fn weighted_set_edits(edit set: SortedSet<Key, Labels>, step: Edit, key: Key, rank: Int) {
  claim never panics except ["deep recursion", Tally.add, Tally.subtract, tree.check_room]
  claim terminates

  edit_set(edit set, step, key, rank)
}

pub fn weighted_loads(entries: List<Pair>, keys: List<Key>, origin: Origin) {
  claim never panics except ["deep recursion", Tally.add, Tally.subtract]
  claim terminates

  _ = make_map<Labels>(entries, origin)
  _ = make_set<Labels>(keys, origin)
}

// These only end. A search would panic if the totals were wrong, and a claim about panics can't
// suppose that they're right in a call that recurses.
pub fn weighted_reads(
  map: Dictionary<Labels>,
  set: SortedSet<Key, Labels>,
  given: Arguments,
  amount: i128,
  direction: Direction,
) {
  claim terminates

  _ = (map.total(), map.total_by_rank(given.start, given.end))
  _ = map.total_between(given.low, given.high, (_, _) => Answers.next())
  _ = map.reach(amount, given.low, given.high, direction, (_, _) => Answers.next())
  _ = (set.total(), set.total_by_rank(given.start, given.end))
  _ = set.total_between(given.low, given.high, (_, _) => Answers.next())
  _ = set.reach(amount, given.low, given.high, direction, (_, _) => Answers.next())
}
