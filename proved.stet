// Proves that the package's calls give what a sorted array would. This file is only here for its
// proofs, and the package's users can't import it. A law that takes a `WeightRule` is proved
// without knowing the rule, so it covers plain and weighted types alike.

part laws/map_laws, laws/set_laws, laws/loading, laws/comparators
part laws/calls, laws/weights, laws/no_panics

import ./ranked {
  Bound, Cursor, Direction, Entry, Moved, NotSorted, Reached, SortedMap, SortedSet, Unweighted,
  Weight, WeightRule, ascending, descending,
}
import ./tree
import ./weight { Tally }

// A proof needs a particular comparator. Any consistent order amounts to giving each key a place,
// so this one stands for the rest. The label tells apart two keys that it treats as the same.
pub data Key { place: Int, label: Int }

fn before(a: Key, b: Key) -> Bool { a.place < b.place }

// A rule for the laws that need a particular one. It can give any weight, by the key or the value.
pub type Labels {}

pub Labels is WeightRule<Key> {
  fn weight(key: Key) -> Weight { max(key.label, 0) }
}

pub Labels is WeightRule<Pair> {
  fn weight(entry: Pair) -> Weight { max(max(entry.key.label, entry.value), 0) }
}

// The failure of a sample `change` that's given to `update`.
pub data Refused {}

// In order, with no key twice.
spec fn is_rising<T: Owned>(items: [T], before: fn(T, T) -> Bool) -> Bool {
  every j in 0..items.size {
    every i in 0..j { before(items[i], items[j]) }
  }
}

spec fn is_within(key: Key, low: Bound<Key>, high: Bound<Key>) -> Bool {
  is_high_enough = match low {
    :unbounded => true
    :included(limit) => key.place >= limit.place
    :excluded(limit) => key.place > limit.place
  }

  is_low_enough = match high {
    :unbounded => true
    :included(limit) => key.place <= limit.place
    :excluded(limit) => key.place < limit.place
  }

  is_high_enough and is_low_enough
}

// Where a range begins, even if it's empty. That's at the first item that its low bound allows.
spec fn first_rank<T: Owned>(items: [T], is_allowed: fn(T) -> Bool) -> Int {
  items.find_where(is_allowed) else items.size
}

// The items whose ranks are at least `start` and less than `end`.
spec fn between_ranks<T: Owned>(items: [T], start: Int, end: Int) -> [T] {
  (first, limit) = (max(start, 0), min(end, items.size))
  if first < limit { items[first..limit] } else { [] }
}

proof fn filter_is_slice<T: Owned>(items: [T], is_kept: fn(T) -> Bool, start: Int, size: Int) {
  require 0 <= start <= start + size <= items.size
  require every i, item in items { is_kept(item) == (start <= i < start + size) }
  claim identical(items.filter(is_kept), items[start..start + size])
}
