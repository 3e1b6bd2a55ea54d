// What an item weighs, and the totals that a tree keeps of that.

pub type Weight = Int where it >= 0

// Which way a search for an amount goes: from the low bound, or from the high one.
pub type Direction = forward | backward

// Where a search reached its amount. `part` is the amount less the weights that were passed on the
// way, so it's from 1 to this entry's weight. A set's `entry` is a key.
pub data Reached<T: Owned> { entry: read T, rank: Size, part: Weight }

// Says what an item weighs, which has to be the same every time. A type that meets this only names
// the rule, and no value of it is ever made.
//
// `Any` says that weighing never drops an item. Without it, `Unweighted` would count as running an
// item's cleanup, which `uses nothing` rules out.
pub trait WeightRule<T: Owned + Any>: Owned {
  weight(item: T) -> Weight uses nothing

  // Where a tree keeps a total. Only `Unweighted` changes this.
  type Total: Tally = i128
}

// The rule of a plain map or set. Its totals take no room, and keeping them compiles to nothing.
pub type Unweighted {}

pub Unweighted is WeightRule {
  Total = ()

  fn weight(_item: T) -> Weight { 0 }
}

// No member may return a Self. Stet would then suppose that any function of the tree can run an
// item's cleanup, and refuse to build the contracts that call one, if that cleanup uses a port.
internal trait Tally: Plain {
  const is_kept: Bool
  const zero: Self

  set(edit self, amount: i128) uses nothing
    claim @amount() == if Self.is_kept { amount } else { 0 }

  amount(self) -> i128 uses nothing
    claim Self.is_kept or result == 0
}

internal inline fn Tally.of(amount: i128) -> Self {
  claim result.amount() == if Self.is_kept { amount } else { 0 }

  var tally = Self.zero
  if Self.is_kept { tally.set(amount) }  // Stet can't build an edit of a `()` that's a constant's.
  tally
}

internal inline fn Tally.add(edit self, more: i128) { @set(@amount() + more) }

internal inline fn Tally.subtract(edit self, less: i128) { @set(@amount() - less) }

// A tree has fewer than 2^56 items, and each weighs less than 2^63, so any total fits.
i128 is Tally {
  is_kept = true
  zero = 0

  fn set(edit self, amount: i128) { self = amount }
  fn amount(self) -> i128 { self }
}

type Nothing = ()

Nothing is Tally {
  is_kept = false
  zero = ()

  fn set(edit self, _amount: i128) {}
  fn amount(self) -> i128 { 0 }
}

// Returns what some items weigh together.
internal inline fn weigh<T: Owned, W: WeightRule<T>>(items: [T]) -> i128 {
  claim result == total_of<T, W>(items)

  items.sum(item => i128(W.weight(item)))
}

// Returns the index of the item that has a unit of weight, and which of its own units that is.
// Units are numbered from 1, in the order of the items.
internal fn find_unit_in<T: Owned, W: WeightRule<T>>(items: [T], unit: i128) -> (Int, i128) {
  claim if unit > 0 { has_unit<T, W>(items, unit, result.0, result.1) }

  var index = 0, left = unit
  while left > W.weight(items[index]) {
    decreases items.size - index

    // `left` is the same unit, numbered from the item at `index`.
    invariant 0 <= index <= items.size and left == unit - total_of<T, W>(items[..index])

    left -= W.weight(items[index])
    index += 1
  }

  (index, left)
}

// Lets `change` edit an item, and keeps a total that includes that item right, even if it fails.
internal inline fn change_weighed<T: Owned, W: WeightRule<T>, E>(
  edit item: T,
  edit tally: W.Total,
  change: fn(edit T) fails E,
) fails E {
  tally.subtract(W.weight(item))
  change(edit item) catch failure {
    tally.add(W.weight(item))
    fail failure
  }

  tally.add(W.weight(item))
}

// The claims about weights are written in terms of these definitions.

internal spec fn total_of<T: Owned, W: WeightRule<T>>(items: [T]) -> Int {
  items.sum(item => W.weight(item))
}

// Whether a unit of some items' weight is the given unit of the item at an index.
internal spec fn has_unit<T: Owned, W: WeightRule<T>>(
  items: [T],
  unit: Int,
  index: Int,
  own_unit: Int,
) -> Bool {
  0 <= index < items.size
    and 0 < own_unit <= W.weight(items[index])
    and unit == total_of<T, W>(items[..index]) + own_unit
}

// How the total before an item compares with those before the two ends of a range.
internal proof fn total_splits<T: Owned, W: WeightRule<T>>(
  items: [T],
  start: Int,
  end: Int,
  index: Int,
) {
  require 0 <= start <= end <= items.size, 0 <= index < items.size
  require W.weight(items[index]) returns _

  spec (low, high) = (total_of<T, W>(items[..start]), total_of<T, W>(items[..end]))
  spec passed = total_of<T, W>(items[..index])
  spec reached = total_of<T, W>(items[..index + 1])
  claim reached == passed + W.weight(items[index])
  claim if index < start {
    reached <= low
  } else {
    passed == low + total_of<T, W>(items[start..index])
  }

  claim if index >= end {
    high <= passed
  } else {
    high == reached + total_of<T, W>(items[index + 1..end])
  }

  // A longer prefix is a shorter one and some more items, and none of those weighs less than 0.
  prove if index < end {
    identical(items[..end], items[..index + 1] + items[index + 1..end])
  }

  // The same goes for an item past the end, whose own prefix is then the longer one.
  prove if index >= end { identical(items[..index], items[..end] + items[end..index]) }
}
