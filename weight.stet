// What an item weighs, and the totals that a tree keeps of that.

pub type Weight = Int where it >= 0

// Which way a search for an amount goes: from the low bound, or from the high one.
pub type Direction = forward | backward

// Where a search reached its amount. `part` is the amount less the weights that were passed on the
// way, so it's from 1 to this entry's weight. A set's `entry` is a key.
pub data Reached<T: Owned> { entry: read T, rank: Size, part: Weight }

// Says what an item weighs, which has to be the same every time. A type that meets this only names
// the rule, and no value of it is ever made.
pub trait WeightRule<T: Owned>: Owned {
  weight(item: T) -> Weight uses nothing

  // Where a tree keeps a total. Only `Unweighted` changes this.
  type Total: Tally = i128
}

// The rule of a plain map or set. Its totals take no room, and keeping them compiles to nothing.
pub type Unweighted {}

pub Unweighted is WeightRule {
  Total = ()

  fn weight(_item: T) -> Weight { 0 }
}

internal trait Tally: Plain {
  of(amount: i128) -> Self uses nothing
  amount(self) -> i128 uses nothing
}

internal inline fn Tally.add(edit self, more: i128) { self = Self.of(@amount() + more) }

// A tree has fewer than 2^56 items, and each weighs less than 2^63, so any total fits.
i128 is Tally {
  fn of(amount: i128) -> i128 { amount }
  fn amount(self) -> i128 { self }
}

type Nothing = ()

Nothing is Tally {
  fn of(_amount: i128) -> Nothing { () }
  fn amount(self) -> i128 { 0 }
}

// Returns what some items weigh together.
internal inline fn weigh<T: Owned, W: WeightRule<T>>(items: [T]) -> i128 {
  items.sum(item => i128(W.weight(item)))
}

// Returns the index of the item that has a unit of weight, and which of its own units that is.
// Units are numbered from 1, in the order of the items.
internal fn find_unit_in<T: Owned, W: WeightRule<T>>(items: [T], unit: i128) -> (Int, i128) {
  var index = 0, left = unit
  while left > W.weight(items[index]) {
    left -= W.weight(items[index])
    index += 1
  }

  (index, left)
}

// Lets `change` edit an item, and keeps a total that includes that item right, even if it fails.
internal inline fn change_weighed<T: Owned, W: WeightRule<T>, E>(
  edit item: T,
  edit tally: W.Total,
  change: fn(edit T) fails E,
) fails E {
  tally.add(-W.weight(item))
  change(edit item) catch failure {
    tally.add(W.weight(item))
    fail failure
  }

  tally.add(W.weight(item))
}
