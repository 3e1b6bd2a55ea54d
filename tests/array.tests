// The plain version that the package is compared with: a sorted array, searched from the start.

import ranked { Bound, Direction, Entry, Moved, Weight, WeightRule }

pub type Array { pub readonly entries: List<Entry<Int, Int>> = [], order: Order }

// In `by_tens`, keys such as 20 and 27 are the same key, so a test can tell which one was kept.
pub type Order = up | down | by_tens

// Where a key belongs in the order. Keys that have the same place are the same key.
pub fn Order.place(self, key: Int) -> Int {
  match self {
    :up => key
    :down => -key
    :by_tens => key.floor_div(10)
  }
}

pub fn Order.before(self, a: Int, b: Int) -> Bool { @place(a) < @place(b) }

pub fn Array.new(order: Order) -> Array { Array { order } }

pub fn Array.find(self, key: Int) -> Int? {
  @entries.find_where(entry => @order.place(entry.key) == @order.place(key))
}

pub fn Array.get(self, key: Int) -> Int? { @entries[try @find(key)].value }

pub fn Array.rank(self, key: Int) -> Int { @entries.count(entry => @order.before(entry.key, key)) }

pub fn Array.put(edit self, key: Int, value: Int) -> Int? {
  if @find(key) is some(index) { return replace(edit @entries[index].value, value) }
  @entries.insert(@rank(key), Entry { key, value })
  none
}

pub fn Array.remove(edit self, key: Int) -> Int? { @entries.remove(try @find(key)).value }

pub fn Array.remove_at(edit self, rank: Int) -> Entry<Int, Int>? {
  if 0 <= rank < @entries.size { @entries.remove(rank) } else { none }
}

pub fn Array.move(edit self, key: Int, new_key: Int) -> Moved? {
  old_rank = try @find(key)
  if @find(new_key) is some(holder) and holder != old_rank { return none }
  @entries[old_rank].key = new_key
  order = @order
  @entries.sort_by(entry => order.place(entry.key))
  Moved { old_rank, new_rank: @find(new_key) else never }
}

pub fn Array.between(self, low: Bound<Int>, high: Bound<Int>) -> List<Entry<Int, Int>> {
  @entries.filter(entry => {
    place = @order.place(entry.key)
    is_high_enough = match low {
      :unbounded => true
      :included(key) => place >= @order.place(key)
      :excluded(key) => place > @order.place(key)
    }

    is_low_enough = match high {
      :unbounded => true
      :included(key) => place <= @order.place(key)
      :excluded(key) => place < @order.place(key)
    }

    is_high_enough and is_low_enough
  })
}

// Returns each kind of bound at a key.
pub fn bounds_at(key: read Int) -> List<Bound<Int>> { [:unbounded, :included(key), :excluded(key)] }

// A weight that depends on both the key and the value. A third are 0, and a third are so large that
// any two of them overflow an Int.
pub fn weight_of(key: Int, value: Int) -> Weight {
  size = (key + value).abs()
  match size % 3 {
    0 => 0
    1 => size
    else => Int.max_value() - size
  }
}

pub type Uneven {}

pub Uneven is WeightRule<Entry<Int, Int>> {
  fn weight(entry: Entry<Int, Int>) -> Weight { weight_of(entry.key, entry.value) }
}

// A set is compared with an array whose values are all 0.
pub Uneven is WeightRule<Int> {
  fn weight(key: Int) -> Weight { weight_of(key, 0) }
}

pub fn total_of(entries: [Entry<Int, Int>]) -> i128 {
  entries.sum(entry => i128(weight_of(entry.key, entry.value)))
}

// Returns the key at which a walk over some of the entries reaches an amount, its rank and its
// part.
pub fn Array.reach(
  self,
  amount: i128,
  within: [Entry<Int, Int>],
  direction: Direction,
) -> (Int, Int, i128)? {
  if amount <= 0 { return none }
  var passed: i128 = 0
  for step in 0..within.size {
    entry = within[if direction is :forward { step } else { within.size - 1 - step }]
    weight = weight_of(entry.key, entry.value)
    if passed + weight >= amount { return (entry.key, @rank(entry.key), amount - passed) }
    passed += weight
  }

  none
}

// Returns amounts at and next to the running totals of some entries, from either end.
pub fn amounts_for(entries: [Entry<Int, Int>]) -> List<i128> {
  (early, late) = (total_of(entries[..entries.size / 3]), total_of(entries[entries.size / 3..]))
  [0, 1, early, early + 1, late, late + 1, early + late, early + late + 1]
}
