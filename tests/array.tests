// The plain version that the package is compared with: a sorted array, searched from the start.

import ranked { Bound, Entry }

pub type Array { pub readonly entries: List<Entry<Int, Int>> = [], order: Order }

// In `by_tens`, keys such as 20 and 27 are the same key, so a test can tell which one was kept.
pub type Order = up | down | by_tens

pub fn Order.weight(self, key: Int) -> Int {
  match self {
    :up => key
    :down => -key
    :by_tens => key.floor_div(10)
  }
}

pub fn Order.before(self, a: Int, b: Int) -> Bool { @weight(a) < @weight(b) }

pub fn Array.new(order: Order) -> Array { Array { order } }

pub fn Array.find(self, key: Int) -> Int? {
  @entries.find_where(entry => @order.weight(entry.key) == @order.weight(key))
}

pub fn Array.get(self, key: Int) -> Int? { @entries[try @find(key)].value }

pub fn Array.rank(self, key: Int) -> Int { @entries.count(entry => @order.before(entry.key, key)) }

pub fn Array.put(edit self, key: Int, value: Int) -> Int? {
  if @find(key) is some(index) { return replace(edit @entries[index].value, value) }
  @entries.insert(@rank(key), Entry { key, value })
  none
}

pub fn Array.remove(edit self, key: Int) -> Int? { @entries.remove(try @find(key)).value }

pub fn Array.remove_at(edit self, rank: Int) -> Entry<Int, Int>? {
  if 0 <= rank < @entries.size { @entries.remove(rank) } else { none }
}

pub fn Array.between(self, low: Bound<Int>, high: Bound<Int>) -> List<Entry<Int, Int>> {
  @entries.filter(entry => {
    weight = @order.weight(entry.key)
    is_high_enough = match low {
      :unbounded => true
      :included(key) => weight >= @order.weight(key)
      :excluded(key) => weight > @order.weight(key)
    }

    is_low_enough = match high {
      :unbounded => true
      :included(key) => weight <= @order.weight(key)
      :excluded(key) => weight < @order.weight(key)
    }

    is_high_enough and is_low_enough
  })
}

// Returns each kind of bound at a key.
pub fn bounds_at(key: read Int) -> List<Bound<Int>> { [:unbounded, :included(key), :excluded(key)] }
