// Adds up weights, and finds the item at which they reach an amount.

part of node

// Returns what the items before a position weigh.
internal fn Node.total_before<T, W: WeightRule<T> of i128>(self, position: Int) -> i128 {
  proved require 0 <= position <= @count()
  claim if @is_weighed() { result == total_of<T, W>(@sequence()[..position]) }

  branch = @branch else return weigh<T, W>(@items[..position])
  child = @child_at(position)
  proof if @is_weighed() {
    total_is_sum(self)
    total_within_child(self, child, position - branch.starts[child])
  }

  weigh<T, W>(@items[..child])
    + branch.children[..child].sum(passed => passed.total())
    + branch.children[child].total_before(position - branch.starts[child])
}

// Returns the position of the item that has a unit of weight, and which of its own units that is.
// Units are numbered from 1, in the order of the items.
internal fn Node.find_unit<T, W: WeightRule<T> of i128>(self, unit: i128) -> (Int, i128) {
  spec is_here = @is_weighed() and 0 < unit <= @total()
  claim if is_here { has_unit<T, W>(@sequence(), unit, result.0, result.1) }

  branch = @branch else return find_unit_in<T, W>(@items, unit)
  var child = 0, left = unit
  while left > branch.children[child].total() {
    decreases @items.size - child
    invariant 0 <= child <= @items.size
    invariant if is_here { 0 < left and left == unit - @total_of_parts(child) }

    proof if is_here {
      total_is_sum(self)
      total_within_child(self, child, branch.children[child].count())
      parts_are_in_place(self)
    }

    left -= branch.children[child].total()
    if left <= W.weight(@items[child]) { return (@end_of(child), left) }
    left -= W.weight(@items[child])
    child += 1
  }

  (offset, rest) = branch.children[child].find_unit(left)
  proof if is_here {
    total_is_sum(self)
    total_within_child(self, child, offset)
    parts_are_in_place(self)
  }

  (branch.starts[child] + offset, rest)
}
