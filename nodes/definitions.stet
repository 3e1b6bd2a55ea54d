// The claims about nodes are written in terms of these definitions, which are never run.

part of node

internal spec fn Node.count(self) -> Int {
  claim result >= 0

  if @children().size == 0 { @items.size } else { @starts()[@children().size] - 1 }
}

internal spec fn Node.height(self) -> Int {
  claim result >= 0 and (result == 0) == @is_leaf()

  if @children().size == 0 { 0 } else { @children()[0].height() + 1 }
}

// All the items in and under a node, in order.
internal spec fn Node.sequence(self) -> [T] {
  range_list(0, @count()).map(position => @at(position))
}

// The item at a position in a node's sequence.
internal spec fn Node.at(self, position: Int) -> T {
  require 0 <= position < @count()

  if @children().size == 0 { return @items[position] }
  child = @child_of(position)
  if position == @starts()[child + 1] - 1 {
    @items[child]
  } else {
    @children()[child].at(position - @starts()[child])
  }
}

spec fn Node.child_of(self, position: Int) -> Int {
  opaque

  require @children().size > 0, 0 <= position <= @count()
  claim 0 <= result < @children().size and @starts()[result] <= position < @starts()[result + 1]

  (@starts().find_where(start => start > position) else 0) - 1
}

// Whether totals are kept, and are right in and under this node.
internal spec fn Node.is_weighed(self) -> Bool {
  W.Total.is_kept
    and @total() == total_of<T, W>(@items) + @children().sum(child => child.total())
    and every child in @children() { child.is_weighed() }
}

// Whether the totals are still right, if they were, and this node's has grown by an amount.
spec fn Node.has_gained(self, was: Node<T, W>, more: Int) -> Bool {
  not was.is_weighed() or (@is_weighed() and @total() == was.total() + more)
}

// What a branch's children and its own items weigh, before a child.
spec fn Node.total_of_parts(self, child: Int) -> Int {
  require 0 <= child < @children().size

  total_of<T, W>(@items[..child]) + @children()[..child].sum(passed => passed.total())
}

// Whether the items that pass a test come first.
internal spec fn Node.is_partitioned(self, is_early: fn(T) -> Bool) -> Bool {
  every p in @rank(is_early)..@count() { not is_early(@at(p)) }
}

// The position of the first item that doesn't pass a test.
internal spec fn Node.rank(self, is_early: fn(T) -> Bool) -> Int {
  opaque

  claim 0 <= result <= @count() and every p in 0..result { is_early(@at(p)) }
  claim result == @count() or not is_early(@at(result))

  range_list(0, @count()).find_where(p => not is_early(@at(p))) else @count()
}

// Whether the items before a position are early, the one there isn't, and the rest are just late.
internal spec fn Node.is_in_order(self, is_early: fn(T) -> Bool, is_late: fn(T) -> Bool) -> Bool {
  @is_partitioned(is_early) and every p in @rank(is_early) + 1..@count() { is_late(@at(p)) }
}

// Whether there's an item that's neither early nor late, in a node that's in order.
internal spec fn Node.has_tie(self, is_early: fn(T) -> Bool, is_late: fn(T) -> Bool) -> Bool {
  @rank(is_early) < @count() and not is_late(@at(@rank(is_early)))
}

// `rank`, for the place where a comparator puts an item.
spec fn Node.rank_of(self, item: T, before: fn(T, T) -> Bool) -> Int {
  @rank(stored => before(stored, item))
}

// `is_in_order`, for that same place.
spec fn Node.is_in_order_around(self, item: T, before: fn(T, T) -> Bool) -> Bool {
  @is_in_order(stored => before(stored, item), stored => before(item, stored))
}

// Whether a node is what `put` should make of another. If the given item tied with a stored one,
// the two were merged and one is left over. Otherwise it was inserted. No other item has changed.
spec fn Node.is_after_put(
  self,
  was: Node<T, W>,
  given: T,
  left_over: T?,
  before: fn(T, T) -> Bool,
  merged: fn(T, T) -> ProofOnly<T>,
) -> Bool {
  rank = was.rank_of(given, before)
  added = Int(left_over is none)
  @count() == was.count() + added
    and (left_over is not none)
      == was.has_tie(stored => before(stored, given), stored => before(given, stored))
    and if left_over is some(other) {
      identical(@at(rank), merged(was.at(rank), given))
        and identical(other, merged(given, was.at(rank)))
    } else {
      identical(@at(rank), given)
    }
    and every p in 0..@count() {
      p == rank or identical(@at(p), was.at(if p < rank { p } else { p - added }))
    }
}

// Whether two nodes have the same sequence.
internal spec fn Node.is_like(self, other: Node<T, W>) -> Bool {
  @count() == other.count() and every p in 0..@count() { identical(@at(p), other.at(p)) }
}

// Whether a node's sequence is that of two nodes of its own height, with an item between them.
spec fn Node.is_joined(self, left: Node<T, W>, separator: T, right: Node<T, W>) -> Bool {
  @height() == left.height()
    and @height() == right.height()
    and @count() == left.count() + 1 + right.count()
    and every p in 0..@count() {
      identical(
        @at(p),
        if p < left.count() {
          left.at(p)
        } else if p == left.count() {
          separator
        } else {
          right.at(p - left.count() - 1)
        },
      )
    }
}

// Whether a node's sequence is another's, with more items at one side.
internal spec fn Node.is_extended(self, core: Node<T, W>, side: Side, more: [T]) -> Bool {
  (core_start, more_start) = if side is :early { (more.size, 0) } else { (0, core.count()) }
  @count() == core.count() + more.size and every p in 0..@count() {
    identical(
      @at(p),
      if 0 <= p - core_start < core.count() {
        core.at(p - core_start)
      } else {
        more[p - more_start]
      },
    )
  }
}

// Whether a node's sequence is another's, without the item at a position.
internal spec fn Node.is_without(self, whole: Node<T, W>, position: Int) -> Bool {
  0 <= position <= @count() and @count() == whole.count() - 1 and every p in 0..@count() {
    identical(@at(p), whole.at(if p < position { p } else { p + 1 }))
  }
}

// Whether a node's sequence appears in another's, at a position.
internal spec fn Node.is_part_of(self, whole: Node<T, W>, start: Int) -> Bool {
  0 <= start <= whole.count() - @count()
    and every p in 0..@count() { identical(@at(p), whole.at(start + p)) }
}

// Whether every leaf under this node is at the same depth, and every node under it has neither too
// few items nor too many.
internal spec fn Node.is_balanced(self, widths: Widths) -> Bool {
  every child in @children() {
    child.height() == @height() - 1
      and child.min_items(widths) <= child.items.size <= child.max_items(widths)
      and child.is_balanced(widths)
  }
}

// Whether a node can be the root of a tree.
internal spec fn Node.is_root(self, widths: Widths) -> Bool {
  @is_balanced(widths) and not @is_overfull(widths) and (@is_leaf() or @items.size > 0)
}

spec fn Node.fits(self, widths: Widths) -> Bool {
  @min_items(widths) <= @items.size <= @max_items(widths) and @is_balanced(widths)
}

// The same, but one child may have any number of items.
spec fn Node.is_balanced_except(self, odd: Int, widths: Widths) -> Bool {
  0 <= odd < @children().size
    and @children()[odd].is_balanced(widths)
    and every i, child in @children() {
      child.height() == @height() - 1 and (i == odd or child.fits(widths))
    }
}
