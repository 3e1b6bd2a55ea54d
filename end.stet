// The first or last leaf of a tree, which is kept beside its root.

part of tree

// Either end has its innermost item at index 0, so that an edit near the outside moves few others.
// Its items only change by the methods below, which keep their total.
type End<T: Owned, W: WeightRule<T>> { items: List<T>, tally: W.Total }
  claim every method {
    if (old self).is_weighed() { @is_weighed() }
  }

// An end takes a leaf from the root when a removal leaves it with fewer items than this.
fn min_end(widths: Widths) -> Int { (widths.leaf >> 1) + 1 }

// It gives one back when it has more than this. That's a leaf more, and some slack, so that a leaf
// doesn't go straight back.
fn max_end(widths: Widths) -> Int { min_end(widths) + widths.leaf + (widths.leaf >> 2) }

fn End.new() -> End<T, W> { End { items: [], tally: W.Total.of(0) } }

fn End.total(self) -> i128 { @tally.amount() }

inline fn End.insert(edit self, index: Int, take item: T) {
  proved require 0 <= index <= @items.size

  @tally.add(W.weight(item))
  if index == @items.size { @items.push(item) } else { @items.insert(index, item) }
}

inline fn End.remove(edit self, index: Int) -> T {
  proved require 0 <= index < @items.size

  removed = if index == @items.size - 1 { @items.pop() else never } else { @items.remove(index) }
  @tally.subtract(W.weight(removed))
  removed
}

inline fn End.change<T: Owned, W: WeightRule<T>, E>(
  edit self,
  index: Int,
  change: fn(edit T) fails E,
) fails E {
  proved require 0 <= index < @items.size

  change_weighed<T, W>(edit @items[index], edit @tally, change)
}

inline fn End.append(edit self, take items: List<T>) {
  @tally.add(weigh<T, W>(items))
  @items.append(items)
}

inline fn End.reverse(edit self) { @items.reverse() }

// Takes leaves from the root until this end has enough items.
fn End.refill(edit self, side: Side, edit root: Node<T, W>, widths: Widths) {
  proved require root.is_root(widths)
  claim @items.size <= max(old @items.size, min_end(widths) + widths.leaf)
  claim root.is_root(widths) and (root.items.is_empty() or @items.size >= min_end(widths))
  claim identical(joined(@items, side, root), joined(old @items, side, old root))
  claim if (old root).is_weighed() { root.is_weighed() }
  claim if W.Total.is_kept { @is_weighed() }

  while @items.size < min_end(widths) and not root.items.is_empty() {
    decreases min_end(widths) - @items.size
    invariant identical(joined(@items, side, root), joined(old @items, side, old root))
    invariant if (old root).is_weighed() { root.is_weighed() }

    var leaf = root.detach(side, widths)
    root.fit_height(widths)
    if side is :early { leaf.reverse() }
    @items.replace_range(0, 0, leaf)
  }

  @tally = W.Total.of(weigh<T, W>(@items))
}

// Takes a leaf's worth of the innermost items out of an end that has too many.
fn End.spill(edit self, widths: Widths) -> List<T> {
  require @items.size > max_end(widths)
  claim result.size == node.usual_items(widths.leaf) + 1
  claim identical(result + @items, old @items)

  kept = @items.split_off(node.usual_items(widths.leaf) + 1)
  spilled = @items.split_off(0)
  @items.append(kept)
  @tally.subtract(weigh<T, W>(spilled))
  spilled
}

// Whether a total is kept, and is right.
spec fn End.is_weighed(self) -> Bool { W.Total.is_kept and @total() == total_of<T, W>(@items) }

// The items of one end and of the root, in order.
spec fn joined<T: Owned, W: WeightRule<T>>(end: [T], side: Side, root: Node<T, W>) -> [T] {
  if side is :early { end.reversed() + root.sequence() } else { root.sequence() + end }
}
