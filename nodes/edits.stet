// Changes, inserts and removes items, and keeps the counts and the totals right on the way.

part of node

// Lets `change` edit the item that lies on neither side, and says whether there is one.
//
// A claim can't call a closure that edits, so `is_outcome(was, now, has_failed)` says what `change`
// may do. It's never run. The claims are proved for each pair that's passed, so they fail if the
// two disagree.
internal fn Node.update<T: Owned, W: WeightRule<T>, E>(
  edit self,
  lies: fn(T, Side) -> Bool,
  change: fn(edit T) fails E,
  is_outcome: fn(T, T, Bool) -> ProofOnly<Bool>,
) -> Bool fails E {
  claim @count() == (old self).count() and @height() == (old self).height()
  claim @items.size == old @items.size and @is_leaf() == (old self).is_leaf()
  claim if (old self).is_weighed() { @is_weighed() }
  claim every widths: Widths {
    if (old self).is_balanced(widths) { @is_balanced(widths) }
  }

  spec rank = (old self).rank(item => lies(item, :early))
  claim if (old self).is_in_order(item => lies(item, :early), item => lies(item, :late)) {
    if (old self).has_tie(item => lies(item, :early), item => lies(item, :late)) {
      (fails or result)
        and is_outcome((old self).at(rank), @at(rank), fails)
        and every p in 0..@count() { p == rank or identical(@at(p), (old self).at(p)) }
    } else {
      succeeds and not result and @is_like(old self)
    }
  }

  index = @search(item => lies(item, :early))
  proof if not @is_leaf() and @is_in_order(item => lies(item, :early), item => lies(item, :late)) {
    order_passes_down(self, index, item => lies(item, :early), item => lies(item, :late))
  }

  if edit @items.get(index) is some(item) and not lies(item, :late) {
    change_weighed<T, W>(edit item, edit @tally, change)
    return true
  }

  edit branch = @branch else return false
  edit child = branch.children[index]

  // This is what `change_weighed` does, for a child. To share that code, the recursive call would
  // have to be in a closure, where the prover can't show that it ends.
  @tally.subtract(child.total())
  is_found = child.update(lies, change, is_outcome) catch failure {
    @tally.add(child.total())
    fail failure
  }

  @tally.add(child.total())
  is_found
}

// Inserts an item in order. If it ties with one that's here, `merge` gets the two instead, the
// stored one first, and the other is then returned. This node may be left with an item too many,
// for its parent to deal with.
//
// `merged(a, b)` says what `merge` leaves in `a` when the other item is `b`. It's only for the
// claims, as `is_outcome` is above.
internal fn Node.put(
  edit self,
  take item: T,
  before: fn(T, T) -> Bool,
  merge: fn(edit T, edit T),
  merged: fn(T, T) -> ProofOnly<T>,
  widths: Widths,
) -> T? {
  proved require @is_balanced(widths) and @count() < max_count
  claim @is_balanced(widths)
    and old @items.size <= @items.size <= old @items.size + Int(result is none)
  claim @count() == (old self).count() + Int(result is none) and @height() == (old self).height()
  claim if (old self).is_weighed() { @is_weighed() }
  spec given = old item
  spec is_ordered = (old self).is_in_order_around(given, before)
  claim if is_ordered { @is_after_put(old self, given, result, before, merged) }

  index = @search(stored => before(stored, item))
  proof if is_ordered and not @is_leaf() {
    order_passes_down(self, index, stored => before(stored, given), stored => before(given, stored))
  }

  if edit @items.get(index) is some(stored) and not before(item, stored) {
    change_weighed<T, W>(edit stored, edit @tally, (edit kept) => merge(edit kept, edit item))
    return item
  }

  edit branch = @branch else {
    @tally.add(W.weight(item))
    @items.insert(index, item)
    return none
  }

  @tally.subtract(branch.children[index].total())
  left_over = branch.children[index].put(item, before, merge, merged, widths)
  @tally.add(branch.children[index].total())
  if left_over is none {
    shift(edit branch.starts, index + 1, 1)

    // A gain is a loss in reverse. Without this step, the proof is too long to be found.
    proof if is_ordered {
      loss_passes_up(self, old self, index, (old self).rank_of(given, before) - @starts()[index])
    }

    if branch.children[index].is_overfull(widths) { @split_child(index, widths) }
  }

  left_over
}

// Removes the item that lies on neither side, if there is one. This node may be left with an
// item too few, for its parent to deal with.
internal fn Node.remove(edit self, lies: fn(T, Side) -> Bool, widths: Widths) -> T? {
  proved require @is_balanced(widths) and (@is_leaf() or @items.size > 0)
  claim @is_balanced(widths)
  claim old @items.size - Int(result is not none) <= @items.size <= old @items.size
  claim @count() == (old self).count() - Int(result is not none)
    and @height() == (old self).height()
  claim if result is none { @is_like(old self) }
  claim @has_gained(old self, if result is some(lost) { -W.weight(lost) } else { 0 })
  spec rank = (old self).rank(item => lies(item, :early))
  claim if (old self).is_in_order(item => lies(item, :early), item => lies(item, :late)) {
    (result is not none)
        == (old self).has_tie(item => lies(item, :early), item => lies(item, :late))
      and (result is none
        or (@is_without(old self, rank) and identical(result, (old self).at(rank))))
  }

  index = @search(item => lies(item, :early))
  proof if not @is_leaf() and @is_in_order(item => lies(item, :early), item => lies(item, :late)) {
    order_passes_down(self, index, item => lies(item, :early), item => lies(item, :late))
  }

  if @items.get(index) is some(item) and not lies(item, :late) {
    return if @is_leaf() { @remove_from_leaf(index) } else { @remove_at(@end_of(index), widths) }
  }

  edit branch = @branch else return none
  removed = branch.children[index].remove(lies, widths)
  if removed is some(lost) {
    @tally.subtract(W.weight(lost))
    shift(edit branch.starts, index + 1, -1)

    // Without this step, the proof is too long to be found for every type of item.
    proof if (old self).is_in_order(item => lies(item, :early), item => lies(item, :late)) {
      loss_passes_up(old self, self, index, rank - @starts()[index])
    }

    if branch.children[index].is_underfull(widths) { @refill_child(index, widths) }
  }

  removed
}

// The same, for the item at a position.
internal fn Node.remove_at(edit self, position: Int, widths: Widths) -> T {
  proved require 0 <= position < @count()
  proved require @is_balanced(widths) and (@is_leaf() or @items.size > 0)
  claim @is_balanced(widths) and old @items.size - 1 <= @items.size <= old @items.size
  claim @count() == (old self).count() - 1 and @height() == (old self).height()
  claim identical(result, (old self).at(position))
  claim @is_without(old self, position)
  claim @has_gained(old self, -W.weight(result))

  if @is_leaf() { return @remove_from_leaf(position) }
  child = @child_at(position)
  is_own_item = position == @end_of(child)

  // A branch can't lose an item without losing a child, so the item before it moves up instead.
  edit branch = @branch else never
  var item =
    branch.children[child].remove_at(position - branch.starts[child] - Int(is_own_item), widths)
  if is_own_item { swap(edit item, edit @items[child]) }
  @tally.subtract(W.weight(item))
  shift(edit branch.starts, child + 1, -1)
  if branch.children[child].is_underfull(widths) { @refill_child(child, widths) }
  item
}

inline fn Node.remove_from_leaf(edit self, index: Int) -> T {
  require @is_leaf(), 0 <= index < @items.size

  @tally.subtract(W.weight(@items[index]))
  @items.remove(index)
}

// Adds a leaf's worth of items at one side. This node may be left with too many, for its parent to
// deal with.
internal fn Node.attach(edit self, side: Side, take items: List<T>, widths: Widths) {
  require items.size == usual_items(widths.leaf) + 1
  proved require @is_balanced(widths) and @count() + items.size <= max_count
  claim @is_balanced(widths) and @height() == (old self).height()
  claim @is_leaf() or old @items.size <= @items.size <= old @items.size + 1
  claim @is_extended(old self, side, items)
  claim @has_gained(old self, total_of<T, W>(items))

  outermost = if side is :early { 0 } else { @items.size }
  @tally.add(weigh<T, W>(items))
  edit branch = @branch else return @items.replace_range(outermost, outermost, items)
  added = items.size
  if not branch.children[outermost].is_leaf() {
    branch.children[outermost].attach(side, items, widths)
    shift(edit branch.starts, outermost + 1, added)
    if branch.children[outermost].is_overfull(widths) { @split_child(outermost, widths) }
    return
  }

  child = outermost + Int(side is :late)
  @items.insert(outermost, items.remove(if side is :early { added - 1 } else { 0 }))
  branch.children.insert(child, Node.leaf(with_room(items, widths)))
  branch.starts.insert(child + 1, branch.starts[child])
  shift(edit branch.starts, child + 1, added)
}

// Removes the leaf at one side and the item next to it, and returns all of those items in order.
// This node may be left with an item too few, for its parent to deal with.
internal fn Node.detach(edit self, side: Side, widths: Widths) -> List<T> {
  require not @is_leaf() or @items.size > 0
  proved require @is_balanced(widths) and 0 < @items.size <= @max_items(widths)
  claim result.size > 0
  claim result.size <= widths.leaf + 1
  claim @is_balanced(widths) and @height() == (old self).height()
  claim @is_leaf() or old @items.size - 1 <= @items.size <= old @items.size
  claim (old self).is_extended(self, side, result)
  claim @has_gained(old self, -total_of<T, W>(result))

  edit branch = @branch else {
    @tally = W.Total.of(0)
    return @items.take()
  }

  outermost = if side is :early { 0 } else { @items.size }
  if not branch.children[outermost].is_leaf() {
    items = branch.children[outermost].detach(side, widths)
    @tally.subtract(weigh<T, W>(items))
    shift(edit branch.starts, outermost + 1, -items.size)
    if branch.children[outermost].is_underfull(widths) { @refill_child(outermost, widths) }
    return items
  }

  var items = branch.children.remove(outermost).items
  next = outermost - Int(side is :late)
  items.insert(if side is :early { items.size } else { 0 }, @items.remove(next))
  @tally.subtract(weigh<T, W>(items))
  branch.starts.remove(outermost + 1)
  shift(edit branch.starts, outermost + 1, -items.size)

  // A queue will want the next leaf soon.
  search.prefetch_all(branch.children[next].items)
  items
}

// Adds a distance to every start from the given one on.
fn shift(edit starts: List<Start>, first: Size, distance: Int) {
  proved require every i in first..starts.size { 0 <= starts[i] + distance <= max_count + 1 }
  claim starts.size == old starts.size
  claim every i, start in starts {
    start == (old starts)[i] + if i < first { 0 } else { distance }
  }

  for index in first..starts.size { starts[index] += distance }
}
