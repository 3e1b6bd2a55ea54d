// The nodes of a counted B-tree. They hold a sequence of items, and find them by position or by a
// search. A comparator only chooses the way down, so a broken one can't damage a tree.

import ./run { Run }
import ./search
import ./weight { Tally, WeightRule, change_weighed, find_unit_in, has_unit, total_of, weigh }

// The most items that a node may keep. No list is longer than the upper limit.
internal type Width = Int where 3 <= it <= 1 << 48
internal data Widths { leaf: Width, branch: Width }

// No memory could hold this many items. Keeping to it shows that positions never overflow.
internal const max_count = 1 << 55

internal type Count = Int where 0 <= it <= max_count

// Where a child begins in its parent's sequence, which may be one past the end.
type Start = Int where 0 <= it <= max_count + 1

// Toward the start of the sequence, or toward its end.
internal type Side = early | late

// A leaf has only items. A branch also has a child on each side of every item, so that its sequence
// is children[0], items[0], children[1], and so on. Nearly all nodes are leaves, so the rest of a
// branch is boxed, and more of them fit in the cache.
internal type Node<T: Owned, W: WeightRule<T>> {
  internal readonly items: List<T>,
  branch: Box<Branch<T, W>>?,
  // What all the items in and under this node weigh.
  tally: W.Total,
}
  where if branch is some(below) {
    below.children.size == items.size + 1 and below.starts.size == items.size + 2
  }
  claim @is_leaf() or @starts()[0] == 0
  // The counts are right.
  claim every i, child in @children() { @starts()[i + 1] == @starts()[i] + child.count() + 1 }
  claim every j in 0..@starts().size {
    every i in 0..j { @starts()[i] < @starts()[j] }
  }

type Branch<T: Owned, W: WeightRule<T>> {
  children: List<Node<T, W>>,
  // The counts, as running totals: starts[i] is the position in this node's sequence at which child
  // i begins. One more, at the end, is where a further child would begin.
  starts: List<Start>,
}

internal fn Node.leaf(take items: List<T>) -> Node<T, W> {
  claim identical(result.items, items)
    and result.is_leaf()
    and result.is_weighed() == W.Total.is_kept

  Node { tally: W.Total.of(weigh<T, W>(items)), items, branch: none }
}

// Adds up the parts of a new branch.
inline fn tally_of<T: Owned, W: WeightRule<T>>(items: [T], children: [Node<T, W>]) -> W.Total {
  claim if W.Total.is_kept {
    result.amount() == total_of<T, W>(items) + children.sum(child => child.total())
  }

  var tally = W.Total.of(weigh<T, W>(items))
  for child in children { tally.add(child.total()) }

  tally
}

internal fn Node.is_leaf(self) -> Bool { @branch is none }

internal fn Node.children(self) -> [Node<T, W>] {
  if @branch is some(branch) { branch.children } else { [] }
}

internal fn Node.starts(self) -> [Start] {
  if @branch is some(branch) { branch.starts } else { [] }
}

internal fn Node.max_items(self, widths: Widths) -> Width {
  if @is_leaf() { widths.leaf } else { widths.branch }
}

// The fewest items in any node but the root. It's below half, so that the halves of a node that has
// just split aren't merged again by the next removal.
internal fn Node.min_items(self, widths: Widths) -> Int { @max_items(widths) / 3 }

internal fn Node.is_overfull(self, widths: Widths) -> Bool { @items.size > @max_items(widths) }

fn Node.is_underfull(self, widths: Widths) -> Bool { @items.size < @min_items(widths) }

// How many items a node gets when there are plenty. The room that's left keeps the first few
// inserts from splitting it.
internal fn usual_items(width: Width) -> Int { width - width / 16 }

// Returns the number of items in and under this node.
internal fn Node.size(self) -> Count {
  claim result == @count()

  if @is_leaf() { @items.size } else { @end_of(@items.size) }
}

// Returns what the items in and under this node weigh.
internal fn Node.total(self) -> i128 { @tally.amount() }

// Returns the position at which a child ends, which is that of the item after it, if there is one.
fn Node.end_of(self, child: Int) -> Int {
  require 0 <= child < @children().size

  @starts()[child + 1] - 1
}

// Returns the child that has a position, or that ends there.
fn Node.child_at(self, position: Int) -> Int {
  require not @is_leaf()
  claim 0 <= result <= @items.size
  claim if 0 <= position <= @count() { @starts()[result] <= position < @starts()[result + 1] }

  @starts()[1..=@items.size].partition_point(start => start <= position)
}

// Returns the leaf that has a position, or a run of just the item there if that's a branch's own.
// Positions count from `start` at this node's first item.
internal inline fn Node.run_at(self, position: Size, start: Size) -> Run<T> {
  proved require 0 <= position - start < @count()
  claim result.covers(position)
  claim every p: Int {
    if result.covers(p) {
      0 <= p - start < @count() and identical(result.at(p), @at(p - start))
    }
  }

  var node: read Node<T, W> = self, first = start
  while node.branch is some(branch) {
    invariant node.is_part_of(self, first - start) and 0 <= position - first < node.count()

    search.prefetch_all(branch.starts)
    child = node.child_at(position - first)
    if position - first == node.end_of(child) {
      return Run.new(node.items[child..=child], position)
    }

    first += branch.starts[child]
    node = branch.children[child]
  }

  Run.new(node.items, first)
}

// Returns what the items before a position weigh.
internal fn Node.total_before<T, W: WeightRule<T> of i128>(self, position: Int) -> i128 {
  proved require 0 <= position <= @count()
  claim if @is_weighed() { result == total_of<T, W>(@sequence()[..position]) }

  branch = @branch else return weigh<T, W>(@items[..position])
  child = @child_at(position)
  proof if @is_weighed() {
    total_is_sum(self)
    total_within_child(self, child, position - branch.starts[child])
  }

  weigh<T, W>(@items[..child])
    + branch.children[..child].sum(passed => passed.total())
    + branch.children[child].total_before(position - branch.starts[child])
}

// Returns the position of the item that has a unit of weight, and which of its own units that is.
// Units are numbered from 1, in the order of the items.
internal fn Node.find_unit<T, W: WeightRule<T> of i128>(self, unit: i128) -> (Int, i128) {
  spec is_here = @is_weighed() and 0 < unit <= @total()
  claim if is_here { has_unit<T, W>(@sequence(), unit, result.0, result.1) }

  branch = @branch else return find_unit_in<T, W>(@items, unit)
  var child = 0, left = unit
  while left > branch.children[child].total() {
    decreases @items.size - child
    invariant 0 <= child <= @items.size
    invariant if is_here { 0 < left and left == unit - @total_of_parts(child) }

    proof if is_here {
      total_is_sum(self)
      total_within_child(self, child, branch.children[child].count())
      parts_are_in_place(self)
    }

    left -= branch.children[child].total()
    if left <= W.weight(@items[child]) { return (@end_of(child), left) }
    left -= W.weight(@items[child])
    child += 1
  }

  (offset, rest) = branch.children[child].find_unit(left)
  proof if is_here {
    total_is_sum(self)
    total_within_child(self, child, offset)
    parts_are_in_place(self)
  }

  (branch.starts[child] + offset, rest)
}

// The searches below take a test, `is_early`. The items that pass it have to come first.

// Returns the number of items that pass a test.
internal fn Node.count_early(self, is_early: fn(T) -> Bool) -> Count {
  claim result <= @count()
  claim if @is_partitioned(is_early) { result == @rank(is_early) }

  var node: read Node<T, W> = self, position = 0
  while node.branch is some(branch) {
    invariant 0 <= position <= @count() - node.count()
    invariant if @is_partitioned(is_early) {
      node.is_partitioned(is_early) and position + node.rank(is_early) == @rank(is_early)
    }

    child = node.search(is_early)
    position += branch.starts[child]
    node = branch.children[child]
  }

  position + node.search(is_early)
}

// Returns the last item that passes a test.
internal fn Node.last_early(self, is_early: fn(T) -> Bool) -> read T? {
  from self
  claim if @is_partitioned(is_early) { identical(result, @sequence().get(@rank(is_early) - 1)) }

  index = @search(is_early)
  if @branch is some(branch) and branch.children[index].last_early(is_early) is some(item) {
    return item
  }

  @items.get(index - 1)
}

// Returns the first item that doesn't pass a test.
internal fn Node.first_not_early(self, is_early: fn(T) -> Bool) -> read T? {
  from self
  claim if @is_partitioned(is_early) { identical(result, @sequence().get(@rank(is_early))) }

  index = @search(is_early)
  if @branch is some(branch) and branch.children[index].first_not_early(is_early) is some(item) {
    return item
  }

  @items.get(index)
}

// Returns how many of this node's own items pass a test.
inline fn Node.search(self, is_early: fn(T) -> Bool) -> Int {
  claim 0 <= result <= @items.size
  claim if @is_partitioned(is_early) {
    if @is_leaf() {
      result == @rank(is_early)
    } else {
      @children()[result].is_partitioned(is_early)
        and @starts()[result] + @children()[result].rank(is_early) == @rank(is_early)
    }
  }

  proof if not @is_leaf() { parts_are_in_place(self) }
  if @is_leaf() { search.in_leaf(@items, is_early) } else { search.anywhere(@items, is_early) }
}

// Lets `change` edit the item that lies on neither side, and says whether there is one.
//
// A claim can't call a closure that edits, so `is_outcome(was, now, has_failed)` says what `change`
// may do. It's never run. The claims are proved for each pair that's passed, so they fail if the
// two disagree.
internal fn Node.update<T: Owned, W: WeightRule<T>, E>(
  edit self,
  lies: fn(T, Side) -> Bool,
  change: fn(edit T) fails E,
  is_outcome: fn(T, T, Bool) -> ProofOnly<Bool>,
) -> Bool fails E {
  claim @count() == (old self).count() and @height() == (old self).height()
  claim @items.size == old @items.size and @is_leaf() == (old self).is_leaf()
  claim if (old self).is_weighed() { @is_weighed() }
  claim every widths: Widths {
    if (old self).is_balanced(widths) { @is_balanced(widths) }
  }

  spec rank = (old self).rank(item => lies(item, :early))
  claim if (old self).is_in_order(item => lies(item, :early), item => lies(item, :late)) {
    if (old self).has_tie(item => lies(item, :early), item => lies(item, :late)) {
      (fails or result)
        and is_outcome((old self).at(rank), @at(rank), fails)
        and every p in 0..@count() { p == rank or identical(@at(p), (old self).at(p)) }
    } else {
      succeeds and not result and @is_like(old self)
    }
  }

  index = @search(item => lies(item, :early))
  proof if not @is_leaf() and @is_in_order(item => lies(item, :early), item => lies(item, :late)) {
    order_passes_down(self, index, item => lies(item, :early), item => lies(item, :late))
  }

  if edit @items.get(index) is some(item) and not lies(item, :late) {
    change_weighed<T, W>(edit item, edit @tally, change)
    return true
  }

  edit branch = @branch else return false
  edit child = branch.children[index]
  @tally.subtract(child.total())
  is_found = child.update(lies, change, is_outcome) catch failure {
    @tally.add(child.total())
    fail failure
  }

  @tally.add(child.total())
  is_found
}

// Inserts an item in order. If it ties with one that's here, `merge` gets the two instead, the
// stored one first, and the other is then returned. This node may be left with an item too many,
// for its parent to deal with.
//
// `merged(a, b)` says what `merge` leaves in `a` when the other item is `b`. It's only for the
// claims, as `is_outcome` is above.
internal fn Node.put(
  edit self,
  take item: T,
  before: fn(T, T) -> Bool,
  merge: fn(edit T, edit T),
  merged: fn(T, T) -> ProofOnly<T>,
  widths: Widths,
) -> T? {
  proved require @is_balanced(widths) and @count() < max_count
  claim @is_balanced(widths)
    and old @items.size <= @items.size <= old @items.size + Int(result is none)
  claim @count() == (old self).count() + Int(result is none) and @height() == (old self).height()
  claim if (old self).is_weighed() { @is_weighed() }
  spec given = old item
  spec rank = (old self).rank(stored => before(stored, given))
  claim if (old self).is_in_order(
    stored => before(stored, given),
    stored => before(given, stored),
  ) {
    (result is not none)
        == (old self).has_tie(stored => before(stored, given), stored => before(given, stored))
      and (result is not none or identical(@at(rank), given))
      and every p in 0..@count() {
        p == rank
          or identical(@at(p), (old self).at(if p < rank { p } else { p - Int(result is none) }))
      }
  }

  claim if (old self).is_in_order(stored => before(stored, given), stored => before(given, stored))
      and result is some(left_over) {
    rank < @count()
      and identical(@at(rank), merged((old self).at(rank), given))
      and identical(left_over, merged(given, (old self).at(rank)))
  }

  index = @search(stored => before(stored, item))
  proof if not @is_leaf()
      and @is_in_order(stored => before(stored, given), stored => before(given, stored)) {
    order_passes_down(self, index, stored => before(stored, given), stored => before(given, stored))
  }

  if edit @items.get(index) is some(stored) and not before(item, stored) {
    change_weighed<T, W>(edit stored, edit @tally, (edit kept) => merge(edit kept, edit item))
    return item
  }

  edit branch = @branch else {
    @tally.add(W.weight(item))
    @items.insert(index, item)
    return none
  }

  @tally.subtract(branch.children[index].total())
  left_over = branch.children[index].put(item, before, merge, merged, widths)
  @tally.add(branch.children[index].total())
  if left_over is none {
    shift(edit branch.starts, index + 1, 1)

    // A gain is a loss in reverse. Without this step, the proof is too long to be found.
    proof if (old self).is_in_order(
      stored => before(stored, given),
      stored => before(given, stored),
    ) {
      loss_passes_up(self, old self, index, rank - @starts()[index])
    }

    if branch.children[index].is_overfull(widths) { @split_child(index, widths) }
  }

  left_over
}

// Removes the item that lies on neither side, if there is one. This node may be left with an
// item too few, for its parent to deal with.
internal fn Node.remove(edit self, lies: fn(T, Side) -> Bool, widths: Widths) -> T? {
  proved require @is_balanced(widths) and (@is_leaf() or @items.size > 0)
  claim @is_balanced(widths)
  claim old @items.size - Int(result is not none) <= @items.size <= old @items.size
  claim @count() == (old self).count() - Int(result is not none)
    and @height() == (old self).height()
  claim if result is none { @is_like(old self) }
  claim @has_gained(old self, if result is some(lost) { -W.weight(lost) } else { 0 })
  spec rank = (old self).rank(item => lies(item, :early))
  claim if (old self).is_in_order(item => lies(item, :early), item => lies(item, :late)) {
    (result is not none)
        == (old self).has_tie(item => lies(item, :early), item => lies(item, :late))
      and (result is none
        or (@is_without(old self, rank) and identical(result, (old self).at(rank))))
  }

  index = @search(item => lies(item, :early))
  proof if not @is_leaf() and @is_in_order(item => lies(item, :early), item => lies(item, :late)) {
    order_passes_down(self, index, item => lies(item, :early), item => lies(item, :late))
  }

  if @items.get(index) is some(item) and not lies(item, :late) {
    return if @is_leaf() { @remove_from_leaf(index) } else { @remove_at(@end_of(index), widths) }
  }

  edit branch = @branch else return none
  removed = branch.children[index].remove(lies, widths)
  if removed is some(lost) {
    @tally.subtract(W.weight(lost))
    shift(edit branch.starts, index + 1, -1)

    // Without this step, the proof is too long to be found for every type of item.
    proof if (old self).is_in_order(item => lies(item, :early), item => lies(item, :late)) {
      loss_passes_up(old self, self, index, rank - @starts()[index])
    }

    if branch.children[index].is_underfull(widths) { @refill_child(index, widths) }
  }

  removed
}

// The same, for the item at a position.
internal fn Node.remove_at(edit self, position: Int, widths: Widths) -> T {
  proved require 0 <= position < @count()
  proved require @is_balanced(widths) and (@is_leaf() or @items.size > 0)
  claim @is_balanced(widths) and old @items.size - 1 <= @items.size <= old @items.size
  claim @count() == (old self).count() - 1 and @height() == (old self).height()
  claim identical(result, (old self).at(position))
  claim @is_without(old self, position)
  claim @has_gained(old self, -W.weight(result))

  if @is_leaf() { return @remove_from_leaf(position) }
  child = @child_at(position)
  is_own_item = position == @end_of(child)

  // A branch can't lose an item without losing a child, so the item before it moves up instead.
  edit branch = @branch else never
  var item =
    branch.children[child].remove_at(position - branch.starts[child] - Int(is_own_item), widths)
  if is_own_item { swap(edit item, edit @items[child]) }
  @tally.subtract(W.weight(item))
  shift(edit branch.starts, child + 1, -1)
  if branch.children[child].is_underfull(widths) { @refill_child(child, widths) }
  item
}

inline fn Node.remove_from_leaf(edit self, index: Int) -> T {
  require @is_leaf(), 0 <= index < @items.size

  @tally.subtract(W.weight(@items[index]))
  @items.remove(index)
}

// Adds a leaf's worth of items at one side. This node may be left with too many, for its parent to
// deal with.
internal fn Node.attach(edit self, side: Side, take items: List<T>, widths: Widths) {
  require items.size == usual_items(widths.leaf) + 1
  proved require @is_balanced(widths) and @count() + items.size <= max_count
  claim @is_balanced(widths) and @height() == (old self).height()
  claim @is_leaf() or old @items.size <= @items.size <= old @items.size + 1
  claim @is_extended(old self, side, items)
  claim @has_gained(old self, total_of<T, W>(items))

  outermost = if side is :early { 0 } else { @items.size }
  @tally.add(weigh<T, W>(items))
  edit branch = @branch else return @items.replace_range(outermost, outermost, items)
  added = items.size
  if not branch.children[outermost].is_leaf() {
    branch.children[outermost].attach(side, items, widths)
    shift(edit branch.starts, outermost + 1, added)
    if branch.children[outermost].is_overfull(widths) { @split_child(outermost, widths) }
    return
  }

  child = outermost + Int(side is :late)
  @items.insert(outermost, items.remove(if side is :early { added - 1 } else { 0 }))
  branch.children.insert(child, Node.leaf(with_room(items, widths)))
  branch.starts.insert(child + 1, branch.starts[child])
  shift(edit branch.starts, child + 1, added)
}

// Removes the leaf at one side and the item next to it, and returns all of those items in order.
// This node may be left with an item too few, for its parent to deal with.
internal fn Node.detach(edit self, side: Side, widths: Widths) -> List<T> {
  require not @is_leaf() or @items.size > 0
  proved require @is_balanced(widths) and 0 < @items.size <= @max_items(widths)
  claim result.size > 0
  claim result.size <= widths.leaf + 1
  claim @is_balanced(widths) and @height() == (old self).height()
  claim @is_leaf() or old @items.size - 1 <= @items.size <= old @items.size
  claim (old self).is_extended(self, side, result)
  claim @has_gained(old self, -total_of<T, W>(result))

  edit branch = @branch else {
    @tally = W.Total.of(0)
    return @items.take()
  }

  outermost = if side is :early { 0 } else { @items.size }
  if not branch.children[outermost].is_leaf() {
    items = branch.children[outermost].detach(side, widths)
    @tally.subtract(weigh<T, W>(items))
    shift(edit branch.starts, outermost + 1, -items.size)
    if branch.children[outermost].is_underfull(widths) { @refill_child(outermost, widths) }
    return items
  }

  var items = branch.children.remove(outermost).items
  next = outermost - Int(side is :late)
  items.insert(if side is :early { items.size } else { 0 }, @items.remove(next))
  @tally.subtract(weigh<T, W>(items))
  branch.starts.remove(outermost + 1)
  shift(edit branch.starts, outermost + 1, -items.size)

  // A queue will want the next leaf soon.
  search.prefetch_all(branch.children[next].items)
  items
}

// Adds a distance to every start from the given one on.
fn shift(edit starts: List<Start>, first: Size, distance: Int) {
  proved require every i in first..starts.size { 0 <= starts[i] + distance <= max_count + 1 }
  claim starts.size == old starts.size
  claim every i, start in starts {
    start == (old starts)[i] + if i < first { 0 } else { distance }
  }

  for index in first..starts.size { starts[index] += distance }
}

fn Node.split_child(edit self, child: Int, widths: Widths) {
  require not @is_leaf(), 0 <= child <= @items.size
  proved require @is_balanced_except(child, widths)
    and @children()[child].is_overfull(widths)
    and @children()[child].items.size <= 2 * usual_items(@children()[child].max_items(widths))
  claim @is_balanced(widths) and @items.size == old @items.size + 1
  claim @is_like(old self) and @height() == (old self).height() and @has_gained(old self, 0)

  edit branch = @branch else never
  (separator, right) = branch.children[child].split_off(widths)
  branch.children[child].fit_room(widths)
  branch.starts.insert(child + 1, branch.starts[child] + branch.children[child].size() + 1)
  branch.children.insert(child + 1, right)
  @items.insert(child, separator)
}

// Merges a child with a neighbor, and shares their items evenly if one node can't hold them all.
fn Node.refill_child(edit self, child: Int, widths: Widths) {
  require not @is_leaf(), 0 <= child <= @items.size
  proved require @is_balanced_except(child, widths) and @children()[child].is_underfull(widths)
  proved require @items.size > 0
  claim @is_balanced(widths) and old @items.size - 1 <= @items.size <= old @items.size
  claim @is_like(old self) and @height() == (old self).height() and @has_gained(old self, 0)

  left = max(child - 1, 0)
  @merge_children(left)
  prove @is_balanced_except(left, widths)
  edit branch = @branch else never
  if branch.children[left].is_overfull(widths) {
    @split_child(left, widths)
  } else {
    branch.children[left].fit_room(widths)
  }
}

fn Node.merge_children(edit self, left: Int) {
  require not @is_leaf(), 0 <= left < @items.size
  proved require every child in @children() { child.height() == @height() - 1 }
  claim @is_like(old self) and @height() == (old self).height() and @has_gained(old self, 0)
  claim not @is_leaf() and @items.size == old @items.size - 1

  edit branch = @branch else never
  right = branch.children.remove(left + 1)
  branch.children[left].join(@items.remove(left), right)
  branch.starts.remove(left + 1)
}

// Appends an item and then a node of the same height. This undoes `split_off`.
fn Node.join(edit self, take separator: T, take right: Node<T, W>) {
  proved require @height() == right.height() and @count() + 1 + right.count() <= max_count
  claim @is_joined(old self, separator, right)
  claim @items.size == old @items.size + 1 + right.items.size
  claim if right.is_weighed() { @has_gained(old self, W.weight(separator) + right.total()) }

  base = @size() + 1
  @tally.add(W.weight(separator))
  @tally.add(right.total())
  if take right.branch is some(more) {
    edit branch = @branch else never
    branch.starts.append(more.starts[1..].map(start => start + base))
    branch.children.append(take more.children)
  }

  @items.push(separator)
  @items.append(right.items)
}

// Moves half of an overfull node to a new one, or its usual items if that's less. Returns the item
// that lies between the two, and the new node.
fn Node.split_off(edit self, widths: Widths) -> (T, Node<T, W>) {
  require @items.size > 0
  proved require @is_balanced(widths)
  claim (old self).is_joined(self, result.0, result.1)
  claim @items.size < old @items.size
  claim @has_gained(old self, -W.weight(result.0) - result.1.total())
  claim if (old self).is_weighed() { result.1.is_weighed() }

  kept = max(@items.size / 2, @items.size - usual_items(@max_items(widths)) - 1)
  items = @items.split_off(kept + 1)
  separator = @items.remove(kept)
  right: Node<T, W> = if edit @branch is some(branch) {
    children = branch.children.split_off(kept + 1)
    prove identical((old self).children(), branch.children + children)
    base = branch.starts[kept + 1]
    starts: List<Start> = branch.starts[kept + 1..].map(start => start - base)
    branch.starts.truncate(kept + 2)
    Node { tally: tally_of(items, children), items, branch: Box.of(Branch { children, starts }) }
  } else {
    Node.leaf(with_room(items, widths))
  }

  @tally.subtract(W.weight(separator))
  @tally.subtract(right.total())
  (separator, right)
}

// Adds levels above a root that has too many items, or drops one that has none.
internal inline fn Node.fit_height(edit self, widths: Widths) {
  proved require @is_balanced(widths)
  claim @is_like(old self) and @is_root(widths)
  claim if (old self).is_weighed() { @is_weighed() }

  while @is_overfull(widths) {
    decreases @items.size

    // Each new level keeps the sequence and the balance.
    invariant @is_like(old self) and @is_balanced(widths)
    invariant if (old self).is_weighed() { @is_weighed() }

    self = replace(edit self, Node.leaf([])).raised(widths)
  }

  if @items.is_empty() and not @is_leaf() { @lower() }
}

// Cuts an overfull root into nodes that fit, and returns their new parent.
fn Node.raised(take self, widths: Widths) -> Node<T, W> {
  require @is_overfull(widths)
  proved require @is_balanced(widths)
  claim result.is_like(self) and result.is_balanced(widths)
  claim 1 <= result.items.size <= @items.size - @max_items(widths)
  claim if @is_weighed() { result.is_weighed() }

  spec whole = self
  width = @max_items(widths)
  var items = List<T>(), children = List<Node<T, W>>(), starts: List<Start> = [@size() + 1]

  // Nodes come off the end, so that no item moves twice.
  while @items.size > width {
    decreases @items.size
    invariant items.size == children.size and starts.size == children.size + 1
    invariant starts[0] == whole.count() + 1 and starts[children.size] == @count() + 1
    invariant 1 <= items.size + max(@items.size - width, 0) <= whole.items.size - width
    invariant @is_balanced(widths)
      and @items.size >= @min_items(widths)
      and @height() == whole.height()
    invariant @is_part_of(whole, 0)
    invariant if whole.is_weighed() {
      @is_weighed() and every child in children { child.is_weighed() }
    }

    // The pieces are in reverse order, so each one's start comes after its end in `starts`.
    invariant every i, child in children {
      child.fits(widths)
        and child.height() == whole.height()
        and starts[i] == starts[i + 1] + child.count() + 1
        and child.is_part_of(whole, starts[i + 1])
        and starts[i + 1] > 0
        and identical(items[i], whole.at(starts[i + 1] - 1))
    }

    (separator, right) = @split_off(widths)
    items.push(separator)
    children.push(right)
    starts.push(@size() + 1)
  }

  @fit_room(widths)
  children.push(self)
  starts.push(0)
  items.reverse()
  children.reverse()
  starts.reverse()
  Node { tally: tally_of(items, children), items, branch: Box.of(Branch { children, starts }) }
}

// Gives back the room that a split or a merge has left.
fn Node.fit_room(edit self, widths: Widths) {
  claim identical(self, old self)

  if edit @branch is some(branch) {
    @items.shrink_to_fit()
    branch.children.shrink_to_fit()
    branch.starts.shrink_to_fit()
  } else {
    @items = with_room(@items.take(), widths)
  }
}

// Moves a leaf's items to a list that has all the room that a leaf can need, or half of that if
// it's enough. With only two sizes, a leaf moves at most once as it grows, and can reuse another's
// memory.
fn with_room<T>(take items: List<T>, widths: Widths) -> List<T> {
  full = widths.leaf + 1
  var moved = List<T>()
  moved.reserve_exact(if items.size <= full / 2 { full / 2 } else { full })
  moved.append(items)
  moved
}

// Replaces a root that has run out of items with its only child.
fn Node.lower(edit self) {
  require not @is_leaf(), @items.is_empty()
  claim @is_like(old self) and identical(self, (old self).children()[0])

  // The old root is dropped below. If items have a cleanup, a release needs it to be valid then,
  // which a branch that had lost its child wouldn't be.
  var branch = @branch.take() else never
  self = branch.children.remove(0)
}

// The claims above are written in terms of these definitions.

internal spec fn Node.count(self) -> Int {
  claim result >= 0

  if @children().size == 0 { @items.size } else { @starts()[@children().size] - 1 }
}

internal spec fn Node.height(self) -> Int {
  claim result >= 0 and (result == 0) == @is_leaf()

  if @children().size == 0 { 0 } else { @children()[0].height() + 1 }
}

// All the items in and under a node, in order.
internal spec fn Node.sequence(self) -> [T] {
  range_list(0, @count()).map(position => @at(position))
}

// The item at a position in a node's sequence.
internal spec fn Node.at(self, position: Int) -> T {
  require 0 <= position < @count()

  if @children().size == 0 { return @items[position] }
  child = @child_of(position)
  if position == @starts()[child + 1] - 1 {
    @items[child]
  } else {
    @children()[child].at(position - @starts()[child])
  }
}

spec fn Node.child_of(self, position: Int) -> Int {
  opaque

  require @children().size > 0, 0 <= position <= @count()
  claim 0 <= result < @children().size and @starts()[result] <= position < @starts()[result + 1]

  (@starts().find_where(start => start > position) else 0) - 1
}

// Whether totals are kept, and are right in and under this node.
internal spec fn Node.is_weighed(self) -> Bool {
  W.Total.is_kept
    and @total() == total_of<T, W>(@items) + @children().sum(child => child.total())
    and every child in @children() { child.is_weighed() }
}

// Whether the totals are still right, if they were, and this node's has grown by an amount.
spec fn Node.has_gained(self, was: Node<T, W>, more: Int) -> Bool {
  not was.is_weighed() or (@is_weighed() and @total() == was.total() + more)
}

// What a branch's children and its own items weigh, before a child.
spec fn Node.total_of_parts(self, child: Int) -> Int {
  require 0 <= child < @children().size

  total_of<T, W>(@items[..child]) + @children()[..child].sum(passed => passed.total())
}

// Whether the items that pass a test come first.
internal spec fn Node.is_partitioned(self, is_early: fn(T) -> Bool) -> Bool {
  every p in @rank(is_early)..@count() { not is_early(@at(p)) }
}

// The position of the first item that doesn't pass a test.
internal spec fn Node.rank(self, is_early: fn(T) -> Bool) -> Int {
  opaque

  claim 0 <= result <= @count() and every p in 0..result { is_early(@at(p)) }
  claim result == @count() or not is_early(@at(result))

  range_list(0, @count()).find_where(p => not is_early(@at(p))) else @count()
}

// Whether the items before a position are early, the one there isn't, and the rest are just late.
internal spec fn Node.is_in_order(self, is_early: fn(T) -> Bool, is_late: fn(T) -> Bool) -> Bool {
  @is_partitioned(is_early) and every p in @rank(is_early) + 1..@count() { is_late(@at(p)) }
}

// Whether there's an item that's neither early nor late, in a node that's in order.
internal spec fn Node.has_tie(self, is_early: fn(T) -> Bool, is_late: fn(T) -> Bool) -> Bool {
  @rank(is_early) < @count() and not is_late(@at(@rank(is_early)))
}

// Whether two nodes have the same sequence.
internal spec fn Node.is_like(self, other: Node<T, W>) -> Bool {
  @count() == other.count() and every p in 0..@count() { identical(@at(p), other.at(p)) }
}

// Whether a node's sequence is that of two nodes of its own height, with an item between them.
spec fn Node.is_joined(self, left: Node<T, W>, separator: T, right: Node<T, W>) -> Bool {
  @height() == left.height()
    and @height() == right.height()
    and @count() == left.count() + 1 + right.count()
    and every p in 0..@count() {
      identical(
        @at(p),
        if p < left.count() {
          left.at(p)
        } else if p == left.count() {
          separator
        } else {
          right.at(p - left.count() - 1)
        },
      )
    }
}

// Whether a node's sequence is another's, with more items at one side.
internal spec fn Node.is_extended(self, core: Node<T, W>, side: Side, more: [T]) -> Bool {
  (core_start, more_start) = if side is :early { (more.size, 0) } else { (0, core.count()) }
  @count() == core.count() + more.size and every p in 0..@count() {
    identical(
      @at(p),
      if 0 <= p - core_start < core.count() {
        core.at(p - core_start)
      } else {
        more[p - more_start]
      },
    )
  }
}

// Whether a node's sequence is another's, without the item at a position.
internal spec fn Node.is_without(self, whole: Node<T, W>, position: Int) -> Bool {
  0 <= position <= @count() and @count() == whole.count() - 1 and every p in 0..@count() {
    identical(@at(p), whole.at(if p < position { p } else { p + 1 }))
  }
}

// Whether a node's sequence appears in another's, at a position.
internal spec fn Node.is_part_of(self, whole: Node<T, W>, start: Int) -> Bool {
  0 <= start <= whole.count() - @count()
    and every p in 0..@count() { identical(@at(p), whole.at(start + p)) }
}

// Whether every leaf under this node is at the same depth, and every node under it has neither too
// few items nor too many.
internal spec fn Node.is_balanced(self, widths: Widths) -> Bool {
  every child in @children() {
    child.height() == @height() - 1
      and child.min_items(widths) <= child.items.size <= child.max_items(widths)
      and child.is_balanced(widths)
  }
}

// Whether a node can be the root of a tree.
internal spec fn Node.is_root(self, widths: Widths) -> Bool {
  @is_balanced(widths) and not @is_overfull(widths) and (@is_leaf() or @items.size > 0)
}

spec fn Node.fits(self, widths: Widths) -> Bool {
  @min_items(widths) <= @items.size <= @max_items(widths) and @is_balanced(widths)
}

// The same, but one child may have any number of items.
spec fn Node.is_balanced_except(self, odd: Int, widths: Widths) -> Bool {
  0 <= odd < @children().size
    and @children()[odd].is_balanced(widths)
    and every i, child in @children() {
      child.height() == @height() - 1 and (i == odd or child.fits(widths))
    }
}

internal proof fn each_level_doubles<T: Owned, W: WeightRule<T>>(node: Node<T, W>, widths: Widths) {
  require node.is_balanced(widths), node.items.size > 0
  claim 1 << node.height() <= node.count()

  if node.children().size > 0 {
    each_level_doubles(node.children()[0], widths)
    each_level_doubles(node.children()[1], widths)
  }
}

// Where a branch's own items and its children are in its sequence.
proof fn parts_are_in_place<T: Owned, W: WeightRule<T>>(node: Node<T, W>) {
  require not node.is_leaf()
  claim every i, item in node.items {
    0 <= node.starts()[i + 1] - 1 < node.count()
      and identical(item, node.at(node.starts()[i + 1] - 1))
  }

  claim every i, child in node.children() { child.is_part_of(node, node.starts()[i]) }
}

// A search for a tie goes on in the child that it chose, unless the item after that is the tie.
proof fn order_passes_down<T: Owned, W: WeightRule<T>>(
  node: Node<T, W>,
  index: Int,
  is_early: fn(T) -> Bool,
  is_late: fn(T) -> Bool,
) {
  require not node.is_leaf(), 0 <= index <= node.items.size
  require node.is_in_order(is_early, is_late)

  spec child = node.children()[index]

  require node.starts()[index] + child.rank(is_early) == node.rank(is_early)

  claim child.is_in_order(is_early, is_late)
  claim if index < node.items.size and not is_late(node.items[index]) {
    node.has_tie(is_early, is_late) and node.rank(is_early) == node.starts()[index + 1] - 1
  } else {
    node.has_tie(is_early, is_late) == child.has_tie(is_early, is_late)
  }

  parts_are_in_place(node)
}

// When a child loses an item, its parent's sequence loses just that one.
proof fn loss_passes_up<T: Owned, W: WeightRule<T>>(
  was: Node<T, W>,
  now: Node<T, W>,
  index: Int,
  offset: Int,
) {
  require identical(now.items, was.items), not was.is_leaf(), not now.is_leaf()
  require 0 <= index <= was.items.size
  require every i, child in now.children() { i == index or identical(child, was.children()[i]) }
  require every i, start in now.starts() { start == was.starts()[i] - Int(i > index) }
  require now.children()[index].is_without(was.children()[index], offset)
  claim now.is_without(was, was.starts()[index] + offset)
}

// A node's total is that of its whole sequence, and so is each of its children's.
internal proof fn total_is_sum<T: Owned, W: WeightRule<T> of i128>(node: Node<T, W>) {
  require node.is_weighed()
  claim node.total() == total_of<T, W>(node.sequence())
  claim every child in node.children() { child.total() == total_of<T, W>(child.sequence()) }

  if node.children().size > 0 {
    prove every child in node.children() { child.total() == total_of<T, W>(child.sequence()) } by {
      total_is_sum(child)
    }

    total_within_child(node, node.items.size, node.children()[node.items.size].count())
  }
}

// What a branch's sequence weighs, up to an offset in one of its children.
proof fn total_within_child<T: Owned, W: WeightRule<T>>(node: Node<T, W>, index: Int, offset: Int) {
  require 0 <= index < node.children().size, 0 <= offset <= node.children()[index].count()
  require every child in node.children() { child.total() == total_of<T, W>(child.sequence()) }

  spec start = node.starts()[index]
  spec within = node.children()[index].sequence()[..offset]
  claim total_of<T, W>(node.sequence()[..start + offset])
    == node.total_of_parts(index) + total_of<T, W>(within)

  decreases index

  prove identical(node.sequence()[..start + offset], node.sequence()[..start] + within)
  if index > 0 {
    total_within_child(node, index - 1, node.children()[index - 1].count())
    prove identical(
      node.sequence()[..start],
      node.sequence()[..start - 1] + [node.items[index - 1]],
    )
  }
}
