// A sorted sequence that can be searched, read and edited anywhere in logarithmic time.

import ./cursor { Cursor }
import ./node { Node, Side, Widths }
import ./run { Run }
import ./search
import ./weight {
  Direction, Reached, Tally, Unweighted, Weight, WeightRule, change_weighed, find_unit_in, has_unit,
  total_of, total_splits, weigh,
}

// A counted B-tree whose first and last leaves, its ends, are kept beside the root. Queues, windows
// and order books do most of their work there, and so seldom go down the tree or change a count.
internal type Tree<T: Owned, W: WeightRule<T> = Unweighted> {
  // The first items, in reverse order, so that an edit near the start moves few others. A small
  // tree has nothing else.
  front: List<T>,
  root: Node<T, W>,
  back: List<T>,
  // What each end weighs.
  front_tally: W.Total,
  back_tally: W.Total,
  widths: Widths,
}
  claim @root.is_root(@widths)
  claim @front.size <= max_end(@widths) and @back.size <= max_end(@widths)
  // The back is only used after the front, and the root after both.
  claim @back.is_empty() or not @front.is_empty()
  claim @root.items.is_empty() or not @back.is_empty()
  // No edit makes a total wrong, even if it fails.
  claim every method {
    if (old self).is_weighed() { @is_weighed() }
  }

// An end takes a leaf from the root when a removal leaves it with fewer items than this.
fn min_end(widths: Widths) -> Int { (widths.leaf >> 1) + 1 }

// It gives one back when it has more than this. That's a leaf more, and some slack, so that a leaf
// doesn't go straight back.
fn max_end(widths: Widths) -> Int { min_end(widths) + widths.leaf + (widths.leaf >> 2) }

internal fn Tree.new(widths: Widths) -> Tree<T, W> {
  claim result.items().size == 0 and result.is_weighed() == W.Total.is_kept

  nothing = W.Total.of(0)
  Tree {
    front: [],
    root: Node.leaf([]),
    back: [],
    front_tally: nothing,
    back_tally: nothing,
    widths,
  }
}

// Builds a tree in linear time.
internal fn Tree.of(take items: List<T>, widths: Widths) -> Tree<T, W> {
  claim identical(result.items(), items) and result.is_weighed() == W.Total.is_kept

  var front = List<T>(), root = Node<T, W>.leaf(items), back = List<T>()
  root.fit_height(widths)
  refill(edit front, :early, edit root, widths)
  refill(edit back, :late, edit root, widths)
  (front_tally, back_tally) = (W.Total.of(weigh<T, W>(front)), W.Total.of(weigh<T, W>(back)))
  Tree { front, root, back, front_tally, back_tally, widths }
}

internal fn Tree.size(self) -> Size {
  claim result == @items().size

  @front.size + @root.size() + @back.size
}

internal fn Tree.total<T, W: WeightRule<T> of i128>(self) -> i128 {
  claim if @is_weighed() { result == total_of<T, W>(@items()) }

  proof if @is_weighed() { node.total_is_sum(@root) }
  @front_tally.amount() + @root.total() + @back_tally.amount()
}

// Returns what the items weigh whose positions are at least `start` and less than `end`.
internal fn Tree.total_by_rank<T, W: WeightRule<T> of i128>(self, start: Int, end: Int) -> i128 {
  spec low = max(start, 0)
  spec high = min(end, @items().size)
  claim if @is_weighed() {
    result == if low < high { total_of<T, W>(@items()[low..high]) } else { 0 }
  }

  (first, limit) = (max(start, 0), min(end, @size()))
  if first < limit { @total_before(limit) - @total_before(first) } else { 0 }
}

fn Tree.total_before<T, W: WeightRule<T> of i128>(self, position: Size) -> i128 {
  proved require position <= @items().size
  claim if @is_weighed() { result == total_of<T, W>(@items()[..position]) }

  if position <= @front.size {
    prove identical(@items()[..position], @front[@front.size - position..].reversed())
    return weigh<T, W>(@front[@front.size - position..])
  }

  offset = position - @front.size
  if offset < @root.size() {
    prove identical(@items()[..position], @front.reversed() + @root.sequence()[..offset])
    return @front_tally.amount() + @root.total_before(offset)
  }

  prove identical(@items(), @items()[..position] + @back[offset - @root.count()..])
  @total() - weigh<T, W>(@back[offset - @root.size()..])
}

// Goes through the positions from `start` up to `end`, in either direction, and returns the first
// item at which the running total is at least an amount.
internal fn Tree.reach<T, W: WeightRule<T> of i128>(
  self,
  amount: i128,
  start: Size,
  end: Size,
  direction: Direction,
) -> Reached<T>? {
  proved require start <= end <= @items().size
  claim if @is_weighed() {
    (result is not none) == (0 < amount <= total_of<T, W>(@items()[start..end]))
  }

  claim if @is_weighed() and result is some(found) {
    start <= found.rank < end
      and identical(found.entry, @items()[found.rank])
      and 0 < found.part <= W.weight(found.entry)
      and amount - found.part == total_of<T, W>(
        if direction is :forward {
          @items()[start..found.rank]
        } else {
          @items()[found.rank + 1..end]
        }
      )
  }

  (low, high) = (@total_before(start), @total_before(end))
  if not 0 < amount <= high - low { return none }

  // This is the last unit of weight that the amount needs.
  unit = if direction is :forward { low + amount } else { high - amount + 1 }
  (rank, left) = @find_unit(unit)
  entry = @get(rank) else never
  own = W.weight(entry)
  proof total_splits<T, W>(@items(), start, end, rank)
  part = if direction is :forward { left } else { own - left + 1 }
  Reached { entry, rank, part: Weight(part) }
}

// The same as `Node.find_unit`, for the whole tree.
fn Tree.find_unit<T, W: WeightRule<T> of i128>(self, unit: i128) -> (Int, i128) {
  spec is_here = @is_weighed() and 0 < unit <= total_of<T, W>(@items())
  claim if is_here { has_unit<T, W>(@items(), unit, result.0, result.1) }

  proof if @is_weighed() { node.total_is_sum(@root) }
  in_root = unit - @front_tally.amount()
  if in_root <= 0 {
    // The front is in reverse order, and so are the units that it counts.
    (index, left) = find_unit_in<T, W>(@front, 1 - in_root)
    prove identical(@items()[..@front.size - 1 - index], @front[index + 1..].reversed())
    return (@front.size - 1 - index, W.weight(@front[index]) - left + 1)
  }

  if in_root <= @root.total() {
    (offset, left) = @root.find_unit(in_root)
    prove if is_here {
      identical(@items()[..@front.size + offset], @front.reversed() + @root.sequence()[..offset])
    }

    return (@front.size + offset, left)
  }

  (index, left) = find_unit_in<T, W>(@back, in_root - @root.total())
  prove identical(
    @items()[..@front.size + @root.count() + index],
    @front.reversed() + @root.sequence() + @back[..index],
  )
  (@front.size + @root.size() + index, left)
}

internal inline fn Tree.get(self, position: Int) -> read T? {
  claim identical(result, @items().get(position))

  if 0 <= position < @front.size { return @front[@front.size - 1 - position] }
  if 0 <= position < @size() { @run_at(position).get(position) } else { none }
}

// Returns the run that has a position.
internal fn Tree.run_at(self, position: Size) -> Run<T> {
  proved require 0 <= position < @items().size
  claim result.covers(position) and @has_run(result)

  if position < @front.size { return @first_run() }
  back_start = @front.size + @root.size()
  if position < back_start {
    @root.run_at(position, @front.size)
  } else {
    Run.new(@back, back_start)
  }
}

internal fn Tree.first_run(self) -> Run<T> { Run.reversed(@front, 0) }

// Returns a cursor over the items whose positions are at least `start` and less than `end`.
internal inline fn Tree.cursor(self, start: Int, end: Int) -> Cursor<T, W> {
  size = @size()
  first = start.clamp(0, size)
  Cursor.new(self, first, end.clamp(first, size))
}

// The searches take a test, `is_early`. The items that pass it have to come first.

internal inline fn Tree.count_early(self, is_early: fn(T) -> Bool) -> Size {
  claim if @items().is_partitioned(is_early) { result == search.rank(@items(), is_early) }

  if @stops_in_front(is_early) { return @front.size - @search_front(is_early) }
  if is_early(@back[0]) { return @front.size + @root.size() + @search_back(is_early) }
  @front.size + @root.count_early(is_early)
}

internal inline fn Tree.last_early(self, is_early: fn(T) -> Bool) -> read T? {
  from self
  claim if @items().is_partitioned(is_early) {
    identical(result, @items().get(search.rank(@items(), is_early) - 1))
  }

  if @stops_in_front(is_early) { return @front.get(@search_front(is_early)) }
  if is_early(@back[0]) { return @back.get(@search_back(is_early) - 1) }
  @root.last_early(is_early) else @front.first()
}

internal inline fn Tree.first_not_early(self, is_early: fn(T) -> Bool) -> read T? {
  from self
  claim if @items().is_partitioned(is_early) {
    identical(result, @items().get(search.rank(@items(), is_early)))
  }

  if @stops_in_front(is_early) { return @front.get(@search_front(is_early) - 1) }
  if is_early(@back[0]) { return @back.get(@search_back(is_early)) }
  @root.first_not_early(is_early) else @back.first()
}

// Whether a search needn't look past the front.
inline fn Tree.stops_in_front(self, is_early: fn(T) -> Bool) -> Bool {
  @back.is_empty() or not is_early(@front[0])
}

// Returns how many items of the front don't pass a test, which is the index of the last that does.
inline fn Tree.search_front(self, is_early: fn(T) -> Bool) -> Int {
  search.near_end(@front, item => not is_early(item))
}

// Returns how many items of the back pass a test. Keys often arrive in order, and then they all do.
inline fn Tree.search_back(self, is_early: fn(T) -> Bool) -> Int {
  if is_early(@back[@back.size - 1]) { @back.size } else { @back.partition_point(is_early) }
}

// Lets `change` edit the item that lies on neither side, and says whether there is one.
// `is_outcome` is as in `Node.update`.
internal inline fn Tree.update<T: Owned, W: WeightRule<T>, E>(
  edit self,
  lies: fn(T, Side) -> Bool,
  change: fn(edit T) fails E,
  is_outcome: fn(T, T, Bool) -> ProofOnly<Bool>,
) -> Bool fails E {
  spec was = (old self).items()
  spec rank = search.rank(was, item => lies(item, :early))
  claim @items().size == was.size
  claim if search.is_in_order(was, item => lies(item, :early), item => lies(item, :late)) {
    if rank < was.size and not lies(was[rank], :late) {
      (fails or result)
        and is_outcome(was[rank], @items()[rank], fails)
        and every p, item in @items() { p == rank or identical(item, was[p]) }
    } else {
      succeeds and not result and identical(@items(), was)
    }
  }

  is_in_front = @stops_in_front(item => lies(item, :early))
  if not is_in_front and lies(@back[0], :late) {
    prove if search.is_in_order(was, item => lies(item, :early), item => lies(item, :late)) {
      @root.is_in_order(item => lies(item, :early), item => lies(item, :late))
        and @front.size + @root.rank(item => lies(item, :early)) == rank
    }

    return @root.update(lies, change, is_outcome)
  }

  index = if is_in_front {
    @search_front(item => lies(item, :early)) - 1
  } else {
    @search_back(item => lies(item, :early))
  }

  edit end = if is_in_front { @front } else { @back }
  edit tally = if is_in_front { @front_tally } else { @back_tally }
  edit item = end.get(index) else return false
  if lies(item, :late) { return false }
  change_weighed<T, W>(edit item, edit tally, change)
  true
}

// Inserts an item in order. If it ties with one that's here, `merge` gets the two instead, the
// stored one first, and the other is then returned. `merged` is as in `Node.put`.
internal inline fn Tree.put(
  edit self,
  take item: T,
  before: fn(T, T) -> Bool,
  merge: fn(edit T, edit T),
  merged: fn(T, T) -> ProofOnly<T>,
) -> T? {
  spec was = (old self).items()
  spec given = old item
  spec rank = search.rank(was, stored => before(stored, given))
  claim if search.is_in_order(
    was,
    stored => before(stored, given),
    stored => before(given, stored),
  ) {
    if rank < was.size and not before(given, was[rank]) {
      result is some(left_over)
        and identical(left_over, merged(given, was[rank]))
        and identical(@items(), was.with_item_at(rank, merged(was[rank], given)))
    } else {
      result is none and identical(@items(), was[..rank] + [given] + was[rank..])
    }
  }

  if @stops_in_front(stored => before(stored, item)) {
    index = @search_front(stored => before(stored, item))
    if edit @front.get(index - 1) is some(stored) and not before(item, stored) {
      change_weighed<T, W>(
        edit stored,
        edit @front_tally,
        (edit kept) => merge(edit kept, edit item),
      )
      return item
    }

    @insert_into(:early, index, item)
  } else if before(item, @back[0]) {
    prove if search.is_in_order(
      was,
      stored => before(stored, given),
      stored => before(given, stored),
    ) {
      @root.is_in_order(stored => before(stored, given), stored => before(given, stored))
        and @front.size + @root.rank(stored => before(stored, given)) == rank
    }

    check_room(@root, 1)
    left_over = @root.put(item, before, merge, merged, @widths)
    @root.fit_height(@widths)
    return left_over
  } else {
    index = @search_back(stored => before(stored, item))
    if edit @back.get(index) is some(stored) and not before(item, stored) {
      change_weighed<T, W>(
        edit stored,
        edit @back_tally,
        (edit kept) => merge(edit kept, edit item),
      )
      return item
    }

    @insert_into(:late, index, item)
  }

  none
}

// Removes the item that lies on neither side, if there is one.
internal inline fn Tree.remove(edit self, lies: fn(T, Side) -> Bool) -> T? {
  spec was = (old self).items()
  spec rank = search.rank(was, item => lies(item, :early))
  claim if search.is_in_order(was, item => lies(item, :early), item => lies(item, :late)) {
    if rank < was.size and not lies(was[rank], :late) {
      identical(result, was.get(rank)) and identical(@items(), was.without(rank))
    } else {
      result is none and identical(@items(), was)
    }
  }

  if @stops_in_front(item => lies(item, :early)) {
    index = @search_front(item => lies(item, :early)) - 1
    if lies(try @front.get(index), :late) { none } else { @remove_from(:early, index) }
  } else if lies(@back[0], :late) {
    removed = @root.remove(lies, @widths)
    @root.fit_height(@widths)
    removed
  } else {
    index = @search_back(item => lies(item, :early))
    if lies(try @back.get(index), :late) { none } else { @remove_from(:late, index) }
  }
}

internal inline fn Tree.remove_at(edit self, position: Int) -> T? {
  spec was = (old self).items()
  claim identical(result, was.get(position))
  claim identical(@items(), if result is none { was } else { was.without(position) })

  if position < 0 { return none }
  if position < @front.size { return @remove_from(:early, @front.size - 1 - position) }
  if position >= @size() { return none }
  offset = position - @front.size
  if offset >= @root.size() { return @remove_from(:late, offset - @root.size()) }
  removed = @root.remove_at(offset, @widths)
  @root.fit_height(@widths)
  removed
}

// Either end has its innermost item at index 0.
spec fn Tree.end(self, side: Side) -> [T] {
  if side is :early { @front } else { @back }
}

inline fn Tree.insert_into(edit self, side: Side, index: Int, take item: T) {
  proved require 0 <= index <= @end(side).size and (side is :early or not @back.is_empty())
  spec was = (old self).items()
  spec position = if side is :early {
    old @front.size - index
  } else {
    was.size - old @back.size + index
  }

  claim identical(@items(), was[..position] + [item] + was[position..])

  edit end = if side is :early { @front } else { @back }
  edit tally = if side is :early { @front_tally } else { @back_tally }
  tally.add(W.weight(item))
  if index == end.size { end.push(item) } else { end.insert(index, item) }
  prove if (old self).is_weighed() { tally.amount() == total_of<T, W>(end) }
  if end.size > max_end(@widths) {
    spilled = spill(edit end, @widths)
    tally.subtract(weigh<T, W>(spilled))
    @store(side, spilled)
  }
}

inline fn Tree.remove_from(edit self, side: Side, index: Int) -> T {
  proved require 0 <= index < @end(side).size
  spec was = (old self).items()
  spec position = if side is :early {
    old @front.size - 1 - index
  } else {
    was.size - old @back.size + index
  }

  claim identical(result, was[position]) and identical(@items(), was.without(position))

  edit end = if side is :early { @front } else { @back }
  edit tally = if side is :early { @front_tally } else { @back_tally }
  removed = if index == end.size - 1 { end.pop() else never } else { end.remove(index) }
  tally.subtract(W.weight(removed))
  if end.size >= min_end(@widths) { return removed }
  if not @root.items.is_empty() {
    refill(edit end, side, edit @root, @widths)
    tally = W.Total.of(weigh<T, W>(end))
  } else if @front.is_empty() and not @back.is_empty() {
    swap(edit @front, edit @back)
    swap(edit @front_tally, edit @back_tally)
    @front.reverse()
  }

  removed
}

// Panics if a root's count would pass its limit. The heap would be full long before that, but a
// proof doesn't know it. `out_of_memory` would suit it, but every user's release would list that as
// a risk.
internal inline fn check_room<T: Owned, W: WeightRule<T>>(root: Node<T, W>, more: Size) {
  _ = node.Count(root.size() + more)
}

// Moves leaves from the root to an end until it has enough.
fn refill<T: Owned, W: WeightRule<T>>(
  edit end: List<T>,
  side: Side,
  edit root: Node<T, W>,
  widths: Widths,
) {
  proved require root.is_root(widths)
  claim end.size <= max(old end.size, min_end(widths) + widths.leaf)
  claim root.is_root(widths) and (root.items.is_empty() or end.size >= min_end(widths))
  claim identical(joined(end, side, root), joined(old end, side, old root))
  claim if (old root).is_weighed() { root.is_weighed() }

  while end.size < min_end(widths) and not root.items.is_empty() {
    decreases min_end(widths) - end.size
    invariant identical(joined(end, side, root), joined(old end, side, old root))
    invariant if (old root).is_weighed() { root.is_weighed() }

    var items = root.detach(side, widths)
    root.fit_height(widths)
    if side is :early { items.reverse() }
    end.replace_range(0, 0, items)
  }
}

// Takes a leaf's worth of the innermost items out of an end that has too many.
fn spill<T: Owned>(edit end: List<T>, widths: Widths) -> List<T> {
  require end.size > max_end(widths)
  claim result.size == node.usual_items(widths.leaf) + 1
  claim identical(result + end, old end)

  kept = end.split_off(node.usual_items(widths.leaf) + 1)
  items = end.split_off(0)
  end.append(kept)
  items
}

// Puts what an end has spilled next to that end.
fn Tree.store(edit self, side: Side, take items: List<T>) {
  require items.size == node.usual_items(@widths.leaf) + 1
  proved require not @end(side).is_empty()
  spec was = (old self).items()
  spec at = if side is :early { old @front.size } else { was.size - old @back.size }
  claim identical(
    @items(),
    was[..at] + (if side is :early { items.reversed() } else { items }) + was[at..],
  )

  if side is :early { items.reverse() }
  if @back.is_empty() {
    @back_tally.add(weigh<T, W>(items))
    @back.append(items)
  } else {
    check_room(@root, items.size)
    @root.attach(side, items, @widths)
    @root.fit_height(@widths)
  }
}

// All the items, in order.
internal spec fn Tree.items(self) -> [T] { @front.reversed() + @root.sequence() + @back }

// Whether totals are kept, and all of them are right.
internal spec fn Tree.is_weighed(self) -> Bool {
  @root.is_weighed()
    and @front_tally.amount() == total_of<T, W>(@front)
    and @back_tally.amount() == total_of<T, W>(@back)
}

// The items of one end and of the root, in order.
spec fn joined<T: Owned, W: WeightRule<T>>(end: [T], side: Side, root: Node<T, W>) -> [T] {
  if side is :early { end.reversed() + root.sequence() } else { root.sequence() + end }
}

// Whether a run has the tree's own item at each of its positions.
internal spec fn Tree.has_run(self, run: Run<T>) -> Bool {
  every position, item in @items() {
    not run.covers(position) or identical(run.at(position), item)
  }
}

// However it was built, a tree's depth is at most the logarithm of its size.
pub proof fn depth_is_logarithmic<T: Owned, W: WeightRule<T>>(tree: Tree<T, W>) {
  claim tree.items().size == 0 or 1 << tree.root.height() <= tree.items().size

  if tree.root.items.size > 0 { node.each_level_doubles(tree.root, tree.widths) }
}
