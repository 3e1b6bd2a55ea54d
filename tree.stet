// A sorted sequence that can be searched, read and edited anywhere in logarithmic time.

part end

import ./cursor { Cursor }
import ./node { Node, Side, Widths }
import ./run { Run }
import ./search
import ./weight {
  Direction, Reached, Tally, Unweighted, Weight, WeightRule, change_weighed, find_unit_in, has_unit,
  total_of, total_splits, weigh,
}

// A counted B-tree whose first and last leaves, its ends, are kept beside the root. Queues, windows
// and order books do most of their work there, and so seldom go down the tree or change a count.
internal type Tree<T: Owned, W: WeightRule<T> = Unweighted> {
  // The first items, in reverse order. A small tree has nothing else.
  front: End<T, W>,
  root: Node<T, W>,
  back: End<T, W>,
  widths: Widths,
}
  claim @root.is_root(@widths)
  claim @front.items.size <= max_end(@widths) and @back.items.size <= max_end(@widths)
  // The back is only used after the front, and the root after both.
  claim @back.items.is_empty() or not @front.items.is_empty()
  claim @root.items.is_empty() or not @back.items.is_empty()
  // No edit makes a total wrong, even if it fails.
  claim every method {
    if (old self).is_weighed() { @is_weighed() }
  }

internal fn Tree.new(widths: Widths) -> Tree<T, W> {
  claim result.items().size == 0 and result.is_weighed() == W.Total.is_kept

  Tree { front: End.new(), root: Node.leaf([]), back: End.new(), widths }
}

// Builds a tree in linear time.
internal fn Tree.of(take items: List<T>, widths: Widths) -> Tree<T, W> {
  claim identical(result.items(), items) and result.is_weighed() == W.Total.is_kept

  var front = End<T, W>.new(), root = Node<T, W>.leaf(items), back = End<T, W>.new()
  root.fit_height(widths)
  front.refill(:early, edit root, widths)
  back.refill(:late, edit root, widths)
  Tree { front, root, back, widths }
}

internal fn Tree.size(self) -> Size {
  claim result == @items().size

  @front.items.size + @root.size() + @back.items.size
}

internal fn Tree.total<T, W: WeightRule<T> of i128>(self) -> i128 {
  claim if @is_weighed() { result == total_of<T, W>(@items()) }

  proof if @is_weighed() { node.total_is_sum(@root) }
  @front.total() + @root.total() + @back.total()
}

// Returns what the items weigh whose positions are at least `start` and less than `end`.
internal fn Tree.total_by_rank<T, W: WeightRule<T> of i128>(self, start: Int, end: Int) -> i128 {
  spec low = max(start, 0)
  spec high = min(end, @items().size)
  claim if @is_weighed() {
    result == if low < high { total_of<T, W>(@items()[low..high]) } else { 0 }
  }

  (first, limit) = (max(start, 0), min(end, @size()))
  if first < limit { @total_before(limit) - @total_before(first) } else { 0 }
}

fn Tree.total_before<T, W: WeightRule<T> of i128>(self, position: Size) -> i128 {
  proved require position <= @items().size
  claim if @is_weighed() { result == total_of<T, W>(@items()[..position]) }

  if position <= @front.items.size {
    prove identical(@items()[..position], @front.items[@front.items.size - position..].reversed())
    return weigh<T, W>(@front.items[@front.items.size - position..])
  }

  offset = position - @front.items.size
  if offset < @root.size() {
    prove identical(@items()[..position], @front.items.reversed() + @root.sequence()[..offset])
    return @front.total() + @root.total_before(offset)
  }

  prove identical(@items(), @items()[..position] + @back.items[offset - @root.count()..])
  @total() - weigh<T, W>(@back.items[offset - @root.size()..])
}

// Goes through the positions from `start` up to `end`, in either direction, and returns the first
// item at which the running total is at least an amount.
internal fn Tree.reach<T, W: WeightRule<T> of i128>(
  self,
  amount: i128,
  start: Size,
  end: Size,
  direction: Direction,
) -> Reached<T>? {
  proved require start <= end <= @items().size
  claim if @is_weighed() {
    (result is not none) == (0 < amount <= total_of<T, W>(@items()[start..end]))
  }

  claim if @is_weighed() and result is some(found) {
    start <= found.rank < end
      and identical(found.entry, @items()[found.rank])
      and 0 < found.part <= W.weight(found.entry)
      and amount - found.part == total_of<T, W>(
        if direction is :forward {
          @items()[start..found.rank]
        } else {
          @items()[found.rank + 1..end]
        }
      )
  }

  (low, high) = (@total_before(start), @total_before(end))
  if not 0 < amount <= high - low { return none }

  // This is the last unit of weight that the amount needs.
  unit = if direction is :forward { low + amount } else { high - amount + 1 }
  (rank, left) = @find_unit(unit)
  entry = @get(rank) else never
  own = W.weight(entry)
  proof total_splits<T, W>(@items(), start, end, rank)
  part = if direction is :forward { left } else { own - left + 1 }
  Reached { entry, rank, part: Weight(part) }
}

// The same as `Node.find_unit`, for the whole tree.
fn Tree.find_unit<T, W: WeightRule<T> of i128>(self, unit: i128) -> (Int, i128) {
  spec is_here = @is_weighed() and 0 < unit <= total_of<T, W>(@items())
  claim if is_here { has_unit<T, W>(@items(), unit, result.0, result.1) }

  proof if @is_weighed() { node.total_is_sum(@root) }
  in_root = unit - @front.total()
  if in_root <= 0 {
    // The front is in reverse order, and so are the units that it counts.
    (index, left) = find_unit_in<T, W>(@front.items, 1 - in_root)
    prove identical(@items()[..@front.items.size - 1 - index], @front.items[index + 1..].reversed())
    return (@front.items.size - 1 - index, W.weight(@front.items[index]) - left + 1)
  }

  if in_root <= @root.total() {
    (offset, left) = @root.find_unit(in_root)
    prove if is_here {
      identical(
        @items()[..@front.items.size + offset],
        @front.items.reversed() + @root.sequence()[..offset],
      )
    }

    return (@front.items.size + offset, left)
  }

  (index, left) = find_unit_in<T, W>(@back.items, in_root - @root.total())
  prove identical(
    @items()[..@front.items.size + @root.count() + index],
    @front.items.reversed() + @root.sequence() + @back.items[..index],
  )
  (@front.items.size + @root.size() + index, left)
}

internal inline fn Tree.get(self, position: Int) -> read T? {
  claim identical(result, @items().get(position))

  if 0 <= position < @front.items.size { return @front.items[@front.items.size - 1 - position] }
  if 0 <= position < @size() { @run_at(position).get(position) } else { none }
}

// Returns the run that has a position.
internal fn Tree.run_at(self, position: Size) -> Run<T> {
  proved require 0 <= position < @items().size
  claim result.covers(position) and @has_run(result)

  if position < @front.items.size { return @first_run() }
  back_start = @front.items.size + @root.size()
  if position < back_start {
    @root.run_at(position, @front.items.size)
  } else {
    Run.new(@back.items, back_start)
  }
}

internal fn Tree.first_run(self) -> Run<T> { Run.reversed(@front.items, 0) }

// Returns a cursor over the items whose positions are at least `start` and less than `end`.
internal inline fn Tree.cursor(self, start: Int, end: Int) -> Cursor<T, W> {
  size = @size()
  first = start.clamp(0, size)
  Cursor.new(self, first, end.clamp(first, size))
}

// The searches take a test, `is_early`. The items that pass it have to come first.

internal inline fn Tree.count_early(self, is_early: fn(T) -> Bool) -> Size {
  claim if @items().is_partitioned(is_early) { result == search.rank(@items(), is_early) }

  if @stops_in_front(is_early) { return @front.items.size - @search_front(is_early) }
  if is_early(@back.items[0]) {
    return @front.items.size + @root.size() + @search_back(is_early)
  }

  @front.items.size + @root.count_early(is_early)
}

internal inline fn Tree.last_early(self, is_early: fn(T) -> Bool) -> read T? {
  from self
  claim if @items().is_partitioned(is_early) {
    identical(result, @items().get(search.rank(@items(), is_early) - 1))
  }

  if @stops_in_front(is_early) { return @front.items.get(@search_front(is_early)) }
  if is_early(@back.items[0]) { return @back.items.get(@search_back(is_early) - 1) }
  @root.last_early(is_early) else @front.items.first()
}

internal inline fn Tree.first_not_early(self, is_early: fn(T) -> Bool) -> read T? {
  from self
  claim if @items().is_partitioned(is_early) {
    identical(result, @items().get(search.rank(@items(), is_early)))
  }

  if @stops_in_front(is_early) { return @front.items.get(@search_front(is_early) - 1) }
  if is_early(@back.items[0]) { return @back.items.get(@search_back(is_early)) }
  @root.first_not_early(is_early) else @back.items.first()
}

// Whether a search needn't look past the front.
inline fn Tree.stops_in_front(self, is_early: fn(T) -> Bool) -> Bool {
  @back.items.is_empty() or not is_early(@front.items[0])
}

// Returns how many items of the front don't pass a test, which is the index of the last that does.
inline fn Tree.search_front(self, is_early: fn(T) -> Bool) -> Int {
  search.near_end(@front.items, item => not is_early(item))
}

// Returns how many items of the back pass a test. Keys often arrive in order, and then they all do.
inline fn Tree.search_back(self, is_early: fn(T) -> Bool) -> Int {
  if is_early(@back.items[@back.items.size - 1]) {
    @back.items.size
  } else {
    @back.items.partition_point(is_early)
  }
}

// Returns the index in an end of the first item that doesn't pass a test. If they all do, it's just
// outside that end.
inline fn Tree.search_end(self, side: Side, is_early: fn(T) -> Bool) -> Int {
  spec rank = search.rank(@items(), is_early)
  spec is_here = if side is :early {
    rank <= @front.items.size
  } else {
    rank >= @items().size - @back.items.size
  }

  claim if @items().is_partitioned(is_early) and is_here { @position_in(side, result) == rank }

  if side is :early { @search_front(is_early) - 1 } else { @search_back(is_early) }
}

// The three edits by key have one shape: each tries the front, the back and then the root. Each end
// has its own call of an inline helper, so that `side` is a constant there. Picking a side first,
// for a single call, takes up to 15% more instructions in bench/loads.stet.

// Lets `change` edit the item that lies on neither side, and says whether there is one.
// `is_outcome` is as in `Node.update`.
internal inline fn Tree.update<T: Owned, W: WeightRule<T>, E>(
  edit self,
  lies: fn(T, Side) -> Bool,
  change: fn(edit T) fails E,
  is_outcome: fn(T, T, Bool) -> ProofOnly<Bool>,
) -> Bool fails E {
  spec was = (old self).items()
  spec rank = search.rank(was, item => lies(item, :early))
  claim @items().size == was.size
  claim if search.is_in_order(was, item => lies(item, :early), item => lies(item, :late)) {
    if rank < was.size and not lies(was[rank], :late) {
      (fails or result)
        and is_outcome(was[rank], @items()[rank], fails)
        and every p, item in @items() { p == rank or identical(item, was[p]) }
    } else {
      succeeds and not result and identical(@items(), was)
    }
  }

  if @stops_in_front(item => lies(item, :early)) { return @update_in_end(:early, lies, change) }
  if not lies(@back.items[0], :late) { return @update_in_end(:late, lies, change) }
  prove if search.is_in_order(was, item => lies(item, :early), item => lies(item, :late)) {
    @root.is_in_order(item => lies(item, :early), item => lies(item, :late))
      and @front.items.size + @root.rank(item => lies(item, :early)) == rank
  }

  @root.update(lies, change, is_outcome)
}

inline fn Tree.update_in_end<T: Owned, W: WeightRule<T>, E>(
  edit self,
  side: Side,
  lies: fn(T, Side) -> Bool,
  change: fn(edit T) fails E,
) -> Bool fails E {
  index = @search_end(side, item => lies(item, :early))
  edit end = if side is :early { @front } else { @back }
  if lies(end.items.get(index) else return false, :late) { return false }
  end.change(index, change)
  true
}

// Inserts an item in order. If it ties with one that's here, `merge` gets the two instead, the
// stored one first, and the other is then returned. `merged` is as in `Node.put`.
internal inline fn Tree.put(
  edit self,
  take item: T,
  before: fn(T, T) -> Bool,
  merge: fn(edit T, edit T),
  merged: fn(T, T) -> ProofOnly<T>,
) -> T? {
  spec was = (old self).items()
  spec given = old item
  spec rank = search.rank(was, stored => before(stored, given))
  claim if search.is_in_order(
    was,
    stored => before(stored, given),
    stored => before(given, stored),
  ) {
    if rank < was.size and not before(given, was[rank]) {
      result is some(left_over)
        and identical(left_over, merged(given, was[rank]))
        and identical(@items(), was.with_item_at(rank, merged(was[rank], given)))
    } else {
      result is none and identical(@items(), was[..rank] + [given] + was[rank..])
    }
  }

  if @stops_in_front(stored => before(stored, item)) {
    return @put_in_end(:early, item, before, merge)
  }

  if not before(item, @back.items[0]) { return @put_in_end(:late, item, before, merge) }
  prove if search.is_in_order(
    was,
    stored => before(stored, given),
    stored => before(given, stored),
  ) {
    @root.is_in_order(stored => before(stored, given), stored => before(given, stored))
      and @front.items.size + @root.rank(stored => before(stored, given)) == rank
  }

  check_room(@root, 1)
  left_over = @root.put(item, before, merge, merged, @widths)
  @root.fit_height(@widths)
  left_over
}

inline fn Tree.put_in_end(
  edit self,
  side: Side,
  take item: T,
  before: fn(T, T) -> Bool,
  merge: fn(edit T, edit T),
) -> T? {
  proved require side is :early or not @back.items.is_empty()

  index = @search_end(side, stored => before(stored, item))
  edit end = if side is :early { @front } else { @back }
  if end.items.get(index) is some(stored) and not before(item, stored) {
    end.change(index, (edit kept) => merge(edit kept, edit item))

    // Without this step, `put` is only proved by a long search.
    prove identical(
      @items(),
      (old self).items().with_item_at(@position_in(side, index), @end(side)[index]),
    )
    return item
  }

  // The item goes just before that one, which in the front's reverse order is after it.
  @insert_into(side, index + Int(side is :early), item)
  none
}

// Removes the item that lies on neither side, if there is one.
internal inline fn Tree.remove(edit self, lies: fn(T, Side) -> Bool) -> T? {
  spec was = (old self).items()
  spec rank = search.rank(was, item => lies(item, :early))
  claim if search.is_in_order(was, item => lies(item, :early), item => lies(item, :late)) {
    if rank < was.size and not lies(was[rank], :late) {
      identical(result, was.get(rank)) and identical(@items(), was.without(rank))
    } else {
      result is none and identical(@items(), was)
    }
  }

  if @stops_in_front(item => lies(item, :early)) { return @remove_in_end(:early, lies) }
  if not lies(@back.items[0], :late) { return @remove_in_end(:late, lies) }
  removed = @root.remove(lies, @widths)
  @root.fit_height(@widths)
  removed
}

inline fn Tree.remove_in_end(edit self, side: Side, lies: fn(T, Side) -> Bool) -> T? {
  index = @search_end(side, item => lies(item, :early))
  end = if side is :early { @front } else { @back }
  if lies(try end.items.get(index), :late) { none } else { @remove_from(side, index) }
}

internal inline fn Tree.remove_at(edit self, position: Int) -> T? {
  spec was = (old self).items()
  claim identical(result, was.get(position))
  claim identical(@items(), if result is none { was } else { was.without(position) })

  if position < 0 { return none }
  if position < @front.items.size {
    return @remove_from(:early, @front.items.size - 1 - position)
  }

  if position >= @size() { return none }
  offset = position - @front.items.size
  if offset >= @root.size() { return @remove_from(:late, offset - @root.size()) }
  removed = @root.remove_at(offset, @widths)
  @root.fit_height(@widths)
  removed
}

spec fn Tree.end(self, side: Side) -> [T] {
  if side is :early { @front.items } else { @back.items }
}

// The position in the tree of the item at an index in an end.
spec fn Tree.position_in(self, side: Side, index: Int) -> Int {
  if side is :early {
    @front.items.size - 1 - index
  } else {
    @items().size - @back.items.size + index
  }
}

inline fn Tree.insert_into(edit self, side: Side, index: Int, take item: T) {
  proved require 0 <= index <= @end(side).size and (side is :early or not @back.items.is_empty())
  spec was = (old self).items()
  spec position = if side is :early {
    old @front.items.size - index
  } else {
    was.size - old @back.items.size + index
  }

  claim identical(@items(), was[..position] + [item] + was[position..])

  edit end = if side is :early { @front } else { @back }
  end.insert(index, item)
  if end.items.size > max_end(@widths) {
    spilled = end.spill(@widths)
    @store(side, spilled)
  }
}

inline fn Tree.remove_from(edit self, side: Side, index: Int) -> T {
  proved require 0 <= index < @end(side).size
  spec was = (old self).items()
  spec position = (old self).position_in(side, index)
  claim identical(result, was[position]) and identical(@items(), was.without(position))

  edit end = if side is :early { @front } else { @back }
  removed = end.remove(index)
  if end.items.size >= min_end(@widths) { return removed }
  if not @root.items.is_empty() {
    end.refill(side, edit @root, @widths)
  } else if @front.items.is_empty() and not @back.items.is_empty() {
    swap(edit @front, edit @back)
    @front.reverse()
  }

  removed
}

// Panics if a root's count would pass its limit. The heap would be full long before that, but a
// proof doesn't know it. `out_of_memory` would suit it, but every user's release would list that as
// a risk.
internal inline fn check_room<T: Owned, W: WeightRule<T>>(root: Node<T, W>, more: Size) {
  _ = node.Count(root.size() + more)
}

// Puts what an end has spilled next to that end.
fn Tree.store(edit self, side: Side, take items: List<T>) {
  require items.size == node.usual_items(@widths.leaf) + 1
  proved require not @end(side).is_empty()
  spec was = (old self).items()
  spec at = if side is :early { old @front.items.size } else { was.size - old @back.items.size }
  claim identical(
    @items(),
    was[..at] + (if side is :early { items.reversed() } else { items }) + was[at..],
  )

  if side is :early { items.reverse() }
  if @back.items.is_empty() {
    @back.append(items)
  } else {
    check_room(@root, items.size)
    @root.attach(side, items, @widths)
    @root.fit_height(@widths)
  }
}

// All the items, in order.
internal spec fn Tree.items(self) -> [T] {
  @front.items.reversed() + @root.sequence() + @back.items
}

// Whether totals are kept, and all of them are right.
internal spec fn Tree.is_weighed(self) -> Bool {
  @root.is_weighed() and @front.is_weighed() and @back.is_weighed()
}

// Whether a run has the tree's own item at each of its positions.
internal spec fn Tree.has_run(self, run: Run<T>) -> Bool {
  every position, item in @items() {
    not run.covers(position) or identical(run.at(position), item)
  }
}

// However it was built, a tree's depth is at most the logarithm of its size.
pub proof fn depth_is_logarithmic<T: Owned, W: WeightRule<T>>(tree: Tree<T, W>) {
  claim tree.items().size == 0 or 1 << tree.root.height() <= tree.items().size

  if tree.root.items.size > 0 { node.each_level_doubles(tree.root, tree.widths) }
}
