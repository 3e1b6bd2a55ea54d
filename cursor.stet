// Walks part of a tree in either direction.

import ./run { Run }
import ./tree { Tree }
import ./weight { Unweighted, WeightRule }

// Moves both ways over a range of a map's entries or a set's keys. It rests between two items, as a
// text cursor does, so `previous` just after `next` gives the same item again. It borrows its map
// or set, which can't be edited until the cursor's last use.
pub type Cursor<T: Owned, W: WeightRule<T> = Unweighted> {
  start: Size,
  end: Size,
  position: Size,
  tree: read Tree<T, W>,
  // The run that was last read. A walk only goes back to the root when it leaves that. A leaf has
  // about as many items as the longest way down has steps, so that's constant time for each item.
  run: Run<T>,
  // Always none. It makes this a type that moves, without which `var walker = cursor` can be
  // refused in a caller's code as an edit to a copy.
  moves: Box<()>? = none,
}
  // A cursor never leaves its bounds.
  where start <= position <= end
  claim @end <= @tree.items().size
  claim @tree.has_run(@run)

internal fn Cursor.new(tree: read Tree<T, W>, start: Size, end: Size) -> Cursor<T, W> {
  require start <= end
  proved require end <= tree.items().size
  claim identical(result.range(), tree.items()[start..end])
  claim result.index() == 0

  Cursor { start, end, position: start, tree, run: tree.first_run() }
}

pub Cursor<T, W> is Iterator {
  // Moves forward over an item and returns it. At the end of the range it stays, and returns none.
  fn next(edit self) -> read T? {
    claim identical(result, @range().get((old self).index()))
    claim @index() == (old self).index() + if result is none { 0 } else { 1 }
    claim @has_range_of(old self)

    // This shows that a caller's `for` ends.
    claim @end == old @end and (result is none or old @position < @position <= @end)

    if @position == @end { return none }
    @position += 1
    @item_at(@position - 1, @end - 1)
  }
}

// Moves back over an item and returns it. At the start of the range it stays, and returns none.
pub fn Cursor.previous(edit self) -> read T? {
  claim identical(result, @range().get((old self).index() - 1))
  claim @index() == (old self).index() - if result is none { 0 } else { 1 }
  claim @has_range_of(old self)
  claim result is none or @position < old @position

  if @position == @start { return none }
  @position -= 1
  @item_at(@position, @start)
}

// Returns the number of items before the cursor in the whole map or set, which is the rank of the
// item that `next` would give.
pub fn Cursor.rank(self) -> Size {
  claim result == @start + @index()

  @position
}

// Returns the number of items that `next` has yet to give, without visiting them.
pub fn Cursor.count(self) -> Size {
  claim result == @range().size - @index()

  @end - @position
}

// Moves to just before the item that has a rank, or to the nearer end of the range if that's
// outside it. To go to a key, pass that key's rank.
pub fn Cursor.seek(edit self, rank: Int) {
  claim @has_range_of(old self) and @position == min(max(rank, @start), @end)

  @position = rank.clamp(@start, @end)
}

pub fn Cursor.seek_start(edit self) {
  claim @has_range_of(old self) and @index() == 0

  @position = @start
}

pub fn Cursor.seek_end(edit self) {
  claim @has_range_of(old self) and @index() == @range().size

  @position = @end
}

// Returns an iterator over the items that `next` has yet to give, from last to first.
pub fn Cursor.reversed(take self) -> Reversed<T, W> {
  claim identical(result.remaining(), @range()[@index()..].reversed())

  Reversed { cursor: Cursor { ..self, start: @position, position: @end } }
}

pub type Reversed<T: Owned, W: WeightRule<T> = Unweighted> { cursor: Cursor<T, W> }

pub Reversed<T, W> is Iterator {
  fn next(edit self) -> read T? {
    spec was = (old self).remaining()
    claim identical(result, was.first())
    claim identical(@remaining(), if result is none { was } else { was[1..] })
    claim result is none or @cursor.position < old @cursor.position

    @cursor.previous()
  }
}

// Returns the item at a position, for a walk that may go on as far as `farthest`.
inline fn Cursor.item_at(edit self, position: Size, farthest: Size) -> read T {
  proved require position < @tree.items().size
  claim identical(result, @tree.items()[position])
  claim @has_range_of(old self) and @position == old @position

  // A walk only goes back to the root when it leaves a run.
  claim @run.covers(position)
  claim if (old self).run.covers(position) { Tree.run_at never called }

  if not @run.has(position) {
    @run = @tree.run_at(position)
    @run.prefetch(position, farthest)
  }

  @run.get(position)
}

// All the items within a cursor's bounds, in order.
pub spec fn Cursor.range(self) -> [T] { @tree.items()[@start..@end] }

// How many of those are behind it.
pub spec fn Cursor.index(self) -> Int { @position - @start }

// The items that `next` has yet to give.
pub spec fn Reversed.remaining(self) -> [T] { @cursor.range()[..@cursor.index()].reversed() }

spec fn Cursor.has_range_of(self, other: Cursor<T, W>) -> Bool {
  identical(@tree, other.tree) and @start == other.start and @end == other.end
}
