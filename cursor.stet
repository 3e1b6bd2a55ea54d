// Walks part of a tree in either direction.

import ./node { Node }

// Moves both ways over a range of a map's entries or a set's keys. It rests between two items, as a
// text cursor does, so `previous` just after `next` gives the same item again. It borrows its map
// or set, which can't be edited until the cursor's last use.
pub type Cursor<T: Owned> {
  start: Int,
  end: Int,
  position: Int,
  // The node that was last read, and those above it. The next read starts from there, so a walk
  // enters each node only once.
  current: Subtree<T>,
  ancestors: List<Subtree<T>>,
  root: ProofOnly<Node<T>>,
}
  // A cursor never leaves its bounds.
  claim 0 <= @start <= @position <= @end <= @root.count()
  claim @current.node.is_part_of(@root, @current.start)
  claim every ancestor in @ancestors { ancestor.node.is_part_of(@root, ancestor.start) }

// A node, and the position in the whole tree of the first item under it.
type Subtree<T: Owned> { node: read Node<T>, start: Int }

fn Subtree.has(self, position: Int) -> Bool { 0 <= position - @start < @node.size() }

internal fn Cursor.new(root: read Node<T>, start: Int, end: Int) -> Cursor<T> {
  require 0 <= start <= end <= root.size()
  claim identical(result.range(), root.sequence()[start..end])
  claim result.index() == 0

  Cursor {
    start,
    end,
    position: start,
    current: Subtree { node: root, start: 0 },
    ancestors: [],
    root: proof_only(root),
  }
}

pub Cursor<T> is Iterator {
  // Moves forward over an item and returns it. At the end of the range it stays, and returns none.
  fn next(edit self) -> read T? {
    claim identical(result, @range().get((old self).index()))
    claim @index() == (old self).index() + if result is none { 0 } else { 1 }
    claim @has_range_of(old self)

    if @position == @end { return none }
    @position += 1
    @item_at(@position - 1)
  }
}

// Moves back over an item and returns it. At the start of the range it stays, and returns none.
pub fn Cursor.previous(edit self) -> read T? {
  claim identical(result, @range().get((old self).index() - 1))
  claim @index() == (old self).index() - if result is none { 0 } else { 1 }
  claim @has_range_of(old self)

  if @position == @start { return none }
  @position -= 1
  @item_at(@position)
}

// Returns the number of items before the cursor in the whole map or set, which is the rank of the
// item that `next` would give.
pub fn Cursor.rank(self) -> Size { @position }

// Returns the number of items that `next` has yet to give, without visiting them.
pub fn Cursor.count(self) -> Size {
  claim result == @range().size - @index()

  @end - @position
}

// Moves to just before the item that has a rank, or to the nearer end of the range if that's
// outside it. To go to a key, pass that key's rank.
pub fn Cursor.seek(edit self, rank: Int) {
  claim @has_range_of(old self) and @position == min(max(rank, @start), @end)

  @position = rank.clamp(@start, @end)
}

pub fn Cursor.seek_start(edit self) { @position = @start }

pub fn Cursor.seek_end(edit self) { @position = @end }

// Returns an iterator over the items that `next` has yet to give, from last to first.
pub fn Cursor.reversed(take self) -> Reversed<T> {
  claim identical(result.remaining(), @range()[@index()..].reversed())

  Reversed { cursor: Cursor { ..self, start: @position, position: @end } }
}

pub type Reversed<T: Owned> { cursor: Cursor<T> }

pub Reversed<T> is Iterator {
  fn next(edit self) -> read T? {
    spec was = (old self).remaining()
    claim identical(result, was.first())
    claim identical(@remaining(), if result is none { was } else { was[1..] })

    @cursor.previous()
  }
}

fn Cursor.item_at(edit self, position: Int) -> read T {
  proved require 0 <= position < @root.count()
  claim identical(result, @root.at(position))
  claim @has_range_of(old self) and @position == old @position

  while not @current.has(position) {
    @current = @ancestors.pop() else panic("the root has every position in the range")
  }

  while not @current.node.is_leaf() {
    Subtree { node, start } = @current
    child = node.child_at(position - start)
    if position - start == node.end_of(child) { return node.items[child] }
    @ancestors.push(@current)
    @current = Subtree { node: node.children()[child], start: start + node.starts()[child] }
  }

  @current.node.items[position - @current.start]
}

// All the items within a cursor's bounds, in order.
pub spec fn Cursor.range(self) -> [T] { @root.sequence()[@start..@end] }

// How many of those are behind it.
pub spec fn Cursor.index(self) -> Int { @position - @start }

// The items that `next` has yet to give.
pub spec fn Reversed.remaining(self) -> [T] { @cursor.range()[..@cursor.index()].reversed() }

spec fn Cursor.has_range_of(self, other: Cursor<T>) -> Bool {
  identical(@root, other.root) and @start == other.start and @end == other.end
}
