// A sequence that can be read and edited at any position in logarithmic time.

import ./cursor { Cursor }
import ./node { Node, Width }

internal type Tree<T: Owned> { root: Node<T>, width: Width }

// A point between two items, or at either end. Its position is the number of items before it.
internal data Gap<T: Owned> { position: Int, previous: read T?, next: read T? }

internal fn Tree.new(width: Width) -> Tree<T> { Tree { root: Node.leaf([]), width } }

// Builds a tree in linear time.
internal fn Tree.of(take items: List<T>, width: Width) -> Tree<T> {
  var root = Node.leaf(items)
  while root.items.size > width { root = root.raised(width) }
  Tree { root, width }
}

internal fn Tree.size(self) -> Size { @root.size() }

internal fn Tree.get(self, position: Int) -> read T? {
  if 0 <= position < @size() { @root.get(position) } else { none }
}

// Returns the gap after the items that pass a test, which have to come before those that don't.
internal fn Tree.search(self, is_early: fn(T) -> Bool) -> Gap<T> {
  from self

  var node: read Node<T> = @root, gap = Gap<T> { position: 0, previous: none, next: none }
  loop {
    index = node.items.partition_point(is_early)
    if index > 0 { gap.previous = node.items[index - 1] }
    if index < node.items.size { gap.next = node.items[index] }
    if node.is_leaf() { return Gap { ..gap, position: gap.position + index } }
    gap.position += node.starts[index]
    node = node.children[index]
  }
}

// Returns a cursor over the items whose positions are at least `start` and less than `end`.
internal fn Tree.cursor(self, start: Int, end: Int) -> Cursor<T> {
  first = start.clamp(0, @size())
  Cursor.new(@root, first, end.clamp(first, @size()))
}

internal fn Tree.update<T: Owned, R: Owned, E>(
  edit self,
  position: Int,
  change: fn(edit T) -> R fails E,
) -> R fails E {
  require 0 <= position < @size()

  @root.update(position, change)
}

internal fn Tree.insert(edit self, position: Int, take item: T) {
  require 0 <= position <= @size()

  @root.insert(position, item, @width)
  if @root.items.size > @width { @root = replace(edit @root, Node.leaf([])).raised(@width) }
}

internal fn Tree.remove(edit self, position: Int) -> T? {
  if not 0 <= position < @size() { return none }
  item = @root.remove(position, @width)
  if @root.items.is_empty() and not @root.is_leaf() { @root.lower() }
  item
}
