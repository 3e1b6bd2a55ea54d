// A sequence that can be read and edited at any position in logarithmic time.

import ./cursor { Cursor }
import ./node { Node, Widths }
import ./search

internal type Tree<T: Owned> { root: Node<T>, widths: Widths }
  claim @root.is_balanced(@widths) and not @root.is_overfull(@widths)
  claim @root.is_leaf() or @root.items.size > 0

// A point between two items, or at either end. Its position is the number of items before it.
internal data Gap<T: Owned> { position: Int, previous: read T?, next: read T? }

internal fn Tree.new(widths: Widths) -> Tree<T> {
  claim result.items().size == 0

  Tree { root: Node.leaf([]), widths }
}

// Builds a tree in linear time.
internal fn Tree.of(take items: List<T>, widths: Widths) -> Tree<T> {
  claim identical(result.items(), items)

  var root = Node.leaf(items)
  while root.is_overfull(widths) { root = root.raised(widths) }
  Tree { root, widths }
}

internal fn Tree.size(self) -> Size {
  claim result == @items().size

  @root.size()
}

internal fn Tree.get(self, position: Int) -> read T? {
  claim identical(result, @items().get(position))

  if 0 <= position < @size() { @root.get(position) } else { none }
}

// Returns the gap after the items that pass a test, which have to come before those that don't.
internal fn Tree.search(self, is_early: fn(T) -> Bool) -> Gap<T> {
  from self

  // If the items that pass do come first, only one gap is like this.
  tested claim 0 <= result.position <= @items().size
  tested claim identical(result.previous, @items().get(result.position - 1))
  tested claim identical(result.next, @items().get(result.position))
  tested claim if result.previous is some(item) { is_early(item) }
  tested claim if result.next is some(item) { not is_early(item) }

  var node: read Node<T> = @root, gap = Gap<T> { position: 0, previous: none, next: none }
  loop {
    invariant node.is_part_of(@root, gap.position)
    invariant identical(gap.previous, @items().get(gap.position - 1))
    invariant identical(gap.next, @items().get(gap.position + node.count()))

    index = search.in_two_rounds(node.items, is_early)
    if index > 0 { gap.previous = node.items[index - 1] }
    if index < node.items.size { gap.next = node.items[index] }
    if node.is_leaf() { return Gap { ..gap, position: gap.position + index } }
    gap.position += node.starts()[index]
    node = node.children()[index]
  }
}

// Returns a cursor over the items whose positions are at least `start` and less than `end`.
internal fn Tree.cursor(self, start: Int, end: Int) -> Cursor<T> {
  first = start.clamp(0, @size())
  Cursor.new(@root, first, end.clamp(first, @size()))
}

internal fn Tree.update<T: Owned, R: Owned, E>(
  edit self,
  position: Int,
  change: fn(edit T) -> R fails E,
) -> R fails E {
  require 0 <= position < @size()
  claim @items().size == (old self).items().size
  claim every p, item in @items() { p == position or identical(item, (old self).items()[p]) }

  @root.update(position, change)
}

internal fn Tree.insert(edit self, position: Int, take item: T) {
  require 0 <= position <= @size()
  spec was = (old self).items()
  claim identical(@items(), was[..position] + [item] + was[position..])

  @root.insert(position, item, @widths)
  if @root.is_overfull(@widths) { @root = replace(edit @root, Node.leaf([])).raised(@widths) }
}

internal fn Tree.remove(edit self, position: Int) -> T? {
  spec was = (old self).items()
  claim identical(result, was.get(position))
  claim identical(@items(), if result is none { was } else { was.without(position) })

  if not 0 <= position < @size() { return none }
  item = @root.remove(position, @widths)
  if @root.items.is_empty() and not @root.is_leaf() { @root.lower() }
  item
}

// All the items, in order.
internal spec fn Tree.items(self) -> [T] { @root.sequence() }

// However it was built, a tree's depth is at most the logarithm of its size.
pub proof fn depth_is_logarithmic<T: Owned>(tree: Tree<T>) {
  claim tree.items().size == 0 or 1 << tree.root.height() <= tree.items().size

  if tree.root.items.size > 0 { node.each_level_doubles(tree.root, tree.widths) }
}
