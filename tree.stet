// A sequence that can be read and edited at any position in logarithmic time.

import ./cursor { Cursor }
import ./node { Node, Side, Widths }
import ./run { Run }

internal type Tree<T: Owned> { root: Node<T>, widths: Widths }
  claim @root.is_balanced(@widths) and not @root.is_overfull(@widths)
  claim @root.is_leaf() or @root.items.size > 0

internal fn Tree.new(widths: Widths) -> Tree<T> {
  claim result.items().size == 0

  Tree { root: Node.leaf([]), widths }
}

// Builds a tree in linear time.
internal fn Tree.of(take items: List<T>, widths: Widths) -> Tree<T> {
  claim identical(result.items(), items)

  var root = Node.leaf(items)
  while root.is_overfull(widths) { root = root.raised(widths) }
  Tree { root, widths }
}

internal fn Tree.size(self) -> Size {
  claim result == @items().size

  @root.size()
}

internal fn Tree.get(self, position: Int) -> read T? {
  tested claim identical(result, @items().get(position))

  if 0 <= position < @size() { @run_at(position).get(position) } else { none }
}

// Returns the run that has a position.
internal fn Tree.run_at(self, position: Int) -> Run<T> {
  proved require 0 <= position < @items().size
  tested claim result.has(position) and @has_run(result)

  @root.run_at(position, 0)
}

// The searches take a test, `is_early`. The items that pass it have to come first.

internal fn Tree.count_early(self, is_early: fn(T) -> Bool) -> Size {
  tested claim node.is_gap(@items(), result, is_early)

  @root.count_early(is_early)
}

internal fn Tree.last_early(self, is_early: fn(T) -> Bool) -> read T? {
  from self
  tested claim identical(result, @items().get(@count_early(is_early) - 1))

  @root.last_early(is_early)
}

internal fn Tree.first_not_early(self, is_early: fn(T) -> Bool) -> read T? {
  from self
  tested claim identical(result, @items().get(@count_early(is_early)))

  @root.first_not_early(is_early)
}

// Returns a cursor over the items whose positions are at least `start` and less than `end`.
internal fn Tree.cursor(self, start: Int, end: Int) -> Cursor<T> {
  first = start.clamp(0, @size())
  Cursor.new(self, first, end.clamp(first, @size()))
}

// Lets `change` edit the item that lies on neither side, and says whether there is one.
internal fn Tree.update<T: Owned, E>(
  edit self,
  lies: fn(T, Side) -> Bool,
  change: fn(edit T) fails E,
) -> Bool fails E {
  tested claim @items().size == (old self).items().size

  @root.update(lies, change)
}

// Inserts an item in order. If it ties with one that's here, `merge` gets the two instead, the
// stored one first, and the other is then returned.
internal fn Tree.put(
  edit self,
  take item: T,
  before: fn(T, T) -> Bool,
  merge: fn(edit T, edit T),
) -> T? {
  left_over = @root.put(item, before, merge, @widths)
  if @root.is_overfull(@widths) { @root = replace(edit @root, Node.leaf([])).raised(@widths) }
  left_over
}

// Removes the item that lies on neither side, if there is one.
internal fn Tree.remove(edit self, lies: fn(T, Side) -> Bool) -> T? {
  item = @root.remove(lies, @widths)
  if @root.items.is_empty() and not @root.is_leaf() { @root.lower() }
  item
}

internal fn Tree.remove_at(edit self, position: Int) -> T? {
  spec was = (old self).items()
  claim identical(result, was.get(position))
  claim identical(@items(), if result is none { was } else { was.without(position) })

  if not 0 <= position < @size() { return none }
  item = @root.remove_at(position, @widths)
  if @root.items.is_empty() and not @root.is_leaf() { @root.lower() }
  item
}

// All the items, in order.
internal spec fn Tree.items(self) -> [T] { @root.sequence() }

// Whether a run has the tree's own item at each of its positions.
internal spec fn Tree.has_run(self, run: Run<T>) -> Bool {
  every position, item in @items() { not run.has(position) or identical(run.get(position), item) }
}

// However it was built, a tree's depth is at most the logarithm of its size.
pub proof fn depth_is_logarithmic<T: Owned>(tree: Tree<T>) {
  claim tree.items().size == 0 or 1 << tree.root.height() <= tree.items().size

  if tree.root.items.size > 0 { node.each_level_doubles(tree.root, tree.widths) }
}
