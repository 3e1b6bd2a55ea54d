// A sequence that can be read and edited at any position in logarithmic time.

import ./node { Node, Width }

internal type Tree<T: Owned> { root: Node<T>, width: Width }

internal fn Tree.new(width: Width) -> Tree<T> { Tree { root: Node.leaf([]), width } }

internal fn Tree.size(self) -> Size { @root.size() }

internal fn Tree.get(self, position: Int) -> read T? {
  if 0 <= position < @size() { @root.get(position) } else { none }
}

internal fn Tree.insert(edit self, position: Int, take item: T) {
  require 0 <= position <= @size()

  @root.insert(position, item, @width)
  if @root.items.size > @width { @root = replace(edit @root, Node.leaf([])).raised(@width) }
}

internal fn Tree.remove(edit self, position: Int) -> T? {
  if not 0 <= position < @size() { return none }
  item = @root.remove(position, @width)
  if @root.items.is_empty() and not @root.is_leaf() { @root.lower() }
  item
}
