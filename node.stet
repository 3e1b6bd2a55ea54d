// The nodes of a counted B-tree. They hold a sequence of items and find them by position. Nothing
// here compares items, so no comparator can damage a tree.

// The most items that a node may keep.
internal type Width = Int where it >= 3

// The fewest items in any node but the root. It's below half, so that the halves of a node that has
// just split aren't merged again by the next removal.
fn min_items(width: Width) -> Int { width / 3 }

// A leaf has only items. A branch also has a child on each side of every item, so that its sequence
// is children[0], items[0], children[1], and so on.
internal type Node<T: Owned> {
  internal readonly items: List<T>,
  internal readonly children: List<Node<T>>,
  // The counts, as running totals: starts[i] is the position in this node's sequence at which child
  // i begins. One more, at the end, is where a further child would begin. A leaf has none.
  internal readonly starts: List<Int>,
}

internal fn Node.leaf(take items: List<T>) -> Node<T> { Node { items, children: [], starts: [] } }

internal fn Node.is_leaf(self) -> Bool { @children.is_empty() }

// Returns the number of items in and under this node.
internal fn Node.size(self) -> Int {
  if @is_leaf() { @items.size } else { @starts[@children.size] - 1 }
}

// Returns the position at which a child ends, which is that of the item after it, if there is one.
internal fn Node.end_of(self, child: Int) -> Int { @starts[child + 1] - 1 }

// Returns the child that has a position, or that ends there.
internal fn Node.child_at(self, position: Int) -> Int {
  @starts.partition_point(start => start <= position) - 1
}

internal fn Node.get(self, position: Int) -> read T {
  var node: read Node<T> = self, offset = position
  while not node.is_leaf() {
    child = node.child_at(offset)
    if offset == node.end_of(child) { return node.items[child] }
    offset -= node.starts[child]
    node = node.children[child]
  }

  node.items[offset]
}

internal fn Node.update<T: Owned, R: Owned, E>(
  edit self,
  position: Int,
  change: fn(edit T) -> R fails E,
) -> R fails E {
  if @is_leaf() { return change(edit @items[position]) }
  child = @child_at(position)
  if position == @end_of(child) { return change(edit @items[child]) }
  @children[child].update(position - @starts[child], change)
}

// This node may be left with an item too many, for its parent to deal with.
internal fn Node.insert(edit self, position: Int, take item: T, width: Width) {
  if @is_leaf() { return @items.insert(position, item) }
  child = @child_at(position)
  @children[child].insert(position - @starts[child], item, width)
  shift(edit @starts, child + 1, 1)
  if @children[child].items.size > width { @split_child(child, width) }
}

// This node may be left with an item too few, for its parent to deal with.
internal fn Node.remove(edit self, position: Int, width: Width) -> T {
  if @is_leaf() { return @items.remove(position) }
  child = @child_at(position)
  is_own_item = position == @end_of(child)

  // A branch can't lose an item without losing a child, so the item before it moves up instead.
  var item = @children[child].remove(position - @starts[child] - Int(is_own_item), width)
  if is_own_item { swap(edit item, edit @items[child]) }
  shift(edit @starts, child + 1, -1)
  if @children[child].items.size < min_items(width) { @refill_child(child, width) }
  item
}

// Adds a distance to every start from the given one on.
fn shift(edit starts: List<Int>, first: Int, distance: Int) {
  for index in first..starts.size { starts[index] += distance }
}

fn Node.split_child(edit self, child: Int, width: Width) {
  (separator, right) = @children[child].split_off(width)
  @children[child].shrink_to_fit()
  @starts.insert(child + 1, @starts[child] + @children[child].size() + 1)
  @items.insert(child, separator)
  @children.insert(child + 1, right)
}

// Merges a child with a neighbor, and shares their items evenly if one node can't hold them all.
fn Node.refill_child(edit self, child: Int, width: Width) {
  left = max(child - 1, 0)
  @merge_children(left)
  if @children[left].items.size > width { @split_child(left, width) }
}

fn Node.merge_children(edit self, left: Int) {
  right = @children.remove(left + 1)
  @children[left].join(@items.remove(left), right)
  @starts.remove(left + 1)
}

// Appends an item and then a node of the same height. This undoes `split_off`.
fn Node.join(edit self, take separator: T, take right: Node<T>) {
  if not @is_leaf() {
    base = @size() + 1
    @starts.append(right.starts[1..].map(start => start + base))
  }

  @items.push(separator)
  @items.append(right.items)
  @children.append(right.children)
}

// Moves half of an overfull node to a new one, or as much as fits there. Returns the item that lies
// between the two, and the new node.
fn Node.split_off(edit self, width: Width) -> (T, Node<T>) {
  kept = max(@items.size / 2, @items.size - width - 1)
  items = @items.split_off(kept + 1)
  separator = @items.remove(kept)
  if @is_leaf() { return (separator, Node.leaf(items)) }

  children = @children.split_off(kept + 1)
  base = @starts[kept + 1]
  starts = @starts[kept + 1..].map(start => start - base)
  @starts.truncate(kept + 2)
  (separator, Node { items, children, starts })
}

// Cuts an overfull root into nodes that fit, and returns their new parent.
internal fn Node.raised(take self, width: Width) -> Node<T> {
  var items = List<T>(), children = List<Node<T>>(), starts: List<Int> = [@size() + 1]

  // Nodes come off the end, so that no item moves twice.
  while @items.size > width {
    (separator, right) = @split_off(width)
    items.push(separator)
    children.push(right)
    starts.push(@size() + 1)
  }

  @shrink_to_fit()
  children.push(self)
  starts.push(0)
  items.reverse()
  children.reverse()
  starts.reverse()
  Node { items, children, starts }
}

// Gives back the room that a split has left. Keys that arrive in order would never fill it again,
// and the first node of a bulk load would keep room for the whole input.
fn Node.shrink_to_fit(edit self) {
  @items.shrink_to_fit()
  @children.shrink_to_fit()
  @starts.shrink_to_fit()
}

// Replaces a root that has run out of items with its only child.
internal fn Node.lower(edit self) { self = @children.remove(0) }
