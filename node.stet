// The nodes of a counted B-tree. They hold a sequence of items and find them by position. Nothing
// here compares items, so no comparator can damage a tree.

// The most items that a node may keep.
internal type Width = Int where it >= 3

// The fewest items in any node but the root. It's below half, so that the halves of a node that has
// just split aren't merged again by the next removal.
fn min_items(width: Width) -> Int { width / 3 }

// A leaf has only items. A branch also has a child on each side of every item, so that its sequence
// is children[0], items[0], children[1], and so on.
internal type Node<T: Owned> {
  internal readonly items: List<T>,
  internal readonly children: List<Node<T>>,
  // The counts, as running totals: starts[i] is the position in this node's sequence at which child
  // i begins. One more, at the end, is where a further child would begin. A leaf has none.
  internal readonly starts: List<Int>,
}
  claim if @children.size == 0 {
    @starts.size == 0
  } else {
    @children.size == @items.size + 1 and @starts.size == @children.size + 1 and @starts[0] == 0
  }
  // The counts are right.
  claim every i, child in @children { @starts[i + 1] == @starts[i] + child.count() + 1 }
  claim every j in 0..@starts.size {
    every i in 0..j { @starts[i] < @starts[j] }
  }

internal fn Node.leaf(take items: List<T>) -> Node<T> { Node { items, children: [], starts: [] } }

internal fn Node.is_leaf(self) -> Bool { @children.is_empty() }

// Returns the number of items in and under this node.
internal fn Node.size(self) -> Int {
  claim result == @count()

  if @is_leaf() { @items.size } else { @starts[@children.size] - 1 }
}

// Returns the position at which a child ends, which is that of the item after it, if there is one.
internal fn Node.end_of(self, child: Int) -> Int { @starts[child + 1] - 1 }

// Returns the child that has a position, or that ends there.
internal fn Node.child_at(self, position: Int) -> Int {
  claim if not @is_leaf() and 0 <= position <= @count() {
    0 <= result < @children.size and @starts[result] <= position < @starts[result + 1]
  }

  @starts.partition_point(start => start <= position) - 1
}

internal fn Node.get(self, position: Int) -> read T {
  proved require 0 <= position < @count()
  claim identical(result, @at(position))

  var node: read Node<T> = self, offset = position
  while not node.is_leaf() {
    invariant 0 <= offset < node.count() and identical(node.at(offset), @at(position))

    child = node.child_at(offset)
    if offset == node.end_of(child) { return node.items[child] }
    offset -= node.starts[child]
    node = node.children[child]
  }

  node.items[offset]
}

internal fn Node.update<T: Owned, R: Owned, E>(
  edit self,
  position: Int,
  change: fn(edit T) -> R fails E,
) -> R fails E {
  proved require 0 <= position < @count()
  claim @count() == (old self).count() and @height() == (old self).height()
  claim @items.size == old @items.size and @is_leaf() == (old self).is_leaf()
  claim every width: Width {
    if (old self).is_balanced(width) { @is_balanced(width) }
  }

  claim every p in 0..@count() { p == position or identical(@at(p), (old self).at(p)) }

  if @is_leaf() { return change(edit @items[position]) }
  child = @child_at(position)
  if position == @end_of(child) { return change(edit @items[child]) }
  @children[child].update(position - @starts[child], change)
}

// This node may be left with an item too many, for its parent to deal with.
internal fn Node.insert(edit self, position: Int, take item: T, width: Width) {
  proved require 0 <= position <= @count() and @is_balanced(width)
  claim @is_balanced(width) and old @items.size <= @items.size <= old @items.size + 1
  claim @count() == (old self).count() + 1 and @height() == (old self).height()
  claim every p in 0..@count() {
    identical(
      @at(p),
      if p < position {
        (old self).at(p)
      } else if p == position {
        item
      } else {
        (old self).at(p - 1)
      },
    )
  }

  if @is_leaf() { return @items.insert(position, item) }
  child = @child_at(position)
  @children[child].insert(position - @starts[child], item, width)
  shift(edit @starts, child + 1, 1)
  if @children[child].items.size > width { @split_child(child, width) }
}

// This node may be left with an item too few, for its parent to deal with.
internal fn Node.remove(edit self, position: Int, width: Width) -> T {
  proved require 0 <= position < @count() and @is_balanced(width)
  claim @is_balanced(width) and old @items.size - 1 <= @items.size <= old @items.size
  claim @count() == (old self).count() - 1 and @height() == (old self).height()
  claim identical(result, (old self).at(position))
  claim every p in 0..@count() {
    identical(@at(p), (old self).at(if p < position { p } else { p + 1 }))
  }

  if @is_leaf() { return @items.remove(position) }
  child = @child_at(position)
  is_own_item = position == @end_of(child)

  // A branch can't lose an item without losing a child, so the item before it moves up instead.
  var item = @children[child].remove(position - @starts[child] - Int(is_own_item), width)
  if is_own_item { swap(edit item, edit @items[child]) }
  shift(edit @starts, child + 1, -1)
  if @children[child].items.size < min_items(width) { @refill_child(child, width) }
  item
}

// Adds a distance to every start from the given one on.
fn shift(edit starts: List<Int>, first: Int, distance: Int) {
  claim starts.size == old starts.size
  claim every i, start in starts {
    start == (old starts)[i] + if i < first { 0 } else { distance }
  }

  for index in first..starts.size { starts[index] += distance }
}

fn Node.split_child(edit self, child: Int, width: Width) {
  proved require @is_balanced_except(child, width)
    and width < @children[child].items.size <= 2 * width
  claim @is_balanced(width) and @items.size == old @items.size + 1
  claim @is_like(old self) and @height() == (old self).height()

  (separator, right) = @children[child].split_off(width)
  @children[child].shrink_to_fit()
  @starts.insert(child + 1, @starts[child] + @children[child].size() + 1)
  @items.insert(child, separator)
  @children.insert(child + 1, right)
}

// Merges a child with a neighbor, and shares their items evenly if one node can't hold them all.
fn Node.refill_child(edit self, child: Int, width: Width) {
  proved require @is_balanced_except(child, width)
    and @children[child].items.size < min_items(width)
  claim @is_balanced(width) and old @items.size - 1 <= @items.size <= old @items.size
  claim @is_like(old self) and @height() == (old self).height()

  left = max(child - 1, 0)
  @merge_children(left)
  if @children[left].items.size > width { @split_child(left, width) }
}

fn Node.merge_children(edit self, left: Int) {
  proved require every child in @children { child.height() == @height() - 1 }
  claim @is_like(old self) and @height() == (old self).height()

  right = @children.remove(left + 1)
  @children[left].join(@items.remove(left), right)
  @starts.remove(left + 1)
}

// Appends an item and then a node of the same height. This undoes `split_off`.
fn Node.join(edit self, take separator: T, take right: Node<T>) {
  proved require @height() == right.height()
  claim @is_joined(old self, separator, right)

  if not @is_leaf() {
    base = @size() + 1
    @starts.append(right.starts[1..].map(start => start + base))
  }

  @items.push(separator)
  @items.append(right.items)
  @children.append(right.children)
}

// Moves half of an overfull node to a new one, or as much as fits there. Returns the item that lies
// between the two, and the new node.
fn Node.split_off(edit self, width: Width) -> (T, Node<T>) {
  proved require @is_balanced(width)
  claim (old self).is_joined(self, result.0, result.1)

  kept = max(@items.size / 2, @items.size - width - 1)
  items = @items.split_off(kept + 1)
  separator = @items.remove(kept)
  if @children.is_empty() { return (separator, Node.leaf(items)) }

  children = @children.split_off(kept + 1)
  base = @starts[kept + 1]
  starts = @starts[kept + 1..].map(start => start - base)
  @starts.truncate(kept + 2)
  (separator, Node { items, children, starts })
}

// Cuts an overfull root into nodes that fit, and returns their new parent.
internal fn Node.raised(take self, width: Width) -> Node<T> {
  proved require @is_balanced(width) and @items.size > width
  claim result.is_like(self) and result.is_balanced(width)
  claim 1 <= result.items.size <= @items.size - width

  spec whole = self
  var items = List<T>(), children = List<Node<T>>(), starts: List<Int> = [@size() + 1]

  // Nodes come off the end, so that no item moves twice.
  while @items.size > width {
    invariant items.size == children.size and starts.size == children.size + 1
    invariant starts[0] == whole.count() + 1 and starts[children.size] == @count() + 1
    invariant 1 <= items.size + max(@items.size - width, 0) <= whole.items.size - width
    invariant @is_balanced(width)
      and @items.size >= min_items(width)
      and @height() == whole.height()
    invariant @is_part_of(whole, 0)

    // The pieces are in reverse order, so each one's start comes after its end in `starts`.
    invariant every i, child in children {
      child.fits(width)
        and child.height() == whole.height()
        and starts[i] == starts[i + 1] + child.count() + 1
        and child.is_part_of(whole, starts[i + 1])
        and starts[i + 1] > 0
        and identical(items[i], whole.at(starts[i + 1] - 1))
    }

    (separator, right) = @split_off(width)
    items.push(separator)
    children.push(right)
    starts.push(@size() + 1)
  }

  @shrink_to_fit()
  children.push(self)
  starts.push(0)
  items.reverse()
  children.reverse()
  starts.reverse()
  Node { items, children, starts }
}

// Gives back the room that a split has left. Keys that arrive in order would never fill it again,
// and the first node of a bulk load would keep room for the whole input.
fn Node.shrink_to_fit(edit self) {
  claim identical(self, old self)

  @items.shrink_to_fit()
  @children.shrink_to_fit()
  @starts.shrink_to_fit()
}

// Replaces a root that has run out of items with its only child.
internal fn Node.lower(edit self) {
  proved require @children.size == 1
  claim @is_like(old self) and identical(self, (old @children)[0])

  self = @children.remove(0)
}

// The claims above are written in terms of these definitions.

internal spec fn Node.count(self) -> Int {
  claim result >= 0

  if @children.size == 0 { @items.size } else { @starts[@children.size] - 1 }
}

internal spec fn Node.height(self) -> Int {
  claim result >= 0

  if @children.size == 0 { 0 } else { @children[0].height() + 1 }
}

// All the items in and under a node, in order.
internal spec fn Node.sequence(self) -> [T] {
  range_list(0, @count()).map(position => @at(position))
}

// The item at a position in a node's sequence.
internal spec fn Node.at(self, position: Int) -> T {
  require 0 <= position < @count()

  if @children.size == 0 { return @items[position] }
  child = @child_of(position)
  if position == @starts[child + 1] - 1 {
    @items[child]
  } else {
    @children[child].at(position - @starts[child])
  }
}

spec fn Node.child_of(self, position: Int) -> Int {
  opaque

  require @children.size > 0, 0 <= position <= @count()
  claim 0 <= result < @children.size and @starts[result] <= position < @starts[result + 1]

  (@starts.find_where(start => start > position) else 0) - 1
}

// Whether two nodes have the same sequence.
internal spec fn Node.is_like(self, other: Node<T>) -> Bool {
  @count() == other.count() and every p in 0..@count() { identical(@at(p), other.at(p)) }
}

// Whether a node's sequence is that of two nodes of its own height, with an item between them.
spec fn Node.is_joined(self, left: Node<T>, separator: T, right: Node<T>) -> Bool {
  @height() == left.height()
    and @height() == right.height()
    and @count() == left.count() + 1 + right.count()
    and every p in 0..@count() {
      identical(
        @at(p),
        if p < left.count() {
          left.at(p)
        } else if p == left.count() {
          separator
        } else {
          right.at(p - left.count() - 1)
        },
      )
    }
}

// Whether a node's sequence appears in another's, at a position.
internal spec fn Node.is_part_of(self, whole: Node<T>, start: Int) -> Bool {
  0 <= start <= whole.count() - @count()
    and every p in 0..@count() { identical(@at(p), whole.at(start + p)) }
}

// Whether every leaf under this node is at the same depth, and every node under it has neither too
// few items nor too many.
internal spec fn Node.is_balanced(self, width: Width) -> Bool {
  every child in @children {
    child.height() == @height() - 1
      and min_items(width) <= child.items.size <= width
      and child.is_balanced(width)
  }
}

spec fn Node.fits(self, width: Width) -> Bool {
  min_items(width) <= @items.size <= width and @is_balanced(width)
}

// The same, but one child may have any number of items.
spec fn Node.is_balanced_except(self, odd: Int, width: Width) -> Bool {
  0 <= odd < @children.size and @children[odd].is_balanced(width) and every i, child in @children {
    child.height() == @height() - 1 and (i == odd or child.fits(width))
  }
}

internal proof fn each_level_doubles<T: Owned>(node: Node<T>, width: Width) {
  require node.is_balanced(width), node.items.size > 0
  claim 1 << node.height() <= node.count()

  if node.children.size > 0 {
    each_level_doubles(node.children[0], width)
    each_level_doubles(node.children[1], width)
  }
}
