// Splits and merges the nodes that an edit has left with too many items or too few. None of this
// changes a tree's sequence.

part of node

fn Node.split_child(edit self, child: Int, widths: Widths) {
  require not @is_leaf(), 0 <= child <= @items.size
  proved require @is_balanced_except(child, widths)
    and @children()[child].is_overfull(widths)
    and @children()[child].items.size <= 2 * usual_items(@children()[child].max_items(widths))
  claim @is_balanced(widths) and @items.size == old @items.size + 1
  claim @is_like(old self) and @height() == (old self).height() and @has_gained(old self, 0)

  edit branch = @branch else never
  (separator, right) = branch.children[child].split_off(widths)
  branch.children[child].fit_room(widths)
  branch.starts.insert(child + 1, branch.starts[child] + branch.children[child].size() + 1)
  branch.children.insert(child + 1, right)
  @items.insert(child, separator)
}

// Merges a child with a neighbor, and shares their items evenly if one node can't hold them all.
fn Node.refill_child(edit self, child: Int, widths: Widths) {
  require not @is_leaf(), 0 <= child <= @items.size
  proved require @is_balanced_except(child, widths) and @children()[child].is_underfull(widths)
  proved require @items.size > 0
  claim @is_balanced(widths) and old @items.size - 1 <= @items.size <= old @items.size
  claim @is_like(old self) and @height() == (old self).height() and @has_gained(old self, 0)

  left = max(child - 1, 0)
  @merge_children(left)
  prove @is_balanced_except(left, widths)
  edit branch = @branch else never
  if branch.children[left].is_overfull(widths) {
    @split_child(left, widths)
  } else {
    branch.children[left].fit_room(widths)
  }
}

fn Node.merge_children(edit self, left: Int) {
  require not @is_leaf(), 0 <= left < @items.size
  proved require every child in @children() { child.height() == @height() - 1 }
  claim @is_like(old self) and @height() == (old self).height() and @has_gained(old self, 0)
  claim not @is_leaf() and @items.size == old @items.size - 1

  edit branch = @branch else never
  right = branch.children.remove(left + 1)
  branch.children[left].join(@items.remove(left), right)
  branch.starts.remove(left + 1)
}

// Appends an item and then a node of the same height. This undoes `split_off`.
fn Node.join(edit self, take separator: T, take right: Node<T, W>) {
  proved require @height() == right.height() and @count() + 1 + right.count() <= max_count
  claim @is_joined(old self, separator, right)
  claim @items.size == old @items.size + 1 + right.items.size
  claim if right.is_weighed() { @has_gained(old self, W.weight(separator) + right.total()) }

  base = @size() + 1
  @tally.add(W.weight(separator))
  @tally.add(right.total())
  if take right.branch is some(more) {
    edit branch = @branch else never
    branch.starts.append(more.starts[1..].map(start => start + base))
    branch.children.append(take more.children)
  }

  @items.push(separator)
  @items.append(right.items)
}

// Moves half of an overfull node to a new one, or its usual items if that's less. Returns the item
// that lies between the two, and the new node.
fn Node.split_off(edit self, widths: Widths) -> (T, Node<T, W>) {
  require @items.size > 0
  proved require @is_balanced(widths)
  claim (old self).is_joined(self, result.0, result.1)
  claim @items.size < old @items.size
  claim @has_gained(old self, -W.weight(result.0) - result.1.total())
  claim if (old self).is_weighed() { result.1.is_weighed() }

  kept = max(@items.size / 2, @items.size - usual_items(@max_items(widths)) - 1)
  items = @items.split_off(kept + 1)
  separator = @items.remove(kept)
  right: Node<T, W> = if edit @branch is some(branch) {
    children = branch.children.split_off(kept + 1)
    prove identical((old self).children(), branch.children + children)
    base = branch.starts[kept + 1]
    starts: List<Start> = branch.starts[kept + 1..].map(start => start - base)
    branch.starts.truncate(kept + 2)
    Node { tally: tally_of(items, children), items, branch: Box.of(Branch { children, starts }) }
  } else {
    Node.leaf(with_room(items, widths))
  }

  @tally.subtract(W.weight(separator))
  @tally.subtract(right.total())
  (separator, right)
}

// Adds levels above a root that has too many items, or drops one that has none.
internal inline fn Node.fit_height(edit self, widths: Widths) {
  proved require @is_balanced(widths)
  claim @is_like(old self) and @is_root(widths)
  claim if (old self).is_weighed() { @is_weighed() }

  while @is_overfull(widths) {
    decreases @items.size

    // Each new level keeps the sequence and the balance.
    invariant @is_like(old self) and @is_balanced(widths)

    // It keeps the totals right too.
    invariant if (old self).is_weighed() { @is_weighed() }

    self = replace(edit self, Node.leaf([])).raised(widths)
  }

  if @items.is_empty() and not @is_leaf() { @lower() }
}

// Cuts an overfull root into nodes that fit, and returns their new parent.
fn Node.raised(take self, widths: Widths) -> Node<T, W> {
  require @is_overfull(widths)
  proved require @is_balanced(widths)
  claim result.is_like(self) and result.is_balanced(widths)
  claim 1 <= result.items.size <= @items.size - @max_items(widths)
  claim if @is_weighed() { result.is_weighed() }

  spec whole = self
  width = @max_items(widths)
  var items = List<T>(), children = List<Node<T, W>>(), starts: List<Start> = [@size() + 1]

  // Nodes come off the end, so that no item moves twice.
  while @items.size > width {
    decreases @items.size
    invariant items.size == children.size and starts.size == children.size + 1
    invariant starts[0] == whole.count() + 1 and starts[children.size] == @count() + 1
    invariant 1 <= items.size + max(@items.size - width, 0) <= whole.items.size - width
    invariant @is_balanced(widths)
      and @items.size >= @min_items(widths)
      and @height() == whole.height()
    invariant @is_part_of(whole, 0)
    invariant if whole.is_weighed() {
      @is_weighed() and every child in children { child.is_weighed() }
    }

    // The pieces are in reverse order, so each one's start comes after its end in `starts`.
    invariant every i, child in children {
      child.fits(widths)
        and child.height() == whole.height()
        and starts[i] == starts[i + 1] + child.count() + 1
        and child.is_part_of(whole, starts[i + 1])
        and starts[i + 1] > 0
        and identical(items[i], whole.at(starts[i + 1] - 1))
    }

    (separator, right) = @split_off(widths)
    items.push(separator)
    children.push(right)
    starts.push(@size() + 1)
  }

  @fit_room(widths)
  children.push(self)
  starts.push(0)
  items.reverse()
  children.reverse()
  starts.reverse()
  Node { tally: tally_of(items, children), items, branch: Box.of(Branch { children, starts }) }
}

// Gives back the room that a split or a merge has left.
fn Node.fit_room(edit self, widths: Widths) {
  claim identical(self, old self)

  if edit @branch is some(branch) {
    @items.shrink_to_fit()
    branch.children.shrink_to_fit()
    branch.starts.shrink_to_fit()
  } else {
    @items = with_room(@items.take(), widths)
  }
}

// Moves a leaf's items to a list that has all the room that a leaf can need, or half of that if
// it's enough. With only two sizes, a leaf moves at most once as it grows, and can reuse another's
// memory.
fn with_room<T>(take items: List<T>, widths: Widths) -> List<T> {
  full = widths.leaf + 1
  var moved = List<T>()
  moved.reserve_exact(if items.size <= full / 2 { full / 2 } else { full })
  moved.append(items)
  moved
}

// Replaces a root that has run out of items with its only child.
fn Node.lower(edit self) {
  require not @is_leaf(), @items.is_empty()
  claim @is_like(old self) and identical(self, (old self).children()[0])

  // The old root is dropped below. If items have a cleanup, a release needs it to be valid then,
  // which a branch that had lost its child wouldn't be.
  var branch = @branch.take() else never
  self = branch.children.remove(0)
}
