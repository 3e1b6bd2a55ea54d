// Facts that the proofs about nodes need.

part of node

internal proof fn each_level_doubles<T: Owned, W: WeightRule<T>>(node: Node<T, W>, widths: Widths) {
  require node.is_balanced(widths), node.items.size > 0
  claim 1 << node.height() <= node.count()

  if node.children().size > 0 {
    each_level_doubles(node.children()[0], widths)
    each_level_doubles(node.children()[1], widths)
  }
}

// Where a branch's own items and its children are in its sequence.
proof fn parts_are_in_place<T: Owned, W: WeightRule<T>>(node: Node<T, W>) {
  require not node.is_leaf()
  claim every i, item in node.items {
    0 <= node.starts()[i + 1] - 1 < node.count()
      and identical(item, node.at(node.starts()[i + 1] - 1))
  }

  claim every i, child in node.children() { child.is_part_of(node, node.starts()[i]) }
}

// A search for a tie goes on in the child that it chose, unless the item after that is the tie.
proof fn order_passes_down<T: Owned, W: WeightRule<T>>(
  node: Node<T, W>,
  index: Int,
  is_early: fn(T) -> Bool,
  is_late: fn(T) -> Bool,
) {
  require not node.is_leaf(), 0 <= index <= node.items.size
  require node.is_in_order(is_early, is_late)

  spec child = node.children()[index]

  require node.starts()[index] + child.rank(is_early) == node.rank(is_early)

  claim child.is_in_order(is_early, is_late)
  claim if index < node.items.size and not is_late(node.items[index]) {
    node.has_tie(is_early, is_late) and node.rank(is_early) == node.starts()[index + 1] - 1
  } else {
    node.has_tie(is_early, is_late) == child.has_tie(is_early, is_late)
  }

  parts_are_in_place(node)
}

// When a child loses an item, its parent's sequence loses just that one.
proof fn loss_passes_up<T: Owned, W: WeightRule<T>>(
  was: Node<T, W>,
  now: Node<T, W>,
  index: Int,
  offset: Int,
) {
  require identical(now.items, was.items), not was.is_leaf(), not now.is_leaf()
  require 0 <= index <= was.items.size
  require every i, child in now.children() { i == index or identical(child, was.children()[i]) }
  require every i, start in now.starts() { start == was.starts()[i] - Int(i > index) }
  require now.children()[index].is_without(was.children()[index], offset)
  claim now.is_without(was, was.starts()[index] + offset)
}

// A node's total is that of its whole sequence, and so is each of its children's.
internal proof fn total_is_sum<T: Owned, W: WeightRule<T> of i128>(node: Node<T, W>) {
  require node.is_weighed()
  claim node.total() == total_of<T, W>(node.sequence())
  claim every child in node.children() { child.total() == total_of<T, W>(child.sequence()) }

  if node.children().size > 0 {
    prove every child in node.children() { child.total() == total_of<T, W>(child.sequence()) } by {
      total_is_sum(child)
    }

    total_within_child(node, node.items.size, node.children()[node.items.size].count())
  }
}

// What a branch's sequence weighs, up to an offset in one of its children.
proof fn total_within_child<T: Owned, W: WeightRule<T>>(node: Node<T, W>, index: Int, offset: Int) {
  require 0 <= index < node.children().size, 0 <= offset <= node.children()[index].count()
  require every child in node.children() { child.total() == total_of<T, W>(child.sequence()) }

  spec start = node.starts()[index]
  spec within = node.children()[index].sequence()[..offset]
  claim total_of<T, W>(node.sequence()[..start + offset])
    == node.total_of_parts(index) + total_of<T, W>(within)

  decreases index

  prove identical(node.sequence()[..start + offset], node.sequence()[..start] + within)
  if index > 0 {
    total_within_child(node, index - 1, node.children()[index - 1].count())
    prove identical(
      node.sequence()[..start],
      node.sequence()[..start - 1] + [node.items[index - 1]],
    )
  }
}
