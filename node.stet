// The nodes of a counted B-tree. They hold a sequence of items, and find them by position or by a
// search. A comparator only chooses the way down, so a broken one can't damage a tree.
//
// This file has the types, and reads a node by position. Its parts have the other jobs.

part nodes/searches, nodes/totals, nodes/edits, nodes/balance, nodes/definitions, nodes/lemmas

import ./run { Run }
import ./search
import ./weight { Tally, WeightRule, change_weighed, find_unit_in, has_unit, total_of, weigh }

// The most items that a node may keep. No list is longer than the upper limit.
internal type Width = Int where 3 <= it <= 1 << 48
internal data Widths { leaf: Width, branch: Width }

// No memory could hold this many items. Keeping to it shows that positions never overflow.
internal const max_count = 1 << 55

internal type Count = Int where 0 <= it <= max_count

// Where a child begins in its parent's sequence, which may be one past the end.
type Start = Int where 0 <= it <= max_count + 1

// Toward the start of the sequence, or toward its end.
internal type Side = early | late

// A leaf has only items. A branch also has a child on each side of every item, so that its sequence
// is children[0], items[0], children[1], and so on. Nearly all nodes are leaves, so the rest of a
// branch is boxed, and more of them fit in the cache.
internal type Node<T: Owned, W: WeightRule<T>> {
  internal readonly items: List<T>,
  branch: Box<Branch<T, W>>?,
  // What all the items in and under this node weigh.
  tally: W.Total,
}
  where if branch is some(below) {
    below.children.size == items.size + 1 and below.starts.size == items.size + 2
  }
  claim @is_leaf() or @starts()[0] == 0
  // The counts are right.
  claim every i, child in @children() { @starts()[i + 1] == @starts()[i] + child.count() + 1 }
  claim every j in 0..@starts().size {
    every i in 0..j { @starts()[i] < @starts()[j] }
  }

type Branch<T: Owned, W: WeightRule<T>> {
  children: List<Node<T, W>>,
  // The counts, as running totals: starts[i] is the position in this node's sequence at which child
  // i begins. One more, at the end, is where a further child would begin.
  starts: List<Start>,
}

internal fn Node.leaf(take items: List<T>) -> Node<T, W> {
  claim identical(result.items, items)
    and result.is_leaf()
    and result.is_weighed() == W.Total.is_kept

  Node { tally: W.Total.of(weigh<T, W>(items)), items, branch: none }
}

// Adds up the parts of a new branch.
inline fn tally_of<T: Owned, W: WeightRule<T>>(items: [T], children: [Node<T, W>]) -> W.Total {
  claim if W.Total.is_kept {
    result.amount() == total_of<T, W>(items) + children.sum(child => child.total())
  }

  var tally = W.Total.of(weigh<T, W>(items))
  for child in children { tally.add(child.total()) }

  tally
}

internal fn Node.is_leaf(self) -> Bool { @branch is none }

internal fn Node.children(self) -> [Node<T, W>] {
  if @branch is some(branch) { branch.children } else { [] }
}

internal fn Node.starts(self) -> [Start] {
  if @branch is some(branch) { branch.starts } else { [] }
}

internal fn Node.max_items(self, widths: Widths) -> Width {
  if @is_leaf() { widths.leaf } else { widths.branch }
}

// The fewest items in any node but the root. It's below half, so that the halves of a node that has
// just split aren't merged again by the next removal.
internal fn Node.min_items(self, widths: Widths) -> Int { @max_items(widths) / 3 }

internal fn Node.is_overfull(self, widths: Widths) -> Bool { @items.size > @max_items(widths) }

fn Node.is_underfull(self, widths: Widths) -> Bool { @items.size < @min_items(widths) }

// How many items a node gets when there are plenty. The room that's left keeps the first few
// inserts from splitting it.
internal fn usual_items(width: Width) -> Int { width - width / 16 }

// Returns the number of items in and under this node.
internal fn Node.size(self) -> Count {
  claim result == @count()

  if @is_leaf() { @items.size } else { @end_of(@items.size) }
}

// Returns what the items in and under this node weigh.
internal fn Node.total(self) -> i128 { @tally.amount() }

// Returns the position at which a child ends, which is that of the item after it, if there is one.
fn Node.end_of(self, child: Int) -> Int {
  require 0 <= child < @children().size

  @starts()[child + 1] - 1
}

// Returns the child that has a position, or that ends there.
fn Node.child_at(self, position: Int) -> Int {
  require not @is_leaf()
  claim 0 <= result <= @items.size
  claim if 0 <= position <= @count() { @starts()[result] <= position < @starts()[result + 1] }

  @starts()[1..=@items.size].partition_point(start => start <= position)
}

// Returns the leaf that has a position, or a run of just the item there if that's a branch's own.
// Positions count from `start` at this node's first item.
internal inline fn Node.run_at(self, position: Size, start: Size) -> Run<T> {
  proved require 0 <= position - start < @count()
  claim result.covers(position)
  claim every p: Int {
    if result.covers(p) {
      0 <= p - start < @count() and identical(result.at(p), @at(p - start))
    }
  }

  var node: read Node<T, W> = self, first = start
  while node.branch is some(branch) {
    invariant node.is_part_of(self, first - start) and 0 <= position - first < node.count()

    search.prefetch_all(branch.starts)
    child = node.child_at(position - first)
    if position - first == node.end_of(child) {
      return Run.new(node.items[child..=child], position)
    }

    first += branch.starts[child]
    node = branch.children[child]
  }

  Run.new(node.items, first)
}
