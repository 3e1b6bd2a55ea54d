import random

// Narrow nodes make a deep tree out of a few items.
type NarrowWidth = Int where 3 <= it <= 9
type Narrow = (NarrowWidth, NarrowWidth)
type Picks = List<u8> where it.size <= 200

fn widths_of(narrow: Narrow) -> Widths { Widths { leaf: narrow.0, branch: narrow.1 } }

const some_widths: [Narrow; _] = [(3, 3), (4, 4), (7, 7), (7, 3)]

// Checks the counts and the balance of a subtree, and returns its height.
fn checked_height(node: Node<Int>, is_root: Bool, widths: Widths) -> Int {
  width = if node.is_leaf() { widths.leaf } else { widths.branch }
  fewest = if is_root { Int(not node.is_leaf()) } else { width / 3 }
  expect fewest <= node.items.size <= width
  if node.is_leaf() { return 1 }

  heights = node.children().map(child => checked_height(child, false, widths))
  expect heights.size == node.items.size + 1 and heights.all(height => height == heights[0])
  var starts: List<Int> = [0]
  for index, child in node.children() { starts.push(starts[index] + child.size() + 1) }
  expect node.starts() == starts
  heights[0] + 1
}

fn expect_matches(tree: Tree<Int>, model: [Int]) {
  _ = checked_height(tree.root, true, tree.widths)
  expect tree.size() == model.size
  for position in -1..=model.size { expect tree.get(position) == model.get(position) }
}

test "inserts match a list's" (narrow: Narrow, picks: Picks) {
  var tree = Tree<Int>.new(widths_of(narrow)), model = List<Int>()
  for item, pick in picks {
    position = Int(pick) % (model.size + 1)
    tree.insert(position, item)
    model.insert(position, item)
    expect_matches(tree, model)
  }
}

table Spot | percent: Int {
  front    | 0
  middle   | 50
  back     | 100
}

test "a tree stays balanced when every insert is at the same spot" {
  spot = each(Spot.all)
  var tree = Tree<Int>.new(widths_of(each(some_widths))), model = List<Int>()
  for item in 0..300 {
    position = model.size * spot.percent / 100
    tree.insert(position, item)
    model.insert(position, item)
    expect_matches(tree, model)
  }
}

type Edit = insert(u8) | remove(u8)
type Edits = List<Edit> where it.size <= 200

test "a mix of inserts and removals matches a list's" (narrow: Narrow, size: u8, edits: Edits) {
  var tree = Tree<Int>.new(widths_of(narrow)), model = List<Int>()
  for item in 0..Int(size) {
    tree.insert(item, item)
    model.push(item)
  }

  for step, change in edits {
    match change {
      :insert(pick) => {
        position = Int(pick) % (model.size + 1)
        tree.insert(position, 1000 + step)
        model.insert(position, 1000 + step)
      }
      :remove(pick) => {
        // This reaches one position beyond each end.
        position = Int(pick) % (model.size + 2) - 1
        expected: Int? = if 0 <= position < model.size { model.remove(position) } else { none }
        expect tree.remove(position) == expected
      }
    }

    expect_matches(tree, model)
  }
}

test "a tree stays balanced when it's emptied from one spot" {
  spot = each(Spot.all)
  var tree = Tree<Int>.new(widths_of(each(some_widths))), model = List.filled_by(300, item => item)
  for item in model { tree.insert(item, item) }
  while not model.is_empty() {
    position = (model.size - 1) * spot.percent / 100
    expect tree.remove(position) == model.remove(position)
    expect_matches(tree, model)
  }

  expect tree.root.is_leaf()
}

// Returns a tree of the numbers from 0 up to a size, inserted in an order that the seed decides.
fn shuffled_tree(size: Int, narrow: Narrow, seed: Int) -> Tree<Int> {
  var items = List.filled_by(size, item => item), tree = Tree<Int>.new(widths_of(narrow))
  var rng = random.new(seed)
  rng.shuffle(edit items)
  for item in items {
    tree.insert(tree.search(other => other < item).position, item)
  }

  tree
}

test "a search finds each gap and its neighbors" (narrow: Narrow, size: u8, seed: Int) {
  tree = shuffled_tree(size, narrow, seed)
  model = List.filled_by(size, item => item)
  expect_matches(tree, model)
  for position in 0..=model.size {
    gap = tree.search(item => item < position)
    expect gap.position == position
    expect gap.previous == model.get(position - 1) and gap.next == model.get(position)
  }
}

test "an update reaches the item at each position" (narrow: Narrow, size: u8, seed: Int) {
  var tree = shuffled_tree(size, narrow, seed)
  for position in 0..Int(size) {
    expect tree.update(position, (edit item) => replace(edit item, -position)) == position
  }

  expect_matches(tree, List.filled_by(size, position => -position))
}

test "a bulk load of any size is balanced, and can then be edited" {
  widths = widths_of(each(some_widths))
  for size in 0..300 {
    var model = List.filled_by(size, item => item), tree = Tree.of(model, widths)
    expect_matches(tree, model)
    tree.insert(size / 2, -1)
    model.insert(size / 2, -1)
    expect tree.remove(0) == model.remove(0)
    expect_matches(tree, model)
  }
}
