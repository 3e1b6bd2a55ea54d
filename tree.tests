import random

// A third of the items weigh nothing, and a few of the heaviest overflow an Int.
type Uneven {}

Uneven is WeightRule<Int> {
  fn weight(item: Int) -> Weight {
    match item.floor_mod(3) {
      0 => 0
      1 => item.abs()
      else => Int.max_value() - item.abs()
    }
  }
}

type Numbers = Tree<Int, Uneven>

fn added_up(items: [Int]) -> i128 { items.sum(item => i128(Uneven.weight(item))) }

// Narrow nodes make a deep tree out of a few items.
type NarrowWidth = Int where 3 <= it <= 9
type Narrow = (NarrowWidth, NarrowWidth)
type Picks = List<u8> where it.size <= 200

fn widths_of(narrow: Narrow) -> Widths { Widths { leaf: narrow.0, branch: narrow.1 } }

const some_widths: [Narrow; _] = [(3, 3), (4, 4), (7, 7), (7, 3)]

// Checks the counts, the totals and the balance of a subtree, and returns its height.
fn checked_height(node: Node<Int, Uneven>, is_root: Bool, widths: Widths) -> Int {
  width = if node.is_leaf() { widths.leaf } else { widths.branch }
  fewest = if is_root { Int(not node.is_leaf()) } else { width / 3 }
  expect fewest <= node.items.size <= width
  expect node.total() == added_up(node.items) + node.children().sum(child => child.total())
  if node.is_leaf() { return 1 }

  heights = node.children().map(child => checked_height(child, false, widths))
  expect heights.size == node.items.size + 1 and heights.all(height => height == heights[0])
  var starts: List<Int> = [0]
  for index, child in node.children() { starts.push(starts[index] + child.size() + 1) }
  expect node.starts() == starts
  heights[0] + 1
}

fn expect_matches(tree: Numbers, model: [Int]) {
  _ = checked_height(tree.root, true, tree.widths)
  fewest = Int(not tree.root.items.is_empty())
  expect fewest <= tree.front.items.size <= max_end(tree.widths)
  expect fewest <= tree.back.items.size <= max_end(tree.widths)
  expect tree.front.items.is_empty() == model.is_empty()
  expect tree.size() == model.size
  expect tree.front.total() == added_up(tree.front.items) and tree.total() == added_up(model)
  for position in -1..=model.size { expect tree.get(position) == model.get(position) }
}

fn lies(item: Int, side: Side, sought: Int) -> Bool {
  if side is :early { item < sought } else { item > sought }
}

fn unchanged(item: Int, _other: Int) -> ProofOnly<Int> { proof_only(item) }

fn add(edit tree: Numbers, item: Int) {
  expect tree.put(item, (a, b) => a < b, (edit _, edit _) => {}, unchanged) is none
}

// Inserts a new item at a position in both, by a comparator that follows the model's order.
fn insert(edit tree: Numbers, edit model: List<Int>, position: Int, item: Int) {
  model.insert(position, item)
  expect tree.put(
    item,
    (a, b) => (model.find(a) else never) < (model.find(b) else never),
    (edit _, edit _) => {},
    unchanged,
  ) is none
}

test "inserts match a list's" (narrow: Narrow, picks: Picks) {
  var tree = Numbers.new(widths_of(narrow)), model = List<Int>()
  for item, pick in picks {
    position = Int(pick) % (model.size + 1)
    insert(edit tree, edit model, position, item)
    expect_matches(tree, model)
  }
}

table Spot | percent: Int {
  front    | 0
  middle   | 50
  back     | 100
}

test "a tree stays balanced when every insert is at the same spot" {
  spot = each(Spot.all)
  var tree = Numbers.new(widths_of(each(some_widths))), model = List<Int>()
  for item in 0..300 {
    position = model.size * spot.percent / 100
    insert(edit tree, edit model, position, item)
    expect_matches(tree, model)
  }
}

type Edit = insert(u8) | remove(u8)
type Edits = List<Edit> where it.size <= 200

test "a mix of inserts and removals matches a list's" (narrow: Narrow, size: u8, edits: Edits) {
  var tree = Numbers.new(widths_of(narrow)), model = List<Int>()
  for item in 0..Int(size) {
    add(edit tree, item)
    model.push(item)
  }

  for step, change in edits {
    match change {
      :insert(pick) => {
        position = Int(pick) % (model.size + 1)
        insert(edit tree, edit model, position, 1000 + step)
      }
      :remove(pick) => {
        // This reaches one position beyond each end.
        position = Int(pick) % (model.size + 2) - 1
        expected: Int? = if 0 <= position < model.size { model.remove(position) } else { none }
        expect tree.remove_at(position) == expected
      }
    }

    expect_matches(tree, model)
  }
}

test "a tree stays balanced when it's emptied from one spot" {
  spot = each(Spot.all)
  var tree = Numbers.new(widths_of(each(some_widths))), model = List.filled_by(300, item => item)
  for item in model { add(edit tree, item) }
  while not model.is_empty() {
    position = (model.size - 1) * spot.percent / 100
    expect tree.remove_at(position) == model.remove(position)
    expect_matches(tree, model)
  }

  expect tree.root.is_leaf()
}

// Returns a tree of the numbers from 0 up to a size, inserted in an order that the seed decides.
fn shuffled_tree(size: u8, narrow: Narrow, seed: Int) -> Numbers {
  var items = List.filled_by(size, item => item), tree = Numbers.new(widths_of(narrow))
  var rng = random.new(seed)
  rng.shuffle(edit items)
  for item in items { add(edit tree, item) }
  tree
}

test "a search finds each gap and its neighbors" (narrow: Narrow, size: u8, seed: Int) {
  tree = shuffled_tree(size, narrow, seed)
  model = List.filled_by(size, item => item)
  expect_matches(tree, model)
  for position in 0..=model.size {
    expect tree.count_early(item => item < position) == position
    expect tree.last_early(item => item < position) == model.get(position - 1)
    expect tree.first_not_early(item => item < position) == model.get(position)
  }
}

fn is_any_outcome(_was: Int, _now: Int, _has_failed: Bool) -> ProofOnly<Bool> { proof_only(true) }

test "an update reaches the item at each position" (narrow: Narrow, size: u8, seed: Int) {
  var tree = shuffled_tree(size, narrow, seed)
  for position in 0..Int(size) {
    expect tree.update(
      (item, side) => lies(item, side, position),
      (edit item) => item = -item,
      is_any_outcome,
    )
  }

  expect_matches(tree, List.filled_by(size, position => -position))
}

test "a removal by search takes just its item" (narrow: Narrow, size: u8, seed: Int, picks: Picks) {
  var tree = shuffled_tree(size, narrow, seed), model = List.filled_by(size, item => item)
  for pick in picks {
    expected = model.find(pick).map(position => model.remove(position))
    expect tree.remove((item, side) => lies(item, side, pick)) == expected
    expect_matches(tree, model)
  }
}

test "a bulk load of any size is balanced, and can then be edited" {
  widths = widths_of(each(some_widths))
  for size in 0..300 {
    var model = List.filled_by(size, item => item), tree = Numbers.of(model, widths)
    expect_matches(tree, model)
    insert(edit tree, edit model, size / 2, -1)
    expect tree.remove_at(0) == model.remove(0)
    expect_matches(tree, model)
  }
}

data Refused {}

test "an item is weighed again after a merge or a failed update" (narrow: Narrow, size: u8) {
  // Items in the same ten tie.
  var model = List.filled_by(size, position => 10 * position)
  var tree = Numbers.of(model, widths_of(narrow))
  for position in 0..model.size {
    model[position] += 1
    expect tree.put(
      model[position],
      (a, b) => a / 10 < b / 10,
      (edit stored, edit given) => swap(edit stored, edit given),
      (_, given) => unchanged(given, 0),
    ) == 10 * position
  }

  expect_matches(tree, model)
  for position in 0..model.size {
    model[position] += 1
    expect tree.update(
      (item, side) => lies(item / 10, side, position),
      (edit item) => {
        item += 1
        fail Refused {}
      },
      is_any_outcome,
    ) fails Refused {}
  }

  expect_matches(tree, model)
}

test "each range of positions has the total of its items" (narrow: Narrow, size: u8, seed: Int) {
  tree = shuffled_tree(size, narrow, seed)
  model = List.filled_by(size, item => item)
  for cut in -1..=model.size + 1 {
    expect tree.total_by_rank(-1, cut) == added_up(model.filter(item => item < cut))
    expect tree.total_by_rank(cut, 200) == added_up(model.filter(item => cut <= item < 200))
  }
}

test "each item is reached by its first unit and its last" (narrow: Narrow, size: u8, seed: Int) {
  tree = shuffled_tree(size, narrow, seed)
  for direction in Direction.all {
    var passed: i128 = 0
    for step in 0..Int(size) {
      item = if direction is :forward { step } else { size - 1 - step }
      weight = Uneven.weight(item)
      if weight == 0 { continue }
      for part in [1, weight] {
        expect tree.reach(passed + part, 0, size, direction) is some(found)
          and (found.entry == item and found.rank == item and found.part == part)
      }

      passed += weight
    }

    expect tree.reach(passed + 1, 0, size, direction) is none
  }
}
