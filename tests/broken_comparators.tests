// A comparator that isn't a consistent order gives wrong answers, but damages nothing.

import random
import ranked { Direction, SortedSet }
import ./array { Uneven, weight_of }

test "a comparator that answers at random can't damage the tree" (seed: Int) {
  var rng = random.new(seed), set = SortedSet<Int>.new(), added = List<Int>()
  for key in 0..400 {
    if set.add(key, (_, _) => rng.below(2) == 0) { added.push(key) }
  }

  expect set.cursor().map(key => Int(key)).sorted() == added
  var size = added.size
  for key in 0..400 {
    if set.remove(key, (_, _) => rng.below(2) == 0) { size -= 1 }
    cursor = set.range(:included(key), :included(key), (_, _) => rng.below(2) == 0)
    expect set.size() == size and cursor.count() <= size
  }

  expect set.cursor().list().size == size
}

test "a comparator that answers at random can't make a total wrong" (seed: Int) {
  var rng = random.new(seed), set = SortedSet<Int, Uneven>.new()
  for key in 0..800 {
    _ = set.add(key, (_, _) => rng.below(2) == 0)
    if key % 2 == 0 { _ = set.remove(key, (_, _) => rng.below(2) == 0) }
    if key % 3 == 0 { _ = set.move(key, -key, (_, _) => rng.below(2) == 0) }
    way = Direction.all[key % 2]
    _ = set.reach(key, :included(key), :included(key), way, (_, _) => rng.below(2) == 0)
  }

  expect set.total() == set.cursor().map(key => i128(weight_of(key, 0))).sum()
}
