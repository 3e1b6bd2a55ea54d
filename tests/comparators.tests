// How often the package calls a comparator, and what happens if that isn't a consistent order.

import random
import ranked { SortedMap, SortedSet }

fn counted(edit calls: Int, a: Int, b: Int) -> Bool {
  calls += 1
  a < b
}

type Pattern = rising | falling | inward | shuffled

fn keys_in(pattern: Pattern, size: Int) -> List<Int> {
  var keys = List.filled_by(size, key => key), rng = random.new(1)
  match pattern {
    :rising => {}
    :falling => keys.reverse()
    :inward => keys.sort_by(key => min(key, size - key))
    :shuffled => rng.shuffle(edit keys)
  }

  keys
}

test "no order of keys makes a call compare more than twice as often as a binary search" {
  keys = keys_in(each(Pattern.all), 1 << 13)
  limit = 2 * 13
  var map = SortedMap<Int, Int>.new()
  for key in keys {
    var calls = 0
    expect map.put(key, key, (a, b) => counted(edit calls, a, b)) is none and calls <= limit
  }

  for key in keys {
    var calls = 0
    expect map.remove(key, (a, b) => counted(edit calls, a, b)) == key and calls <= limit
  }
}

test "a bulk load compares each key twice, and a walk only searches for its bounds" {
  size = 1 << 13
  var calls = 0
  set = SortedSet.from_sorted(keys_in(:rising, size), (a, b) => counted(edit calls, a, b))
  expect calls <= 2 * size

  calls = 0
  cursor = set.range(:included(100), :excluded(8000), (a, b) => counted(edit calls, a, b))
  expect cursor.list().size == 7900 and calls <= 2 * (2 * 13)
}

test "a comparator that answers at random can't damage the tree" (seed: Int) {
  var rng = random.new(seed), set = SortedSet<Int>.new(), added = List<Int>()
  for key in 0..400 {
    if set.add(key, (_, _) => rng.below(2) == 0) { added.push(key) }
  }

  expect set.cursor().map(key => Int(key)).sorted() == added
  var size = added.size
  for key in 0..400 {
    if set.remove(key, (_, _) => rng.below(2) == 0) { size -= 1 }
    cursor = set.range(:included(key), :included(key), (_, _) => rng.below(2) == 0)
    expect set.size() == size and cursor.count() <= size
  }

  expect set.cursor().list().size == size
}
