// Where `ascending` and `descending` put a key that is or holds a NaN.

import ranked { NotSorted, SortedMap, SortedSet, ascending, descending }

test "a key that's NaN leaves the other entries alone" {
  var prices = SortedMap<F64, Text>.new()
  _ = prices.put(1.0, "Ann", ascending)
  _ = prices.put(2.0, "Bo", ascending)
  expect prices.get(F64.nan(), ascending) is none
  expect prices.remove(F64.nan(), ascending) is none
  expect prices.put(F64.nan(), "Cy", ascending) is none
  expect prices.cursor().map(entry => entry.value).join(" ") == "Ann Bo Cy"

  loaded = SortedSet<F64>.of([3.0, 1.0, F64.nan(), 2.0], ascending)
  expect loaded.cursor().map(key => "{key}").join(" ") == "1 2 3 NaN"
  expect SortedSet<F64>.from_sorted([F64.nan(), 1.0, 2.0], ascending) fails NotSorted { index: 1 }
}

test "with `descending`, a NaN comes first, and the searches go from the largest key down" {
  set = SortedSet<F64>.of([3.0, 1.0, F64.nan(), 2.0], descending)
  expect set.cursor().map(key => "{key}").join(" ") == "NaN 3 2 1"
  expect set.rank(2.5, descending) == 2
  expect set.floor(2.5, descending) == 3.0 and set.ceiling(2.5, descending) == 2.0
  expect set.count(:included(3.0), :unbounded, descending) == 3
}

fn odd_floats() -> List<F64> { [F64.nan(), -F64.infinity(), -0.0, 0.0, 1.0, F64.infinity()] }

// Expects both comparators to agree with the order in which `sort` leaves any two keys.
fn expect_order_of_sort<K: Ordered + Copy>(keys: [K]) {
  for a in keys {
    for b in keys {
      // The sort is stable, so `a` only gets ahead of `b` if it comes strictly before it.
      var pair: List<(K, Str)> = [(b, "b"), (a, "a")]
      pair.sort_by(item => item.0)
      expect ascending(a, b) == (pair[0].1 == "a") and descending(b, a) == (pair[0].1 == "a")
    }
  }
}

test "the comparators go by the order of a sort, wherever a key has a float" {
  floats = odd_floats()
  expect_order_of_sort(floats)
  expect_order_of_sort(floats.flat_map(a => floats.map(b => (a, b))))
  expect_order_of_sort(floats.flat_map(score => ["Ann", "Bo"].map(name => (score, Text(name)))))
  expect_order_of_sort(floats.flat_map(a => List.filled_by(3, size => List.filled(size, a))))
}

// A NaN can come after the part that decides the order, in either key or in both.
test "that's so for any keys that have a list of floats" (keys: [(Bool, List<u8>)]) {
  floats = odd_floats()
  expect_order_of_sort(keys.map(((flag, picks)) => {
    (flag, picks.last_items(3).map(pick => floats[Int(pick) % floats.size]))
  }))
}

test "all keys that hold a NaN are the same key" {
  var set = SortedSet<(F64, Text)>.new()
  expect set.add((F64.nan(), "Ann"), ascending) and not set.add((F64.nan(), "Bo"), ascending)
  expect set.size() == 1 and set.first()?.1 == "Ann"
}

data Run { seconds: F64, name: Text, laps: List<F64> = [] }

// README.md shows this comparator.
fn is_faster(a: Run, b: Run) -> Bool {
  if ascending(a.seconds, b.seconds) { return true }
  if ascending(b.seconds, a.seconds) { return false }
  a.name < b.name
}

test "a comparator that goes field by field keeps apart keys that hold a NaN" {
  var runs = SortedMap<Run, Int>.new()
  for (seconds, name) in [(F64.nan(), "Bo"), (F64.nan(), "Ann"), (0.5, "Cy")] {
    expect runs.put(Run { seconds, name }, 0, is_faster) is none
  }

  expect runs.cursor().map(entry => entry.key.name).join(" ") == "Cy Ann Bo"
  expect runs.has(Run { seconds: 0.5, name: "Cy", laps: [F64.nan()] }, is_faster)
}
