// Keys and values that have a cleanup.

import ranked { Entry, Moved, NotSorted, SortedMap, SortedSet, WeightRule, ascending }
import ./holds { Desk, FakeDesk, Hold, Seats, by_name }

with Desk = FakeDesk {}

test "a hold is released when it's cleared, or when the caller drops it" {
  var map = SortedMap<Int, Hold>.new()
  for (key, name) in [(10, "Ann"), (20, "Bo"), (30, "Cy")] {
    expect map.put(key, Hold(name), ascending) is none
  }

  replaced = map.put(20, Hold("Di"), ascending)
  expect replaced?.name == "Bo" and Desk.released.is_empty()
  _ = take replaced
  expect Desk.released.join(" ") == "Bo"

  first = map.pop_first()
  expect first?.key == 10 and first?.value.name == "Ann" and Desk.released.size == 1
  _ = take first
  expect Desk.released.join(" ") == "Bo Ann"

  map.clear()
  expect Desk.released[2..].sorted().join(" ") == "Cy Di"
  _ = take map
  expect Desk.released.size == 4
}

test "a set releases a key that it already has, and keeps the stored one" {
  var set = SortedSet<Hold>.new()
  expect set.add(Hold("Ann", 2), by_name) and Desk.released.is_empty()
  expect not set.add(Hold("Ann", 3), by_name) and Desk.released.join(" ") == "Ann"
  expect set.size() == 1 and set.first()?.seats == 2
  _ = take set
  expect Desk.released.join(" ") == "Ann Ann"
}

fn ann_and_bo<W: WeightRule<Entry<Int, Hold>>>() -> SortedMap<Int, Hold, W> {
  var map = SortedMap<Int, Hold, W>.new()
  _ = map.put(10, Hold("Ann", 2), ascending)
  _ = map.put(20, Hold("Bo", 3), ascending)
  map
}

test "a move in a weighted map releases nothing, even if it's refused" {
  var map = ann_and_bo<Seats>()
  expect map.total() == 5
  expect map.move(10, 30, ascending) == Moved { old_rank: 0, new_rank: 1 }
  expect map.move(20, 30, ascending) is none
  expect map.total() == 5 and Desk.released.is_empty()
  map.clear()
  expect Desk.released.sorted().join(" ") == "Ann Bo"
}

test "a move in a plain map releases nothing, even if it's refused" {
  var map: SortedMap<Int, Hold> = ann_and_bo()
  expect map.move(10, 30, ascending) == Moved { old_rank: 0, new_rank: 1 }
  expect map.move(20, 30, ascending) is none
  expect Desk.released.is_empty()
  map.clear()
  expect Desk.released.sorted().join(" ") == "Ann Bo"
}

test "a large map releases just the holds that are removed, and the rest when it's dropped" {
  var map = SortedMap<Int, Hold>.new()
  for key in 0..100_000 { _ = map.put(key, Hold("{key}"), ascending) }
  for key in 0..100_000 by 2 { _ = map.remove(key, ascending) }
  expect Desk.released == List.filled_by(50_000, half => "{2 * half}")

  _ = take map
  expect Desk.released[50_000..].sorted()
    == List.filled_by(50_000, half => "{2 * half + 1}").sorted()
}

fn entries_of(pairs: [(Int, Str)]) -> List<Entry<Int, Hold>> {
  pairs.map(((key, name)) => Entry { key, value: Hold(name) })
}

test "a load that fails releases all that it was given" {
  entries = entries_of([(1, "Ann"), (3, "Bo"), (2, "Cy")])
  expect SortedMap.from_sorted(entries, ascending) fails NotSorted { index: 2 }
  expect Desk.released.sorted().join(" ") == "Ann Bo Cy"
}

test "a load releases the value that a repeated key replaces" {
  map = SortedMap.from_sorted(entries_of([(1, "Ann"), (1, "Bo"), (2, "Cy")]), ascending)
  expect Desk.released.join(" ") == "Ann"
  expect map.cursor().map(entry => "{entry.key} {entry.value.name}").join(", ") == "1 Bo, 2 Cy"
}
