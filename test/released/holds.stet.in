// Keeps holds in maps and sets, and logs what each call gives among the releases. test/release.sh
// has the log that it should write.

import local/ranked { Entry, SortedMap, SortedSet, Weight, WeightRule, ascending }

unique type Hold { name: Text, seats: Weight = 1 } cleanup release(name)

fn release(name: Str) { Log.line("released {name}") }

fn by_name(a: Hold, b: Hold) -> Bool { a.name < b.name }

type Seats {}

Seats is WeightRule<Entry<Int, Hold>> {
  fn weight(entry: Entry<Int, Hold>) -> Weight { entry.value.seats }
}

fn edit_map() {
  var map = SortedMap<Int, Hold>.new()
  for (key, name) in [(10, "Ann"), (20, "Bo"), (30, "Cy")] {
    _ = map.put(key, Hold { name }, ascending)
  }

  replaced = map.put(20, Hold { name: "Di" }, ascending) else panic("20 is stored")
  Log.line("put returned {replaced.name}")
  _ = take replaced

  first = map.pop_first() else panic("the map isn't empty")
  Log.line("pop_first returned {first.key} and {first.value.name}")
  _ = take first

  Log.line("clearing")
  map.clear()
  Log.line("dropping the map")
}

fn edit_set() {
  var set = SortedSet<Hold>.new()
  for seats in 2..=3 {
    is_added = set.add(Hold { name: "Ann", seats }, by_name)
    Log.line("add returned {is_added}")
  }

  Log.line("dropping the set, whose keys have {set.cursor().map(hold => hold.seats)} seats")
}

fn move_holds<W: WeightRule<Entry<Int, Hold>>>(
  edit map: SortedMap<Int, Hold, W>,
  report: fn(SortedMap<Int, Hold, W>),
) {
  _ = map.put(10, Hold { name: "Ann", seats: 2 }, ascending)
  _ = map.put(20, Hold { name: "Bo", seats: 3 }, ascending)
  report(map)
  for key in [10, 20] {
    match map.move(key, 30, ascending) {
      some(moved) => Log.line("{key} moved from rank {moved.old_rank} to rank {moved.new_rank}")
      none => Log.line("{key} didn't move")
    }
  }

  report(map)
  map.clear()
  Log.line("cleared")
}

fn edit_large_map() {
  var map = SortedMap<Int, Hold>.new()
  for key in 0..100_000 { _ = map.put(key, Hold { name: "{key}" }, ascending) }
  Log.line("removing the even keys")
  for key in 0..100_000 by 2 { _ = map.remove(key, ascending) }
  Log.line("dropping the large map")
}

fn main() {
  edit_map()
  edit_set()

  var weighted = SortedMap<Int, Hold, Seats>.new(), plain = SortedMap<Int, Hold>.new()
  move_holds(edit weighted, map => Log.line("the total is {map.total()}"))
  move_holds(edit plain, map => Log.line("the size is {map.size()}"))
  edit_large_map()
}
