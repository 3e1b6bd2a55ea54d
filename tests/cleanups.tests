// Each key and value that has a cleanup is cleaned up exactly once, and never while it's stored.
// One that a call returns is the caller's to drop. Examples come first, and then drawn calls.

import ranked {
  Entry, Moved, NotSorted, SortedMap, SortedSet, Unweighted, Weight, WeightRule, ascending,
}
import ./samples { Refused }

// Knows which holds have been issued and not yet released.
port Desk {
  issue() -> Int
  release(id: Int, name: Str, seats: Int)
  is_out(id: Int) -> Bool
  count_out() -> Int
}

// `released` has the name and the seats of each hold, in the order of their cleanups.
type FakeDesk { issued: Int = 0, out: Set<Int> = Set(), released: List<(Text, Int)> = [] }

FakeDesk is Desk {
  fn issue(edit self) -> Int {
    @issued += 1
    @out.add(@issued)
    @issued
  }

  fn release(edit self, id: Int, name: Str, seats: Int) {
    if not @out.swap_remove(id) { panic("a hold was released twice") }
    @released.push((name, seats))
  }

  fn is_out(self, id: Int) -> Bool { @out.has(id) }
  fn count_out(self) -> Int { @out.size }
}

with Desk = FakeDesk {}

fn released_names() -> List<Text> { Desk.released.map(((name, _)) => copy name) }

// Two holds may be the same key, but each has its own id.
unique type Hold { id: Int, name: Text, seats: Int } cleanup Desk.release(id, name, seats)

fn Hold.new(name: Str, seats: Int = 1) -> Hold { Hold { id: Desk.issue(), name, seats } }

fn by_name(a: Hold, b: Hold) -> Bool { a.name < b.name }

type Pair = Entry<Hold, Hold>
type Seats {}

Seats is WeightRule<Hold> {
  fn weight(key: Hold) -> Weight { key.seats }
}

Seats is WeightRule<Entry<Int, Hold>> {
  fn weight(entry: Entry<Int, Hold>) -> Weight { entry.value.seats }
}

Seats is WeightRule<Pair> {
  fn weight(entry: Pair) -> Weight { entry.value.seats }
}

test "a hold is released when it's cleared, or when the caller drops it" {
  var map = SortedMap<Int, Hold>.new()
  for (key, name) in [(10, "Ann"), (20, "Bo"), (30, "Cy")] {
    expect map.put(key, Hold(name), ascending) is none
  }

  replaced = map.put(20, Hold("Di"), ascending)
  expect replaced?.name == "Bo" and Desk.released.is_empty()
  _ = take replaced
  expect released_names().join(" ") == "Bo"

  first = map.pop_first()
  expect first?.key == 10 and first?.value.name == "Ann" and Desk.released.size == 1
  _ = take first
  expect released_names().join(" ") == "Bo Ann"

  map.clear()
  expect released_names()[2..].sorted().join(" ") == "Cy Di"
  _ = take map
  expect Desk.released.size == 4
}

test "a set releases a key that it already has, and keeps the stored one" {
  var set = SortedSet<Hold>.new()
  expect set.add(Hold("Ann", 2), by_name) and Desk.released.is_empty()
  expect not set.add(Hold("Ann", 3), by_name) and released_names().join(" ") == "Ann"
  expect set.size() == 1 and set.first()?.seats == 2
  _ = take set
  expect released_names().join(" ") == "Ann Ann"
}

test "a map releases a key that it doesn't keep, in the call that drops it" {
  // These only name a stored key, and last until the end.
  (ann, bo, cy) = (Hold("Ann"), Hold("Bo"), Hold("Cy"))
  var map = SortedMap<Hold, Int>.new()
  expect map.put(Hold("Ann", 2), 1, by_name) is none and Desk.released.is_empty()
  expect map.put(Hold("Ann", 3), 2, by_name) == 1 and Desk.released == [("Ann", 3)]
  expect map.move(ann, Hold("Bo", 4), by_name) is not none and Desk.released[1..] == [("Ann", 2)]
  expect map.put(Hold("Cy", 5), 3, by_name) is none and Desk.released.size == 2
  expect map.move(cy, Hold("Bo", 6), by_name) is none and Desk.released[2..] == [("Bo", 6)]
  expect map.remove(bo, by_name) == 2 and Desk.released[3..] == [("Bo", 4)]
  _ = take map
  expect Desk.released[4..] == [("Cy", 5)]
}

fn ann_and_bo<W: WeightRule<Entry<Int, Hold>>>() -> SortedMap<Int, Hold, W> {
  var map = SortedMap<Int, Hold, W>.new()
  _ = map.put(10, Hold("Ann", 2), ascending)
  _ = map.put(20, Hold("Bo", 3), ascending)
  map
}

test "a move in a weighted map releases nothing, even if it's refused" {
  var map = ann_and_bo<Seats>()
  expect map.total() == 5
  expect map.move(10, 30, ascending) == Moved { old_rank: 0, new_rank: 1 }
  expect map.move(20, 30, ascending) is none
  expect map.total() == 5 and Desk.released.is_empty()
  map.clear()
  expect released_names().sorted().join(" ") == "Ann Bo"
}

test "a move in a plain map releases nothing, even if it's refused" {
  var map: SortedMap<Int, Hold> = ann_and_bo()
  expect map.move(10, 30, ascending) == Moved { old_rank: 0, new_rank: 1 }
  expect map.move(20, 30, ascending) is none
  expect Desk.released.is_empty()
  map.clear()
  expect released_names().sorted().join(" ") == "Ann Bo"
}

test "a large map releases just the holds that are removed, and the rest when it's dropped" {
  var map = SortedMap<Int, Hold>.new()
  for key in 0..100_000 { _ = map.put(key, Hold("{key}"), ascending) }
  for key in 0..100_000 by 2 { _ = map.remove(key, ascending) }
  expect released_names() == List.filled_by(50_000, half => "{2 * half}")

  _ = take map
  expect released_names()[50_000..].sorted()
    == List.filled_by(50_000, half => "{2 * half + 1}").sorted()
}

fn hold_entries(pairs: [(Int, Str)]) -> List<Entry<Int, Hold>> {
  pairs.map(((key, name)) => Entry { key, value: Hold(name) })
}

test "a load that fails releases all that it was given" {
  entries = hold_entries([(1, "Ann"), (3, "Bo"), (2, "Cy")])
  expect SortedMap.from_sorted(entries, ascending) fails NotSorted { index: 2 }
  expect released_names().sorted().join(" ") == "Ann Bo Cy"
}

test "a load releases the value that a repeated key replaces" {
  map = SortedMap.from_sorted(hold_entries([(1, "Ann"), (1, "Bo"), (2, "Cy")]), ascending)
  expect released_names().join(" ") == "Ann"
  expect map.cursor().map(entry => "{entry.key} {entry.value.name}").join(", ") == "1 Bo, 2 Cy"
}

// The drawn calls below tell holds apart by their number of seats.

fn numbered(seats: Int) -> Hold { Hold("", seats) }

fn by_seats(a: Hold, b: Hold) -> Bool { a.seats < b.seats }

fn pair(number: Int) -> Pair { Entry { key: numbered(number), value: numbered(number) } }

type Call =
  | put
  | update
  | failing_update
  | remove
  | move
  | remove_at
  | pop_first
  | pop_last
  | clear
  | from_sorted
  | unsorted_load
  | of

// A call is made for each of some numbers, so that a few steps can split and merge nodes.
data Step { call: Call, numbers: List<Int> }

fn Step.new(call: Call, first: Int, count: Int, stride: Int) -> Step {
  Step { call, numbers: List.filled_by(count, index => (first + index * stride) % 20_011) }
}

// Each number comes twice, so that a load has to drop one of the two.
fn Step.to_load(self) -> List<Int> {
  twice = @numbers + @numbers
  if @call is :from_sorted { twice.sorted() } else { twice }
}

fn expect_out(hold: Hold) { expect Desk.is_out(hold.id) }

fn expect_both_out(entry: Pair) {
  expect_out(entry.key)
  expect_out(entry.value)
}

fn call_map<W: WeightRule<Pair>>(edit map: SortedMap<Hold, Hold, W>, call: Call, number: Int) {
  key = numbered(number)
  match call {
    :put => if map.put(key, numbered(number), by_seats) is some(value) { expect_out(value) }
    :update | :failing_update => _ = map.update(key, by_seats, (edit value) => {
      value = numbered(number)
      if call is :failing_update { fail Refused {} }
    }) catch _ {}
    :remove => if map.remove(key, by_seats) is some(value) { expect_out(value) }
    :move => _ = map.move(key, numbered(number + number % 3 * 100), by_seats)
    :remove_at => if map.remove_at(number) is some(entry) { expect_both_out(entry) }
    :pop_first => if map.pop_first() is some(entry) { expect_both_out(entry) }
    :pop_last => if map.pop_last() is some(entry) { expect_both_out(entry) }
    :clear | :from_sorted | :unsorted_load | :of => never
  }
}

fn check_map<W: WeightRule<Pair>>(steps: [Step]) {
  var map = SortedMap<Hold, Hold, W>.new()
  for step in steps {
    match step.call {
      :clear => map.clear()
      :of => map = SortedMap.of(step.to_load().map(pair), by_seats)
      :from_sorted | :unsorted_load => {
        {
          map = SortedMap.from_sorted(step.to_load().map(pair), by_seats)
        } catch _ {}
      }
      else => for number in step.numbers { call_map(edit map, step.call, number) }
    }

    for entry in map.cursor() { expect_both_out(entry) }
    expect Desk.count_out() == 2 * map.size()
  }

  _ = take map
  expect Desk.count_out() == 0
}

fn call_set<W: WeightRule<Hold>>(edit set: SortedSet<Hold, W>, call: Call, number: Int) {
  key = numbered(number)
  match call {
    :put | :update | :failing_update => _ = set.add(key, by_seats)
    :remove => _ = set.remove(key, by_seats)
    :move => _ = set.move(key, numbered(number + number % 3 * 100), by_seats)
    :remove_at => if set.remove_at(number) is some(removed) { expect_out(removed) }
    :pop_first => if set.pop_first() is some(removed) { expect_out(removed) }
    :pop_last => if set.pop_last() is some(removed) { expect_out(removed) }
    :clear | :from_sorted | :unsorted_load | :of => never
  }
}

fn check_set<W: WeightRule<Hold>>(steps: [Step]) {
  var set = SortedSet<Hold, W>.new()
  for step in steps {
    match step.call {
      :clear => set.clear()
      :of => set = SortedSet.of(step.to_load().map(numbered), by_seats)
      :from_sorted | :unsorted_load => {
        {
          set = SortedSet.from_sorted(step.to_load().map(numbered), by_seats)
        } catch _ {}
      }
      else => for number in step.numbers { call_set(edit set, step.call, number) }
    }

    for key in set.cursor() { expect_out(key) }
    expect Desk.count_out() == set.size()
  }

  _ = take set
  expect Desk.count_out() == 0
}

fn check_all(steps: [Step]) {
  check_map<Unweighted>(steps)
  check_map<Seats>(steps)
  check_set<Unweighted>(steps)
  check_set<Seats>(steps)
}

type Drawn = List<(Call, u8, u8)> where it.size <= 12

test "after any calls, the holds that are out are just those that are stored" (drawn: Drawn) {
  // That's enough for both ends, and a root that has a branch.
  var steps = [Step(:put, 0, 600, 1)].list()
  for (call, first, count) in drawn { steps.push(Step(call, 3 * Int(first), Int(count), 1)) }
  check_all(steps)
}

test "that's also so as a root grows to three levels, and shrinks to nothing" {
  removal = each(Call.remove, Call.pop_first, Call.pop_last)
  check_all([
    Step(:put, 0, 15_000, 7919),
    Step(:failing_update, 0, 2000, 13),
    Step(:move, 0, 2000, 17),
    Step(:remove_at, 0, 2000, 19),
    Step(removal, 0, 10_000, 4001),
    Step(removal, 0, 20_011, 4001),
  ])
}
