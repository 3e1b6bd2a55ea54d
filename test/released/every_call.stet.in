// Makes every public call, on plain and weighted maps and sets, with each kind of cleanup. A
// release only checks the functions that a program reaches, and what it asks of one depends on the
// cleanup.

import local/ranked { Cursor, Entry, SortedMap, SortedSet, Unweighted, Weight, WeightRule }

trait Numbered: Owned {
  new(number: Weight) -> Self
  number(self) -> Weight
}

fn before<T: Numbered>(a: T, b: T) -> Bool { a.number() < b.number() }

// Its cleanup does nothing.
unique type Idle { number: Weight } cleanup ignore(number)

fn ignore(_number: Int) {}

Idle is Numbered {
  fn new(number: Weight) -> Idle { Idle { number } }
  fn number(self) -> Weight { @number }
}

// Its cleanup may wait, and edits a provider.
unique type Seat { number: Weight } cleanup Desk.release(number)

port Desk {
  issue(number: Int)
  release(number: Int) within 5s
}

type Counter { out: Int = 0 }

Counter is Desk {
  fn issue(edit self, _number: Int) { @out += 1 }
  fn release(edit self, _number: Int) -> Desk.release {
    @out -= 1
    :ok
  }
}

Seat is Numbered {
  fn new(number: Weight) -> Seat {
    Desk.issue(number)
    Seat { number }
  }

  fn number(self) -> Weight { @number }
}

type Numbers {}

Numbers is WeightRule<Idle> {
  fn weight(key: Idle) -> Weight { key.number }
}

Numbers is WeightRule<Seat> {
  fn weight(key: Seat) -> Weight { key.number }
}

Numbers is WeightRule<Entry<Idle, Idle>> {
  fn weight(entry: Entry<Idle, Idle>) -> Weight { entry.value.number }
}

Numbers is WeightRule<Entry<Seat, Seat>> {
  fn weight(entry: Entry<Seat, Seat>) -> Weight { entry.value.number }
}

// That's enough for a root that has a branch.
const size = 1000

data Refused {}

fn check(is_right: Bool) {
  if not is_right { panic("wrong answer") }
}

fn walk<T: Owned, W: WeightRule<T>>(take cursor: Cursor<T, W>) {
  cursor.seek_end()
  check(cursor.previous() is not none and cursor.next() is not none)
  cursor.seek(5)
  check(cursor.rank() == 5)
  cursor.seek_start()
  check(cursor.count() == cursor.reversed().count())
}

fn entries<T: Numbered>() -> List<Entry<T, T>> {
  List.filled_by(size, number => Entry { key: T.new(number), value: T.new(number) })
}

fn use_map<T: Numbered, W: WeightRule<Entry<T, T>>>() -> SortedMap<T, T, W> {
  var map = SortedMap<T, T, W>.of(entries(), before)
  key = T.new(7)
  check(map.has(key, before) and map.get(key, before) is not none and map.rank(key, before) == 7)
  check(map.floor(key, before) is not none and map.ceiling(key, before) is not none)
  check(map.predecessor(key, before) is not none and map.successor(key, before) is not none)
  check(map.first() is not none and map.last() is not none and map.select(7) is not none)
  check(map.count(:unbounded, :excluded(key), before) == 7)
  walk(map.cursor())
  walk(map.range(:unbounded, :included(key), before))
  walk(map.range_by_rank(0, 10))

  check(map.put(T.new(7), T.new(7), before) is not none)
  check(map.update(key, before, (edit value) => value = T.new(7)))
  _ = map.update(key, before, (edit _) => { fail Refused {} }) catch _ {}
  check(map.move(key, T.new(size), before) is not none)
  check(map.pop_first() is not none and map.pop_last() is not none)
  check(map.remove_at(size / 2) is not none)
  for number in 0..size { _ = map.remove(T.new(number), before) }
  check(map.is_empty())
  map.clear()
  SortedMap.from_sorted(entries(), before)
}

fn use_weighted_map<T: Numbered, W: WeightRule<Entry<T, T>> of i128>() {
  map = use_map<T, W>()
  check(map.total() == map.total_between(:unbounded, :unbounded, before))
  check(map.total_by_rank(0, 4) == 6)
  check(map.reach(6, :unbounded, :unbounded, :forward, before)?.rank == 3)
}

fn use_set<T: Numbered, W: WeightRule<T>>() -> SortedSet<T, W> {
  var set = SortedSet<T, W>.of(List.filled_by(size, number => T.new(number)), before)
  key = T.new(7)
  check(set.has(key, before) and set.rank(key, before) == 7)
  check(set.floor(key, before) is not none and set.ceiling(key, before) is not none)
  check(set.predecessor(key, before) is not none and set.successor(key, before) is not none)
  check(set.first() is not none and set.last() is not none and set.select(7) is not none)
  check(set.count(:unbounded, :excluded(key), before) == 7)
  walk(set.cursor())
  walk(set.range(:unbounded, :included(key), before))
  walk(set.range_by_rank(0, 10))

  check(not set.add(T.new(7), before))
  check(set.move(key, T.new(size), before) is not none)
  check(set.pop_first() is not none and set.pop_last() is not none)
  check(set.remove_at(size / 2) is not none)
  for number in 0..size { _ = set.remove(T.new(number), before) }
  check(set.is_empty())
  set.clear()
  SortedSet.from_sorted(List.filled_by(size, number => T.new(number)), before)
}

fn use_weighted_set<T: Numbered, W: WeightRule<T> of i128>() {
  set = use_set<T, W>()
  check(set.total() == set.total_between(:unbounded, :unbounded, before))
  check(set.total_by_rank(0, 4) == 6)
  check(set.reach(6, :unbounded, :unbounded, :forward, before)?.rank == 3)
}

fn main() {
  check(use_map<Idle, Unweighted>().size() == size and use_set<Idle, Unweighted>().size() == size)
  use_weighted_map<Idle, Numbers>()
  use_weighted_set<Idle, Numbers>()

  var counter = Counter {}
  with Desk = edit counter {
    check(use_map<Seat, Unweighted>().size() == size and use_set<Seat, Unweighted>().size() == size)
    use_weighted_map<Seat, Numbers>()
    use_weighted_set<Seat, Numbers>()
  }

  Console.print("{counter.out} seats are out")
}
