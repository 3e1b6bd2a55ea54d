// Whatever calls are made, each key and value is cleaned up exactly once, and never while it's
// stored. One that a call returns is the caller's to drop.

import ranked { Entry, SortedMap, SortedSet, Unweighted, Weight, WeightRule }

// Knows which tickets have been issued and not yet released.
port Office {
  issue() -> Int
  release(id: Int)
  is_out(id: Int) -> Bool
  count_out() -> Int
}

type FakeOffice { issued: Int = 0, out: Set<Int> = Set() }

FakeOffice is Office {
  fn issue(edit self) -> Int {
    @issued += 1
    @out.add(@issued)
    @issued
  }

  fn release(edit self, id: Int) {
    if not @out.swap_remove(id) { panic("a ticket was released twice") }
  }

  fn is_out(self, id: Int) -> Bool { @out.has(id) }
  fn count_out(self) -> Int { @out.size }
}

with Office = FakeOffice {}

// Tickets that have the same number are the same key, but each has its own id.
unique type Ticket { id: Int, number: Int } cleanup Office.release(id)

fn Ticket.new(number: Int) -> Ticket { Ticket { id: Office.issue(), number } }

fn before(a: Ticket, b: Ticket) -> Bool { a.number < b.number }

type Pair = Entry<Ticket, Ticket>

fn pair(number: Int) -> Pair { Entry { key: Ticket(number), value: Ticket(number) } }

type Numbers {}

Numbers is WeightRule<Ticket> {
  fn weight(key: Ticket) -> Weight { key.number }
}

Numbers is WeightRule<Pair> {
  fn weight(entry: Pair) -> Weight { entry.value.number }
}

data Refused {}

type Call =
  | put
  | update
  | failing_update
  | remove
  | move
  | remove_at
  | pop_first
  | pop_last
  | clear
  | from_sorted
  | unsorted_load
  | of

// A call is made for each of some numbers, so that a few steps can split and merge nodes.
data Step { call: Call, numbers: List<Int> }

fn Step.new(call: Call, first: Int, count: Int, stride: Int) -> Step {
  Step { call, numbers: List.filled_by(count, index => (first + index * stride) % 20_011) }
}

// Each number comes twice, so that a load has to drop one of the two.
fn Step.to_load(self) -> List<Int> {
  twice = @numbers + @numbers
  if @call is :from_sorted { twice.sorted() } else { twice }
}

fn expect_out(ticket: Ticket) { expect Office.is_out(ticket.id) }

fn expect_both_out(entry: Pair) {
  expect_out(entry.key)
  expect_out(entry.value)
}

fn call_map<W: WeightRule<Pair>>(edit map: SortedMap<Ticket, Ticket, W>, call: Call, number: Int) {
  key = Ticket(number)
  match call {
    :put => if map.put(key, Ticket(number), before) is some(value) { expect_out(value) }
    :update | :failing_update => _ = map.update(key, before, (edit value) => {
      value = Ticket(number)
      if call is :failing_update { fail Refused {} }
    }) catch _ {}
    :remove => if map.remove(key, before) is some(value) { expect_out(value) }
    :move => _ = map.move(key, Ticket(number + number % 3 * 100), before)
    :remove_at => if map.remove_at(number) is some(entry) { expect_both_out(entry) }
    :pop_first => if map.pop_first() is some(entry) { expect_both_out(entry) }
    :pop_last => if map.pop_last() is some(entry) { expect_both_out(entry) }
    :clear | :from_sorted | :unsorted_load | :of => never
  }
}

fn check_map<W: WeightRule<Pair>>(steps: [Step]) {
  var map = SortedMap<Ticket, Ticket, W>.new()
  for step in steps {
    match step.call {
      :clear => map.clear()
      :of => map = SortedMap.of(step.to_load().map(pair), before)
      :from_sorted | :unsorted_load => {
        {
          map = SortedMap.from_sorted(step.to_load().map(pair), before)
        } catch _ {}
      }
      else => for number in step.numbers { call_map(edit map, step.call, number) }
    }

    for entry in map.cursor() { expect_both_out(entry) }
    expect Office.count_out() == 2 * map.size()
  }

  _ = take map
  expect Office.count_out() == 0
}

fn call_set<W: WeightRule<Ticket>>(edit set: SortedSet<Ticket, W>, call: Call, number: Int) {
  key = Ticket(number)
  match call {
    :put | :update | :failing_update => _ = set.add(key, before)
    :remove => _ = set.remove(key, before)
    :move => _ = set.move(key, Ticket(number + number % 3 * 100), before)
    :remove_at => if set.remove_at(number) is some(removed) { expect_out(removed) }
    :pop_first => if set.pop_first() is some(removed) { expect_out(removed) }
    :pop_last => if set.pop_last() is some(removed) { expect_out(removed) }
    :clear | :from_sorted | :unsorted_load | :of => never
  }
}

fn check_set<W: WeightRule<Ticket>>(steps: [Step]) {
  var set = SortedSet<Ticket, W>.new()
  for step in steps {
    match step.call {
      :clear => set.clear()
      :of => set = SortedSet.of(step.to_load().map(Ticket.new), before)
      :from_sorted | :unsorted_load => {
        {
          set = SortedSet.from_sorted(step.to_load().map(Ticket.new), before)
        } catch _ {}
      }
      else => for number in step.numbers { call_set(edit set, step.call, number) }
    }

    for key in set.cursor() { expect_out(key) }
    expect Office.count_out() == set.size()
  }

  _ = take set
  expect Office.count_out() == 0
}

fn check_all(steps: [Step]) {
  check_map<Unweighted>(steps)
  check_map<Numbers>(steps)
  check_set<Unweighted>(steps)
  check_set<Numbers>(steps)
}

type Drawn = List<(Call, u8, u8)> where it.size <= 12

test "after any calls, the tickets that are out are just those that are stored" (drawn: Drawn) {
  // That's enough for both ends, and a root that has a branch.
  var steps = [Step(:put, 0, 600, 1)].list()
  for (call, first, count) in drawn { steps.push(Step(call, 3 * Int(first), Int(count), 1)) }
  check_all(steps)
}

test "that's also so as a root grows to three levels, and shrinks to nothing" {
  removal = each(Call.remove, Call.pop_first, Call.pop_last)
  check_all([
    Step(:put, 0, 15_000, 7919),
    Step(:failing_update, 0, 2000, 13),
    Step(:move, 0, 2000, 17),
    Step(:remove_at, 0, 2000, 19),
    Step(removal, 0, 10_000, 4001),
    Step(removal, 0, 20_011, 4001),
  ])
}
