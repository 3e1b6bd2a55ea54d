import random
import ranked { Cursor, Direction, Entry, NotSorted, SortedMap, WeightRule, ascending, descending }
import ./array { Array, Order, Uneven, amounts_for, bounds_at, total_of }
import ./samples { Refused, Ticket, by_number }

test "a map stores, replaces and removes a value" {
  var ages = SortedMap<Text, Int>.new()
  expect ages.is_empty() and ages.get("Ann", ascending) is none
  expect ages.put("Ann", 30, ascending) is none and ages.put("Bo", 41, ascending) is none
  expect ages.put("Ann", 31, ascending) == 30
  expect ages.size() == 2 and ages.get("Ann", ascending) == 31
  expect ages.remove("Ann", ascending) == 31 and ages.remove("Ann", ascending) is none
  expect not ages.is_empty()
  ages.clear()
  expect ages.size() == 0 and not ages.has("Bo", ascending)
}

test "ranks and keys at the ends of their range are ordinary" {
  var map = SortedMap<Int, Text>.new()
  (least, most) = (Int.min_value(), Int.max_value())
  expect map.first() is none and map.last() is none and map.pop_last() is none
  _ = map.put(most, "most", ascending)
  _ = map.put(least, "least", ascending)
  expect map.predecessor(least, ascending) is none and map.successor(most, ascending) is none
  expect map.floor(0, ascending)?.key == least and map.ceiling(0, ascending)?.key == most
  for rank in [least, -1, 2, most] {
    expect map.select(rank) is none and map.remove_at(rank) is none
  }
}

test "a range of text keys can be paged, reversed and resumed at a key" {
  var stock = SortedMap<Text, Int>.new()
  for count, name in ["fig", "apple", "kiwi", "date", "pear"] {
    _ = stock.put(name, count, ascending)
  }

  expect stock.range_by_rank(3, 10).map(entry => entry.key).join(" ") == "kiwi pear"
  expect stock.range_by_rank(Int.min_value(), Int.max_value()).count() == 5
  expect stock.cursor().reversed().map(entry => entry.value) == [4, 2, 0, 3, 1]

  var cursor = stock.range(:included("b"), :excluded("pear"), ascending)
  cursor.seek(stock.rank("e", ascending))
  expect cursor.next()?.key == "fig" and cursor.previous()?.key == "fig"
  cursor.seek(stock.rank("a", ascending))
  expect cursor.previous() is none and cursor.next()?.key == "date"
}

test "an update edits in place, and passes a failure on" {
  var orders = SortedMap<Int, List<Text>>.new()
  _ = orders.put(100, ["a"], descending)
  expect orders.update(100, descending, (edit queue) => queue.push("b"))
  expect not orders.update(99, descending, (edit queue) => queue.clear())
  expect orders.update(100, descending, (edit _) => { fail Refused {} }) fails Refused {}
  expect orders.get(100, descending) is some(queue) and queue.join(",") == "a,b"
}

test "a failing update passes its failure on and keeps its edit, wherever the key is" {
  // That's enough entries for both ends, and for a root of three levels between them.
  size = 10_000
  var map =
    SortedMap.from_sorted(List.filled_by(size, n => Entry { key: 2 * n, value: n }), ascending)
  for rank in 0..size {
    expect map.update(2 * rank, ascending, (edit value) => {
      value = -value
      fail Refused {}
    }) fails Refused {}

    expect not map.update(2 * rank + 1, ascending, (edit _) => { fail Refused {} })
  }

  expect_walk(map.cursor(), List.filled_by(size, n => Entry { key: 2 * n, value: -n }))
}

test "keys and values needn't be copyable or ordered" {
  var swaps = SortedMap<Ticket, Ticket>.new()
  for number in 0..200 {
    _ = swaps.put(Ticket { number }, Ticket { number: -number }, by_number)
  }

  expect swaps.get(Ticket { number: 7 }, by_number)?.number == -7
  expect swaps.remove(Ticket { number: 150 }, by_number)?.number == -150
}

type Action = put | remove | update | move | remove_at | pop_first | pop_last

// Takes the action on both, and expects the same result. Only a move uses `new_key`.
fn apply<W: WeightRule<Entry<Int, Int>>>(
  edit map: SortedMap<Int, Int, W>,
  edit array: Array,
  order: Order,
  action: Action,
  key: Int,
  new_key: Int,
) {
  before = Order.before(order, _, _)
  match action {
    :put => {
      value = key * 1000 + map.size()
      expect map.put(key, value, before) == array.put(key, value)
    }
    :remove => expect map.remove(key, before) == array.remove(key)
    :update => {
      expect map.update(key, before, (edit value) => value += 1) == (array.get(key) is not none)
      if array.get(key) is some(value) { _ = array.put(key, value + 1) }
    }
    :move => expect map.move(key, new_key, before) == array.move(key, new_key)
    :remove_at => expect map.remove_at(key) == array.remove_at(key)
    :pop_first => expect map.pop_first() == array.remove_at(0)
    :pop_last => expect map.pop_last() == array.remove_at(array.entries.size - 1)
  }
}

// Asks both every question about a key.
fn expect_same_answers<W: WeightRule<Entry<Int, Int>>>(
  map: SortedMap<Int, Int, W>,
  array: Array,
  order: Order,
  key: Int,
) {
  before = Order.before(order, _, _)
  expect map.size() == array.entries.size
  expect map.get(key, before) == array.get(key)
  expect map.has(key, before) == (array.get(key) is not none)
  expect map.rank(key, before) == array.rank(key)
  if map.has(key, before) {
    expect map.select(map.rank(key, before)) is some(entry)
      and order.place(entry.key) == order.place(key)
  }

  entries = array.entries
  place = order.place(key)
  expect map.select(key) == entries.get(key)
  expect map.first() == entries.first() and map.last() == entries.last()
  expect map.floor(key, before) == entries.last_where(it => order.place(it.key) <= place)
  expect map.ceiling(key, before) == entries.first_where(it => order.place(it.key) >= place)
  expect map.predecessor(key, before) == entries.last_where(it => order.place(it.key) < place)
  expect map.successor(key, before) == entries.first_where(it => order.place(it.key) > place)
}

fn expect_walk<W: WeightRule<Entry<Int, Int>>>(
  cursor: Cursor<Entry<Int, Int>, W>,
  expected: [Entry<Int, Int>],
) {
  var walker = copy cursor
  for entry in expected { expect walker.next() == entry }
  expect walker.next() is none
  for entry in reverse expected { expect walker.previous() == entry }
  expect walker.previous() is none
}

// Tries every kind of range from one key to another.
fn expect_same_ranges<W: WeightRule<Entry<Int, Int>>>(
  map: SortedMap<Int, Int, W>,
  array: Array,
  order: Order,
  from: Int,
  to: Int,
) {
  before = Order.before(order, _, _)
  expect_walk(map.cursor(), array.entries)
  for low in bounds_at(from) {
    for high in bounds_at(to) {
      expected = array.between(low, high)
      expect map.count(low, high, before) == expected.size
      expect_walk(map.range(low, high, before), expected)
    }
  }
}

type SmallKey = Int where -30 <= it <= 30
type Steps = List<(Action, SmallKey, SmallKey)> where it.size <= 60

test "a small map agrees with a sorted array" (order: Order, steps: Steps, from: SmallKey) {
  var map = SortedMap<Int, Int>.new(), array = Array.new(order)
  for (action, key, new_key) in steps {
    apply(edit map, edit array, order, action, key, new_key)
    for near in key - 1..=key + 1 { expect_same_answers(map, array, order, near) }
    expect_same_ranges(map, array, order, from, key)
  }
}

test "a map agrees with a sorted array as it grows to many nodes and shrinks again" {
  order = each(Order.all)
  var map = SortedMap<Int, Int>.new(), array = Array.new(order), rng = random.new(1)
  var keys = List.filled_by(1500, _ => rng.below(10_000))
  for usual in [Action.put, :remove] {
    rng.shuffle(edit keys)
    for key in keys {
      apply(edit map, edit array, order, usual, key, key)
      other = keys[rng.below(keys.size)]
      if rng.below(8) == 0 {
        apply(edit map, edit array, order, try rng.choice(Action.all), other, key + 1)
      }

      expect_same_answers(map, array, order, other + rng.below(3) - 1)
      if rng.below(50) == 0 { expect_same_ranges(map, array, order, key, other) }
    }
  }
}

type Keys = List<i16> where it.size <= 300

test "bulk loading gives the same contents as putting one by one" (order: Order, keys: Keys) {
  entries = List.filled_by(keys.size, value => Entry { key: Int(keys[value]), value })
  before = Order.before(order, _, _)
  var array = Array.new(order), one_by_one = SortedMap<Int, Int>.new()
  for entry in entries {
    _ = array.put(entry.key, entry.value)
    _ = one_by_one.put(entry.key, entry.value, before)
  }

  var sorted = copy entries
  sorted.sort_with((a, b) => before(a.key, b.key))
  expect_walk(one_by_one.cursor(), array.entries)
  expect_walk(SortedMap.from_sorted(sorted, before).cursor(), array.entries)
  expect_walk(SortedMap.of(entries, before).cursor(), array.entries)
}

test "a repeated key keeps its first spelling and its last value" {
  entries = List.filled_by(2000, key => Entry { key, value: -key })
  map = SortedMap.from_sorted(entries, (x, y) => Order.before(:by_tens, x, y))
  expect_walk(map.cursor(), List.filled_by(200, n => Entry { key: 10 * n, value: -10 * n - 9 }))
}

test "input that's out of order is refused, wherever that is" {
  index = each(1..100)
  var entries = List.filled_by(100, key => Entry { key, value: 0 })
  entries.swap(index - 1, index)
  expect SortedMap.from_sorted(entries, ascending) fails NotSorted { index }
  expect "{NotSorted { index }}" == "the key at index {index} is out of order"
}

type WeightedMap = SortedMap<Int, Int, Uneven>

// Asks both for totals and amounts, in every kind of range from one key to another.
fn expect_same_weights(map: WeightedMap, array: Array, order: Order, from: Int, to: Int) {
  before = Order.before(order, _, _)
  expect map.total() == total_of(array.entries)
  (start, end) = (array.rank(from) - 1, array.rank(to) + 1)
  ranks = List.filled_by(array.entries.size, rank => rank).filter(rank => start <= rank < end)
  expect map.total_by_rank(start, end) == total_of(ranks.map(rank => array.entries[rank]))
  for low in bounds_at(from) {
    for high in bounds_at(to) {
      within = array.between(low, high)
      expect map.total_between(low, high, before) == total_of(within)
      for amount in amounts_for(within) {
        for direction in Direction.all {
          found = map.reach(amount, low, high, direction, before)
          expect found.map(it => (it.entry.key, Int(it.rank), i128(it.part)))
            == array.reach(amount, within, direction)
        }
      }
    }
  }
}

test "a small weighted map agrees with a sorted array" (
  order: Order,
  steps: Steps,
  from: SmallKey,
) {
  var map = WeightedMap.new(), array = Array.new(order)
  for (action, key, new_key) in steps {
    apply(edit map, edit array, order, action, key, new_key)
    expect_same_answers(map, array, order, key)
    expect_same_ranges(map, array, order, from, key)
    expect_same_weights(map, array, order, from, key)
  }
}

test "a weighted map agrees with a sorted array as it's loaded, grows and shrinks again" {
  order = each(Order.all)
  var array = Array.new(order), rng = random.new(1)
  var keys = List.filled_by(1500, _ => rng.below(10_000))
  loaded = List.filled_by(500, value => Entry { key: keys[value], value })
  for entry in loaded { _ = array.put(entry.key, entry.value) }
  var map = WeightedMap.of(loaded, (a, b) => order.before(a, b))
  for usual in [Action.put, :remove] {
    rng.shuffle(edit keys)
    for key in keys {
      other = keys[rng.below(keys.size)]
      apply(edit map, edit array, order, usual, key, key)
      if rng.below(4) == 0 {
        apply(edit map, edit array, order, try rng.choice(Action.all), other, key + 1)
      }

      expect map.total() == total_of(array.entries)
      if rng.below(100) == 0 {
        expect_same_answers(map, array, order, other)
        expect_same_ranges(map, array, order, key, other)
        expect_same_weights(map, array, order, key, other)
      }
    }
  }
}

test "moves agree with a sorted array, within and between the ends and the root" {
  order = each(Order.all)
  var array = Array.new(order), rng = random.new(1)
  for value in 0..800 { _ = array.put(20 * value, value) }
  var plain = SortedMap.from_sorted(array.entries, (a, b) => order.before(a, b))
  var weighted = WeightedMap.from_sorted(array.entries, (a, b) => order.before(a, b))
  for step in 0..1500 {
    (key, other) = ((try rng.choice(array.entries)).key, (try rng.choice(array.entries)).key)

    // The new key is near the present one, in use, or among the few at which the entries gather.
    new_key = [key + rng.below(5) - 2, other, rng.below(3000), rng.below(3000)][step % 4]
    expected = array.move(key, new_key)
    expect plain.move(key, new_key, (a, b) => order.before(a, b)) == expected
    expect weighted.move(key, new_key, (a, b) => order.before(a, b)) == expected
    expect weighted.total() == total_of(array.entries)
    if step % 100 == 99 {
      expect_walk(plain.cursor(), array.entries)
      expect_walk(weighted.cursor(), array.entries)
      expect_same_weights(weighted, array, order, key, other)
    }
  }
}

test "what a failing update leaves is weighed, wherever the key is" {
  var entries = List.filled_by(10_000, key => Entry { key, value: 0 })
  var map = WeightedMap.from_sorted(entries, ascending)
  var passed: i128 = 0
  for rank, edit entry in entries {
    entry.value = 1
    expect map.update(entry.key, ascending, (edit value) => {
      value = 1
      fail Refused {}
    }) fails Refused {}

    passed += total_of([entry])
    expect map.total_by_rank(0, rank + 1) == passed
  }

  expect map.total() == total_of(entries)
}
