import ranked { Cursor, Direction, Entry, NotSorted, SortedSet, WeightRule, ascending, descending }
import ./array { Array, Order, Uneven, amounts_for, bounds_at, total_of }

test "a set of text is ordered by its comparator" {
  var names = SortedSet<Text>.of(["Bo", "Cy", "Ann", "Bo"], descending)
  expect names.cursor().map(name => copy name).join(" ") == "Cy Bo Ann"
  expect names.floor("Bz", descending) == "Cy" and names.ceiling("Bz", descending) == "Bo"
  expect names.add("Di", descending) and not names.add("Di", descending)
  expect names.select(0) == "Di" and not names.is_empty()
  names.clear()
  expect names.is_empty()
}

test "keys that are out of order are refused" {
  expect SortedSet<Int>.from_sorted([1, 2, 2, 1], ascending) fails NotSorted { index: 3 }
}

fn expect_keys<W: WeightRule<Int>>(take cursor: Cursor<Int, W>, expected: [Entry<Int, Int>]) {
  expect (take cursor).map(key => Int(key)) == expected.map(entry => entry.key)
}

fn expect_same_answers<W: WeightRule<Int>>(
  set: SortedSet<Int, W>,
  array: Array,
  order: Order,
  key: Int,
  other: Int,
) {
  before = Order.before(order, _, _)
  entries = array.entries
  expect set.size() == entries.size
  expect set.has(key, before) == (array.find(key) is not none)
  expect set.rank(key, before) == array.rank(key)
  expect set.select(key) == entries.get(key)?.key
  expect set.first() == entries.first()?.key and set.last() == entries.last()?.key
  expect set.floor(key, before) == array.between(:unbounded, :included(key)).last()?.key
  expect set.ceiling(key, before) == array.between(:included(key), :unbounded).first()?.key
  expect set.predecessor(key, before) == array.between(:unbounded, :excluded(key)).last()?.key
  expect set.successor(key, before) == array.between(:excluded(key), :unbounded).first()?.key

  expect_keys(set.cursor(), entries)
  expect_keys(
    set.range_by_rank(key, other),
    entries.filter(entry => key <= array.rank(entry.key) < other),
  )
  for low in bounds_at(key) {
    for high in bounds_at(other) {
      expected = array.between(low, high)
      expect set.count(low, high, before) == expected.size
      expect_keys(set.range(low, high, before), expected)
    }
  }
}

type Action = add | remove | move | remove_at | pop_first | pop_last
type SmallKey = Int where -100 <= it <= 100
type Keys = List<SmallKey> where it.size <= 300
type Steps = List<(Action, SmallKey, SmallKey)> where it.size <= 30

// Takes the action on both, and expects the same result. Only a move uses `new_key`.
fn apply<W: WeightRule<Int>>(
  edit set: SortedSet<Int, W>,
  edit array: Array,
  order: Order,
  action: Action,
  key: Int,
  new_key: Int,
) {
  before = Order.before(order, _, _)
  match action {
    :add => expect set.add(key, before) == (array.put(key, 0) is none)
    :remove => expect set.remove(key, before) == (array.remove(key) is not none)
    :move => expect set.move(key, new_key, before) == array.move(key, new_key)
    :remove_at => expect set.remove_at(key) == array.remove_at(key)?.key
    :pop_first => expect set.pop_first() == array.remove_at(0)?.key
    :pop_last => expect set.pop_last() == array.remove_at(array.entries.size - 1)?.key
  }
}

test "a set agrees with a sorted array" (order: Order, loaded: Keys, steps: Steps) {
  before = Order.before(order, _, _)
  var keys = loaded.map(key => Int(key)), array = Array.new(order)
  for key in keys { _ = array.put(key, 0) }
  expect_keys(SortedSet.of(keys, before).cursor(), array.entries)

  keys.sort_with(before)
  var set = SortedSet.from_sorted(keys, before)
  for (action, key, other) in steps {
    apply(edit set, edit array, order, action, key, other)
    expect_same_answers(set, array, order, key, other)
  }
}

test "a cursor can be moved to a variable, and a copy walks by itself" {
  set = SortedSet<Int>.of([1, 2, 3], ascending)
  cursor = set.cursor()
  var walker = cursor
  expect walker.next() == 1
  var scout = copy walker
  expect scout.next() == 2 and scout.next() == 3 and walker.next() == 2
  var moved = walker
  expect moved.next() == 3
}

type WeightedSet = SortedSet<Int, Uneven>

fn expect_same_weights(set: WeightedSet, array: Array, order: Order, key: Int, other: Int) {
  before = Order.before(order, _, _)
  expect set.total() == total_of(array.entries)
  expect set.total_by_rank(key, other)
    == total_of(array.entries.filter(entry => key <= array.rank(entry.key) < other))
  for low in bounds_at(key) {
    for high in bounds_at(other) {
      within = array.between(low, high)
      expect set.total_between(low, high, before) == total_of(within)
      for amount in amounts_for(within) {
        for direction in Direction.all {
          found = set.reach(amount, low, high, direction, before)
          expect found.map(it => (Int(it.entry), Int(it.rank), i128(it.part)))
            == array.reach(amount, within, direction)
        }
      }
    }
  }
}

test "a weighted set agrees with a sorted array" (order: Order, loaded: Keys, steps: Steps) {
  before = Order.before(order, _, _)
  var keys = loaded.map(key => Int(key)), array = Array.new(order)
  for key in keys { _ = array.put(key, 0) }
  expect_same_weights(WeightedSet.of(keys, before), array, order, 0, 50)

  keys.sort_with(before)
  var set = WeightedSet.from_sorted(keys, before)
  for (action, key, other) in steps {
    apply(edit set, edit array, order, action, key, other)
    expect_same_answers(set, array, order, key, other)
    expect_same_weights(set, array, order, key, other)
  }
}
