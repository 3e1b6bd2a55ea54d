// Examples of moving an entry to a new key.

import ranked { Entry, Moved, SortedMap, Unweighted, Weight, WeightRule, ascending }

fn moved(old_rank: Size, new_rank: Size) -> Moved { Moved { old_rank, new_rank } }

type Cost {}

Cost is WeightRule<Entry<Int, Int>> {
  fn weight(level: Entry<Int, Int>) -> Weight { level.key * level.value }
}

type Book = SortedMap<Int, Int, Cost>

fn small_book() -> Book {
  levels = [(995, 40), (1000, 25), (1010, 60)].map(((key, value)) => Entry { key, value })
  Book.from_sorted(levels, ascending)
}

fn levels_of(book: Book) -> List<(Int, Int)> { book.cursor().map(it => (it.key, it.value)) }

test "a value goes with its entry, which is weighed by its new key" {
  var book = small_book()
  expect book.total() == 125_400
  expect book.move(995, 1005, ascending) == moved(0, 1) and book.total() == 125_800
  expect book.move(1010, 990, ascending) == moved(2, 0) and book.total() == 124_600
  expect levels_of(book) == [(990, 60), (1000, 25), (1005, 40)]
}

test "nothing moves in an empty map" {
  var plain = SortedMap<Int, Int>.new(), weighted = Book.new()
  expect plain.move(1, 2, ascending) is none and plain.is_empty()
  expect weighted.move(1, 2, ascending) is none and weighted.is_empty()
}

test "a map refuses a move from a key that's missing, or to another entry's" {
  var book = small_book()
  for (key, new_key) in [(990, 991), (996, 996), (1020, 995), (995, 1000), (1010, 995)] {
    expect book.move(key, new_key, ascending) is none
    expect levels_of(book) == levels_of(small_book()) and book.total() == 125_400
  }
}

test "a map's key is replaced by one that's the same to the comparator" {
  var names = SortedMap<F64, Text>.new()
  for key in [-1.0, 0.0, F64.nan()] { _ = names.put(key, "was {key}", ascending) }
  expect names.move(0.0, -0.0, ascending) == moved(1, 1)
  expect names.put(0.0, "zero", ascending) == "was 0"
  expect names.select(1)?.key.bits() == F64(-0.0).bits()
  expect names.move(-1.0, F64.nan(), ascending) is none
  expect names.move(F64.nan(), -2.0, ascending) == moved(2, 0)
  expect names.cursor().map(entry => entry.value).join(", ") == "was NaN, was -1, zero"
}

unique type Ticket { number: Weight }

fn by_number(a: Ticket, b: Ticket) -> Bool { a.number < b.number }

type Numbers {}

Numbers is WeightRule<Entry<Ticket, Ticket>> {
  fn weight(entry: Entry<Ticket, Ticket>) -> Weight { entry.key.number + entry.value.number }
}

fn move_tickets<W: WeightRule<Entry<Ticket, Ticket>>>() -> SortedMap<Ticket, Ticket, W> {
  var swaps = SortedMap<Ticket, Ticket, W>.new()
  for number in 0..1000 {
    _ = swaps.put(Ticket { number }, Ticket { number }, by_number)
  }

  expect swaps.move(Ticket { number: 500 }, Ticket { number: 7 }, by_number) is none
  expect swaps.move(Ticket { number: 500 }, Ticket { number: 2000 }, by_number) == moved(500, 999)
  expect swaps.last()?.key.number == 2000 and swaps.last()?.value.number == 500
  swaps
}

test "a map's keys and values needn't be copyable to move" {
  expect move_tickets<Unweighted>().size() == 1000
  expect move_tickets<Numbers>().total() == 1_000_500
}
