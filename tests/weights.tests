// Examples of weighted maps and sets.

import ranked {
  Bound, Direction, Entry, Moved, NotSorted, SortedMap, Weight, WeightRule, ascending, descending,
}
import ./samples {
  Board, BothNumbers, Refused, Standing, Ticket, by_name, by_number, is_ahead, levels,
}

type Shares {}

Shares is WeightRule<Entry<Int, Int>> {
  fn weight(level: Entry<Int, Int>) -> Weight { level.value }
}

type Book = SortedMap<Int, Int, Shares>

fn small_book() -> Book {
  Book.of(levels([(995, 40), (1000, 25), (1005, 0), (1010, 60), (1025, 10)]), ascending)
}

test "a book has totals between keys and between ranks" {
  book = small_book()
  expect book.total() == 135
  expect book.total_between(:included(1000), :included(1010), ascending) == 85
  expect book.total_between(:excluded(1000), :excluded(1010), ascending) == 0
  expect book.total_between(:unbounded, :included(1007), ascending) == 65
  expect book.total_between(:included(1010), :included(1000), ascending) == 0
  expect book.total_by_rank(1, 4) == 85 and book.total_by_rank(-3, 2) == 65
  expect book.total_by_rank(3, 99) == 70 and book.total_by_rank(4, 1) == 0
  expect book.total_by_rank(Int.min_value(), Int.max_value()) == 135
  expect book.total_by_rank(Int.max_value(), Int.min_value()) == 0
}

// Returns the price, the rank and the part.
fn fill(
  book: Book,
  amount: i128,
  direction: Direction,
  low: Bound<Int> = :unbounded,
  high: Bound<Int> = :unbounded,
) -> (Int, Int, Int)? {
  found = try book.reach(amount, low, high, direction, ascending)
  (found.entry.key, found.rank, found.part)
}

test "going forward, an amount is reached at the level that completes it" {
  book = small_book()
  expect fill(book, 40, :forward) == (995, 0, 40) and fill(book, 41, :forward) == (1000, 1, 1)
  expect fill(book, 65, :forward) == (1000, 1, 25) and fill(book, 66, :forward) == (1010, 3, 1)
  expect fill(book, 135, :forward) == (1025, 4, 10)
}

test "an amount that's too small or too large finds nothing" {
  amounts: List<i128> = [136, 0, -1, i128.min_value(), i128.max_value()]
  for amount in amounts {
    expect fill(small_book(), amount, each(Direction.all)) is none
  }
}

test "a search may go backward, and keeps within its bounds" {
  book = small_book()
  expect fill(book, 70, :backward) == (1010, 3, 60) and fill(book, 71, :backward) == (1000, 1, 1)
  expect fill(book, 30, :forward, :excluded(995), :included(1010)) == (1010, 3, 5)
  expect fill(book, 85, :backward, :excluded(995), :included(1010)) == (1000, 1, 25)
  expect fill(book, 86, each(Direction.all), :excluded(995), :included(1010)) is none
}

test "bids are added up from the highest price down, before and after a move" {
  var bids = Book.of(levels([(1000, 25), (995, 40), (990, 0), (985, 60)]), descending)
  expect bids.total_between(:included(995), :included(985), descending) == 100
  expect bids.total_between(:included(985), :included(995), descending) == 0
  expect bids.reach(66, :unbounded, :unbounded, :forward, descending) is some(found)
    and (found.entry.key == 985 and found.rank == 3 and found.part == 1)

  expect bids.move(985, 1005, descending) == Moved { old_rank: 3, new_rank: 0 }
  expect bids.reach(66, :unbounded, :unbounded, :forward, descending) is some(later)
    and (later.entry.key == 1000 and later.rank == 1 and later.part == 6)
}

test "a total follows each edit, even one that fails" {
  var book = small_book()
  expect book.put(1000, 5, ascending) == 25 and book.total() == 115
  expect book.update(1010, ascending, (edit shares) => shares -= 15) and book.total() == 100
  expect book.update(1005, ascending, (edit shares) => {
    shares = 7
    fail Refused {}
  }) fails Refused {}

  expect book.total() == 107 and fill(book, 46, :forward) == (1005, 2, 1)
  expect book.pop_first()?.key == 995 and book.total() == 67
  expect book.remove_at(2)?.key == 1010 and book.total() == 22
  book.clear()
  expect book.total() == 0 and fill(book, 1, :forward) is none
}

test "a key that's loaded twice counts once" {
  sorted = Book.from_sorted(levels([(1, 5), (2, 7), (2, 3), (3, 1)]), ascending)
  expect sorted.size() == 3 and sorted.total() == 9

  mixed = levels([(2, 7), (3, 1), (1, 5), (2, 3)])
  loaded = Book.of(mixed, ascending)
  expect loaded.size() == 3 and loaded.total() == 9
  expect Book.from_sorted(mixed, ascending) fails NotSorted { index: 2 }
}

test "a set is weighed by its keys" {
  scores = [("Di", 0), ("Cy", 70), ("Bo", 95), ("Ann", 70), ("Ed", 88)]
  board = Board.of(scores.map(((name, score)) => Standing { name, score }), is_ahead)
  expect board.total() == 323 and board.total_by_rank(0, 2) == 183
  expect board.reach(184, :unbounded, :unbounded, :forward, is_ahead) is some(ann)
    and (ann.entry.name == "Ann" and ann.rank == 2 and ann.part == 1)
  expect board.reach(1, :unbounded, :unbounded, :backward, is_ahead) is some(cy)
    and (cy.entry.name == "Cy" and cy.rank == 3 and cy.part == 1)
}

test "adding a key that's there leaves the weight of the stored one" {
  var players = Board.new()
  expect players.add(Standing { name: "Ann", score: 70 }, by_name)
  expect not players.add(Standing { name: "Ann", score: 99 }, by_name)
  expect players.total() == 70
}

test "what's dropped is never weighed, so it may be negative" {
  (stored, dropped) = (Standing { name: "Ann", score: 70 }, Standing { name: "Ann", score: -1 })
  var players = Board.of([stored, dropped], by_name)
  expect not players.add(dropped, by_name) and players.total() == 70
  expect Book.from_sorted(levels([(1, -1), (1, 5)]), ascending).total() == 5
}

test "totals and amounts are exact beyond the largest Int" {
  book = Book.of(List.filled_by(3, key => Entry { key, value: Int.max_value() }), ascending)
  expect book.total() == 27_670_116_110_564_327_421
  expect fill(book, 18_446_744_073_709_551_615, :forward) == (2, 2, 1)
}

test "weighted keys and values needn't be copyable" {
  var swaps = SortedMap<Ticket, Ticket, BothNumbers>.new()
  for number in 0..1000 {
    _ = swaps.put(Ticket { number }, Ticket { number: 1 }, by_number)
  }

  expect swaps.total() == 500_500
  expect swaps.reach(4, :unbounded, :unbounded, :forward, by_number)?.entry.key.number == 2
  expect swaps.remove(Ticket { number: 499 }, by_number)?.number == 1 and swaps.total() == 500_000
}
