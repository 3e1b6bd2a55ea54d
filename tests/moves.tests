// Examples of moving an entry to a new key.

import ranked { Entry, Moved, SortedMap, SortedSet, Unweighted, Weight, WeightRule, ascending }
import ./samples {
  Board, BothNumbers, Standing, Ticket, by_name, by_number, is_ahead, levels, standing,
}

fn moved(old_rank: Size, new_rank: Size) -> Moved { Moved { old_rank, new_rank } }

// This rule reads the key, so a move changes a level's weight.
type Cost {}

Cost is WeightRule<Entry<Int, Int>> {
  fn weight(level: Entry<Int, Int>) -> Weight { level.key * level.value }
}

type CostBook = SortedMap<Int, Int, Cost>

fn three_levels() -> CostBook {
  CostBook.from_sorted(levels([(995, 40), (1000, 25), (1010, 60)]), ascending)
}

fn levels_of(book: CostBook) -> List<(Int, Int)> { book.cursor().map(it => (it.key, it.value)) }

test "a value goes with its entry, which is weighed by its new key" {
  var book = three_levels()
  expect book.total() == 125_400
  expect book.move(995, 1005, ascending) == moved(0, 1) and book.total() == 125_800
  expect book.move(1010, 990, ascending) == moved(2, 0) and book.total() == 124_600
  expect levels_of(book) == [(990, 60), (1000, 25), (1005, 40)]
}

test "nothing moves in an empty map" {
  var plain = SortedMap<Int, Int>.new(), weighted = CostBook.new()
  expect plain.move(1, 2, ascending) is none and plain.is_empty()
  expect weighted.move(1, 2, ascending) is none and weighted.is_empty()
}

test "a map refuses a move from a key that's missing, or to another entry's" {
  var book = three_levels()
  for (key, new_key) in [(990, 991), (996, 996), (1020, 995), (995, 1000), (1010, 995)] {
    expect book.move(key, new_key, ascending) is none
    expect levels_of(book) == levels_of(three_levels()) and book.total() == 125_400
  }
}

test "a map's key is replaced by one that's the same to the comparator" {
  var names = SortedMap<F64, Text>.new()
  for key in [-1.0, 0.0, F64.nan()] { _ = names.put(key, "was {key}", ascending) }
  expect names.move(0.0, -0.0, ascending) == moved(1, 1)
  expect names.put(0.0, "zero", ascending) == "was 0"
  expect names.select(1)?.key.bits() == F64(-0.0).bits()
  expect names.move(-1.0, F64.nan(), ascending) is none
  expect names.move(F64.nan(), -2.0, ascending) == moved(2, 0)
  expect names.cursor().map(entry => entry.value).join(", ") == "was NaN, was -1, zero"
}

fn move_tickets<W: WeightRule<Entry<Ticket, Ticket>>>() -> SortedMap<Ticket, Ticket, W> {
  var swaps = SortedMap<Ticket, Ticket, W>.new()
  for number in 0..1000 {
    _ = swaps.put(Ticket { number }, Ticket { number }, by_number)
  }

  expect swaps.move(Ticket { number: 500 }, Ticket { number: 7 }, by_number) is none
  expect swaps.move(Ticket { number: 500 }, Ticket { number: 2000 }, by_number) == moved(500, 999)
  expect swaps.last()?.key.number == 2000 and swaps.last()?.value.number == 500
  swaps
}

test "a map's keys and values needn't be copyable to move" {
  expect move_tickets<Unweighted>().size() == 1000
  expect move_tickets<BothNumbers>().total() == 1_000_500
}

test "a set's keys needn't be copyable to move" {
  var queue = SortedSet<Ticket>.new()
  for number in 0..1000 { _ = queue.add(Ticket { number }, by_number) }
  expect queue.move(Ticket { number: 500 }, Ticket { number: 7 }, by_number) is none
  expect queue.move(Ticket { number: 500 }, Ticket { number: 2000 }, by_number) == moved(500, 999)
  expect queue.last()?.number == 2000 and queue.size() == 1000
}

fn five_players() -> List<Standing> {
  scores = [("Bo", 95), ("Ed", 88), ("Ann", 70), ("Cy", 70), ("Di", 40)]
  scores.map(((name, score)) => standing(name, score))
}

fn shown<W: WeightRule<Standing>>(board: SortedSet<Standing, W>) -> Text {
  board.cursor().map(it => "{it.name} {it.score}").join(", ")
}

test "a higher score moves a player up, on a weighted board or a plain one" {
  var board = Board.of(five_players(), is_ahead)
  expect board.total() == 363
  expect board.move(standing("Di", 40), standing("Di", 90), is_ahead) == moved(4, 1)
  expect shown(board) == "Bo 95, Di 90, Ed 88, Ann 70, Cy 70" and board.total() == 413
  expect not board.has(standing("Di", 40), is_ahead)

  var plain = SortedSet<Standing>.of(five_players(), is_ahead)
  expect plain.move(standing("Di", 40), standing("Di", 90), is_ahead) == moved(4, 1)
  expect shown(plain) == shown(board)
}

test "a lower score moves a player down, and a search for an amount follows" {
  var board = Board.of(five_players(), is_ahead)
  expect board.move(standing("Bo", 95), standing("Bo", 70), is_ahead) == moved(0, 2)
  expect shown(board) == "Ed 88, Ann 70, Bo 70, Cy 70, Di 40" and board.total() == 338
  expect board.reach(159, :unbounded, :unbounded, :forward, is_ahead) is some(found)
    and (found.entry.name == "Bo" and found.rank == 2 and found.part == 1)
}

test "a move may keep its rank, and never adds a player" {
  var board = Board.of(five_players(), is_ahead)
  expect board.move(standing("Ed", 88), standing("Ed", 94), is_ahead) == moved(1, 1)
  expect board.total() == 369
  expect board.move(standing("Flo", 50), standing("Flo", 60), is_ahead) is none
  expect shown(board) == "Bo 95, Ed 94, Ann 70, Cy 70, Di 40" and board.total() == 369
}

test "nothing moves in an empty set" {
  var plain = SortedSet<Int>.new(), board = Board.new()
  expect plain.move(1, 2, ascending) is none and plain.is_empty()
  expect board.move(standing("Flo", 50), standing("Flo", 60), is_ahead) is none and board.is_empty()
}

test "a set's key is replaced by one that's the same to the comparator" {
  var board = Board.of([standing("Ann", 70), standing("Bo", 95)], by_name)
  expect board.move(standing("Ann", 0), standing("Ann", 99), by_name) == moved(0, 0)
  expect shown(board) == "Ann 99, Bo 95" and board.total() == 194
  expect board.move(standing("Bo", 95), standing("Bo", 95), by_name) == moved(1, 1)
  expect not board.add(standing("Ann", 1), by_name)
  expect shown(board) == "Ann 99, Bo 95" and board.total() == 194
}

test "a set refuses a move to another player's key, and doesn't weigh a key that it refuses" {
  var board = Board.of([standing("Ann", 70), standing("Bo", 95)], by_name)
  score = each(95, 1, -1)
  for (name, new_name) in [("Ann", "Bo"), ("Bo", "Ann"), ("Flo", "Flo")] {
    expect board.move(standing(name, 0), standing(new_name, score), by_name) is none
    expect shown(board) == "Ann 70, Bo 95" and board.total() == 165
  }
}

test "the present key may be one that's read from the set itself" {
  var board = Board.of(five_players(), is_ahead)
  last = try board.last()
  expect board.move(last, Standing { ..last, score: 99 }, is_ahead) == moved(4, 0)
  expect shown(board) == "Di 99, Bo 95, Ed 88, Ann 70, Cy 70"
}
