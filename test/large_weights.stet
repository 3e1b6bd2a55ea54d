// Asks a weighted map of a million entries for totals and amounts, and checks every answer.

import random
import ranked { Direction, Entry, SortedMap, Weight, WeightRule, ascending }
import ./checks { check, check_time_since }

const size = 1_000_000

type Shares {}

Shares is WeightRule<Entry<Int, Weight>> {
  fn weight(level: Entry<Int, Weight>) -> Weight { level.value }
}

type Book = SortedMap<Int, Weight, Shares>

fn is_reached_at(book: Book, amount: i128, direction: Direction, key: Int, part: Int) -> Bool {
  book.reach(amount, :unbounded, :unbounded, direction, ascending) is some(found)
    and (found.entry.key == key and found.rank == key and found.part == part)
}

// Only the middle entry weighs anything, so a search can't afford to visit the others.
fn check_one_weight() {
  middle = size / 2
  levels = List.filled_by(size, key => Entry<Int, Weight> { key, value: Int(key == middle) })
  book = Book.from_sorted(levels, ascending)
  start = Clock.monotonic()
  for step in 0..size {
    check(is_reached_at(book, 1, Direction.all[step % 2], middle, 1), "reach", step)
    check(book.total_by_rank(1, size - 1) == 1, "total_by_rank", step)
  }

  check_time_since(start)
}

// Every entry is as heavy as can be, and they're put and removed in random order.
fn check_heaviest() {
  most = Int.max_value()
  var keys = List.filled_by(size, key => key), rng = random.new(1), book = Book.new()
  rng.shuffle(edit keys)
  for key in keys { _ = book.put(key, most, ascending) }
  for key in 0..size {
    (below, above) = (i128(most) * key, i128(most) * (size - 1 - key))
    check(book.total_between(:unbounded, :excluded(key), ascending) == below, "total_between", key)
    check(is_reached_at(book, below + 1, :forward, key, 1), "forward", key)
    check(is_reached_at(book, above + most, :backward, key, most), "backward", key)
  }

  for key in keys {
    _ = book.remove(key, ascending)
    check(book.total() == i128(most) * book.size(), "total", key)
  }
}

fn main() {
  check_one_weight()
  check_heaviest()
}
