// Runs a map of a million entries through each kind of call, and checks every answer. Its keys are
// mostly the even numbers, so that the answers are easy to work out.

import random
import ranked { Entry, Moved, SortedMap, ascending }
import ./checks { check, check_time_since }

const size = 1_000_000

fn check_reads(map: SortedMap<Int, Int>) {
  check(map.size() == size, "size", size)
  var forward = map.cursor(), backward = map.cursor().reversed()
  for rank in 0..size {
    key = 2 * rank
    check(map.get(key, ascending) == rank and not map.has(key + 1, ascending), "get", rank)
    check(map.rank(key, ascending) == rank and map.select(rank)?.key == key, "rank", rank)
    check(map.floor(key + 1, ascending)?.key == key, "floor", rank)
    check(map.ceiling(key - 1, ascending)?.key == key, "ceiling", rank)
    check(map.count(:included(key), :unbounded, ascending) == size - rank, "count", rank)
    check(forward.next()?.value == rank, "next", rank)
    check(backward.next()?.value == size - 1 - rank, "reversed", rank)
  }
}

// Empties a full map in the given order, fills it again in that order, and checks the result.
fn check_order(edit map: SortedMap<Int, Int>, ranks: [Int]) {
  for rank in ranks {
    check(map.remove(2 * rank, ascending) == rank, "remove", rank)
  }

  check(map.is_empty(), "is_empty", 0)
  for rank in ranks {
    check(map.put(2 * rank, rank, ascending) is none, "put", rank)
  }

  check_reads(map)
}

// Moves every entry to the odd key after its own, and then moves each back.
fn check_short_moves(edit map: SortedMap<Int, Int>, ranks: [Int]) {
  for (offset, new_offset) in [(0, 1), (1, 0)] {
    for rank in ranks {
      moved = map.move(2 * rank + offset, 2 * rank + new_offset, ascending)
      check(moved == Moved { old_rank: rank, new_rank: rank }, "short move", rank)
    }
  }

  check_reads(map)
}

// Moves every entry from the first rank to the last.
fn check_long_moves() {
  start = Clock.monotonic()
  var map = SortedMap.from_sorted(List.filled_by(size, key => Entry { key, value: key }), ascending)
  for key in 0..size {
    moved = map.move(key, key + size, ascending)
    check(moved == Moved { old_rank: 0, new_rank: size - 1 }, "long move", key)
  }

  check(map.size() == size, "size", size)
  for rank in 0..size {
    check(map.select(rank) == Entry { key: rank + size, value: rank }, "select", rank)
  }

  check_time_since(start)
}

fn main() {
  var ranks = List.filled_by(size, rank => rank), rng = random.new(1)
  var map =
    SortedMap.from_sorted(ranks.map(rank => Entry { key: 2 * rank, value: rank }), ascending)
  check_reads(map)
  check_order(edit map, ranks)
  ranks.reverse()
  check_order(edit map, ranks)
  rng.shuffle(edit ranks)
  check_order(edit map, ranks)
  check_short_moves(edit map, ranks)
  check_long_moves()
}
