// Runs a map of a million entries through each kind of call, and checks every answer. Its keys are
// the even numbers, so that the answers are easy to work out.

import random
import ranked { Entry, SortedMap, ascending }

const size = 1_000_000

data Mismatch { call: Text, rank: Int }

fn check(is_right: Bool, call: Str, rank: Int) {
  if not is_right { fail Mismatch { call, rank } }
}

fn check_reads(map: SortedMap<Int, Int>) {
  check(map.size() == size, "size", size)
  var forward = map.cursor(), backward = map.cursor().reversed()
  for rank in 0..size {
    key = 2 * rank
    check(map.get(key, ascending) == rank and not map.has(key + 1, ascending), "get", rank)
    check(map.rank(key, ascending) == rank and map.select(rank)?.key == key, "rank", rank)
    check(map.floor(key + 1, ascending)?.key == key, "floor", rank)
    check(map.ceiling(key - 1, ascending)?.key == key, "ceiling", rank)
    check(map.count(:included(key), :unbounded, ascending) == size - rank, "count", rank)
    check(forward.next()?.value == rank, "next", rank)
    check(backward.next()?.value == size - 1 - rank, "reversed", rank)
  }
}

// Empties a full map in the given order, fills it again in that order, and checks the result.
fn check_order(edit map: SortedMap<Int, Int>, ranks: [Int]) {
  for rank in ranks {
    check(map.remove(2 * rank, ascending) == rank, "remove", rank)
  }

  check(map.is_empty(), "is_empty", 0)
  for rank in ranks {
    check(map.put(2 * rank, rank, ascending) is none, "put", rank)
  }

  check_reads(map)
}

fn main() {
  var ranks = List.filled_by(size, rank => rank), rng = random.new(1)
  var map =
    SortedMap.from_sorted(ranks.map(rank => Entry { key: 2 * rank, value: rank }), ascending)
  check_reads(map)
  check_order(edit map, ranks)
  ranks.reverse()
  check_order(edit map, ranks)
  rng.shuffle(edit ranks)
  check_order(edit map, ranks)
}
