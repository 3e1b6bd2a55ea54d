// Examples of ranges and cursors.

import ranked { Entry, SortedMap, ascending }

fn five_tens() -> SortedMap<Int, Int> {
  SortedMap.of(List.filled_by(5, n => Entry { key: 10 * (n + 1), value: n + 1 }), ascending)
}

// README.md says to edit during a walk in this way.
test "a walk carries on by rank after a removal" {
  var map = five_tens(), met = List<Int>(), saved_ranks = List<Int>()
  var cursor = map.cursor()
  while cursor.next() is some(entry) {
    met.push(entry.key)
    if entry.value % 2 == 0 {
      (key, rank) = (Int(entry.key), cursor.rank())
      saved_ranks.push(rank)
      _ = map.remove(key, ascending)
      cursor = map.range_by_rank(rank - 1, map.size())
    }
  }

  expect saved_ranks == [2, 3] and met == [10, 20, 30, 40, 50]
  expect map.cursor().map(entry => entry.key) == [10, 30, 50]
}

test "an empty range has the rank of its low bound, even after a seek" {
  map = five_tens()
  var crossed = map.range(:included(40), :included(20), ascending)
  expect map.count(:included(40), :included(20), ascending) == 0
  expect crossed.count() == 0 and crossed.rank() == 3
  expect crossed.next() is none and crossed.previous() is none
  crossed.seek(0)
  expect crossed.rank() == 3 and crossed.reversed().first() is none

  between = map.range(:excluded(20), :excluded(30), ascending)
  expect between.count() == 0 and between.rank() == 2
}

test "a reversed cursor gives just the entries that were still ahead of it" {
  map = five_tens()
  var cursor = map.range(:included(20), :unbounded, ascending)
  expect cursor.next()?.key == 20
  expect cursor.reversed().map(entry => entry.key) == [50, 40, 30]
  expect map.range(:unbounded, :excluded(45), ascending).reversed().first()?.key == 40
}
