// Times each kind of call on a large map whose weight is its value, in random order. The arguments
// are a job and the number of keys. The plain jobs make the same calls without weights, to compare.

import random
import ranked { Entry, SortedMap, Unweighted, Weight, WeightRule, ascending }
import ./timing { measure }

type Level = Entry<Int, Weight>

type Shares {}

Shares is WeightRule<Level> {
  fn weight(level: Level) -> Weight { level.value }
}

type Book<W: WeightRule<Level>> = SortedMap<Int, Weight, W>

// `time_more` gets the map while it's full.
fn time_edits<W: WeightRule<Level>>(keys: [Int], time_more: fn(Book<W>)) {
  var map = Book<W>.new()
  size = keys.size
  measure("put", size, () => keys.count(key => map.put(key, 1, ascending) is none))
  measure("update", size, () => keys.count(key => map.update(key, ascending, (edit n) => n = 3)))
  measure("get", size, () => keys.count(key => map.get(key, ascending) == 3))
  measure("count", size, () => {
    keys.sum(key => map.count(:included(key / 2), :included(key), ascending))
  })

  time_more(map)
  measure("remove", size, () => keys.count(key => map.remove(key, ascending) == 3))
}

fn time_totals(map: Book<Shares>, keys: [Int]) {
  size = keys.size
  measure("total_between", size, () => {
    keys.count(key => map.total_between(:included(key / 2), :included(key), ascending) > size)
  })

  measure("total_by_rank", size, () => keys.count(key => map.total_by_rank(key / 2, key) > size))
  measure("reach", size, () => {
    keys.count(
      key => map.reach(3 * key + 1, :unbounded, :unbounded, :forward, ascending)?.rank == key
    )
  })

  measure("reach within bounds", size, () => keys.count(key => {
    map.reach(key, :included(key / 2), :included(key), :backward, ascending) is not none
  }))
}

fn time_load<W: WeightRule<Level>>(size: Int) {
  measure("bulk load", size, () => {
    Book<W>.from_sorted(List.filled_by(size, key => Level { key, value: 3 }), ascending).size()
  })
}

// Moves each even key to an odd one somewhere else, and then back by the four calls that a move
// replaces.
fn time_moves<W: WeightRule<Level>>(keys: [Int]) {
  var map = Book<W>.new()
  size = keys.size
  for key in keys { _ = map.put(2 * key, 1, ascending) }
  measure("move", size, () => {
    var distance = 0
    for index, key in keys {
      moved = map.move(2 * key, 2 * keys[size - 1 - index] + 1, ascending) else never
      distance += (moved.new_rank - moved.old_rank).abs()
    }

    distance
  })

  measure("rank, remove, put, rank", size, () => {
    var distance = 0
    for index, key in reverse keys {
      present = 2 * keys[size - 1 - index] + 1
      old_rank = map.rank(present, ascending)
      _ = map.put(2 * key, map.remove(present, ascending) else never, ascending)
      distance += (map.rank(2 * key, ascending) - old_rank).abs()
    }

    distance
  })
}

type Job = weighted | plain | weighted_load | plain_load | weighted_moves | plain_moves

fn main() -> u8 {
  [name, number] = Env.args() else return usage()
  job = Job.from_name(name.utf8_lossy()) else return usage()
  size = number.to_int() else return usage()
  if size < 1 { return usage() }

  match job {
    :weighted => {
      keys = shuffled(size)
      time_edits<Shares>(keys, map => time_totals(map, keys))
    }
    :plain => time_edits<Unweighted>(shuffled(size), _ => {})
    :weighted_load => time_load<Shares>(size)
    :plain_load => time_load<Unweighted>(size)
    :weighted_moves => time_moves<Shares>(shuffled(size))
    :plain_moves => time_moves<Unweighted>(shuffled(size))
  }

  0
}

fn shuffled(size: Int) -> List<Int> {
  var keys = List.filled_by(size, key => key), rng = random.new(1)
  rng.shuffle(edit keys)
  keys
}

fn usage() -> u8 {
  Log.line("usage: weights JOB NUMBER_OF_KEYS")
  Log.line("jobs: weighted, plain, weighted_load, plain_load, weighted_moves, plain_moves")
  2
}
