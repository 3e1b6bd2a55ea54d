// Moves a key of a set or a map to the number and the score that the arguments give. A move keeps
// its value, so only a rule that reads the key can go negative in one.

import ranked { Entry, SortedMap, SortedSet, Weight, WeightRule }

type Scores {}

// A key is a player's number and score, and is ordered by the number alone.
Scores is WeightRule<(Int, Int)> {
  fn weight(key: (Int, Int)) -> Weight { key.1 }  // The set's rule.
}

Scores is WeightRule<Entry<(Int, Int), Int>> {
  fn weight(entry: Entry<(Int, Int), Int>) -> Weight { entry.key.1 }  // The map's rule.
}

fn before(a: (Int, Int), b: (Int, Int)) -> Bool { a.0 < b.0 }

fn main() {
  [kind, place, number] = Env.args() else panic("usage")
  new_key = (place.to_int() else never, number.to_int() else never)
  keys = List.filled_by(1000, rank => (2 * rank, 1))
  var set = SortedSet<(Int, Int), Scores>.of(keys, before)
  var map = SortedMap<(Int, Int), Int, Scores>.of(keys.map(key => Entry { key, value: 0 }), before)
  moved = if kind.utf8_lossy() == "set" {
    set.move((1000, 1), new_key, before)
  } else {
    map.move((1000, 1), new_key, before)
  }

  if moved is not none { Console.print("stored") }
}
