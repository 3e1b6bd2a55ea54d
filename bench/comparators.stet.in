// Times adding keys of several shapes to a set, with `<` and with the ready-made comparators.
// bench/comparators.sh runs it.

import random
import ranked { SortedSet, ascending, descending }

const size = 20_000

// Returns the best of several times.
fn time<K: Owned + Copy>(keys: [K], before: fn(K, K) -> Bool) -> Text {
  var best = 1h
  for _ in 0..9 {
    var set = SortedSet<K>.new(), given = copy keys
    start = Clock.monotonic()
    for key in take given { _ = set.add(key, before) }
    best = min(best, Clock.monotonic() - start)
    if set.size() != size { panic("each key is different") }
  }

  "{(best.float_seconds() * 1000.0).to_fixed(1)} ms".pad_start(12)
}

fn compare<K: Owned + Copy + Ordered>(name: Str, key_for: fn(Int) -> K) {
  var keys = List.filled_by(size, key_for), rng = random.new(1)
  rng.shuffle(edit keys)
  times = [time(keys, (a, b) => a < b), time(keys, ascending), time(keys, descending)]
  Console.print(name.pad_end(24) + times.join(""))
}

fn tags() -> List<Text> { List.filled_by(20, index => "tag {index}") }

fn main() {
  Console.print(
    "Key".pad_end(24) + ["<", "ascending", "descending"].map(it => it.pad_start(12)).join("")
  )
  compare("Int", number => number)
  compare("Text", number => "key {number}")
  compare("Int, 20 Texts", number => (number, tags()))
  compare("F64", number => F64(number))
  compare("F64, Int", number => (F64(number), number))
  compare("F64, Text", number => (F64(number), "key {number}"))
  compare("Text, F64", number => ("key {number}", 0.5))
  compare("F64, 20 Texts", number => (F64(number), tags()))
  compare("Int, 10 F64s", number => (number, List.filled(10, 0.5)))
  compare("Int, 1,000 F64s", number => (number, List.filled(1000, 0.5)))
}
