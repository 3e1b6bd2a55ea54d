#!/bin/sh
# Checks that a negative weight stops a program wherever it would be stored, that a map with no
# weights can't be asked for a total, and that a type which borrows or must be finished is refused.
# A panic would end an ordinary test, so each is a program.
set -eu
mkdir -p tmp

cat > tmp/negative.stet <<'END'
import ranked { Entry, SortedMap, Weight, WeightRule, ascending }

type Shares {}

Shares is WeightRule<Entry<Int, Int>> {
  fn weight(level: Entry<Int, Int>) -> Weight { level.value }
}

type Book = SortedMap<Int, Int, Shares>

fn main() {
  [call, place, number] = Env.args() else panic("usage")
  (key, shares) = (place.to_int() else never, number.to_int() else never)
  var levels = List.filled_by(1000, rank => Entry { key: 2 * rank, value: 1 })
  if call.utf8_lossy() == "load" { levels[key / 2].value = shares }
  var book = Book.from_sorted(levels, ascending)
  match call.utf8_lossy() {
    "insert" => _ = book.put(key + 1, shares, ascending)
    "overwrite" => _ = book.put(key, shares, ascending)
    "update" => _ = book.update(key, ascending, (edit value) => value = shares)
    else => {}
  }

  Console.print("stored")
}
END

stet build tmp/negative.stet --dev -o tmp/negative
for call in load insert overwrite update; do
  # These keys are in the front, the root and the back.
  for key in 0 1000 1998; do
    echo "$call at $key"
    test "$(tmp/negative $call $key 0)" = stored
    tmp/negative $call $key -1 2>&1 | grep -q 'negative.stet:6'
  done
done

# A move keeps its value, so only a rule that reads the key can go negative in one.
cat > tmp/negative_move.stet <<'END'
import ranked { Entry, SortedMap, SortedSet, Weight, WeightRule }

type Scores {}

// A key is a player's number and score, and is ordered by the number alone.
Scores is WeightRule<(Int, Int)> {
  fn weight(key: (Int, Int)) -> Weight { key.1 }
}

Scores is WeightRule<Entry<(Int, Int), Int>> {
  fn weight(entry: Entry<(Int, Int), Int>) -> Weight { entry.key.1 }
}

fn before(a: (Int, Int), b: (Int, Int)) -> Bool { a.0 < b.0 }

fn main() {
  [kind, place, number] = Env.args() else panic("usage")
  new_key = (place.to_int() else never, number.to_int() else never)
  keys = List.filled_by(1000, rank => (2 * rank, 1))
  var set = SortedSet<(Int, Int), Scores>.of(keys, before)
  var map = SortedMap<(Int, Int), Int, Scores>.of(keys.map(key => Entry { key, value: 0 }), before)
  moved = if kind.utf8_lossy() == "set" {
    set.move((1000, 1), new_key, before)
  } else {
    map.move((1000, 1), new_key, before)
  }

  if moved is not none { Console.print("stored") }
}
END

stet build tmp/negative_move.stet --dev -o tmp/negative_move
for kind in set:7 map:11; do
  # These keys are in the front, the root and the back, and 1000 is the present one.
  for key in 1 1001 1999 1000; do
    echo "move in a ${kind%:*} to $key"
    test "$(tmp/negative_move ${kind%:*} $key 0)" = stored
    tmp/negative_move ${kind%:*} $key -1 2>&1 | grep -q "negative_move.stet:${kind#*:}"
  done
done

cat > tmp/plain_total.stet <<'END'
import ranked { SortedSet }

fn main() { Console.print("{SortedSet<Int>.new().total()}") }
END

stet check tmp/plain_total.stet 2>&1 | grep 'error: unmet-trait'

for type in 'SortedSet<Owed>' 'SortedMap<Owed, Int>' 'SortedMap<Int, List<Owed>>' \
  'SortedSet<Str>' 'SortedMap<Str, Int>' 'SortedMap<Int, Str>'; do
  cat > tmp/refused.stet <<END
import ranked

pub unique type Owed { cents: Int } must finish

fn main() { Console.print("{ranked.$type.new().size()}") }
END

  echo "$type"
  stet check tmp/refused.stet 2>&1 | grep -q 'error: unmet-trait'
done

rm tmp/refused.stet
rm tmp/negative tmp/negative.stet tmp/negative_move tmp/negative_move.stet tmp/plain_total.stet
