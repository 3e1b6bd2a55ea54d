// Stores a number of shares in a book, by the call and at the key that the arguments give.

import ranked { Entry, SortedMap, Weight, WeightRule, ascending }

type Shares {}

Shares is WeightRule<Entry<Int, Int>> {
  fn weight(level: Entry<Int, Int>) -> Weight { level.value }  // The book's rule.
}

type Book = SortedMap<Int, Int, Shares>

fn main() {
  [call, place, number] = Env.args() else panic("usage")
  (key, shares) = (place.to_int() else never, number.to_int() else never)
  var levels = List.filled_by(1000, rank => Entry { key: 2 * rank, value: 1 })
  if call.utf8_lossy() == "load" { levels[key / 2].value = shares }
  var book = Book.from_sorted(levels, ascending)
  match call.utf8_lossy() {
    "insert" => _ = book.put(key + 1, shares, ascending)
    "overwrite" => _ = book.put(key, shares, ascending)
    "update" => _ = book.update(key, ascending, (edit value) => value = shares)
    else => {}
  }

  Console.print("stored")
}
