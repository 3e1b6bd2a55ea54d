// Uses a cursor after an edit of its map.

import ranked { SortedMap, ascending }

fn main() {
  var map = SortedMap<Int, Int>.new()
  var cursor = map.cursor()
  _ = map.put(10, 1, ascending)
  Console.print("{cursor.next() is none}")
}
