// Times each kind of call on a large map, beside the standard `sorted` package where that has the
// same call. The argument is the number of keys.

import random
import ranked { Entry, SortedMap, ascending }
import sorted
import ./timing { measure }

fn time_ranked(order: Str, keys: [Int]) {
  var map = SortedMap<Int, Int>.new()
  size = keys.size
  measure("{order} put", size, () => keys.count(key => map.put(key, key, ascending) is none))
  measure("{order} get", size, () => keys.count(key => map.get(key, ascending) == key))
  measure("{order} rank", size, () => keys.count(key => map.rank(key, ascending) == key))
  measure("{order} select", size, () => keys.count(key => map.select(key)?.key == key))
  measure("{order} walk", size, () => {
    var total = 0
    for entry in map.cursor() { total += entry.value }
    total
  })

  measure("{order} walk 10", size, () => {
    var total = 0
    for key in keys {
      for entry in map.range(:included(key), :excluded(key + 10), ascending) {
        total += entry.value
      }
    }

    total
  })

  measure("{order} remove", size, () => keys.count(key => map.remove(key, ascending) == key))
}

fn time_standard(order: Str, keys: [Int]) {
  var map = sorted.SortedMap<Int, Int>.new()
  size = keys.size
  measure("{order} put (sorted)", size, () => keys.count(key => map.put(key, key) is none))
  measure("{order} get (sorted)", size, () => keys.count(key => map.get(key) == key))
  measure("{order} remove (sorted)", size, () => keys.count(key => map.remove(key) == key))
}

fn main() -> u8 {
  [argument] = Env.args() else return usage()
  size = argument.to_int() else return usage()
  if size < 1 { return usage() }

  var keys = List.filled_by(size, key => key)
  measure("bulk load", size, () => {
    SortedMap.from_sorted(keys.map(key => Entry { key, value: key }), ascending).size()
  })

  time_ranked("rising", keys)
  time_standard("rising", keys)
  keys.reverse()
  time_ranked("falling", keys)
  time_standard("falling", keys)
  var rng = random.new(1)
  rng.shuffle(edit keys)
  time_ranked("random", keys)
  time_standard("random", keys)
  0
}

fn usage() -> u8 {
  Log.line("usage: bench NUMBER_OF_KEYS")
  2
}
