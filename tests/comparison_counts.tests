// How often the package calls a comparator.

import random
import ranked { Direction, SortedMap, SortedSet, ascending }
import ./array { Uneven, bounds_at }
import ./samples { entries_of, even_keys }

fn counted(edit calls: Int, a: Int, b: Int) -> Bool {
  calls += 1
  a < b
}

type Pattern = rising | falling | inward | shuffled

fn keys_in(pattern: Pattern, size: Int) -> List<Int> {
  var keys = List.filled_by(size, key => key), rng = random.new(1)
  match pattern {
    :rising => {}
    :falling => keys.reverse()
    :inward => keys.sort_by(key => min(key, size - key))
    :shuffled => rng.shuffle(edit keys)
  }

  keys
}

test "no order of keys makes a call compare more than twice as often as a binary search" {
  keys = keys_in(each(Pattern.all), 1 << 13)
  limit = 2 * 13
  var map = SortedMap<Int, Int>.new()
  for key in keys {
    var calls = 0
    expect map.put(key, key, (a, b) => counted(edit calls, a, b)) is none and calls <= limit
  }

  for key in keys {
    var calls = 0
    expect map.remove(key, (a, b) => counted(edit calls, a, b)) == key and calls <= limit
  }
}

// The next tests store the even keys up to twice this, and ask about keys both there and missing.
const stored = 1 << 13
const search_limit = 2 * 13

// Expects a call to keep to a limit for each key, when it counts its comparisons in `calls`.
fn expect_at_most(limit: Int, call: fn(Int, edit Int)) {
  for key in -1..=2 * stored by 3 {
    var calls = 0
    call(key, edit calls)
    expect calls <= limit
  }
}

type MapCall = get | has | rank | floor | ceiling | predecessor | successor | put | update | remove

test "each of a map's calls makes one search, wherever the key is" {
  call = each(MapCall.all)
  var map = SortedMap.from_sorted(entries_of(even_keys(stored)), ascending)
  expect_at_most(search_limit, (key, edit calls) => match call {
    :get => _ = map.get(key, (a, b) => counted(edit calls, a, b))
    :has => _ = map.has(key, (a, b) => counted(edit calls, a, b))
    :rank => _ = map.rank(key, (a, b) => counted(edit calls, a, b))
    :floor => _ = map.floor(key, (a, b) => counted(edit calls, a, b))
    :ceiling => _ = map.ceiling(key, (a, b) => counted(edit calls, a, b))
    :predecessor => _ = map.predecessor(key, (a, b) => counted(edit calls, a, b))
    :successor => _ = map.successor(key, (a, b) => counted(edit calls, a, b))
    :put => _ = map.put(key, 1, (a, b) => counted(edit calls, a, b))
    :update => _ = map.update(key, (a, b) => counted(edit calls, a, b), (edit value) => value = 1)
    :remove => _ = map.remove(key, (a, b) => counted(edit calls, a, b))
  })
}

type SetCall = has | rank | floor | ceiling | predecessor | successor | add | remove

test "each of a set's calls makes one search, wherever the key is" {
  call = each(SetCall.all)
  var set = SortedSet.from_sorted(even_keys(stored), ascending)
  expect_at_most(search_limit, (key, edit calls) => match call {
    :has => _ = set.has(key, (a, b) => counted(edit calls, a, b))
    :rank => _ = set.rank(key, (a, b) => counted(edit calls, a, b))
    :floor => _ = set.floor(key, (a, b) => counted(edit calls, a, b))
    :ceiling => _ = set.ceiling(key, (a, b) => counted(edit calls, a, b))
    :predecessor => _ = set.predecessor(key, (a, b) => counted(edit calls, a, b))
    :successor => _ = set.successor(key, (a, b) => counted(edit calls, a, b))
    :add => _ = set.add(key, (a, b) => counted(edit calls, a, b))
    :remove => _ = set.remove(key, (a, b) => counted(edit calls, a, b))
  })
}

test "a move makes three searches, however far it goes" {
  distance = each(0, 1, 2, stored + 1, -stored - 1)
  var map = SortedMap.from_sorted(entries_of(even_keys(stored)), ascending)
  expect_at_most(3 * search_limit, (key, edit calls) => {
    _ = map.move(key, key + distance, (a, b) => counted(edit calls, a, b))
  })

  var set = SortedSet.from_sorted(even_keys(stored), ascending)
  expect_at_most(3 * search_limit, (key, edit calls) => {
    _ = set.move(key, key + distance, (a, b) => counted(edit calls, a, b))
  })
}

type RangeCall = map_range | map_count | set_range | set_count

test "a range or a count makes one search for each bound, of any kind" {
  (call, low_kind, high_kind) = (each(RangeCall.all), each(0..3), each(0..3))
  map = SortedMap.from_sorted(entries_of(even_keys(stored)), ascending)
  set = SortedSet.from_sorted(even_keys(stored), ascending)
  searches = Int(low_kind > 0) + Int(high_kind > 0)
  expect_at_most(searches * search_limit, (key, edit calls) => {
    far = key + stored
    (low, high) = (bounds_at(key)[low_kind], bounds_at(far)[high_kind])
    match call {
      :map_range => _ = map.range(low, high, (a, b) => counted(edit calls, a, b))
      :map_count => _ = map.count(low, high, (a, b) => counted(edit calls, a, b))
      :set_range => _ = set.range(low, high, (a, b) => counted(edit calls, a, b))
      :set_count => _ = set.count(low, high, (a, b) => counted(edit calls, a, b))
    }
  })
}

type WeightCall = map_total | map_reach | set_total | set_reach

test "a total or a search for an amount makes one search for each bound, and no more" {
  (call, low_kind, high_kind) = (each(WeightCall.all), each(0..3), each(0..3))
  map = SortedMap<Int, Int, Uneven>.from_sorted(entries_of(even_keys(stored)), ascending)
  set = SortedSet<Int, Uneven>.from_sorted(even_keys(stored), ascending)
  searches = Int(low_kind > 0) + Int(high_kind > 0)
  expect_at_most(searches * search_limit, (key, edit calls) => {
    (far, way) = (key + stored, Direction.all[key.floor_mod(2)])
    (low, high) = (bounds_at(key)[low_kind], bounds_at(far)[high_kind])
    match call {
      :map_total => _ = map.total_between(low, high, (a, b) => counted(edit calls, a, b))
      :map_reach => _ = map.reach(far, low, high, way, (a, b) => counted(edit calls, a, b))
      :set_total => _ = set.total_between(low, high, (a, b) => counted(edit calls, a, b))
      :set_reach => _ = set.reach(far, low, high, way, (a, b) => counted(edit calls, a, b))
    }
  })
}

test "a bulk load compares each key twice, and a walk only searches for its bounds" {
  size = 1 << 13
  var calls = 0
  set = SortedSet.from_sorted(keys_in(:rising, size), (a, b) => counted(edit calls, a, b))
  expect calls <= 2 * size

  calls = 0
  cursor = set.range(:included(100), :excluded(8000), (a, b) => counted(edit calls, a, b))
  expect cursor.list().size == 7900 and calls <= 2 * (2 * 13)
}

test "a bulk load with repeats compares each key twice, and an unsorted one only sorts first" {
  repeats = each(1, 2, stored)
  keys = List.filled_by(stored, index => index / repeats)
  var calls = 0
  _ = SortedMap.from_sorted(entries_of(keys), (a, b) => counted(edit calls, a, b))
  expect calls <= 2 * stored

  calls = 0
  _ = SortedSet.from_sorted(keys, (a, b) => counted(edit calls, a, b))
  expect calls <= 2 * stored

  var shuffled = copy keys, rng = random.new(1)
  rng.shuffle(edit shuffled)
  calls = 0
  _ = SortedMap.of(entries_of(shuffled), (a, b) => counted(edit calls, a, b))
  expect calls <= stored * search_limit

  calls = 0
  _ = SortedSet.of(shuffled, (a, b) => counted(edit calls, a, b))
  expect calls <= stored * search_limit
}
