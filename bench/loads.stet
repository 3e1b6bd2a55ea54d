// Times four typical callers, and three that are unlike them. The argument names the one to run.
// Each prints a checksum of all its answers, so that two builds can be compared.

import random
import ranked { Entry, SortedMap, SortedSet, ascending, descending }

type Load = leaderboard | book | window | index | tiny | middle | bulky

type Checksum { total: Int = 0 }

fn Checksum.add(edit self, answer: Int) { @total = @total *% 31 +% answer }

data Player { score: Int, name: Text }

fn is_ahead(a: Player, b: Player) -> Bool {
  a.score > b.score or (a.score == b.score and a.name < b.name)
}

// A million players, of whom about a hundred share each score.
fn leaderboard(edit rng: random.Rng, edit sum: Checksum) {
  var players =
    List.filled_by(1_000_000, id => Player { score: rng.below(10_000), name: "player{id}" })
  var board = SortedSet.of(players, is_ahead)
  for step in 0..2_000_000 {
    edit player = players[rng.below(players.size)]
    sum.add(Int(board.remove(player, is_ahead)))
    player.score += rng.below(201) - 100
    sum.add(Int(board.add(player, is_ahead)))
    rank = board.rank(player, is_ahead)
    sum.add(rank)
    if step % 10 == 9 {
      sum.add(board.select(rank)?.score else -1)
      for near in board.range_by_rank(rank - 10, rank + 10) { sum.add(near.score + near.name.size) }
    }
  }
}

// Edits one side of a book, whose prices get worse from `top` in the given direction. Nine edits in
// ten are within 64 ticks of the top, and half of all ticks have a level.
fn trade(
  edit side: SortedMap<Int, Int>,
  top: Int,
  direction: Int,
  before: fn(Int, Int) -> Bool,
  should_walk: Bool,
  edit rng: random.Rng,
  edit sum: Checksum,
) {
  depth = if rng.below(10) == 0 { rng.below(10_000) } else { rng.below(1 + rng.below(64)) }
  price = top + direction * depth
  match rng.below(3) {
    0 => sum.add(side.put(price, 1 + depth, before) else 0)
    1 => sum.add(Int(side.update(price, before, (edit quantity) => quantity += 1)))
    else => sum.add(side.remove(price, before) else 0)
  }

  sum.add(side.first()?.value else 0)
  near = if direction > 0 { side.floor(price + 3, before) } else { side.ceiling(price + 3, before) }
  sum.add(near?.key else 0)
  if should_walk {
    for level in side.range_by_rank(0, 10) { sum.add(level.value) }
  }
}

fn book(edit rng: random.Rng, edit sum: Checksum) {
  var asks = SortedMap<Int, Int>.new(), bids = SortedMap<Int, Int>.new()
  for level in 0..5000 {
    _ = asks.put(100_001 + 2 * level, 1, ascending)
    _ = bids.put(100_000 - 2 * level, 1, descending)
  }

  for step in 0..20_000_000 {
    if rng.below(2) == 0 {
      trade(edit asks, 100_001, 1, ascending, step % 10 == 9, edit rng, edit sum)
    } else {
      trade(edit bids, 100_000, -1, descending, step % 10 == 9, edit rng, edit sum)
    }
  }
}

// Timestamps are 16 apart, and a late one belongs up to 100 entries back.
fn window(edit rng: random.Rng, edit sum: Checksum) {
  size = 1_000_000
  var events = SortedMap<Int, Int>.new()
  for step in 0..size { _ = events.put(16 * step, step, ascending) }
  for step in size..size + 20_000_000 {
    now = 16 * step
    time = if rng.below(20) == 0 { now - 1 - 2 * rng.below(800) } else { now }
    sum.add(events.put(time, step, ascending) else 0)
    sum.add(events.pop_first()?.value else 0)
    if step % 100 == 99 {
      since = now - rng.below(16 * size)
      sum.add(events.count(:included(since), :included(now), ascending))
    }
  }
}

// The keys that are loaded are the even ones, so half of the random keys are found.
fn index(edit rng: random.Rng, edit sum: Checksum) {
  size = 5_000_000
  entries = List.filled_by(size, value => Entry { key: 2 * value, value })
  var map = SortedMap.from_sorted(entries, ascending)
  for step in 0..5_000_000 {
    key = rng.below(2 * size)
    match rng.below(32) {
      0..=15 => sum.add(map.get(key, ascending) else 0)
      16..=19 => sum.add(map.put(key, step, ascending) else 0)
      20..=23 => sum.add(map.remove(key, ascending) else 0)
      24..=25 => sum.add(map.rank(key, ascending))
      26..=27 => sum.add(map.select(key / 2)?.key else 0)
      28..=29 => sum.add(map.count(:included(key), :excluded(key + rng.below(100_000)), ascending))
      30 => {
        var cursor = map.range(:included(key), :unbounded, ascending)
        for _ in 0..10 + rng.below(91) { sum.add(cursor.next()?.value else 0) }
      }
      else => {
        var cursor = map.range(:unbounded, :included(key), ascending).reversed()
        for _ in 0..10 + rng.below(91) { sum.add(cursor.next()?.value else 0) }
      }
    }
  }

  for entry in map.cursor() { sum.add(entry.value) }
  for entry in map.cursor().reversed() { sum.add(entry.value) }
}

// Many short-lived maps of a few entries.
fn tiny(edit rng: random.Rng, edit sum: Checksum) {
  for _ in 0..3_000_000 {
    var map = SortedMap<Int, Int>.new()
    for value in 0..6 { sum.add(map.put(rng.below(16), value, ascending) else 0) }
    sum.add(map.get(rng.below(16), ascending) else 0)
    sum.add(map.remove(rng.below(16), ascending) else 0)
    for entry in map.cursor() { sum.add(entry.key) }
  }
}

// A set that's only ever edited in its middle, as far as can be from both ends.
fn middle(edit sum: Checksum) {
  var set = SortedSet<Int>.new()
  for distance in reverse 1..=2_500_000 {
    sum.add(Int(set.add(distance, ascending)) + Int(set.add(-distance, ascending)))
  }

  while set.remove_at(set.size() / 2) is some(key) { sum.add(key) }
}

// A map whose values take several cache lines each.
fn bulky(edit rng: random.Rng, edit sum: Checksum) {
  var map = SortedMap<Int, [Int; 24]>.new()
  for step in 0..3_000_000 {
    key = rng.below(500_000)
    match rng.below(8) {
      0..=1 => sum.add(Int(map.put(key, [step; 24], ascending) is none))
      2 => sum.add(Int(map.remove(key, ascending) is none))
      else => if map.get(key, ascending) is some(row) { sum.add(row[step % 24]) }
    }
  }
}

fn main() -> u8 {
  [name] = Env.args() else return usage()
  load = Load.from_name(name.utf8_lossy()) else return usage()
  var rng = random.new(1), sum = Checksum {}
  start = Clock.monotonic()
  match load {
    :leaderboard => leaderboard(edit rng, edit sum)
    :book => book(edit rng, edit sum)
    :window => window(edit rng, edit sum)
    :index => index(edit rng, edit sum)
    :tiny => tiny(edit rng, edit sum)
    :middle => middle(edit sum)
    :bulky => bulky(edit rng, edit sum)
  }

  Log.line("{load.name} took {(Clock.monotonic() - start).ms()} ms")
  Console.print("{sum.total}")
  0
}

fn usage() -> u8 {
  Log.line("usage: loads leaderboard|book|window|index|tiny|middle|bulky")
  2
}
