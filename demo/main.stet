// Two uses of the package: a leaderboard's standings, and an order book's price levels.

import ranked { Entry, SortedMap, SortedSet, Weight, WeightRule, ascending }

data Standing { player: Text, score: Int }

// Higher scores come first. Names break ties, or players with equal scores would be the same key.
fn is_ahead(a: Standing, b: Standing) -> Bool {
  a.score > b.score or (a.score == b.score and a.player < b.player)
}

fn show_leaderboard() {
  var board = SortedSet<Standing>.new()
  for (player, score) in [("Ann", 70), ("Bo", 95), ("Cy", 70), ("Di", 40), ("Ed", 88)] {
    _ = board.add(Standing { player, score }, is_ahead)
  }

  // The score is part of the key, so a new score means a new key.
  (was, now) = (Standing { player: "Di", score: 40 }, Standing { player: "Di", score: 90 })
  if board.move(was, now, is_ahead) is some(moved) {
    Console.print("Di goes from number {moved.old_rank + 1} to number {moved.new_rank + 1}")
  }

  for rank, standing in board.range_by_rank(0, 3) {
    Console.print("{rank + 1}. {standing.player} {standing.score}")
  }

  place = board.rank(Standing { player: "Cy", score: 70 }, is_ahead) + 1
  Console.print("Cy is number {place} of {board.size()}")
}

// Each level has a price in cents, and the number of shares on offer, which is its weight.
type Level = Entry<Int, Weight>
type Shares {}

Shares is WeightRule<Level> {
  fn weight(level: Level) -> Weight { level.value }
}

fn show_order_book() {
  levels = [(995, 40), (1000, 25), (1010, 60), (1025, 10)].map(((key, value)) => Level {
    key,
    value: Weight(value),
  })

  var offers = SortedMap<Int, Weight, Shares>.from_sorted(levels, ascending)
  _ = offers.update(1010, ascending, (edit shares) => shares -= 15)

  if offers.floor(1005, ascending) is some(level) {
    Console.print("The nearest level at or below 1005 is {level.key}")
  }

  count = offers.count(:included(1000), :unbounded, ascending)
  Console.print("{count} levels are at 1000 or more:")
  for level in offers.range(:included(1000), :unbounded, ascending).reversed() {
    Console.print("  {level.value} shares at {level.key}")
  }

  cheap = offers.total_between(:unbounded, :included(1005), ascending)
  Console.print("{cheap} of {offers.total()} shares are offered up to 1005")
  if offers.reach(100, :unbounded, :unbounded, :forward, ascending) is some(fill) {
    Console.print("An order for 100 takes its last {fill.part} shares at {fill.entry.key}")
  }
}

fn main() {
  show_leaderboard()
  show_order_book()
}
