// Two uses of the package: a leaderboard's standings, and an order book's price levels.

import ranked { Entry, SortedMap, SortedSet, ascending }

data Standing { player: Text, score: Int }

// Higher scores come first. Names break ties, or players with equal scores would be the same key.
fn is_ahead(a: Standing, b: Standing) -> Bool {
  a.score > b.score or (a.score == b.score and a.player < b.player)
}

fn show_leaderboard() {
  var board = SortedSet<Standing>.new()
  for (player, score) in [("Ann", 70), ("Bo", 95), ("Cy", 70), ("Di", 40), ("Ed", 88)] {
    _ = board.add(Standing { player, score }, is_ahead)
  }

  // The score is part of the key, so a new score means a new key.
  _ = board.remove(Standing { player: "Di", score: 40 }, is_ahead)
  _ = board.add(Standing { player: "Di", score: 90 }, is_ahead)

  for rank, standing in board.range_by_rank(0, 3) {
    Console.print("{rank + 1}. {standing.player} {standing.score}")
  }

  place = board.rank(Standing { player: "Cy", score: 70 }, is_ahead) + 1
  Console.print("Cy is number {place} of {board.size()}")
}

fn show_order_book() {
  // Each level has a price in cents, and the number of shares on offer.
  levels =
    [(995, 40), (1000, 25), (1010, 60), (1025, 10)].map(((key, value)) => Entry { key, value })
  var offers = SortedMap<Int, Int>.from_sorted(levels, ascending)
  _ = offers.update(1010, ascending, (edit shares) => shares -= 15)

  if offers.floor(1005, ascending) is some(level) {
    Console.print("The nearest level at or below 1005 is {level.key}")
  }

  count = offers.count(:included(1000), :unbounded, ascending)
  Console.print("{count} levels are at 1000 or more:")
  for level in offers.range(:included(1000), :unbounded, ascending).reversed() {
    Console.print("  {level.value} shares at {level.key}")
  }
}

fn main() {
  show_leaderboard()
  show_order_book()
}
