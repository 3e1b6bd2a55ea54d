// The keys, values and rules that several files of tests use.

import ranked { Entry, SortedSet, Weight, WeightRule }

// What a closure that's given to `update` fails with.
pub data Refused {}

pub fn even_keys(count: Int) -> List<Int> { List.filled_by(count, rank => 2 * rank) }

pub fn entries_of(keys: [Int]) -> List<Entry<Int, Int>> { keys.map(key => Entry { key, value: 0 }) }

// An order book's levels. Each has a price, and the shares that are offered at it.
pub fn levels(pairs: [(Int, Int)]) -> List<Entry<Int, Int>> {
  pairs.map(((key, value)) => Entry { key, value })
}

// A leaderboard, whose players weigh their scores.
pub data Standing { name: Text, score: Int }
pub type Points {}
pub type Board = SortedSet<Standing, Points>

pub Points is WeightRule<Standing> {
  fn weight(player: Standing) -> Weight { player.score }
}

pub fn standing(name: Str, score: Int) -> Standing { Standing { name, score } }

pub fn is_ahead(a: Standing, b: Standing) -> Bool {
  a.score > b.score or (a.score == b.score and a.name < b.name)
}

pub fn by_name(a: Standing, b: Standing) -> Bool { a.name < b.name }

// A ticket can't be copied, and has no order of its own. For a type that also has a cleanup, see
// cleanups.tests.
pub unique type Ticket { pub number: Int }
pub type BothNumbers {}

pub BothNumbers is WeightRule<Entry<Ticket, Ticket>> {
  fn weight(entry: Entry<Ticket, Ticket>) -> Weight { entry.key.number + entry.value.number }
}

pub fn by_number(a: Ticket, b: Ticket) -> Bool { a.number < b.number }
