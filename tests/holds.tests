// A type that has a cleanup, and a record of the cleanups that have run.

import ranked { Entry, Weight, WeightRule }

pub port Desk {
  release(name: Str)
}

pub unique type Hold { pub readonly name: Text, pub readonly seats: Weight }
  cleanup Desk.release(name)

pub fn Hold.new(name: Str, seats: Weight = 1) -> Hold { Hold { name, seats } }

pub fn by_name(a: Hold, b: Hold) -> Bool { a.name < b.name }

pub type FakeDesk { pub released: List<Text> = [] }

pub FakeDesk is Desk {
  fn release(edit self, name: Str) { @released.push(name) }
}

pub type Seats {}

pub Seats is WeightRule<Entry<Int, Hold>> {
  fn weight(entry: Entry<Int, Hold>) -> Weight { entry.value.seats }
}
