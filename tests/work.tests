// The calls whose work test/work.stet counts. Each job is run once with its calls and once without,
// so that the script can leave out the work of setting it up.

import random
import ranked {
  Cursor, Direction, Entry, SortedMap, SortedSet, Unweighted, Weight, WeightRule, ascending,
  descending,
}
import ./samples { entries_of, even_keys }

type Collection = map | set | weighted_map | weighted_set

// Only one key in 4,096 weighs anything, so a search that walked over the others would show.
type Sparse {}

Sparse is WeightRule<Int> {
  fn weight(key: Int) -> Weight { Int(key % 4096 == 0) }
}

Sparse is WeightRule<Entry<Int, Int>> {
  fn weight(entry: Entry<Int, Int>) -> Weight { Int(entry.key % 4096 == 0) }
}

type WeightedMap = SortedMap<Int, Int, Sparse>
type WeightedSet = SortedSet<Int, Sparse>

// These should take logarithmic time. A set makes its nearest call for `get` and `update`.
type Call =
  | size
  | select
  | ends
  | get
  | has
  | rank
  | floor
  | ceiling
  | predecessor
  | successor
  | count
  | short_range
  | short_range_by_rank
  | seek
  | short_reversed
  | put_new
  | put_again
  | update
  | remove
  | move_far
  | move_in_place
  | move_refused
  | remove_at
  | push_first
  | push_last
  | pop_first
  | pop_last

// So should these, which only a weighted collection has.
type Weighted = map | set
type Question = total | total_between | total_by_rank | reach(Direction)

const questions: [Question; _] = [
  :total,
  :total_between,
  :total_by_rank,
  :reach(:forward),
  :reach(:backward),
]

// These should take constant time for each entry.
type Walk = forward | backward | reversed
type Load = distinct | repeated

const calls_per_job = 500

// What's done with a collection of some size. A load makes one, and the others are given one.
type Job = calls(Call) | walk(Walk) | load(Load)

fn run_job(collection: Collection, job: Job, size: Int, should_call: Bool) {
  match collection {
    :map => run_on_map<Unweighted>(job, size, should_call)
    :set => run_on_set<Unweighted>(job, size, should_call)
    :weighted_map => run_on_map<Sparse>(job, size, should_call)
    :weighted_set => run_on_set<Sparse>(job, size, should_call)
  }
}

fn run_on_map<W: WeightRule<Entry<Int, Int>>>(job: Job, size: Int, should_call: Bool) {
  (entries, ranks) = (entries_of(keys_for(job, size)), ranks_for(job, size))
  if job is :load(_) and not should_call { return }
  var map = SortedMap<Int, Int, W>.from_sorted(entries, ascending)
  if not should_call { return }
  match job {
    :calls(call) => for step, rank in ranks { call_map(edit map, call, rank, 2 * size + step) }
    :walk(walk) => walk_all(map.cursor(), walk)
    :load(_) => {}
  }
}

fn run_on_set<W: WeightRule<Int>>(job: Job, size: Int, should_call: Bool) {
  (keys, ranks) = (keys_for(job, size), ranks_for(job, size))
  if job is :load(_) and not should_call { return }
  var set = SortedSet<Int, W>.from_sorted(keys, ascending)
  if not should_call { return }
  match job {
    :calls(call) => for step, rank in ranks { call_set(edit set, call, rank, 2 * size + step) }
    :walk(walk) => walk_all(set.cursor(), walk)
    :load(_) => {}
  }
}

fn keys_for(job: Job, size: Int) -> List<Int> {
  :load(load) = job else return even_keys(size)
  List.filled_by(size, index => if load is :repeated { index / 2 } else { index })
}

// Returns the places at which a job makes its calls, which are all over the collection.
fn ranks_for(job: Job, size: Int) -> List<Int> {
  if job is not :calls(_) { return [] }
  var rng = random.new(1)
  List.filled_by(calls_per_job, _ => rng.below(size - calls_per_job))
}

// Asks about ranges of every length.
fn run_questions(collection: Weighted, question: Question, size: Int, should_call: Bool) {
  var rng = random.new(1)
  ranks = List.filled_by(calls_per_job, _ => rng.below(size))
  map = WeightedMap.from_sorted(entries_of(even_keys(size)), ascending)
  set = WeightedSet.from_sorted(even_keys(size), ascending)
  if not should_call { return }
  for rank in ranks {
    (key, amount) = (2 * rank, 1 + rank / 4096)
    match (collection, question) {
      (:map, :total) => _ = map.total()
      (:set, :total) => _ = set.total()
      (:map, :total_between) => _ = map.total_between(:included(key / 2), :included(key), ascending)
      (:set, :total_between) => _ = set.total_between(:included(key / 2), :included(key), ascending)
      (:map, :total_by_rank) => _ = map.total_by_rank(rank / 2, rank)
      (:set, :total_by_rank) => _ = set.total_by_rank(rank / 2, rank)
      (:map, :reach(way)) =>
        expect map.reach(amount, :unbounded, :included(key), way, ascending) is not none
      (:set, :reach(way)) =>
        expect set.reach(amount, :unbounded, :included(key), way, ascending) is not none
    }
  }
}

// `beyond` is greater than any key so far.
fn call_map<W: WeightRule<Entry<Int, Int>>>(
  edit map: SortedMap<Int, Int, W>,
  call: Call,
  rank: Int,
  beyond: Int,
) {
  key = 2 * rank
  match call {
    :size => _ = (map.size(), map.is_empty())
    :select => _ = map.select(rank)
    :ends => _ = (map.first(), map.last())
    :get => _ = map.get(key, ascending)
    :has => _ = map.has(key, ascending)
    :rank => _ = map.rank(key, ascending)
    :floor => _ = map.floor(key, ascending)
    :ceiling => _ = map.ceiling(key, ascending)
    :predecessor => _ = map.predecessor(key, ascending)
    :successor => _ = map.successor(key, ascending)
    :count => _ = map.count(:included(key), :unbounded, ascending)
    :short_range => walk_a_few(map.range(:included(key), :unbounded, ascending))
    :short_range_by_rank => walk_a_few(map.range_by_rank(rank, beyond))
    :seek => seek_around(map.cursor(), rank)
    :short_reversed => walk_a_few_back(map.range_by_rank(0, rank))
    :put_new => _ = map.put(key + 1, 1, ascending)
    :put_again => _ = map.put(key, 1, ascending)
    :update => _ = map.update(key, ascending, (edit value) => value += 1)
    :remove => _ = map.remove(key, ascending)
    :move_far => _ = map.move(key, (beyond - key) | 1, ascending)
    :move_in_place => _ = map.move(key, key, ascending)
    :move_refused => _ = map.move(key, key + 2, ascending)
    :remove_at => _ = map.remove_at(rank)
    :push_first => _ = map.put(-beyond, 1, ascending)
    :push_last => _ = map.put(beyond, 1, ascending)
    :pop_first => _ = map.pop_first()
    :pop_last => _ = map.pop_last()
  }
}

fn call_set<W: WeightRule<Int>>(edit set: SortedSet<Int, W>, call: Call, rank: Int, beyond: Int) {
  key = 2 * rank
  match call {
    :size => _ = (set.size(), set.is_empty())
    :select => _ = set.select(rank)
    :ends => _ = (set.first(), set.last())
    :get | :has => _ = set.has(key, ascending)
    :rank => _ = set.rank(key, ascending)
    :floor => _ = set.floor(key, ascending)
    :ceiling => _ = set.ceiling(key, ascending)
    :predecessor => _ = set.predecessor(key, ascending)
    :successor => _ = set.successor(key, ascending)
    :count => _ = set.count(:included(key), :unbounded, ascending)
    :short_range => walk_a_few(set.range(:included(key), :unbounded, ascending))
    :short_range_by_rank => walk_a_few(set.range_by_rank(rank, beyond))
    :seek => seek_around(set.cursor(), rank)
    :short_reversed => walk_a_few_back(set.range_by_rank(0, rank))
    :put_new => _ = set.add(key + 1, ascending)
    :put_again | :update => _ = set.add(key, ascending)
    :remove => _ = set.remove(key, ascending)
    :move_far => _ = set.move(key, (beyond - key) | 1, ascending)
    :move_in_place => _ = set.move(key, key, ascending)
    :move_refused => _ = set.move(key, key + 2, ascending)
    :remove_at => _ = set.remove_at(rank)
    :push_first => _ = set.add(-beyond, ascending)
    :push_last => _ = set.add(beyond, ascending)
    :pop_first => _ = set.pop_first()
    :pop_last => _ = set.pop_last()
  }
}

fn walk_a_few<T: Owned, W: WeightRule<T>>(take cursor: Cursor<T, W>) {
  for _ in 0..3 { _ = cursor.next() }
}

fn walk_a_few_back<T: Owned, W: WeightRule<T>>(take cursor: Cursor<T, W>) {
  var backward = cursor.reversed()
  for _ in 0..3 { _ = backward.next() }
}

fn seek_around<T: Owned, W: WeightRule<T>>(take cursor: Cursor<T, W>, rank: Int) {
  cursor.seek_end()
  _ = cursor.previous()
  cursor.seek_start()
  cursor.seek(rank)
  _ = (cursor.next(), cursor.rank(), cursor.count())
}

fn walk_all<T: Owned, W: WeightRule<T>>(take cursor: Cursor<T, W>, walk: Walk) {
  match walk {
    :forward => for _ in take cursor {}
    :backward => {
      cursor.seek_end()
      while cursor.previous() is not none {}
    }
    :reversed => for _ in cursor.reversed() {}
  }
}

// `one_reading` only looks through one of the two keys, as any search for a NaN in it has to.
type Comparator = ascending | descending | one_reading

const comparators: [Comparator; _] = [:ascending, :descending]

// These can't hold a NaN.
type Tail = text | ints | texts | records | lists

data Tag is Ordered { name: Text, is_shown: Bool }

fn run_tails(tail: Tail, comparator: Comparator, size: Int, should_call: Bool) {
  match tail {
    :text => compare_keys("x".repeat(size), comparator, should_call)
    :ints => compare_keys(List.filled(size, 7), comparator, should_call)
    :texts => compare_keys(List.filled_by(size, index => "tag {index}"), comparator, should_call)
    :records =>
      compare_keys(List.filled(size, Tag { name: "new", is_shown: true }), comparator, should_call)
    :lists => compare_keys(List.filled(size, List.filled(2, 7)), comparator, should_call)
  }
}

fn run_floats(comparator: Comparator, size: Int, should_call: Bool) {
  compare_keys(List.filled(size, 0.5), comparator, should_call)
}

// Compares keys that are a whole number, which decides the order, and then a tail, which doesn't.
fn compare_keys<T: Ordered + Copy>(tail: T, comparator: Comparator, should_call: Bool) {
  keys = List.filled_by(10, number => (number, tail))
  if not should_call { return }
  for a in keys {
    for b in keys {
      if a.0 == b.0 { continue }
      match comparator {
        :ascending => expect ascending(a, b) == (a.0 < b.0)
        :descending => expect descending(a, b) == (a.0 > b.0)
        :one_reading => expect a == a
      }
    }
  }
}
