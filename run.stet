// Items that are neighbors both in a tree's sequence and in memory.

import ./search

// `origin` is the position in the tree of items[0], and `step` is 1, or -1 if they're in reverse.
internal type Run<T: Owned> { items: [T], origin: Int, step: Int }
  where -1 <= origin <= 1 << 57 and (step == 1 or step == -1)

internal fn Run.new(items: [T], start: Size) -> Run<T> { Run { items, origin: start, step: 1 } }

internal fn Run.reversed(items: [T], start: Size) -> Run<T> {
  Run { items, origin: start + items.size - 1, step: -1 }
}

fn Run.index_of(self, position: Size) -> Int {
  claim result == @offset_of(position)

  (position - @origin) * @step
}

internal fn Run.has(self, position: Size) -> Bool { 0 <= @index_of(position) < @items.size }

internal fn Run.get(take self, position: Size) -> read T {
  proved require @covers(position)

  @items[@index_of(position)]
}

// Starts loading the items from one position to another, as far as this run has them.
internal fn Run.prefetch(self, one: Size, another: Size) {
  (a, b) = (@index_of(one), @index_of(another))
  for index in max(min(a, b), 0)..min(max(a, b) + 1, @items.size) by search.items_per_line {
    @items.prefetch(index)
  }
}

// The claims say `has` and `get` this way, since a proof's positions have no limit.

spec fn Run.offset_of(self, position: Int) -> Int {
  if @step == 1 { position - @origin } else { @origin - position }
}

internal spec fn Run.covers(self, position: Int) -> Bool { 0 <= @offset_of(position) < @items.size }

internal spec fn Run.at(self, position: Int) -> T {
  require @covers(position)

  @items[@offset_of(position)]
}
