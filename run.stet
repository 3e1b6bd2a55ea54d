// Items that are neighbors both in a tree's sequence and in memory.

import ./search

// `origin` is the position in the tree of items[0], and `step` is 1, or -1 if they're in reverse.
internal type Run<T: Owned> { items: [T], origin: Int, step: Int }
  claim @step == 1 or @step == -1
  claim -1 <= @origin <= 1 << 57

internal fn Run.new(items: [T], start: Int) -> Run<T> {
  proved require is_position(start)

  Run { items, origin: start, step: 1 }
}

internal fn Run.reversed(items: [T], start: Int) -> Run<T> {
  proved require is_position(start)

  Run { items, origin: start + items.size - 1, step: -1 }
}

fn Run.index_of(self, position: Int) -> Int {
  proved require is_position(position)
  claim result == @offset_of(position)

  (position - @origin) * @step
}

internal fn Run.has(self, position: Int) -> Bool {
  proved require is_position(position)

  0 <= @index_of(position) < @items.size
}

internal fn Run.get(take self, position: Int) -> read T {
  proved require is_position(position) and @covers(position)

  @items[@index_of(position)]
}

// Starts loading the items from one position to another, as far as this run has them.
internal fn Run.prefetch(self, one: Int, another: Int) {
  proved require is_position(one) and is_position(another)

  (a, b) = (@index_of(one), @index_of(another))
  for index in max(min(a, b), 0)..min(max(a, b) + 1, @items.size) by search.items_per_line {
    @items.prefetch(index)
  }
}

spec fn is_position(position: Int) -> Bool { 0 <= position <= 1 << 56 }

// The claims say `has` and `get` this way, since a proof's positions have no limit.

spec fn Run.offset_of(self, position: Int) -> Int {
  if @step == 1 { position - @origin } else { @origin - position }
}

internal spec fn Run.covers(self, position: Int) -> Bool { 0 <= @offset_of(position) < @items.size }

internal spec fn Run.at(self, position: Int) -> T {
  require @covers(position)

  @items[@offset_of(position)]
}
