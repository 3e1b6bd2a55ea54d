// Items that are neighbors both in a tree's sequence and in memory.

import ./search

// `start` is the position in the tree of the first item.
internal type Run<T: Owned> { items: [T], start: Int }

internal fn Run.new(items: [T], start: Int) -> Run<T> { Run { items, start } }

internal fn Run.has(self, position: Int) -> Bool { 0 <= position - @start < @items.size }

internal fn Run.get(take self, position: Int) -> read T { @items[position - @start] }

// Starts loading the items from one position to another, as far as this run has them.
internal fn Run.prefetch(self, one: Int, another: Int) {
  low = max(min(one, another) - @start, 0)
  high = min(max(one, another) - @start + 1, @items.size)
  for index in low..high by search.items_per_line { @items.prefetch(index) }
}
