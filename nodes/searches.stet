// Finds items by a test, `is_early`. The items that pass it have to come first.

part of node

// Returns the number of items that pass a test.
internal fn Node.count_early(self, is_early: fn(T) -> Bool) -> Count {
  claim result <= @count()
  claim if @is_partitioned(is_early) { result == @rank(is_early) }

  var node: read Node<T, W> = self, position = 0
  while node.branch is some(branch) {
    invariant 0 <= position <= @count() - node.count()
    invariant if @is_partitioned(is_early) {
      node.is_partitioned(is_early) and position + node.rank(is_early) == @rank(is_early)
    }

    child = node.search(is_early)
    position += branch.starts[child]
    node = branch.children[child]
  }

  position + node.search(is_early)
}

// Returns the last item that passes a test.
internal fn Node.last_early(self, is_early: fn(T) -> Bool) -> read T? {
  from self
  claim if @is_partitioned(is_early) { identical(result, @sequence().get(@rank(is_early) - 1)) }

  index = @search(is_early)
  if @branch is some(branch) and branch.children[index].last_early(is_early) is some(item) {
    return item
  }

  @items.get(index - 1)
}

// Returns the first item that doesn't pass a test.
internal fn Node.first_not_early(self, is_early: fn(T) -> Bool) -> read T? {
  from self
  claim if @is_partitioned(is_early) { identical(result, @sequence().get(@rank(is_early))) }

  index = @search(is_early)
  if @branch is some(branch) and branch.children[index].first_not_early(is_early) is some(item) {
    return item
  }

  @items.get(index)
}

// Returns how many of this node's own items pass a test.
inline fn Node.search(self, is_early: fn(T) -> Bool) -> Int {
  claim 0 <= result <= @items.size
  claim if @is_partitioned(is_early) {
    if @is_leaf() {
      result == @rank(is_early)
    } else {
      @children()[result].is_partitioned(is_early)
        and @starts()[result] + @children()[result].rank(is_early) == @rank(is_early)
    }
  }

  proof if not @is_leaf() { parts_are_in_place(self) }
  if @is_leaf() { search.in_leaf(@items, is_early) } else { search.anywhere(@items, is_early) }
}
