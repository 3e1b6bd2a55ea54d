test "each search finds every point in a list of any size" {
  for size in 0..140 {
    items = List.filled_by(size, item => item)
    for point in 0..=size {
      expect in_leaf(items, item => item < point) == point
      expect near_end(items, item => item < point) == point
    }
  }
}
