// Generated sets are too small to have a root.
test "adding a key that's there changes nothing, wherever it's stored" {
  keys = List.filled_by(500, place => Key { place, label: 0 })
  var set = SortedSet.from_sorted(keys, before)
  for place in 0..500 { expect not set_add(edit set, Key { place, label: 1 }) }

  expect set.cursor().map(key => copy key) == keys
}
