// Generated sets are too small to have a root.
test "adding a key that's there changes nothing, wherever it's stored" {
  keys = List.filled_by(500, weight => Key { weight, label: 0 })
  var set = SortedSet.from_sorted(keys, before)
  for weight in 0..500 { expect not set_add(edit set, Key { weight, label: 1 }) }
  expect set.cursor().map(key => copy key) == keys
}
