// `ascending` and `descending` are consistent orders, as the other laws need a comparator to be.
// Floats are the hard case, since `<` is false whenever it meets a NaN.

part of proved

// No two keys are each before the other, and if two are in order, a third can't tie with both.
spec fn is_consistent<K>(a: K, b: K, c: K, before: fn(K, K) -> Bool) -> Bool {
  not (before(a, b) and before(b, a)) and (not before(a, c) or before(a, b) or before(b, c))
}

pub proof fn ints_are_ordered(a: Int, b: Int, c: Int) {
  claim is_consistent(a, b, c, ascending) and is_consistent(a, b, c, descending)
  claim ascending(a, b) == (a < b) and descending(a, b) == (a > b)
}

pub proof fn floats_are_ordered(a: F64, b: F64, c: F64) {
  claim is_consistent(a, b, c, ascending) and is_consistent(a, b, c, descending)
  claim if not (a.is_nan() or b.is_nan()) {
    ascending(a, b) == (a < b) and descending(a, b) == (a > b)
  }
}
