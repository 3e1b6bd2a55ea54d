// Every way to make or edit a map or set, with any comparator. The laws about panics and about
// totals both go through these lists, so a call that's added here is covered by both.

part of proved

// A comparator that gives any answers at all, even different ones for the same two keys. It's a
// port and not a list of answers, because a list runs out, and a loop could count on that to end.
pub port Answers {
  next() -> Bool
}

pub type Origin = new | of | from_sorted
pub type Edit = put | update | remove | move(Key) | remove_at | pop_first | pop_last | clear

inline fn make_map<W: WeightRule<Pair>>(entries: List<Pair>, origin: Origin) -> Dictionary<W> {
  match origin {
    :new => SortedMap.new()
    :of => SortedMap.of(entries, (_, _) => Answers.next())
    :from_sorted => SortedMap.from_sorted(entries, (_, _) => Answers.next())
  }
}

inline fn make_set<W: WeightRule<Key>>(keys: List<Key>, origin: Origin) -> SortedSet<Key, W> {
  match origin {
    :new => SortedSet.new()
    :of => SortedSet.of(keys, (_, _) => Answers.next())
    :from_sorted => SortedSet.from_sorted(keys, (_, _) => Answers.next())
  }
}

inline fn edit_map<W: WeightRule<Pair>, E>(
  edit map: Dictionary<W>,
  step: Edit,
  key: Key,
  number: Int,
  change: fn(edit Int) fails E,
) fails E {
  match step {
    :put => _ = map.put(key, number, (_, _) => Answers.next())
    :update => _ = map.update(key, (_, _) => Answers.next(), change)
    :remove => _ = map.remove(key, (_, _) => Answers.next())
    :move(new_key) => _ = map.move(key, new_key, (_, _) => Answers.next())
    :remove_at => _ = map.remove_at(number)
    :pop_first => _ = map.pop_first()
    :pop_last => _ = map.pop_last()
    :clear => map.clear()
  }
}

inline fn edit_set<W: WeightRule<Key>>(
  edit set: SortedSet<Key, W>,
  step: Edit,
  key: Key,
  rank: Int,
) {
  match step {
    :put | :update => _ = set.add(key, (_, _) => Answers.next())
    :remove => _ = set.remove(key, (_, _) => Answers.next())
    :move(new_key) => _ = set.move(key, new_key, (_, _) => Answers.next())
    :remove_at => _ = set.remove_at(rank)
    :pop_first => _ = set.pop_first()
    :pop_last => _ = set.pop_last()
    :clear => set.clear()
  }
}
