// A lemma about adding up the values in a Map.

// If no key has more in `a` than in `b`, then `a` has no more in all, whatever their orders.
pub proof fn sum_le_by_key<V: Copy>(a: Map<Text, V>, b: Map<Text, V>, f: fn(V) -> Int) {
  require every _, value in b { f(value) >= 0 }
  require every key, value in a {
    f(value) <= if b.get(key) is some(other) { f(other) } else { 0 }
  }

  claim a.values().sum(f) <= b.values().sum(f)

  entries_sum_le(a.entry_list(), SpecMap.of(b), f)
}

pub proof fn entries_sum_le<V: Copy>(a: [MapEntry<Text, V>], b: SpecMap<Text, V>, f: fn(V) -> Int) {
  require a.all_distinct(entry => entry.key)
  require every key: Text {
    if b.get(key) is some(value) { f(value) >= 0 }
  }

  require every entry in a {
    f(entry.value) <= if b.get(entry.key) is some(other) { f(other) } else { 0 }
  }

  claim a.sum(entry => f(entry.value)) <= b.entry_list().sum(entry => f(entry.value))

  if a.last() is some(last) {
    entries_sum_le(a[..a.size - 1], b.without(last.key), f)
    map_sum_without(b.entry_list(), last.key, entry => f(entry.value))
  }
}
