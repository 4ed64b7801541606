// Lemmas about adding up the values in a Map.

// If no key has more in `a` than in `b`, then `a` has no more in all, whatever their orders.
pub proof fn sum_le_by_key<V: Copy>(a: Map<Text, V>, b: Map<Text, V>, f: fn(V) -> Int) {
  require every _, value in b { f(value) >= 0 }
  require every key, value in a {
    f(value) <= if b.get(key) is some(other) { f(other) } else { 0 }
  }

  claim a.values().sum(f) <= b.values().sum(f)

  sum_le_across(a, b, f, f)
}

// The same, for Maps whose values are of different types.
pub proof fn sum_le_across<A: Copy, B: Copy>(
  a: Map<Text, A>,
  b: Map<Text, B>,
  f: fn(A) -> Int,
  g: fn(B) -> Int,
) {
  require every _, value in b { g(value) >= 0 }
  require every key, value in a {
    f(value) <= if b.get(key) is some(other) { g(other) } else { 0 }
  }

  claim a.values().sum(f) <= b.values().sum(g)

  entries_sum_le(a.entry_list(), SpecMap.of(b), f, g)
}

pub proof fn entries_sum_le<A: Copy, B: Copy>(
  a: [MapEntry<Text, A>],
  b: SpecMap<Text, B>,
  f: fn(A) -> Int,
  g: fn(B) -> Int,
) {
  require a.all_distinct(entry => entry.key)
  require every key: Text {
    if b.get(key) is some(value) { g(value) >= 0 }
  }

  require every entry in a {
    f(entry.value) <= if b.get(entry.key) is some(other) { g(other) } else { 0 }
  }

  claim a.sum(entry => f(entry.value)) <= b.entry_list().sum(entry => g(entry.value))

  if a.last() is some(last) { entries_sum_le(a[..a.size - 1], b.without(last.key), f, g) }
}
