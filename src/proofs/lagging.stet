// Proves that an edge's backlogs cover the traffic that it really sends, however far behind it is.
//
// A history is the values that an Edge has had, oldest first. The real edge may be using the splits
// of any of them, unless it has confirmed a later version.
part of edge

// Every method of Edge leaves a value that follows the one before.
spec fn is_history(history: [Edge]) -> Bool {
  every i in 1..history.size { history[i].follows(history[i - 1]) }
}

// Whichever splits it's using, it sends a center no more than what's planned plus what's leaving.
// And switching to the newest adds no more than what's arriving.
pub proof fn old_splits_are_covered(history: [Edge], used: Int, now: Int, center: Str) {
  require is_history(history), 0 <= used <= now < history.size
  require history[now].confirmed <= history[used].version

  spec sent = exact_load_on(history[used].splits, center)
  spec planned = exact_load_on(history[now].splits, center)
  claim sent <= planned + history[now].exact_leaving(center)
  claim planned - sent <= history[now].exact_arriving(center)

  stays_in_bounds(history, used, now, center)
}

// Nor does switching to any splits in between, unless its arrivals have been withdrawn since those.
pub proof fn any_switch_is_covered(history: [Edge], used: Int, next: Int, now: Int, center: Str) {
  require is_history(history), 0 <= used <= next <= now < history.size
  require history[now].confirmed <= history[used].version
  require every i in next + 1..=now { history[i].keeps_arrivals_of(history[i - 1]) }

  claim exact_load_on(history[next].splits, center) - exact_load_on(history[used].splits, center)
    <= history[now].exact_arriving(center)

  never_goes_back(history, next, now)
  stays_in_bounds(history, used, next, center)
  stays_arriving(history, next, now, center, history[used].version)
}

proof fn never_goes_back(history: [Edge], from: Int, to: Int) {
  require is_history(history), 0 <= from <= to < history.size

  claim history[from].version <= history[to].version
  claim history[from].confirmed <= history[to].confirmed

  if from < to { never_goes_back(history, from, to - 1) }
}

proof fn stays_in_bounds(history: [Edge], used: Int, now: Int, center: Str) {
  require is_history(history), 0 <= used <= now < history.size
  require history[now].confirmed <= history[used].version

  claim history[now].least_sent(center, history[used].version)
    <= exact_load_on(history[used].splits, center)
    <= history[now].most_sent(center, history[used].version)

  if used < now { stays_in_bounds(history, used, now - 1, center) }
}

proof fn stays_arriving(history: [Edge], from: Int, now: Int, center: Str, using: Int) {
  require is_history(history), 0 <= from <= now < history.size
  require history[now].confirmed <= using <= history[from].version
  require every i in from + 1..=now { history[i].keeps_arrivals_of(history[i - 1]) }

  claim history[from].arriving_after(center, using) <= history[now].arriving_after(center, using)

  if from < now {
    never_goes_back(history, from, now - 1)
    stays_arriving(history, from, now - 1, center, using)
  }
}
