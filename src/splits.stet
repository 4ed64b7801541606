// All of one edge's splits together: what's claimed of them, and how they're cut.
import ./edge { DelayMs }
import ./split { Allotment, Split }
import ./topology { Amounts, Rate, Topology }

// These three are by the name of a class.
pub type Demand = Map<Text, Rate>
pub type Assignment = Map<Text, Allotment>
pub type Splits = Map<Text, Split>

// Every class that was reported is accounted for exactly, and no other is.
pub spec fn adds_up_to(splits: Splits, demand: Demand) -> Bool {
  (every class, _ in demand { splits.has(class) }) and every class, split in splits {
    demand.get(class) is some(rate) and split.assigned.values().sum() + split.unserved == rate
  }
}

pub spec fn has_same_demand(a: Splits, b: Splits) -> Bool {
  every class: Text { a.get(class)?.demand == b.get(class)?.demand }
}

// Only their headroom may differ.
pub spec fn has_same_visitors(a: Splits, b: Splits) -> Bool {
  every class: Text {
    a.get(class)?.demand == b.get(class)?.demand
      and a.get(class)?.unserved == b.get(class)?.unserved
      and identical(a.get(class)?.assigned, b.get(class)?.assigned)
  }
}

pub spec fn has_no_more_load(after: Splits, before: Splits) -> Bool {
  every class, split in after {
    before.get(class) is some(was) and every to: Text { split.load_on(to) <= was.load_on(to) }
  }
}

// `after` has lost as much of `excess` as `before` had in headroom, and `left` is the rest.
pub spec fn has_lost_headroom(
  after: Splits,
  before: Splits,
  excess: Amounts,
  left: Amounts,
) -> Bool {
  has_same_visitors(after, before) and has_no_more_load(after, before) and every center: Text {
    taken = min(exact_headroom_at(before, center), excess.get(center) else 0)
    exact_headroom_at(after, center) == exact_headroom_at(before, center) - taken
      and exact_load_on(after, center) == exact_load_on(before, center) - taken
      and (left.get(center) else 0) == (excess.get(center) else 0) - taken
  }
}

// `after` has lost the headroom that an evacuation or a restriction bars from `center`, and no
// other.
pub spec fn has_lost_barred_headroom(
  after: Splits,
  before: Splits,
  center: Str,
  topology: Topology,
) -> Bool {
  every class, split in after {
    is_barred = topology.is_evacuated(center) or not topology.permits(class, center)
    before.get(class) is some(was) and every to: Text {
      split.headroom_at(to) == if is_barred and to == center { 0 } else { was.headroom_at(to) }
    }
  }
}

pub spec fn has_no_new_center(after: Splits, before: Splits) -> Bool {
  every class, split in after {
    before.get(class) is some(was)
      and every to: Text { split.load_on(to) == 0 or was.load_on(to) > 0 }
  }
}

// No restricted class has a share or headroom outside its regions.
pub spec fn stays_in_regions(splits: Splits, topology: Topology) -> Bool {
  every name, split in splits {
    if topology.classes.get(name) is some(class) and class.regions is some(regions) {
      every to: Text {
        split.load_on(to) == 0
          or (topology.centers.get(to) is some(center) and regions.has(center.region))
      }
    }
  }
}

// A load is all that the splits let an edge send, so it includes their headroom.
pub spec fn exact_load_on(splits: Splits, center: Str) -> Int {
  splits.values().sum(split => split.load_on(center))
}

pub spec fn exact_headroom_at(splits: Splits, center: Str) -> Int {
  splits.values().sum(split => split.headroom_at(center))
}

pub spec fn wanted_load_on(wanted: Assignment, center: Str) -> Int {
  wanted.values().sum(shares => shares.load_on(center))
}

// Each class has the shares that were wanted for it, unless they're more than its demand.
pub spec fn carries_out(splits: Splits, wanted: Assignment) -> Bool {
  every class, split in splits {
    every center: Text {
      load = wanted.get(class)?.load_on(center) else 0
      split.load_on(center) <= load and (split.rate_to(center) == load or split.unserved == 0)
    }
  }
}

pub fn load_on(splits: Splits, center: Str) -> Int {
  claim result == exact_load_on(splits, center)
  claim result > 0 or every _, split in splits { split.load_on(center) == 0 }

  var load = 0
  for _, split in splits { load += split.load_on(center) }
  load
}

// Adds each center that the splits send to.
pub fn add_centers(edit centers: Set<Text>, splits: Splits) {
  claim every center: Text {
    centers.has(center) or (not (old centers).has(center) and exact_load_on(splits, center) == 0)
  }

  for _, split in splits {
    for center, _ in split.assigned { centers.add(center) }
    for center, _ in split.headroom { centers.add(center) }
  }
}

// Takes away the headroom that an evacuation or a restriction bars from a center.
pub fn cut_barred_headroom(edit splits: Splits, center: Str, topology: Topology) {
  claim has_same_visitors(splits, old splits)
  claim has_lost_barred_headroom(splits, old splits, center, topology)
  claim every to: Text { exact_load_on(splits, to) <= exact_load_on(old splits, to) }

  for class, edit split in splits {
    invariant every name, now in splits {
      is_cut = not _rest.has(name)
        and (topology.is_evacuated(center) or not topology.permits(name, center))
      (old splits).get(name) is some(was) and every to: Text {
        now.headroom_at(to) == if is_cut and to == center { 0 } else { was.headroom_at(to) }
      }
    }

    if topology.is_evacuated(center) or not topology.permits(class, center) {
      _ = split.cut_headroom(center, split.headroom_at(center))
    }
  }
}

// Returns how much of `amount` it couldn't cut, for lack of headroom at the center.
fn cut_headroom_at(edit splits: Splits, center: Str, amount: Size) -> Size {
  claim result == max(amount - exact_headroom_at(old splits, center), 0)
  claim every name: Text {
    taken = if name == center { amount - result } else { 0 }
    exact_headroom_at(splits, name) == exact_headroom_at(old splits, name) - taken
      and exact_load_on(splits, name) == exact_load_on(old splits, name) - taken
  }

  claim has_same_visitors(splits, old splits) and has_no_more_load(splits, old splits)

  var left = amount
  for _, edit split in splits { left -= split.cut_headroom(center, left) }
  left
}

// Takes as much of `excess` as it can out of the headroom, and returns the rest.
pub fn cut_headroom(edit splits: Splits, excess: Amounts) -> Amounts {
  claim has_lost_headroom(splits, old splits, excess, result)

  var left: Amounts = Map()
  for center, amount in excess {
    invariant every name: Text {
      done = if _rest.has(name) { 0 } else { excess.get(name) else 0 }
      taken = min(exact_headroom_at(old splits, name), done)
      exact_headroom_at(splits, name) == exact_headroom_at(old splits, name) - taken
        and exact_load_on(splits, name) == exact_load_on(old splits, name) - taken
        and (left.get(name) else 0) == done - taken
    }

    left[center] = cut_headroom_at(edit splits, center, amount)
  }

  left
}

// Returns how much of `amount` it couldn't cut, for lack of traffic on the center.
pub fn cut(edit splits: Splits, center: Str, amount: Size, delays: Map<Text, DelayMs>) -> Size {
  claim exact_load_on(splits, center) == exact_load_on(old splits, center) - (amount - result)
  claim result == max(amount - exact_load_on(old splits, center), 0)
  claim every other: Text {
    other == center or exact_load_on(splits, other) == exact_load_on(old splits, other)
  }

  claim has_same_demand(splits, old splits)
  claim has_no_new_center(splits, old splits)

  var left = amount
  for _, edit split in splits { left -= split.cut(center, left, delays) }
  left
}
