// How one edge divides one class of traffic among the centers.
import json { Json }
import server/store
import ./edge { DelayMs }
import ./topology { Rate }

// Traffic by the name of the center that it goes to.
pub type Shares = Map<Text, Rate>

// The shares that a split is meant to have.
pub data Allotment { assigned: Shares = Map(), headroom: Shares = Map() }

pub fn Allotment.rate_to(self, center: Str) -> Rate { @assigned.get(center) else 0 }

pub fn Allotment.load_on(self, center: Str) -> Size {
  @rate_to(center) + (@headroom.get(center) else 0)
}

pub type Split {
  pub readonly demand: Rate,
  pub readonly assigned: Shares,
  pub readonly headroom: Shares = Map(),  // What the edge may send as well, without asking first.
  pub readonly unserved: Rate,
}
  claim @assigned.values().sum() + @unserved == @demand
  claim every _, rate in @assigned { rate > 0 }
  claim every _, rate in @headroom { rate > 0 }
  claim @unserved == 0 or @headroom.is_empty()

pub Split is Json
pub Split is store.Row

// Equal delays go by name.
pub fn nearest_first(centers: [Text], delays: Map<Text, DelayMs>) -> List<Text> {
  claim every center: Text { result.has(center) == centers.has(center) }

  centers.sorted_by(center => (delays[center], center[..]))
}

// Assigns as much of `wanted` as `demand` calls for, to the centers in `usable` alone. If there's
// less demand than was wanted, it's the last of those centers that get less.
//
// What that leaves of the centers in `open` serves any other demand, and then up to `most_headroom`
// of it stays as headroom. Both start from the first of those centers.
pub fn Split.fit(
  demand: Rate,
  wanted: Allotment,
  usable: [Text],
  open: [Text],
  most_headroom: Rate,
) -> Split {
  claim result.demand == demand
  claim every center, _ in result.assigned { usable.has(center) or open.has(center) }
  claim every center, _ in result.headroom { open.has(center) }
  claim every center: Text { result.load_on(center) <= wanted.load_on(center) }
  claim result.headroom.values().sum() <= most_headroom
  claim if result.unserved > 0 or result.headroom.values().sum() < most_headroom {
    every center in open { result.load_on(center) == wanted.load_on(center) }
  }

  // Only those who would be unserved use headroom.
  claim every center: Text {
    open.has(center) or result.rate_to(center) <= wanted.rate_to(center)
  }

  claim if result.unserved > 0
      or any center, rate in result.assigned { rate > wanted.rate_to(center) } {
    every center in usable { result.rate_to(center) >= wanted.rate_to(center) }
  }

  var assigned: Shares = Map(), unserved: Rate = demand
  for done, center in usable {
    invariant assigned.values().sum() + unserved == demand
    invariant every name, rate in assigned { 0 < rate <= wanted.rate_to(name) and usable.has(name) }
    invariant unserved == 0 or every name, rate in assigned { rate == wanted.rate_to(name) }
    invariant unserved == 0 or every i in 0..done {
      (assigned.get(usable[i]) else 0) == wanted.rate_to(usable[i])
    }

    rate = min(wanted.rate_to(center), unserved)
    if rate == 0 or assigned.has(center) { continue }
    assigned[center] = rate
    unserved -= rate
  }

  var headroom: Shares = Map(), lacking: Rate = most_headroom
  spec first = assigned
  spec is_short = unserved > 0
  for done, center in open {
    invariant assigned.values().sum() + unserved == demand
    invariant headroom.values().sum() + lacking == most_headroom
    invariant every name, rate in assigned { rate > 0 and (usable.has(name) or open.has(name)) }
    invariant every name, rate in headroom { rate > 0 and open.has(name) and unserved == 0 }
    invariant every name: Text { open.has(name) or assigned.get(name) == first.get(name) }
    invariant is_short or (unserved == 0 and identical(assigned, first))
    invariant every name: Text {
      (first.get(name) else 0) <= (assigned.get(name) else 0)
        and (assigned.get(name) else 0) + (headroom.get(name) else 0) <= wanted.load_on(name)
    }

    invariant (unserved == 0 and lacking == 0) or every i in 0..done {
      (assigned.get(open[i]) else 0) + (headroom.get(open[i]) else 0) == wanted.load_on(open[i])
    }

    (rate, held) = (assigned.get(center) else 0, headroom.get(center) else 0)
    spare = wanted.load_on(center) - rate - held
    used = min(spare, unserved)
    kept = min(spare - used, lacking)
    if used > 0 { assigned[center] = rate + used }
    if kept > 0 { headroom[center] = held + kept }
    unserved -= used
    lacking -= kept
  }

  Split { demand, assigned, headroom, unserved }
}

pub fn Split.allotment(self) -> Allotment { Allotment { assigned: @assigned, headroom: @headroom } }

pub fn Split.rate_to(self, center: Str) -> Rate { @assigned.get(center) else 0 }

pub fn Split.headroom_at(self, center: Str) -> Rate { @headroom.get(center) else 0 }

// The most that it lets the edge send to a center.
pub fn Split.load_on(self, center: Str) -> Size { @rate_to(center) + @headroom_at(center) }

// Takes up to `most` from a center's share, and returns how much that was.
fn lower(edit shares: Shares, center: Str, most: Size) -> Rate {
  share = shares.get(center) else return 0
  rate = min(share, most)
  if rate == share { shares.swap_remove(center) } else { shares[center] = share - rate }
  rate
}

// Takes away up to `most` of the headroom at a center, and returns how much that was.
pub fn Split.cut_headroom(edit self, center: Str, most: Size) -> Rate {
  claim result == min((old self).headroom_at(center), most)
  claim identical(self, Split { ..old self, headroom: @headroom })
  claim @headroom_at(center) == (old self).headroom_at(center) - result
  claim every other: Text {
    other == center or @headroom_at(other) == (old self).headroom_at(other)
  }

  lower(edit @headroom, center, most)
}

// Takes up to `most` off a center's load, headroom first, and returns how much that was. Visitors
// who lose their place use the headroom at other centers.
pub fn Split.cut(edit self, center: Str, most: Size, delays: Map<Text, DelayMs>) -> Size {
  claim result == min((old self).load_on(center), most) and @demand == old @demand
  claim @load_on(center) == (old self).load_on(center) - result
  claim every other: Text {
    other == center or @load_on(other) == (old self).load_on(other)
  }

  taken = @cut_headroom(center, most)
  dropped = lower(edit @assigned, center, most - taken)
  @unserved += dropped
  spec assigned = @assigned
  spec headroom = @headroom
  centers = nearest_first(@headroom.keys(), delays)
  for done, name in centers {
    invariant @assigned.values().sum() + @unserved == @demand and @demand == old @demand
    invariant every _, rate in @assigned { rate > 0 }
    invariant every key, rate in @headroom { rate > 0 and centers.has(key) }
    invariant @unserved == 0 or every i in 0..done { not @headroom.has(centers[i]) }
    invariant every key: Text {
      (@assigned.get(key) else 0) + (@headroom.get(key) else 0)
        == (assigned.get(key) else 0) + (headroom.get(key) else 0)
    }

    used = lower(edit @headroom, name, @unserved)
    if used > 0 { @assigned[name] = (@assigned.get(name) else 0) + used }
    @unserved -= used
  }

  taken + dropped
}
