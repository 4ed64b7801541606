// How one edge divides one class of traffic among the centers.
import json { Json }
import server/store
import ./topology { Rate }

// Traffic by the name of the center that it goes to.
pub type Shares = Map<Text, Rate>

pub type Split {
  pub readonly demand: Rate,
  pub readonly assigned: Shares,
  pub readonly unserved: Rate,
}
  claim @assigned.values().sum() + @unserved == @demand
  claim every _, rate in @assigned { rate > 0 }

pub Split is Json
pub Split is store.Row

// Assigns as much of `wanted` as `demand` calls for, to the centers in `usable` alone. If there's
// less demand than was wanted, it's the last of those centers that get less.
pub fn Split.fit(demand: Rate, wanted: Shares, usable: [Text]) -> Split {
  claim result.demand == demand
  claim every center, _ in result.assigned { usable.has(center) }
  claim every center: Text { result.rate_to(center) <= (wanted.get(center) else 0) }
  claim if result.unserved > 0 {
    every center in usable { result.rate_to(center) == (wanted.get(center) else 0) }
  }

  var assigned: Shares = Map(), unserved: Rate = demand
  for center in usable {
    rate = min(wanted.get(center) else 0, unserved)
    if rate == 0 or assigned.has(center) { continue }
    assigned[center] = rate
    unserved -= rate
  }

  Split { demand, assigned, unserved }
}

pub fn Split.rate_to(self, center: Str) -> Rate { @assigned.get(center) else 0 }

// Leaves up to `most` of a center's share unserved, and returns how much that was.
pub fn Split.cut(edit self, center: Str, most: Size) -> Rate {
  claim result == min((old self).rate_to(center), most) and @demand == old @demand
  claim @rate_to(center) == (old self).rate_to(center) - result
  claim every other: Text {
    other == center or @rate_to(other) == (old self).rate_to(other)
  }

  claim every name, _ in @assigned { (old @assigned).has(name) }

  share = @rate_to(center)
  rate = min(share, most)
  if rate == share { @assigned.swap_remove(center) } else { @assigned[center] = share - rate }
  @unserved += rate
  rate
}
