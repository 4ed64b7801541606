// Fits an edge's splits to its demand, its reach and the restrictions.
part of edge

pub fn Edge.demand(self) -> Demand {
  claim every class: Text { result.get(class) == @splits.get(class)?.demand }

  var demand: Demand = Map()
  for class, split in @splits { demand[class] = split.demand }
  demand
}

fn Edge.assignment(self) -> Assignment {
  claim every class: Text {
    identical(result.get(class), @splits.get(class)?.allotment())
  }

  var assignment: Assignment = Map()
  for class, split in @splits { assignment[class] = split.allotment() }
  assignment
}

pub fn Edge.may_keep_headroom(self, class: Str, center: Str, topology: Topology) -> Bool {
  @delays.has(center) and topology.permits(class, center) and not topology.is_evacuated(center)
}

pub spec fn Edge.may_use(self, wanted: Assignment, topology: Topology) -> Bool {
  every class, shares in wanted {
    (every center, _ in shares.assigned { @delays.has(center) and topology.permits(class, center) })
      and every center, _ in shares.headroom { @may_keep_headroom(class, center, topology) }
  }
}

pub fn Edge.can_follow(self, wanted: Assignment, topology: Topology) -> Bool {
  claim result == @may_use(wanted, topology)

  wanted.all((class, shares) => {
    shares.assigned.all((center, _) => @delays.has(center) and topology.permits(class, center))
      and shares.headroom.all((center, _) => @may_keep_headroom(class, center, topology))
  })
}

// The split's visitors fill all of `shares` that it may use, including the headroom.
spec fn Edge.fills(self, class: Str, split: Split, shares: Allotment, topology: Topology) -> Bool {
  every center, _ in @delays {
    if topology.permits(class, center) {
      split.rate_to(center)
        == if topology.is_evacuated(center) {
          shares.rate_to(center)
        } else {
          shares.load_on(center)
        }
    }
  }
}

// A class only has unserved traffic if every center that it may use has all that `wanted` gives it.
pub spec fn Edge.serves(self, splits: Splits, wanted: Assignment, topology: Topology) -> Bool {
  every class, split in splits {
    if split.unserved > 0 and wanted.get(class) is some(shares) {
      @fills(class, split, shares, topology)
    }
  }
}

// The same, of the shares that it had `before`.
pub spec fn Edge.keeps_serving(self, before: Splits, topology: Topology) -> Bool {
  every class, split in @splits {
    if split.unserved > 0 and before.get(class) is some(was) {
      @fills(class, split, was.allotment(), topology)
    }
  }
}

// No split has more headroom than it wants, or any at a center that's evacuated or out of reach.
pub spec fn Edge.has_fair_headroom(self, splits: Splits, topology: Topology) -> Bool {
  every name, split in splits {
    percent = topology.classes.get(name)?.headroom_percent else 0
    100 * split.headroom.values().sum() < percent * split.demand + 100
      and every to, _ in split.headroom { @delays.has(to) and not topology.is_evacuated(to) }
  }
}

// Splits `demand` as `wanted` says, as far as the restrictions and the edge's reach allow.
pub fn Edge.fit(self, demand: Demand, wanted: Assignment, topology: Topology) -> Splits {
  claim adds_up_to(result, demand)
  claim stays_in_regions(result, topology)
  claim @serves(result, wanted, topology)
  claim @has_fair_headroom(result, topology)
  claim every class, split in result {
    every center: Text {
      split.load_on(center) <= (wanted.get(class)?.load_on(center) else 0)
    }
  }

  claim every center: Text {
    exact_load_on(result, center) <= wanted_load_on(wanted, center)
  } by {
    sum_le_across(result, wanted, split => split.load_on(center), shares => shares.load_on(center))
  }

  // A fall in demand comes off the last of these, so that it can't undo an evacuation.
  best_first = @delays.keys().sorted_by(center => (topology.is_evacuated(center), @delays[center]))
  in_service =
    nearest_first(best_first.filter(center => not topology.is_evacuated(center)), @delays)
  prove every center: Text { best_first.has(center) == @delays.has(center) }
  prove every center: Text {
    in_service.has(center) == (@delays.has(center) and not topology.is_evacuated(center))
  }

  var splits: Splits = Map()
  for class, rate in demand {
    invariant @serves(splits, wanted, topology)
    invariant @has_fair_headroom(splits, topology)

    usable = best_first.filter(center => topology.permits(class, center))
    open = in_service.filter(center => topology.permits(class, center))
    prove every center: Text {
      usable.has(center) == (@delays.has(center) and topology.permits(class, center))
    }

    prove every center: Text {
      open.has(center) == (usable.has(center) and not topology.is_evacuated(center))
    }

    most_headroom = topology.wanted_headroom(class, rate)
    splits[class] =
      Split.fit(rate, wanted.get(class) else Allotment {}, usable, open, most_headroom)
  }

  splits
}

// Fits the splits that it has to `demand`, which can only lower a load.
fn Edge.refit(self, demand: Demand, topology: Topology) -> Splits {
  claim adds_up_to(result, demand)
  claim stays_in_regions(result, topology)
  claim every center: Text {
    exact_load_on(result, center) <= exact_load_on(@splits, center)
  } by {
    sum_le_by_key(result, @splits, split => split.load_on(center))
  }

  @fit(demand, @assignment(), topology)
}

// Fits the splits to a new report. Only a step may raise a center's load, so any extra demand
// that the headroom doesn't cover is unserved until then.
pub fn Edge.report(edit self, demand: Demand, take delays: Map<Text, DelayMs>, topology: Topology) {
  claim adds_up_to(@splits, demand) and @has_fair_headroom(@splits, topology)
  claim identical(@delays, old delays) and @keeps_serving(old @splits, topology)
  claim stays_in_regions(@splits, topology)
  claim every class: Text {
    @waiting_since.get(class)
      == if @has_unserved(class) { (old @waiting_since).get(class) } else { none }
  }

  @delays = delays
  splits = @refit(demand, topology)
  @issue(splits)
  @waiting_since = @waiting_since.filter((class, _) => @has_unserved(class))
}

// Takes traffic away from the centers that the restrictions no longer permit, and any headroom
// that's no longer wanted or allowed.
pub fn Edge.restrict(edit self, topology: Topology) {
  claim has_same_demand(@splits, old @splits) and @has_fair_headroom(@splits, topology)
  claim identical(@delays, old @delays) and @keeps_serving(old @splits, topology)
  claim stays_in_regions(@splits, topology)

  splits = @refit(@demand(), topology)
  @issue(splits)
}
