// The terms in which the parts of a step claim to be safe.
part of fleet

// An edge is only given more at a center that isn't evacuated, and then within both of its limits,
// counting the traffic that edges on old splits may still send it or may yet move to it.
pub spec fn Fleet.is_safe_step_from(self, before: Fleet) -> Bool {
  every name, center in before.topology.centers {
    rise = @exact_planned(name) - before.exact_planned(name)
    if rise > 0 or not @adds_nothing(before, name) {
      not center.is_evacuated
        and not before.topology.evacuated_regions.has(center.region)
        and rise <= center.warming_limit
        and @exact_arriving(name) <= center.warming_limit
        and @exact_planned(name) + @exact_leaving(name) <= center.capacity
    }
  }
}

// Each edge is judged by itself, since one that's told to leave a center may not have left yet.
pub spec fn Fleet.adds_nothing(self, before: Fleet, center: Str) -> Bool {
  every name, edge in @edges {
    before.edges.get(name) is some(was) and not edge.adds_to(was, center)
  }
}

pub spec fn Fleet.is_within_capacity(self) -> Bool {
  every name, center in @topology.centers { @exact_planned(name) <= center.capacity }
}

// A surge could use all of a center's headroom at once.
pub spec fn Fleet.can_warm_for_headroom(self) -> Bool {
  every name, center in @topology.centers { @exact_headroom(name) <= center.warming_limit }
}

pub spec fn Fleet.keeps_to_regions(self) -> Bool {
  every _, edge in @edges { stays_in_regions(edge.splits, @topology) }
}

// Each edge still allows for its old splits, and only a silent one has had its arrivals withdrawn.
pub spec fn Fleet.follows(self, before: Fleet) -> Bool {
  identical(@topology, before.topology) and every name, edge in @edges {
    before.edges.get(name) is some(was)
      and edge.follows(was)
      and edge.confirmed == was.confirmed
      and edge.last_heard_step == was.last_heard_step
      and edge.steps_behind == was.steps_behind_after(@steps_taken - before.steps_taken)
      and (edge.keeps_arrivals_of(was) or @counts_as_silent(edge))
  }
}

spec fn Fleet.keeps_demand_of(self, before: Fleet) -> Bool {
  every name, was in before.edges {
    @edges.get(name) is some(edge) and has_same_demand(edge.splits, was.splits)
  }
}

// Each edge has the visitors that it had `before`, and no more headroom.
spec fn Fleet.keeps_visitors_of(self, before: Fleet) -> Bool {
  every name, edge in @edges {
    before.edges.get(name) is some(was)
      and has_same_visitors(edge.splits, was.splits)
      and has_no_more_load(edge.splits, was.splits)
  }
}

spec fn Fleet.has_same_splits(self, other: Fleet) -> Bool {
  identical(@topology, other.topology)
    and (every name, _ in other.edges { @edges.has(name) })
    and every name, edge in @edges {
      other.edges.get(name) is some(was) and edge.differs_only_in_counts(was)
    }
}
