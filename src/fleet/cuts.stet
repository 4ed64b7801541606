// Cuts whatever a step's plan has left over a center's limits.
part of fleet

// Cuts each center's load to its capacity, and its headroom to its warming limit. Headroom goes
// before any visitor, except that a silent edge's only goes before its own.
fn Fleet.cut_to_limits(edit self) {
  claim @is_within_capacity() and @can_warm_for_headroom()
  claim if (old self).is_within_capacity() { @keeps_visitors_of(old self) }
  claim if (old self).is_within_capacity() and (old self).can_warm_for_headroom() {
    identical(self, old self)
  }

  claim every center: Text { @adds_nothing(old self, center) }
  claim @keeps_demand_of(old self)
  claim @follows(old self) and @steps_taken == old @steps_taken
  claim if (old self).keeps_to_regions() { @keeps_to_regions() }

  listening = @first_to_give_way().filter(name => not @is_silent(@edges[name]))
  @shed_headroom(listening, @excess())
  spec trimmed = self
  @shed_excess()
  proof following_chains(old self, trimmed, self)
  @shed_headroom(@first_to_give_way(), @excess_headroom())
}

// How much more is planned for each center than it has capacity for.
fn Fleet.excess(self) -> Amounts {
  claim if @is_within_capacity() { result.is_empty() }
  claim every name: Text {
    over = if @topology.centers.get(name) is some(center) {
      @exact_planned(name) - center.capacity
    } else {
      0
    }

    (result.get(name) else 0) == max(over, 0)
  }

  var excess: Amounts = Map()
  for name, center in @topology.centers {
    over = @planned(name) - center.capacity
    if over > 0 { excess[name] = over }
  }

  excess
}

// How much more headroom each center has than its warming limit.
fn Fleet.excess_headroom(self) -> Amounts {
  claim if @can_warm_for_headroom() { result.is_empty() }
  claim every name, center in @topology.centers {
    (result.get(name) else 0) == max(@exact_headroom(name) - center.warming_limit, 0)
  }

  var excess: Amounts = Map()
  for name, center in @topology.centers {
    over = @headroom(name) - center.warming_limit
    if over > 0 { excess[name] = over }
  }

  excess
}

// The edges that were heard from last give way first, since they're the likeliest to obey, and
// silent ones last.
fn Fleet.first_to_give_way(self) -> List<Text> {
  claim every name, _ in @edges { result.has(name) }

  @edges.keys().sorted_by(name => (@is_silent(@edges[name]), -@edges[name].last_heard_step))
}

// Takes `excess` out of these edges' headroom, in turn, as far as they have any.
fn Fleet.shed_headroom(edit self, names: [Text], excess: Amounts) {
  claim if excess.is_empty() { identical(self, old self) }
  claim every center: Text { @adds_nothing(old self, center) }
  claim if (every name, _ in old @edges { names.has(name) }) {
    every center: Text {
      @exact_headroom(center)
        == max((old self).exact_headroom(center) - (excess.get(center) else 0), 0)
    }
  }

  claim @keeps_visitors_of(old self) and @keeps_demand_of(old self)
  claim @follows(old self) and @steps_taken == old @steps_taken
  claim if (old self).keeps_to_regions() { @keeps_to_regions() }

  if excess.is_empty() { return }
  var left = excess
  for done, name in names {
    invariant every key, _ in @edges { (old @edges).has(key) }
    invariant every to: Text {
      @exact_headroom(to) - (left.get(to) else 0)
        == (old self).exact_headroom(to) - (excess.get(to) else 0)
    }

    invariant every to: Text {
      (left.get(to) else 0) == 0 or every i in 0..done {
        @edges.get(names[i]) is some(edge) and exact_headroom_at(edge.splits, to) == 0
      }
    }

    left = @edges[name].shed_headroom(left)
  }

  prove every to: Text {
    if (left.get(to) else 0) > 0 and (every name, _ in old @edges { names.has(name) }) {
      @exact_headroom(to) == 0
    }
  } by {
    prove if (left.get(to) else 0) > 0 and (every name, _ in old @edges { names.has(name) }) {
      every _, edge in @edges { exact_headroom_at(edge.splits, to) == 0 }
    }
  }
}

// The planner relieves a center too, but not of silent edges, nor of a loss that came after it had
// planned.
fn Fleet.shed_excess(edit self) {
  claim if (old self).is_within_capacity() { identical(self, old self) }
  claim every center: Text { @adds_nothing(old self, center) }
  claim every name, center in @topology.centers {
    @exact_planned(name) == min((old self).exact_planned(name), center.capacity)
  }

  claim @keeps_demand_of(old self)
  claim @follows(old self) and @steps_taken == old @steps_taken
  claim if (old self).keeps_to_regions() { @keeps_to_regions() }

  var excess = @excess()
  if excess.is_empty() { return }
  names = @first_to_give_way()
  for done, name in names {
    invariant every key, _ in @edges { names.has(key) }
    invariant every to, center in @topology.centers {
      @exact_planned(to) - (excess.get(to) else 0)
        == min((old self).exact_planned(to), center.capacity)
    }

    invariant every to: Text {
      (excess.get(to) else 0) == 0 or every i in 0..done {
        @edges.get(names[i]) is some(edge) and exact_load_on(edge.splits, to) == 0
      }
    }

    excess = @edges[name].shed(excess)
  }

  prove every to, _ in @topology.centers {
    if (excess.get(to) else 0) > 0 { @exact_planned(to) == 0 }
  } by {
    prove if (excess.get(to) else 0) > 0 {
      every _, edge in @edges { exact_load_on(edge.splits, to) == 0 }
    }
  }
}
