// Issues a plan to the edges, within the centers' rooms.
part of fleet

// The edges that were given more at this center since `before` were given `gain` between them.
spec fn Fleet.has_gained(self, before: Fleet, center: Str, gain: Int) -> Bool {
  @exact_arriving(center) == before.exact_arriving(center) + gain
    and @exact_planned(center) <= before.exact_planned(center) + gain
    and @exact_planned(center) + @exact_leaving(center)
      <= before.exact_planned(center) + before.exact_leaving(center) + gain
    and gain >= 0
    and (gain > 0 or @adds_nothing(before, center))
}

// Each center has gained exactly the room that it has lost.
spec fn Fleet.has_spent(self, before: Fleet, rooms_before: Amounts, rooms: Amounts) -> Bool {
  every center, _ in before.topology.centers {
    if rooms_before.get(center) is some(room) {
      rooms.get(center) is some(left) and @has_gained(before, center, room - left)
    }
  }
}

// How much more than it has now an edge would be given at a center.
spec fn Fleet.gain(self, name: Str, wanted: Assignment, center: Str) -> Int {
  claim result >= 0

  edge = @edges.get(name) else return 0
  max(wanted_load_on(wanted, center) - exact_load_on(edge.splits, center), 0)
}

spec fn Fleet.total_gain(self, parts: [MapEntry<Text, Assignment>], center: Str) -> Int {
  claim result >= 0

  parts.sum(part => @gain(part.key, part.value, center))
}

// Each edge may use the centers that the plan gives it, and each center can absorb all that it
// gains.
spec fn Fleet.allows(self, plan: Plan) -> Bool {
  (every name, wanted in plan {
    if @edges.get(name) is some(edge) { edge.may_use(wanted, @topology) }
  })
    and every center, _ in @topology.centers {
      @can_absorb(center, @total_gain(plan.entry_list(), center))
    }
}

// Issues as much of a plan as is safe. It may have been made before the latest reports, so nothing
// in it is trusted. An edge that's silent, or whose part doesn't fit, keeps the splits that it has.
pub fn Fleet.issue_plan(edit self, plan: Plan) {
  claim @is_safe_step_from(old self)
  claim @keeps_demand_of(old self)
  claim @follows(old self) and @steps_taken == old @steps_taken
  claim if (old self).keeps_to_regions() { @keeps_to_regions() }

  claim every name, was in old @edges { plan.has(name) or identical(@edges.get(name), some(was)) }
  claim if (old self).allows(plan) {
    every name, edge in @edges {
      if plan.get(name) is some(wanted) {
        @counts_as_silent(edge) or carries_out(edge.splits, wanted)
      }
    }
  }

  var rooms = @rooms()
  spec first_rooms = rooms
  spec var done = 0
  spec parts = plan.entry_list()
  for name, wanted in plan {
    invariant 0 <= done <= parts.size
      and every i, part in parts { _rest.has(part.key) == (i >= done) }
    invariant every key, was in old @edges {
      (plan.has(key) and not _rest.has(key)) or identical(@edges.get(key), some(was))
    }

    invariant every center, _ in rooms { @topology.centers.has(center) }
    invariant if (old self).allows(plan) {
      every center, room in rooms { room >= (old self).total_gain(parts[done..], center) }
    }

    invariant if (old self).allows(plan) {
      every key, edge in @edges {
        if plan.get(key) is some(part) and not _rest.has(key) {
          @counts_as_silent(edge) or carries_out(edge.splits, part)
        }
      }
    }

    invariant @has_spent(old self, first_rooms, rooms)
    invariant @keeps_demand_of(old self)
    invariant @follows(old self)
    invariant if (old self).keeps_to_regions() { @keeps_to_regions() }

    prove done < parts.size and parts[done].key == name and identical(parts[done].value, wanted)
    prove identical(@edges.get(name), (old @edges).get(name))
    prove every center: Text {
      @gain(name, wanted, center) == (old self).gain(name, wanted, center)
    }

    prove every center: Text {
      (old self).total_gain(parts[done..], center)
        == @gain(name, wanted, center) + (old self).total_gain(parts[done + 1..], center)
    }

    @issue_if_it_fits(name, wanted, edit rooms)
    spec done += 1
  }
}

fn Fleet.issue_if_it_fits(edit self, name: Str, wanted: Assignment, edit rooms: Amounts) {
  claim @has_spent(old self, old rooms, rooms)
  claim every key, was in old @edges { key == name or identical(@edges.get(key), some(was)) }
  claim every center, left in rooms {
    (old rooms).get(center) is some(room) and left >= room - (old self).gain(name, wanted, center)
  }

  claim if (old @edges).get(name) is some(was)
      and not @counts_as_silent(was)
      and was.may_use(wanted, @topology)
      and (every center, room in old rooms { (old self).gain(name, wanted, center) <= room }) {
    @edges.get(name) is some(edge) and carries_out(edge.splits, wanted)
  }

  claim @keeps_demand_of(old self)
  claim @follows(old self) and @steps_taken == old @steps_taken
  claim if (old self).keeps_to_regions() { @keeps_to_regions() }

  // It may have fallen silent in this step, and would go on holding any rise that it was given.
  if @is_silent(@edges.get(name) else return) { return }
  edit edge = @edges[name]
  splits = fitting_splits(edge, wanted, @topology, edit rooms) else return
  edge.issue(splits)
}

// Returns the splits that an edge's part gives it, and takes the room that they need. Returns none
// if the part doesn't fit.
pub fn fitting_splits(
  edge: Edge,
  wanted: Assignment,
  topology: Topology,
  edit rooms: Amounts,
) -> Splits? {
  // Half of a move, with its destination taken out, would drop visitors.
  if not edge.can_follow(wanted, topology) { return none }
  splits = edge.fit(edge.demand(), wanted, topology)
  rooms = try rooms_left(rooms, edge.splits, splits)
  splits
}

// Returns none if the change needs more room than a center has.
fn rooms_left(rooms: Amounts, before: Splits, after: Splits) -> Amounts? {
  claim if result is none {
    any center, room in rooms {
      exact_load_on(after, center) - exact_load_on(before, center) > room
    }
  }

  claim if result is some(rest) {
    every center, _ in rest { rooms.has(center) }
  }

  claim if result is some(rest) {
    every center, room in rooms {
      rise = exact_load_on(after, center) - exact_load_on(before, center)
      rest.get(center) is some(spare) and spare == room - max(rise, 0)
    }
  }

  var left: Amounts = Map()
  for center, room in rooms {
    gain = max(load_on(after, center) - load_on(before, center), 0)
    if gain > room { return none }
    left[center] = room - gain
  }

  left
}
