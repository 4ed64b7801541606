// All of the edges and centers together, and the limits on one step.
import ./edge { Assignment, Edge, Splits, has_same_demand, load_on, stays_in_regions }
import ./topology { Center, Topology }

const silent_after_steps = 12

pub data Fleet { topology: Topology, edges: Map<Text, Edge>, steps_taken: Int = 0 }

// Where each edge's traffic should go, by the edge's name.
pub type Plan = Map<Text, Assignment>

pub fn Fleet.planned(self, center: Str) -> Int {
  var total = 0
  for _, edge in @edges { total += edge.planned(center) }
  total
}

pub fn Fleet.arriving(self, center: Str) -> Int {
  var total = 0
  for _, edge in @edges { total += edge.arriving(center) }
  total
}

pub fn Fleet.leaving(self, center: Str) -> Int {
  var total = 0
  for _, edge in @edges { total += edge.leaving(center) }
  total
}

// A silent edge is left out of plans, since it probably wouldn't follow them.
pub fn Fleet.is_silent(self, edge: Edge) -> Bool {
  @steps_taken - edge.last_heard_step >= silent_after_steps
}

// A center's capacity, less what silent edges may be using.
pub fn Fleet.plannable_capacity(self, center: Str) -> Int {
  var left: Int = @topology.centers[center].capacity
  for _, edge in @edges {
    if @is_silent(edge) { left -= edge.planned(center) + edge.leaving(center) }
  }

  max(left, 0)
}

// How much the next step may add to a center, over all of the edges that gain there. What another
// edge is told to take away makes no room until it confirms that it has.
pub fn Fleet.room(self, name: Str) -> Size {
  center = @topology.centers.get(name) else return 0
  if @topology.is_evacuated(name) { return 0 }
  spare = center.capacity - @planned(name) - @leaving(name)
  max(min(spare, center.warming_limit - @arriving(name)), 0)
}

spec fn Fleet.keeps_demand_of(self, before: Fleet) -> Bool {
  every name, was in before.edges {
    @edges.get(name) is some(edge) and has_same_demand(edge.splits, was.splits)
  }
}

spec fn Fleet.keeps_to_regions(self) -> Bool {
  every _, edge in @edges { stays_in_regions(edge.splits, @topology) }
}

// Issues as much of a plan as is safe. It may have been made before the latest reports, so nothing
// in it is trusted. An edge whose part doesn't fit keeps the splits that it has.
pub fn Fleet.take_step(edit self, plan: Plan, version: Int) {
  claim @keeps_demand_of(old self)
  claim if (old self).keeps_to_regions() { @keeps_to_regions() }

  var rooms = Map<Text, Int>()
  for center, _ in @topology.centers { rooms[center] = @room(center) }

  for name, wanted in plan {
    invariant @keeps_demand_of(old self)
    invariant if (old self).keeps_to_regions() { @keeps_to_regions() }

    edit edge = @edges.get(name) else continue

    // Half of a move, with its destination taken out, would drop visitors.
    if not edge.can_follow(wanted, @topology) { continue }
    splits = edge.fit(edge.demand(), wanted, @topology)
    rooms = rooms_left(rooms, edge.splits, splits) else continue
    edge.issue(splits, @topology, version)
  }
}

// Returns none if the change needs more room than a center has.
fn rooms_left(rooms: Map<Text, Int>, before: Splits, after: Splits) -> Map<Text, Int>? {
  var left = Map<Text, Int>()
  for center, room in rooms {
    gain = max(load_on(after, center) - load_on(before, center), 0)
    if gain > room { return none }
    left[center] = room - gain
  }

  left
}

// Counts a step, and frees the warming limit that silent edges hold for the next one.
pub fn Fleet.end_step(edit self, version: Int) {
  claim @keeps_demand_of(old self)
  claim if (old self).keeps_to_regions() { @keeps_to_regions() }

  @steps_taken += 1
  for name in @edges.keys() {
    if @is_silent(@edges[name]) { @edges[name].withdraw_arrivals(@topology, version) }
  }
}
