// All of the edges and centers together, and the limits on one step.
import ./edge { Edge, silent_after_steps }
import ./splits {
  Assignment, Splits, carries_out, exact_headroom_at, exact_load_on, has_no_more_load,
  has_same_demand, has_same_visitors, load_on, stays_in_regions, wanted_load_on,
}
import ./sums { sum_le_by_key }
import ./topology { Amounts, Center, Topology }

part fleet/cuts, fleet/issuing, fleet/safety, fleet/step, proofs/stepping

pub data Fleet { topology: Topology, edges: Map<Text, Edge>, steps_taken: Int = 0 }

// Where each edge's traffic should go, by the edge's name.
pub type Plan = Map<Text, Assignment>

pub spec fn Fleet.exact_planned(self, center: Str) -> Int {
  @edges.values().sum(edge => exact_load_on(edge.splits, center))
}

pub fn Fleet.planned(self, center: Str) -> Int {
  claim result == @exact_planned(center)

  var total = 0
  for _, edge in @edges { total += edge.planned(center) }
  total
}

// The part of a center's planned load that's headroom.
pub spec fn Fleet.exact_headroom(self, center: Str) -> Int {
  @edges.values().sum(edge => exact_headroom_at(edge.splits, center))
}

pub fn Fleet.headroom(self, center: Str) -> Int {
  claim result == @exact_headroom(center)

  var total = 0
  for _, edge in @edges { total += edge.headroom(center) }
  total
}

pub spec fn Fleet.exact_arriving(self, center: Str) -> Int {
  claim result >= 0

  @edges.values().sum(edge => edge.exact_arriving(center))
}

pub fn Fleet.arriving(self, center: Str) -> Int {
  claim result == @exact_arriving(center)

  var total = 0
  for _, edge in @edges { total += edge.arriving(center) }
  total
}

pub spec fn Fleet.exact_leaving(self, center: Str) -> Int {
  @edges.values().sum(edge => edge.exact_leaving(center))
}

pub fn Fleet.leaving(self, center: Str) -> Int {
  claim result == @exact_leaving(center)

  var total = 0
  for _, edge in @edges { total += edge.leaving(center) }
  total
}

spec fn Fleet.counts_as_silent(self, edge: Edge) -> Bool {
  @steps_taken - edge.last_heard_step >= silent_after_steps
    or edge.steps_behind >= silent_after_steps
}

// A silent edge is left out of plans, since it probably wouldn't follow them.
pub fn Fleet.is_silent(self, edge: Edge) -> Bool {
  @steps_taken - edge.last_heard_step >= silent_after_steps
    or edge.steps_behind >= silent_after_steps
}

// A center's capacity, less what silent edges may be using.
pub fn Fleet.plannable_capacity(self, center: Str) -> Int {
  var left: Int = @topology.centers[center].capacity
  for _, edge in @edges {
    if @is_silent(edge) { left -= edge.planned(center) + edge.leaving(center) }
  }

  max(left, 0)
}

pub fn Fleet.silent_headroom(self, center: Str) -> Int {
  var total = 0
  for _, edge in @edges {
    if @is_silent(edge) { total += edge.headroom(center) }
  }

  total
}

spec fn Fleet.can_absorb(self, name: Str, gain: Int) -> Bool {
  if gain > 0 and @topology.centers.get(name) is some(center) {
    not center.is_evacuated
      and not @topology.evacuated_regions.has(center.region)
      and @exact_arriving(name) + gain <= center.warming_limit
      and @exact_planned(name) + @exact_leaving(name) + gain <= center.capacity
  }
}

// How much the next step may add to a center, over all of the edges that gain there. What another
// edge is told to take away makes no room until it confirms that it has.
pub fn Fleet.room(self, name: Str) -> Size {
  claim @can_absorb(name, result)
  claim if @topology.centers.has(name) { not @can_absorb(name, result + 1) }

  center = @topology.centers.get(name) else return 0
  if @topology.is_evacuated(name) { return 0 }
  spare = center.capacity - @planned(name) - @leaving(name)
  max(min(spare, center.warming_limit - @arriving(name)), 0)
}

// How much more each center may be given in this step.
pub fn Fleet.rooms(self) -> Amounts {
  claim every center, room in result {
    @topology.centers.has(center) and not @can_absorb(center, room + 1)
  }

  claim every center, _ in @topology.centers {
    result.get(center) is some(room) and @can_absorb(center, room)
  }

  var rooms: Amounts = Map()
  for center, _ in @topology.centers { rooms[center] = @room(center) }

  rooms
}
