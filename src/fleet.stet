// All of the edges and centers together, and the limits on one step.
import ./edge { Edge, silent_after_steps }
import ./splits {
  Assignment, Splits, carries_out, exact_headroom_at, exact_load_on, has_no_more_load,
  has_same_demand, has_same_visitors, load_on, stays_in_regions, wanted_load_on,
}
import ./sums { sum_le_by_key }
import ./topology { Amounts, Center, Topology }

pub data Fleet { topology: Topology, edges: Map<Text, Edge>, steps_taken: Int = 0 }

// Where each edge's traffic should go, by the edge's name.
pub type Plan = Map<Text, Assignment>

pub spec fn Fleet.exact_planned(self, center: Str) -> Int {
  @edges.values().sum(edge => exact_load_on(edge.splits, center))
}

pub fn Fleet.planned(self, center: Str) -> Int {
  claim result == @exact_planned(center)

  var total = 0
  for _, edge in @edges { total += edge.planned(center) }
  total
}

// The part of a center's planned load that's headroom.
pub spec fn Fleet.exact_headroom(self, center: Str) -> Int {
  @edges.values().sum(edge => exact_headroom_at(edge.splits, center))
}

pub fn Fleet.headroom(self, center: Str) -> Int {
  claim result == @exact_headroom(center)

  var total = 0
  for _, edge in @edges { total += edge.headroom(center) }
  total
}

pub spec fn Fleet.exact_arriving(self, center: Str) -> Int {
  claim result >= 0

  @edges.values().sum(edge => edge.exact_arriving(center))
}

pub fn Fleet.arriving(self, center: Str) -> Int {
  claim result == @exact_arriving(center)

  var total = 0
  for _, edge in @edges { total += edge.arriving(center) }
  total
}

pub spec fn Fleet.exact_leaving(self, center: Str) -> Int {
  @edges.values().sum(edge => edge.exact_leaving(center))
}

pub fn Fleet.leaving(self, center: Str) -> Int {
  claim result == @exact_leaving(center)

  var total = 0
  for _, edge in @edges { total += edge.leaving(center) }
  total
}

spec fn Fleet.counts_as_silent(self, edge: Edge) -> Bool {
  @steps_taken - edge.last_heard_step >= silent_after_steps
    or edge.steps_behind >= silent_after_steps
}

// A silent edge is left out of plans, since it probably wouldn't follow them.
pub fn Fleet.is_silent(self, edge: Edge) -> Bool {
  @steps_taken - edge.last_heard_step >= silent_after_steps
    or edge.steps_behind >= silent_after_steps
}

// A center's capacity, less what silent edges may be using.
pub fn Fleet.plannable_capacity(self, center: Str) -> Int {
  var left: Int = @topology.centers[center].capacity
  for _, edge in @edges {
    if @is_silent(edge) { left -= edge.planned(center) + edge.leaving(center) }
  }

  max(left, 0)
}

pub fn Fleet.silent_headroom(self, center: Str) -> Int {
  var total = 0
  for _, edge in @edges {
    if @is_silent(edge) { total += edge.headroom(center) }
  }

  total
}

spec fn Fleet.can_absorb(self, name: Str, gain: Int) -> Bool {
  if gain > 0 and @topology.centers.get(name) is some(center) {
    not center.is_evacuated
      and not @topology.evacuated_regions.has(center.region)
      and @exact_arriving(name) + gain <= center.warming_limit
      and @exact_planned(name) + @exact_leaving(name) + gain <= center.capacity
  }
}

// How much the next step may add to a center, over all of the edges that gain there. What another
// edge is told to take away makes no room until it confirms that it has.
pub fn Fleet.room(self, name: Str) -> Size {
  claim @can_absorb(name, result)
  claim if @topology.centers.has(name) { not @can_absorb(name, result + 1) }

  center = @topology.centers.get(name) else return 0
  if @topology.is_evacuated(name) { return 0 }
  spare = center.capacity - @planned(name) - @leaving(name)
  max(min(spare, center.warming_limit - @arriving(name)), 0)
}

spec fn Fleet.keeps_demand_of(self, before: Fleet) -> Bool {
  every name, was in before.edges {
    @edges.get(name) is some(edge) and has_same_demand(edge.splits, was.splits)
  }
}

// Each edge still allows for its old splits, and only a silent one has had its arrivals withdrawn.
pub spec fn Fleet.follows(self, before: Fleet) -> Bool {
  identical(@topology, before.topology) and every name, edge in @edges {
    before.edges.get(name) is some(was)
      and edge.follows(was)
      and edge.confirmed == was.confirmed
      and edge.last_heard_step == was.last_heard_step
      and edge.steps_behind == was.steps_behind_after(@steps_taken - before.steps_taken)
      and (edge.keeps_arrivals_of(was) or @counts_as_silent(edge))
  }
}

proof fn following_chains(first: Fleet, second: Fleet, third: Fleet) {
  require second.follows(first), third.follows(second)
  require first.steps_taken == second.steps_taken == third.steps_taken

  claim third.follows(first)
}

pub spec fn Fleet.keeps_to_regions(self) -> Bool {
  every _, edge in @edges { stays_in_regions(edge.splits, @topology) }
}

// Each edge is judged by itself, since one that's told to leave a center may not have left yet.
pub spec fn Fleet.adds_nothing(self, before: Fleet, center: Str) -> Bool {
  every name, edge in @edges {
    before.edges.get(name) is some(was) and not edge.adds_to(was, center)
  }
}

proof fn totals_dont_rise(before: Fleet, after: Fleet, center: Str) {
  require after.adds_nothing(before, center)

  claim after.exact_planned(center) <= before.exact_planned(center)
  claim after.exact_arriving(center) <= before.exact_arriving(center)
  claim after.exact_planned(center) + after.exact_leaving(center)
    <= before.exact_planned(center) + before.exact_leaving(center)

  sum_le_by_key(after.edges, before.edges, edge => exact_load_on(edge.splits, center))
  sum_le_by_key(after.edges, before.edges, edge => edge.exact_arriving(center))
  sum_le_by_key(after.edges, before.edges, edge => {
    exact_load_on(edge.splits, center) + edge.exact_leaving(center)
  })
}

// An edge is only given more at a center that isn't evacuated, and then within both of its limits,
// counting the traffic that edges on old splits may still send it or may yet move to it.
pub spec fn Fleet.is_safe_step_from(self, before: Fleet) -> Bool {
  every name, center in before.topology.centers {
    rise = @exact_planned(name) - before.exact_planned(name)
    if rise > 0 or not @adds_nothing(before, name) {
      not center.is_evacuated
        and not before.topology.evacuated_regions.has(center.region)
        and rise <= center.warming_limit
        and @exact_arriving(name) <= center.warming_limit
        and @exact_planned(name) + @exact_leaving(name) <= center.capacity
    }
  }
}

pub spec fn Fleet.is_within_capacity(self) -> Bool {
  every name, center in @topology.centers { @exact_planned(name) <= center.capacity }
}

// A surge could use all of a center's headroom at once.
pub spec fn Fleet.can_warm_for_headroom(self) -> Bool {
  every name, center in @topology.centers { @exact_headroom(name) <= center.warming_limit }
}

proof fn stays_within_capacity(before: Fleet, after: Fleet) {
  require after.is_safe_step_from(before), identical(after.topology, before.topology)

  claim if before.is_within_capacity() { after.is_within_capacity() }
}

proof fn stays_safe(before: Fleet, safe: Fleet, after: Fleet) {
  require safe.is_safe_step_from(before)
  require every center: Text { after.adds_nothing(safe, center) }

  claim after.is_safe_step_from(before) by {
    prove every center, _ in before.topology.centers {
      after.exact_planned(center) <= safe.exact_planned(center)
        and after.exact_arriving(center) <= safe.exact_arriving(center)
        and after.exact_planned(center) + after.exact_leaving(center)
          <= safe.exact_planned(center) + safe.exact_leaving(center)
    } by {
      totals_dont_rise(safe, after, center)
    }
  }
}

// The edges that were given more at this center since `before` were given `gain` between them.
spec fn Fleet.has_gained(self, before: Fleet, center: Str, gain: Int) -> Bool {
  @exact_arriving(center) == before.exact_arriving(center) + gain
    and @exact_planned(center) <= before.exact_planned(center) + gain
    and @exact_planned(center) + @exact_leaving(center)
      <= before.exact_planned(center) + before.exact_leaving(center) + gain
    and gain >= 0
    and (gain > 0 or @adds_nothing(before, center))
}

// Each center has gained exactly the room that it has lost.
spec fn Fleet.has_spent(self, before: Fleet, rooms_before: Amounts, rooms: Amounts) -> Bool {
  every center, _ in before.topology.centers {
    if rooms_before.get(center) is some(room) {
      rooms.get(center) is some(left) and @has_gained(before, center, room - left)
    }
  }
}

// How much more than it has now an edge would be given at a center.
spec fn Fleet.gain(self, name: Str, wanted: Assignment, center: Str) -> Int {
  claim result >= 0

  edge = @edges.get(name) else return 0
  max(wanted_load_on(wanted, center) - exact_load_on(edge.splits, center), 0)
}

spec fn Fleet.total_gain(self, parts: [MapEntry<Text, Assignment>], center: Str) -> Int {
  claim result >= 0

  parts.sum(part => @gain(part.key, part.value, center))
}

// Each edge may use the centers that the plan gives it, and each center can absorb all that it
// gains.
spec fn Fleet.allows(self, plan: Plan) -> Bool {
  (every name, wanted in plan {
    if @edges.get(name) is some(edge) { edge.may_use(wanted, @topology) }
  })
    and every center, _ in @topology.centers {
      @can_absorb(center, @total_gain(plan.entry_list(), center))
    }
}

// Issues as much of a plan as is safe. It may have been made before the latest reports, so nothing
// in it is trusted. An edge that's silent, or whose part doesn't fit, keeps the splits that it has.
pub fn Fleet.take_step(edit self, plan: Plan) {
  claim @is_safe_step_from(old self)
  claim @keeps_demand_of(old self)
  claim @follows(old self) and @steps_taken == old @steps_taken
  claim if (old self).keeps_to_regions() { @keeps_to_regions() }

  claim every name, was in old @edges { plan.has(name) or identical(@edges.get(name), some(was)) }
  claim if (old self).allows(plan) {
    every name, edge in @edges {
      if plan.get(name) is some(wanted) {
        @counts_as_silent(edge) or carries_out(edge.splits, wanted)
      }
    }
  }

  var rooms = @rooms()
  spec first_rooms = rooms
  spec var done = 0
  spec parts = plan.entry_list()
  for name, wanted in plan {
    invariant 0 <= done <= parts.size
      and every i, part in parts { _rest.has(part.key) == (i >= done) }
    invariant every key, was in old @edges {
      (plan.has(key) and not _rest.has(key)) or identical(@edges.get(key), some(was))
    }

    invariant every center, _ in rooms { @topology.centers.has(center) }
    invariant if (old self).allows(plan) {
      every center, room in rooms { room >= (old self).total_gain(parts[done..], center) }
    }

    invariant if (old self).allows(plan) {
      every key, edge in @edges {
        if plan.get(key) is some(part) and not _rest.has(key) {
          @counts_as_silent(edge) or carries_out(edge.splits, part)
        }
      }
    }

    invariant @has_spent(old self, first_rooms, rooms)
    invariant @keeps_demand_of(old self)
    invariant @follows(old self)
    invariant if (old self).keeps_to_regions() { @keeps_to_regions() }

    prove done < parts.size and parts[done].key == name and identical(parts[done].value, wanted)
    prove identical(@edges.get(name), (old @edges).get(name))
    prove every center: Text {
      @gain(name, wanted, center) == (old self).gain(name, wanted, center)
    }

    prove every center: Text {
      (old self).total_gain(parts[done..], center)
        == @gain(name, wanted, center) + (old self).total_gain(parts[done + 1..], center)
    }

    @issue_if_it_fits(name, wanted, edit rooms)
    spec done += 1
  }
}

// How much more each center may be given in this step.
pub fn Fleet.rooms(self) -> Amounts {
  claim every center, room in result {
    @topology.centers.has(center) and not @can_absorb(center, room + 1)
  }

  claim every center, _ in @topology.centers {
    result.get(center) is some(room) and @can_absorb(center, room)
  }

  var rooms: Amounts = Map()
  for center, _ in @topology.centers { rooms[center] = @room(center) }

  rooms
}

fn Fleet.issue_if_it_fits(edit self, name: Str, wanted: Assignment, edit rooms: Amounts) {
  claim @has_spent(old self, old rooms, rooms)
  claim every key, was in old @edges { key == name or identical(@edges.get(key), some(was)) }
  claim every center, left in rooms {
    (old rooms).get(center) is some(room) and left >= room - (old self).gain(name, wanted, center)
  }

  claim if (old @edges).get(name) is some(was)
      and not @counts_as_silent(was)
      and was.may_use(wanted, @topology)
      and (every center, room in old rooms { (old self).gain(name, wanted, center) <= room }) {
    @edges.get(name) is some(edge) and carries_out(edge.splits, wanted)
  }

  claim @keeps_demand_of(old self)
  claim @follows(old self) and @steps_taken == old @steps_taken
  claim if (old self).keeps_to_regions() { @keeps_to_regions() }

  // It may have fallen silent in this step, and would go on holding any rise that it was given.
  if @is_silent(@edges.get(name) else return) { return }
  edit edge = @edges[name]
  splits = fitting_splits(edge, wanted, @topology, edit rooms) else return
  edge.issue(splits)
}

// Returns the splits that an edge's part gives it, and takes the room that they need. Returns none
// if the part doesn't fit.
pub fn fitting_splits(
  edge: Edge,
  wanted: Assignment,
  topology: Topology,
  edit rooms: Amounts,
) -> Splits? {
  // Half of a move, with its destination taken out, would drop visitors.
  if not edge.can_follow(wanted, topology) { return none }
  splits = edge.fit(edge.demand(), wanted, topology)
  rooms = try rooms_left(rooms, edge.splits, splits)
  splits
}

// Returns none if the change needs more room than a center has.
fn rooms_left(rooms: Amounts, before: Splits, after: Splits) -> Amounts? {
  claim if result is none {
    any center, room in rooms {
      exact_load_on(after, center) - exact_load_on(before, center) > room
    }
  }

  claim if result is some(rest) {
    every center, _ in rest { rooms.has(center) }
  }

  claim if result is some(rest) {
    every center, room in rooms {
      rise = exact_load_on(after, center) - exact_load_on(before, center)
      rest.get(center) is some(spare) and spare == room - max(rise, 0)
    }
  }

  var left: Amounts = Map()
  for center, room in rooms {
    gain = max(load_on(after, center) - load_on(before, center), 0)
    if gain > room { return none }
    left[center] = room - gain
  }

  left
}

spec fn Fleet.has_same_splits(self, other: Fleet) -> Bool {
  identical(@topology, other.topology)
    and (every name, _ in other.edges { @edges.has(name) })
    and every name, edge in @edges {
      other.edges.get(name) is some(was) and edge.differs_only_in_counts(was)
    }
}

// This comes first, so that a step doesn't count against a version that it issues itself.
fn Fleet.count_step(edit self) {
  claim @has_same_splits(old self) and @keeps_demand_of(old self)
  claim @follows(old self) and @steps_taken == old @steps_taken + 1
  claim if (old self).keeps_to_regions() { @keeps_to_regions() }

  @steps_taken += 1
  for _, edit edge in @edges { edge.count_step() }
}

proof fn counting_moves_nothing(before: Fleet, after: Fleet, plan: Plan) {
  require after.has_same_splits(before)

  claim if before.is_within_capacity() { after.is_within_capacity() }
  claim if before.allows(plan) { after.allows(plan) }
  claim every later: Fleet {
    if later.is_safe_step_from(after) { later.is_safe_step_from(before) }
  }

  prove every center: Text {
    after.exact_planned(center) == before.exact_planned(center)
      and after.exact_arriving(center) == before.exact_arriving(center)
      and after.exact_leaving(center) == before.exact_leaving(center)
  } by {
    totals_dont_rise(before, after, center)
    totals_dont_rise(after, before, center)
  }

  prove every center: Text {
    after.total_gain(plan.entry_list(), center) == before.total_gain(plan.entry_list(), center)
  }
}

// Frees the warming limit that silent edges hold for the next step.
fn Fleet.withdraw_from_silent(edit self) {
  claim every name, edge in @edges {
    @counts_as_silent(edge) or identical((old @edges).get(name), some(edge))
  }

  claim every center: Text { @adds_nothing(old self, center) }
  claim @keeps_demand_of(old self)
  claim @follows(old self) and @steps_taken == old @steps_taken
  claim if (old self).keeps_to_regions() { @keeps_to_regions() }

  for name in @edges.keys() {
    if @is_silent(@edges[name]) { @edges[name].withdraw_arrivals() }
  }
}

// How much more is planned for each center than it has capacity for.
fn Fleet.excess(self) -> Amounts {
  claim if @is_within_capacity() { result.is_empty() }
  claim every name: Text {
    over = if @topology.centers.get(name) is some(center) {
      @exact_planned(name) - center.capacity
    } else {
      0
    }

    (result.get(name) else 0) == max(over, 0)
  }

  var excess: Amounts = Map()
  for name, center in @topology.centers {
    over = @planned(name) - center.capacity
    if over > 0 { excess[name] = over }
  }

  excess
}

// How much more headroom each center has than its warming limit.
fn Fleet.excess_headroom(self) -> Amounts {
  claim if @can_warm_for_headroom() { result.is_empty() }
  claim every name, center in @topology.centers {
    (result.get(name) else 0) == max(@exact_headroom(name) - center.warming_limit, 0)
  }

  var excess: Amounts = Map()
  for name, center in @topology.centers {
    over = @headroom(name) - center.warming_limit
    if over > 0 { excess[name] = over }
  }

  excess
}

// The edges that were heard from last give way first, since they're the likeliest to obey, and
// silent ones last.
fn Fleet.first_to_give_way(self) -> List<Text> {
  claim every name, _ in @edges { result.has(name) }

  @edges.keys().sorted_by(name => (@is_silent(@edges[name]), -@edges[name].last_heard_step))
}

// Each edge has the visitors that it had `before`, and no more headroom.
spec fn Fleet.keeps_visitors_of(self, before: Fleet) -> Bool {
  every name, edge in @edges {
    before.edges.get(name) is some(was)
      and has_same_visitors(edge.splits, was.splits)
      and has_no_more_load(edge.splits, was.splits)
  }
}

// Takes `excess` out of these edges' headroom, in turn, as far as they have any.
fn Fleet.shed_headroom(edit self, names: [Text], excess: Amounts) {
  claim if excess.is_empty() { identical(self, old self) }
  claim every center: Text { @adds_nothing(old self, center) }
  claim if (every name, _ in old @edges { names.has(name) }) {
    every center: Text {
      @exact_headroom(center)
        == max((old self).exact_headroom(center) - (excess.get(center) else 0), 0)
    }
  }

  claim @keeps_visitors_of(old self) and @keeps_demand_of(old self)
  claim @follows(old self) and @steps_taken == old @steps_taken
  claim if (old self).keeps_to_regions() { @keeps_to_regions() }

  if excess.is_empty() { return }
  var left = excess
  for done, name in names {
    invariant every key, _ in @edges { (old @edges).has(key) }
    invariant every to: Text {
      @exact_headroom(to) - (left.get(to) else 0)
        == (old self).exact_headroom(to) - (excess.get(to) else 0)
    }

    invariant every to: Text {
      (left.get(to) else 0) == 0 or every i in 0..done {
        @edges.get(names[i]) is some(edge) and exact_headroom_at(edge.splits, to) == 0
      }
    }

    left = @edges[name].shed_headroom(left)
  }

  prove every to: Text {
    if (left.get(to) else 0) > 0 and (every name, _ in old @edges { names.has(name) }) {
      @exact_headroom(to) == 0
    }
  } by {
    prove if (left.get(to) else 0) > 0 and (every name, _ in old @edges { names.has(name) }) {
      every _, edge in @edges { exact_headroom_at(edge.splits, to) == 0 }
    }
  }
}

// The planner relieves a center too, but not of silent edges, nor of a loss that came after it had
// planned.
fn Fleet.shed_excess(edit self) {
  claim if (old self).is_within_capacity() { identical(self, old self) }
  claim every center: Text { @adds_nothing(old self, center) }
  claim every name, center in @topology.centers {
    @exact_planned(name) == min((old self).exact_planned(name), center.capacity)
  }

  claim @keeps_demand_of(old self)
  claim @follows(old self) and @steps_taken == old @steps_taken
  claim if (old self).keeps_to_regions() { @keeps_to_regions() }

  var excess = @excess()
  if excess.is_empty() { return }
  names = @first_to_give_way()
  for done, name in names {
    invariant every key, _ in @edges { names.has(key) }
    invariant every to, center in @topology.centers {
      @exact_planned(to) - (excess.get(to) else 0)
        == min((old self).exact_planned(to), center.capacity)
    }

    invariant every to: Text {
      (excess.get(to) else 0) == 0 or every i in 0..done {
        @edges.get(names[i]) is some(edge) and exact_load_on(edge.splits, to) == 0
      }
    }

    excess = @edges[name].shed(excess)
  }

  prove every to, _ in @topology.centers {
    if (excess.get(to) else 0) > 0 { @exact_planned(to) == 0 }
  } by {
    prove if (excess.get(to) else 0) > 0 {
      every _, edge in @edges { exact_load_on(edge.splits, to) == 0 }
    }
  }
}

// Cuts each center's load to its capacity, and its headroom to its warming limit. Headroom goes
// before any visitor, except that a silent edge's only goes before its own.
fn Fleet.cut_to_limits(edit self) {
  claim @is_within_capacity() and @can_warm_for_headroom()
  claim if (old self).is_within_capacity() { @keeps_visitors_of(old self) }
  claim if (old self).is_within_capacity() and (old self).can_warm_for_headroom() {
    identical(self, old self)
  }

  claim every center: Text { @adds_nothing(old self, center) }
  claim @keeps_demand_of(old self)
  claim @follows(old self) and @steps_taken == old @steps_taken
  claim if (old self).keeps_to_regions() { @keeps_to_regions() }

  listening = @first_to_give_way().filter(name => not @is_silent(@edges[name]))
  @shed_headroom(listening, @excess())
  spec trimmed = self
  @shed_excess()
  proof following_chains(old self, trimmed, self)
  @shed_headroom(@first_to_give_way(), @excess_headroom())
}

// Issues the plan, and then the cuts that silence and lowered limits call for.
fn Fleet.issue_step(edit self, plan: Plan) {
  claim @is_safe_step_from(old self)
  claim @is_within_capacity() and @can_warm_for_headroom()
  claim @keeps_demand_of(old self)
  claim @follows(old self) and @steps_taken == old @steps_taken
  claim if (old self).keeps_to_regions() { @keeps_to_regions() }

  claim if (old self).allows(plan) and (old self).is_within_capacity() {
    every name, edge in @edges {
      @counts_as_silent(edge)
        or if plan.get(name) is some(wanted) {
          carries_out(edge.splits, wanted)
        } else {
          (old @edges).get(name) is some(was) and has_same_visitors(edge.splits, was.splits)
        }
    }
  }

  @take_step(plan)
  spec issued = self
  @withdraw_from_silent()
  prove every center, _ in @topology.centers {
    @exact_planned(center) <= issued.exact_planned(center)
  } by {
    totals_dont_rise(issued, self, center)
  }

  proof stays_within_capacity(old self, issued)
  prove if (old self).is_within_capacity() { @is_within_capacity() }
  @cut_to_limits()
  prove if (old self).is_within_capacity() {
    every name, edge in @edges {
      @counts_as_silent(edge)
        or (issued.edges.get(name) is some(was)
          and has_same_visitors(edge.splits, was.splits)
          and has_no_more_load(edge.splits, was.splits))
    }
  }

  proof stays_safe(old self, issued, self)
}

// This comes last, so that visitors whom a step sheds have waited longer than any who come after
// it.
fn Fleet.mark_waiting(edit self) {
  claim @has_same_splits(old self) and @keeps_demand_of(old self)
  claim @follows(old self) and @steps_taken == old @steps_taken
  claim if (old self).keeps_to_regions() { @keeps_to_regions() }
  claim every center: Text {
    @adds_nothing(old self, center)
      and @exact_planned(center) == (old self).exact_planned(center)
      and @exact_headroom(center) == (old self).exact_headroom(center)
  }

  for _, edit edge in @edges { edge.mark_waiting(@steps_taken) }
}

// Takes a whole step. Each of its parts may give an edge a new version.
pub fn Fleet.step(edit self, plan: Plan) {
  claim @is_safe_step_from(old self)
  claim @is_within_capacity() and @can_warm_for_headroom()
  claim @keeps_demand_of(old self)
  claim @follows(old self) and @steps_taken == old @steps_taken + 1
  claim if (old self).keeps_to_regions() { @keeps_to_regions() }

  // A step that refused every plan, or dropped visitors by itself, would meet the claims above.
  claim if (old self).allows(plan) and (old self).is_within_capacity() {
    every name, edge in @edges {
      @counts_as_silent(edge)
        or if plan.get(name) is some(wanted) {
          carries_out(edge.splits, wanted)
        } else {
          (old @edges).get(name) is some(was) and has_same_visitors(edge.splits, was.splits)
        }
    }
  }

  @count_step()
  proof counting_moves_nothing(old self, self, plan)
  @issue_step(plan)
  spec issued = self
  @mark_waiting()
  proof stays_safe(old self, issued, self)
}
