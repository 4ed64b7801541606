// Helpers that set up a fleet and step it, for the tests of steps and plans.
import ./dispatch/dispatch
import ./edge { DelayMs, Edge }
import ./fleet { Fleet, Plan }
import ./planning/planner
import ./split { Allotment }
import ./topology { Center, Class, Name, Percent, Rate, Topology }

// Each center is a name, a region and a capacity. The class "web" may go anywhere, and "private"
// has to stay in the EU.
pub fn fleet_of(centers: [(Text, Name, Rate)], warming_limit: Rate) -> Fleet {
  classes: Map<Text, Class> =
    Map.of_pairs([("web", Class { regions: none }), ("private", Class { regions: some(["eu"]) })])

  var named = Map<Text, Center>()
  for (name, region, capacity) in centers {
    named[name] = Center { region, capacity, warming_limit }
  }

  Fleet { topology: Topology { centers: named, classes }, edges: Map() }
}

fn highest_version(fleet: Fleet) -> Int { fleet.edges.map((_, edge) => edge.version).max() else 0 }

pub fn report(
  edit fleet: Fleet,
  name: Str,
  demand: List<(Text, Rate)>,
  delays: List<(Text, DelayMs)>,
) {
  var edge = fleet.edges.get(name) else Edge.new(joined_after: highest_version(fleet))
  edge.report(Map.of_pairs(demand), Map.of_pairs(delays), fleet.topology)
  edge.mark_heard(fleet.steps_taken)
  fleet.edges[name] = edge
}

pub fn confirm(edit fleet: Fleet, name: Str) {
  edit edge = fleet.edges[name]
  edge.confirm(edge.version)
  edge.mark_heard(fleet.steps_taken)
}

pub fn confirm_all(edit fleet: Fleet) {
  for name in fleet.edges.keys() { confirm(edit fleet, name) }
}

// Issues a plan, without the rest of a step. Each share is an edge, a class, a center and a rate.
pub fn issue_shares(edit fleet: Fleet, shares: [(Text, Text, Text, Rate)]) {
  var plan: Plan = Map()
  for (name, class, center, rate) in shares {
    plan.get_or_insert(name, Map()).get_or_insert(class, Allotment {}).assigned[center] = rate
  }

  fleet.issue_plan(plan)
}

pub fn want_headroom(edit fleet: Fleet, percent: Percent) {
  for _, edit class in fleet.topology.classes { class.headroom_percent = percent }
}

// Gives an edge headroom in a class, whatever the limits, and has it confirm that.
pub fn grant(edit fleet: Fleet, name: Str, class: Str, center: Str, rate: Rate) {
  edit edge = fleet.edges[name]
  var wanted = Map.of_pairs(edge.splits.map((key, split) => (key, split.allotment())))
  wanted[class].headroom[center] = rate
  edge.issue(edge.fit(edge.demand(), wanted, fleet.topology))
  expect edge.splits[class].headroom_at(center) == rate
  confirm(edit fleet, name)
}

// Takes whole steps, as the server does.
pub data Runner { least_gain: DelayMs }

// Takes a step, and makes these calls after it has been planned.
pub fn Runner.step_during(self, edit fleet: Fleet, calls: fn(edit Fleet)) {
  proposal = planner.next_step(fleet, @least_gain)
  calls(edit fleet)
  plan = dispatch.complete(fleet, proposal, @least_gain)
  fleet.take_step(plan)
}

pub fn Runner.step(self, edit fleet: Fleet) {
  @step_during(edit fleet, _ => {})
}

// Takes steps that every edge confirms, and returns the centers' loads after each.
pub fn Runner.run(self, edit fleet: Fleet, steps: Size) -> ignorable List<List<Int>> {
  List.filled_by(steps, _ => {
    @step(edit fleet)
    confirm_all(edit fleet)
    fleet.topology.centers.map((name, _) => fleet.planned(name))
  })
}
