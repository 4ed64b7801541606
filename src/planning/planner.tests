import random
import ../fixtures { Runner, confirm, confirm_all, fleet_of, report, issue_shares, want_headroom }
import ../topology { Center, Percent, Rate }

const runner = Runner { least_gain: 0 }

fn paris_reports(edit fleet: Fleet, web: Int, private: Int) {
  report(edit fleet, "paris", [("web", web), ("private", private)], [("dublin", 10), ("ohio", 90)])
}

fn two_centers() -> Fleet { fleet_of([("dublin", "eu", 100), ("ohio", "us", 100)], 30) }

test "a slower center helps out while the nearest warms up" {
  var fleet = two_centers()
  paris_reports(edit fleet, 100, 0)
  expect runner.run(edit fleet, 5) == [[30, 30], [60, 40], [90, 10], [100, 0], [100, 0]]
}

test "other traffic moves out of a full center before restricted traffic moves in" {
  var fleet = two_centers()
  paris_reports(edit fleet, 100, 0)
  runner.run(edit fleet, 4)
  paris_reports(edit fleet, 100, 50)
  expect runner.run(edit fleet, 4) == [[70, 30], [80, 50], [100, 50], [100, 50]]
}

test "a center that loses capacity is relieved in one step" {
  var fleet = two_centers()
  paris_reports(edit fleet, 100, 0)
  runner.run(edit fleet, 4)
  fleet.topology.centers["dublin"].capacity = 20
  expect runner.run(edit fleet, 3) == [[20, 30], [20, 60], [20, 80]]
}

test "a center that fails takes nobody's place at a healthy one" {
  var fleet = two_centers()
  paris_reports(edit fleet, 100, 0)
  report(edit fleet, "lima", [("web", 100)], [("ohio", 120)])
  expect runner.run(edit fleet, 8)[7] == [100, 100]
  fleet.topology.centers["dublin"].capacity = 0
  expect runner.run(edit fleet, 2) == [[0, 100], [0, 100]]
  expect fleet.edges["lima"].planned("ohio") == 100
}

test "steps wait for an edge to confirm" {
  var fleet = two_centers()
  paris_reports(edit fleet, 100, 0)
  for _ in 0..3 { runner.step(edit fleet) }
  expect (fleet.planned("dublin"), fleet.planned("ohio")) == (30, 30)
}

test "an evacuation goes at the pace that the others warm up, and drops nobody" {
  var fleet = two_centers()
  paris_reports(edit fleet, 100, 0)
  runner.run(edit fleet, 4)
  fleet.topology.evacuated_regions.add("eu")
  expect runner.run(edit fleet, 4) == [[70, 30], [40, 60], [10, 90], [0, 100]]
}

test "every center that has room helps to empty an evacuated one" {
  var fleet = fleet_of([("dublin", "eu", 100), ("lulea", "eu", 100), ("ohio", "us", 100)], 30)
  report(edit fleet, "paris", [("web", 100)], [("dublin", 10), ("lulea", 30), ("ohio", 90)])
  runner.run(edit fleet, 4)
  fleet.topology.centers["dublin"].is_evacuated = true
  expect runner.run(edit fleet, 4) == [[40, 30, 30], [0, 60, 40], [0, 90, 10], [0, 100, 0]]
}

test "delays that waver by a millisecond don't hold up an evacuation" {
  var fleet = fleet_of(
    [("dublin", "eu", 60), ("lulea", "eu", 60), ("ohio", "us", 999), ("utah", "us", 999)],
    30,
  )
  report(edit fleet, "paris", [("private", 60)], [("dublin", 10), ("lulea", 30)])
  report(edit fleet, "oslo", [("web", 60)], [("lulea", 10), ("ohio", 90)])
  expect runner.run(edit fleet, 6)[5] == [60, 60, 0, 0]

  // Oslo has to move to Ohio to make way for Paris, but Dallas or Omaha always wants to as well.
  for turn in 0..10 {
    (a, b) = if turn % 2 == 0 { (30, 31) } else { (31, 30) }
    report(edit fleet, "dallas", [("web", 60)], [("ohio", a), ("utah", b)])
    report(edit fleet, "omaha", [("web", 60)], [("ohio", b), ("utah", a)])
    if turn == 4 { fleet.topology.centers["dublin"].is_evacuated = true }
    runner.run(edit fleet, 1)
  }

  expect fleet.edges["paris"].planned("lulea") == 60
}

test "dips in demand don't undo an evacuation" {
  var fleet = two_centers()
  paris_reports(edit fleet, 100, 0)
  runner.run(edit fleet, 4)
  fleet.topology.evacuated_regions.add("eu")
  loads = List.filled_by(4, _ => {
    for web in [70, 100] { paris_reports(edit fleet, web, 0) }
    confirm(edit fleet, "paris")
    runner.run(edit fleet, 1)[0]
  })

  expect loads == [[55, 30], [25, 60], [0, 90], [0, 100]]
}

type Amount = Int where 1 <= it <= 40

// An edge that can only move from one center to the next, and that next center's warming limit.
data Hop { delay_ms: DelayMs, warming_limit: Amount }
type Chain = List<Hop> where 1 <= it.size <= 4
type Upset = evacuation | failure | new_demand

// Each edge but the first fills a center of its own, and only the last center has capacity to
// spare. Two rivals would each be nearer to that one at every other step.
fn report_chain(edit fleet: Fleet, hops: Chain, first_demand: Rate, rival_gain: DelayMs) {
  for i, hop in hops {
    demand = if i == 0 { first_demand } else { 40 }
    report(edit fleet, "e{i}", [("web", demand)], [("c{i}", 0), ("c{i + 1}", max(hop.delay_ms, 1))])
  }

  for i in 0..2 {
    (near, far) = if (fleet.steps_taken + i) % 2 == 0 {
      ("c{hops.size}", "other")
    } else {
      ("other", "c{hops.size}")
    }

    report(edit fleet, "rival{i}", [("web", 100)], [(near, 0), (far, rival_gain)])
  }
}

fn settled_chain(hops: Chain, first_demand: Rate, rival_gain: DelayMs) -> Fleet {
  var fleet = fleet_of([("other", "us", 9999), ("c{hops.size}", "us", 9999)], 999)
  for i in 0..hops.size {
    fleet.topology.centers["c{i}"] = Center { region: "us", warming_limit: 999, capacity: 40 }
  }

  report_chain(edit fleet, hops, first_demand, rival_gain)
  runner.run(edit fleet, 1)
  for i, hop in hops {
    fleet.topology.centers["c{i + 1}"].warming_limit = hop.warming_limit
  }

  fleet
}

test "traffic makes way at the pace of the warming limits, whatever else could lower a delay" (
  hops: Chain,
  upset: Upset,
  waiting: Amount,
  rival_gain: DelayMs,
  least_gain: DelayMs,
) {
  var fleet = settled_chain(hops, if upset is :new_demand { 0 } else { waiting }, rival_gain)
  if upset is :evacuation {
    fleet.topology.centers["c0"].is_evacuated = true
  } else {
    fleet.topology.centers["c0"].capacity = 0
  }

  for _ in 0..hops.sum(hop => waiting.ceil_div(hop.warming_limit)) {
    report_chain(edit fleet, hops, waiting, rival_gain)
    Runner { least_gain }.run(edit fleet, 1)
  }

  expect fleet.edges["e0"].planned("c1") == waiting
  expect fleet.edges.all((_, site) => site.splits["web"].unserved == 0)
}

type Lag = Int where 0 <= it <= 15
type Habit = never_confirms | repeats_its_last | confirms_late(Lag)

// An edge that has nothing at the evacuated center, and reports each of its demands in turn.
data Bystander { demands: [u8; 3], habit: Habit, delays: [DelayMs?; 3] }

// It always reaches the last center. `versions` are those that its reports have been given.
fn Bystander.call(self, edit fleet: Fleet, name: Str, hops: Chain, edit versions: List<Int>) {
  var delays: List<(Text, DelayMs)> = [("c{hops.size}", 50)]
  for i in 1..hops.size {
    if fleet.topology.is_evacuated("c0") and @delays[i - 1] is some(delay) {
      delays.push(("c{i}", delay))
    }
  }

  report(edit fleet, name, [("web", @demands[versions.size % 3])], delays)
  edit site = fleet.edges[name]
  versions.push(site.version)
  match @habit {
    :never_confirms => {}
    :repeats_its_last => site.confirm(site.confirmed)
    :confirms_late(lag) => site.confirm(versions.get(versions.size - 1 - lag) else 0)
  }
}

fn expect_evacuation_to_finish(
  hops: Chain,
  waiting: Amount,
  rival_gain: DelayMs,
  bystanders: [Bystander; 2],
  head_start: Lag,
  percent: Percent = 0,
) {
  var fleet = settled_chain(hops, waiting, rival_gain)
  want_headroom(edit fleet, percent)
  var versions = List.filled(bystanders.size, List<Int>()), was_held = false
  prompt = fleet.edges.keys()
  while fleet.planned("c0") > 0 {
    expect fleet.steps_taken <= 500
    if fleet.steps_taken > head_start { fleet.topology.centers["c0"].is_evacuated = true }
    for i, bystander in bystanders { bystander.call(edit fleet, "b{i}", hops, edit versions[i]) }
    report_chain(edit fleet, hops, waiting, rival_gain)
    runner.step(edit fleet)
    for name in prompt { confirm(edit fleet, name) }

    // Evacuated visitors only have nowhere to go if a silent edge holds some of the chain.
    if any i in 1..hops.size { fleet.plannable_capacity("c{i}") < 40 } { was_held = true }
    expect was_held or fleet.edges["e0"].splits["web"].unserved == 0
  }
}

test "an evacuation finishes, whatever other edges report or fail to confirm" (
  hops: Chain,
  waiting: Amount,
  rival_gain: DelayMs,
  bystanders: [Bystander; 2],
  head_start: Lag,
  percent: Percent,
) {
  expect_evacuation_to_finish(hops, waiting, rival_gain, bystanders, head_start, each(0, percent))
}

test "an evacuation finishes, though other edges keep falling silent and coming back" {
  late = Bystander { demands: [6; 3], habit: :confirms_late(12), delays: [none, none, none] }
  expect_evacuation_to_finish([Hop { delay_ms: 0, warming_limit: 1 }], 1, 0, [late, late], 0)
}

test "traffic that makes way for an evacuation gets half of a limit that new visitors want" (
  hops: Chain,
  waiting: Amount,
  rival_gain: DelayMs,
) {
  var fleet = settled_chain(hops, waiting, rival_gain)
  fleet.topology.centers["c0"].is_evacuated = true
  last = "c{hops.size}"
  limit = fleet.topology.centers[last].warming_limit
  for taken in 1..=waiting.ceil_div(limit.ceil_div(2)) {
    report_chain(edit fleet, hops, waiting, rival_gain)
    report(edit fleet, "crowd", [("web", 5000)], [(last, 0)])
    runner.run(edit fleet, 1)
    moved = min(taken * limit.ceil_div(2), waiting)
    expect fleet.edges["e{hops.size - 1}"].planned(last) == moved
    expect fleet.edges["crowd"].planned(last) == taken * limit - moved
  }
}

// Two edges that reach only this center each make a few reports.
fn make_noise(edit fleet: Fleet, center: Str, most: Rate, edit rng: random.Rng) {
  for name in ["n0", "n1"] {
    for _ in 0..=rng.below(3) {
      report(edit fleet, name, [("web", rng.below(most))], [(center, 0)])
    }
  }
}

// Every edge confirms before the step is taken, but some only after it has been planned.
fn step_in_noise(edit fleet: Fleet, center: Str, most: Rate, edit rng: random.Rng) {
  make_noise(edit fleet, center, most, edit rng)
  var names = fleet.edges.keys()
  rng.shuffle(edit names)
  fleet.edges = Map.of(names, name => (name, fleet.edges[name]))

  for name in names {
    if rng.below(2) == 0 { confirm(edit fleet, name) }
  }

  runner.step_during(edit fleet, it => {
    make_noise(edit it, center, most, edit rng)
    confirm_all(edit it)
  })
}

test "an evacuation gets its half of a limit, whenever other edges' reports arrive" (
  hops: Chain,
  waiting: Amount,
  rival_gain: DelayMs,
  seed: u32,
) {
  var fleet = settled_chain(hops, waiting, rival_gain), rng = random.new(seed)
  fleet.topology.centers["c0"].is_evacuated = true
  (mover, last) = ("e{hops.size - 1}", "c{hops.size}")
  half = fleet.topology.centers[last].warming_limit.ceil_div(2)
  while fleet.planned("c0") > 0 {
    expect fleet.steps_taken <= 200
    due = min(fleet.edges[mover].planned(last) + half, waiting)
    report_chain(edit fleet, hops, waiting, rival_gain)
    step_in_noise(edit fleet, last, 80, edit rng)
    expect due <= fleet.edges[mover].planned(last) <= waiting
    expect every i in 0..hops.size { fleet.edges["e{i}"].splits["web"].unserved == 0 }
  }
}

test "the longest waiting and those who make way get their half, whenever other edges' reports arrive" (
  hops: Chain,
  waiting: Amount,
  rival_gain: DelayMs,
  is_new: Bool,
  seed: u32,
) {
  var fleet = settled_chain(hops, if is_new { 0 } else { waiting }, rival_gain)
  var rng = random.new(seed)

  // These have waited longer still, but for a center of their own.
  fleet.topology.centers["slow"] = Center { region: "us", warming_limit: 1, capacity: 9999 }
  report(edit fleet, "patient", [("web", 9999)], [("slow", 0)])
  runner.run(edit fleet, 1)

  fleet.topology.centers["c0"].capacity = 0
  report_chain(edit fleet, hops, waiting, rival_gain)
  runner.run(edit fleet, 1)

  // The larger noise asks for more than the last center's capacity, though it never gets that far.
  most = each(80, 20_000)
  (mover, last) = ("e{hops.size - 1}", "c{hops.size}")
  half = fleet.topology.centers[last].warming_limit.ceil_div(2)
  while fleet.edges["e0"].splits["web"].unserved > 0 {
    expect fleet.steps_taken <= 200
    due = min(fleet.edges[mover].planned(last) + half, waiting)
    report_chain(edit fleet, hops, waiting, rival_gain)
    step_in_noise(edit fleet, last, most, edit rng)
    expect due <= fleet.edges[mover].planned(last) <= waiting
    expect every i in 1..hops.size { fleet.edges["e{i}"].splits["web"].unserved == 0 }
  }
}

// An edge, and its delay to each of three centers that it may not be able to reach.
data Claimant { demand: Amount, delays: [DelayMs?; 3] }

fn Claimant.links(self) -> List<(Text, DelayMs)> {
  [0, 1, 2].filter_map(i => @delays[i].map(delay => (Text("c{i}"), delay)))
}

test "evacuated and unserved visitors each get half of a limit, and what the others leave" (
  limits: [Amount; 3],
  evacuees: [Claimant; 2],
  newcomers: [Claimant; 2],
  least_gain: DelayMs,
) {
  var fleet = fleet_of([("lost", "eu", 999)], 999)
  for i, limit in limits {
    fleet.topology.centers["c{i}"] = Center { region: "us", warming_limit: limit, capacity: 999 }
  }

  for i, it in evacuees {
    report(edit fleet, "e{i}", [("web", it.demand)], [("lost", 0)])
  }

  runner.run(edit fleet, 1)
  fleet.topology.centers["lost"].is_evacuated = true
  for i, it in evacuees {
    report(edit fleet, "e{i}", [("web", it.demand)], it.links() + [("lost", 0)])
  }

  for i, it in newcomers { report(edit fleet, "n{i}", [("web", it.demand)], it.links()) }
  Runner { least_gain }.step(edit fleet)

  moving = [fleet.edges["e0"], fleet.edges["e1"]]
  new = [fleet.edges["n0"], fleet.edges["n1"]]
  expect moving.all(site => site.splits["web"].unserved == 0 or site.delays.size == 1)
  for i, limit in limits {
    center = "c{i}"
    if moving.any(site => site.delays.has(center) and site.planned("lost") > 0) {
      expect moving.sum(site => site.planned(center)) >= limit.ceil_div(2)
      expect fleet.planned(center) == limit
    }

    if new.any(site => site.delays.has(center) and site.splits["web"].unserved > 0) {
      expect new.sum(site => site.planned(center)) >= limit / 2
      expect fleet.planned(center) == limit
    }
  }
}

test "a dead edge gives up the warming limit, but not the capacity that it may be using" {
  var fleet = fleet_of([("dublin", "eu", 100)], 30)
  report(edit fleet, "dead", [("web", 30)], [("dublin", 1)])
  runner.step(edit fleet)

  served = List.filled_by(16, _ => {
    report(edit fleet, "paris", [("web", 100)], [("dublin", 10)])
    runner.step(edit fleet)
    confirm(edit fleet, "paris")
    fleet.edges["paris"].planned("dublin")
  })

  expect served == List.filled(11, 0) + [30, 60, 70, 70, 70]
  expect (fleet.edges["dead"].planned("dublin"), fleet.leaving("dublin")) == (0, 30)
}

test "two full centers trade traffic by way of a third" {
  capacity: Int = each(60, 61)
  var fleet = fleet_of([("dublin", "eu", capacity), ("ohio", "us", 60), ("tokyo", "jp", 60)], 30)
  report(edit fleet, "paris", [("web", 60)], [("dublin", 10), ("ohio", 90), ("tokyo", 200)])
  report(edit fleet, "miami", [("web", 60)], [("dublin", 90), ("ohio", 10), ("tokyo", 150)])
  for rate in [30, 60] {
    issue_shares(edit fleet, [("paris", "web", "ohio", rate), ("miami", "web", "dublin", rate)])
    confirm_all(edit fleet)
  }

  expect runner.run(edit fleet, 6).all(loads => loads.sum() == 120)
  expect fleet.edges["paris"].planned("dublin") == 60 and fleet.edges["miami"].planned("ohio") == 60
}

test "a trade is judged by where it ends, however slow its detour and large the least gain" {
  var fleet = fleet_of([("dublin", "eu", 60), ("ohio", "us", 60), ("tokyo", "jp", 60)], 60)
  report(edit fleet, "paris", [("web", 60)], [("dublin", 0), ("ohio", 60_000)])
  report(edit fleet, "miami", [("web", 60)], [("dublin", 2), ("ohio", 0), ("tokyo", 60_000)])
  issue_shares(edit fleet, [("paris", "web", "ohio", 60), ("miami", "web", "dublin", 60)])
  confirm_all(edit fleet)
  expect Runner { least_gain: 30_001 }.run(edit fleet, 1) == [[60, 60, 0]]
  expect Runner { least_gain: 30_000 }.run(edit fleet, 3) == [[0, 60, 60], [60, 0, 60], [60, 60, 0]]
}
