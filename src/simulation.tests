// Runs a small fleet through random events, with edges that switch to their splits late, skip
// versions and fall silent. It judges by what the edges really send, and not by the backlogs.
import random
import ./edge { DelayMs, Splits }
import ./fixtures { confirm, fleet_of, next_version, report }
import ./fleet { Fleet }
import ./planner
import ./target
import ./topology { Rate }

const centers: List<Text> = ["dublin", "lulea", "ohio", "utah"]
const edge_count = 4

// An edge, as it knows itself. `versions[0]` is the one in use, and the rest were issued since.
data Site { name: Text, web: Rate = 0, private: Rate = 0, versions: List<(Int, Splits)> }

data World { fleet: Fleet, sites: List<Site>, rng: random.Rng }

fn new_world(seed: u32) -> World {
  regions: List<(Text, topology.Name, Rate)> = [
    ("dublin", "eu", 0),
    ("lulea", "eu", 0),
    ("ohio", "us", 0),
    ("utah", "us", 0),
  ]

  var world = World {
    fleet: fleet_of(regions, 1),
    sites: List.filled_by(edge_count, i => Site { name: "e{i}", versions: [(0, Map())] }),
    rng: random.new(seed),
  }

  for _, edit center in world.fleet.topology.centers {
    center.capacity = world.rng.below(250)
    center.warming_limit = 10 + world.rng.below(40)
  }

  for i in 0..edge_count { world.send_report(i) }
  world
}

fn sent_to(splits: Splits, center: Str) -> Int {
  splits.values().sum(split => split.assigned.get(center) else 0)
}

fn Site.loads(self, center: Str) -> List<Int> {
  @versions.map(((_, splits)) => sent_to(splits, center))
}

// The load if each edge is using whichever of its versions is worst for the center.
fn World.worst_load(self, center: Str) -> Int {
  @sites.sum(site => site.loads(center).max() else 0)
}

// The rise if each edge makes whichever switch is worst for the center, all at once.
fn World.worst_jump(self, center: Str) -> Int {
  @sites.sum(site => {
    loads = site.loads(center)
    var jump = 0
    for i, from in loads {
      for to in loads[i..] { jump = max(jump, to - from) }
    }

    jump
  })
}

fn World.send_report(edit self, i: Int) {
  edit site = @sites[i]
  site.web = @rng.below(120)
  site.private = @rng.below(50)
  var delays = List<(Text, DelayMs)>()
  for center in centers {
    if @rng.below(8) > 0 { delays.push((center, @rng.below(200))) }
  }

  report(edit @fleet, site.name, [("web", site.web), ("private", site.private)], delays)
}

fn World.step(edit self, is_plan_stale: Bool) {
  plan = planner.next_step(@fleet)
  if is_plan_stale { @disturb() }

  before = centers.map(center => @worst_load(center))
  version = next_version(@fleet)
  @fleet.take_step(plan, version)
  @fleet.end_step(version + 1)
  @observe()

  for i, name in centers {
    center = @fleet.topology.centers[name]
    expect @worst_load(name)
      <= max(before[i], if center.is_evacuated { 0 } else { center.capacity })
  }
}

// Makes something other than a step happen.
fn World.disturb(edit self) {
  i = @rng.below(edge_count)
  center = centers[@rng.below(centers.size)]
  before = centers.map(name => @worst_load(name))
  match @rng.below(10) {
    0 => @fleet.topology.centers[center].capacity = @rng.below(250)
    1 => @fleet.topology.centers[center].is_evacuated = @rng.below(3) == 0
    2..=3 => @send_report(i)
    else => {
      edit site = @sites[i]
      skipped = @rng.below(site.versions.size)
      site.versions.remove_range(0, skipped)
      if @rng.below(4) > 0 {
        @fleet.edges[site.name].confirm(site.versions[0].0)
        @fleet.edges[site.name].last_heard_step = @fleet.steps_taken
      }
    }
  }

  @observe()
  for at, name in centers { expect @worst_load(name) <= before[at] }
}

// Notes any new versions, and checks the rules that hold at all times.
fn World.observe(edit self) {
  for edit site in @sites {
    edge = @fleet.edges[site.name]
    if site.versions.last()?.0 != edge.version { site.versions.push((edge.version, edge.splits)) }
    expect site.versions.last()?.1 == edge.splits

    // An edge that has been silent may only switch to the newest version.
    if @fleet.is_silent(edge) and site.versions.size > 2 {
      site.versions.remove_range(1, site.versions.size - 1)
    }

    for (class, demand) in [("web", site.web), ("private", site.private)] {
      expect edge.splits[class].assigned.values().sum() + edge.splits[class].unserved == demand
    }

    expect edge.splits["private"].assigned.all(
      (center, _) => center == "dublin" or center == "lulea"
    )
  }

  for name, center in @fleet.topology.centers { expect @worst_jump(name) <= center.warming_limit }
}

fn World.run_wild(edit self, steps: Int) {
  events_per_step = 1 + @rng.below(12)
  for _ in 0..steps {
    for _ in 0..events_per_step { @disturb() }
    is_plan_stale = @rng.below(3) == 0
    @step(is_plan_stale)
  }
}

fn World.catch_up(edit self) {
  for edit site in @sites {
    site.versions.remove_range(0, site.versions.size - 1)
    confirm(edit @fleet, site.name)
  }
}

test "edges that lag never push a center past its capacity or its warming limit" (seed: u32) {
  var world = new_world(seed)
  world.run_wild(40)
}

fn expect_to_settle(seed: u32) {
  var world = new_world(seed)
  world.run_wild(10)
  world.catch_up()
  goal = target.solve(world.fleet)

  // Only what's over a center's capacity may be dropped before there's room for it elsewhere.
  overload = centers.sum(
    name => max(world.fleet.planned(name) - world.fleet.topology.centers[name].capacity, 0)
  )

  // With one unit of spare capacity, a trade takes two steps for each unit of traffic.
  var steps = 0
  loop {
    steps += 1
    expect steps <= 2000
    version = next_version(world.fleet)
    world.step(false)
    world.catch_up()
    dropped = goal.sum(stream => {
      split = world.fleet.edges[stream.edge].splits[stream.class]
      promised = min(stream.links.sum(link => link.current), stream.links.sum(link => link.target))
      max(promised - (split.demand - split.unserved), 0)
    })

    expect dropped <= overload
    if next_version(world.fleet) == version { break }
  }

  settled = target.solve(world.fleet)
  links = settled.flat_map(stream => stream.links)
  expect links.sum(link => link.current)
    == goal.flat_map(stream => stream.links).sum(link => link.target)
  expect links.all(link => not link.is_evacuated or link.current == 0)

  // Full centers can't trade traffic that has nowhere else to go, since that would drop some of it.
  for stream in settled {
    expect stream.links.all(link => link.current == link.target)
      or stream.links.all(link => world.fleet.room(link.center) == 0)
  }
}

test "once things are calm, the steps reach the target without dropping anyone" (seed: u32) {
  expect_to_settle(seed)
}

test "it settles with no spare capacity, with an overloaded center, and with one spare unit" {
  expect_to_settle(each(30, 784, 2176))
}
