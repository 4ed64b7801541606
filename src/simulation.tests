// Runs a small fleet through random events, with edges that switch to their splits late, skip
// versions and fall silent. It judges by what the edges really send, and not by the backlogs.
import random
import ./edge { DelayMs, Edge, Splits }
import ./fixtures { fleet_of, report, step_to, want_headroom }
import ./fleet { Fleet }
import ./dispatch
import ./model { Model }
import ./planner { Proposal }
import ./preview
import ./target
import ./topology { Class, Name, Percent, Rate }

const centers: List<Text> = ["dublin", "lulea", "ohio", "utah"]
const regions: List<Name> = ["eu", "us"]
const edge_count = 4

// With one unit of spare capacity, a trade takes two steps for each unit of traffic.
const most_steps = 2000

// An edge, as it knows itself. `versions[0]` is the one in use, and the rest were issued since.
data Site {
  name: Text,
  web: Rate = 0,
  private: Rate = 0,
  versions: List<(Int, Splits)> = [(0, Map())],
  cut_off_until_step: Int = 0,
  stops_confirming_until_step: Int = 0,
  confirmed: Int = 0,
  // Every version that it could have fetched, from the one that it confirmed.
  given: List<(Int, Splits)> = [(0, Map())],
  has_confirmed_part_of_long_run: Bool = false,
  // The steps since it was heard from, and those for which it has confirmed nothing new, though it
  // had something to confirm.
  quiet_steps: Int = 0,
  unconfirmed_steps: Int = 0,
  // Its newest version when the last step ended, and the oldest that it may switch to after the
  // next.
  newest_at_step: Int = 0,
  oldest_allowed: Int = 0,
  steps_waited: Map<Text, Int> = Map(),  // for each class, since it last had nobody unserved
}

fn Site.newest(self) -> Int { @versions[@versions.size - 1].0 }

fn Site.confirm(edit self, edit fleet: Fleet, version: Int) {
  edit edge = fleet.edges.get(@name) else return
  edge.confirm(version)
  edge.mark_heard(fleet.steps_taken)
  @quiet_steps = 0
  if version > @confirmed {
    @confirmed = version
    @unconfirmed_steps = 0
    if @newest() - @given[0].0 > 16 { @has_confirmed_part_of_long_run = true }
    if version == @newest() { @has_confirmed_part_of_long_run = false }
    @given.retain(((number, _)) => number >= version)
  }
}

fn Site.catch_up(edit self, edit fleet: Fleet) {
  @versions.remove_range(0, @versions.size - 1)
  @confirm(edit fleet, @newest())
}

// Drops the versions that README.md's promises no longer let it switch to, now that a step has
// ended. One that has stopped confirming may still use any that it could have fetched a step ago.
fn Site.keep_promises(edit self) {
  if @unconfirmed_steps >= 12 { @oldest_allowed = @newest_at_step }
  @versions = [@versions[0]] + @versions[1..].filter(((version, _)) => version >= @oldest_allowed)

  // Those are too old after the next step, even if it confirms something before then.
  @newest_at_step = @newest()
  if @unconfirmed_steps >= 12 { @oldest_allowed = @newest() }
}

data World {
  fleet: Fleet,
  sites: List<Site>,
  rng: random.Rng = random.new(0),
  least_gain: DelayMs = 0,
  has_headroom: Bool = false,
  events_during_step: Int = 0,  // How many come while a step is being planned, if any do.
}

// Most delays here are below 200 ms, so it's the small gains that matter.
type Gain = DelayMs where it <= 100 or it == 60_000

// No edge has reported yet, and the centers have room for anything.
fn empty_world() -> World {
  places: List<(Text, Name, Rate)> = [
    ("dublin", "eu", 9999),
    ("lulea", "eu", 9999),
    ("ohio", "us", 9999),
    ("utah", "us", 9999),
  ]

  World {
    fleet: fleet_of(places, 9999),
    sites: List.filled_by(edge_count, i => Site { name: "e{i}" }),
  }
}

fn drawn_world(seed: u32, least_gain: DelayMs, has_headroom: Bool) -> World {
  var world = World {
    ..empty_world(),
    rng: random.new(seed),
    least_gain,
    has_headroom,
    events_during_step: 1 + seed % 16,
  }

  for _, edit center in world.fleet.topology.centers {
    center.capacity = world.rng.below(250)
    center.warming_limit = 10 + world.rng.below(40)
  }

  want_headroom(edit world.fleet, world.draw_percent())
  for i in 0..edge_count { world.draw_report(i) }
  world
}

// Each drawn test is run both with headroom and without.
fn either_world(seed: u32, least_gain: DelayMs = 0) -> World {
  drawn_world(seed, least_gain, each(false, true))
}

fn World.draw_percent(edit self) -> Percent {
  if @has_headroom { @rng.below(101) } else { 0 }
}

fn assigned_to(splits: Splits, center: Str) -> Int {
  splits.values().sum(split => split.assigned.get(center) else 0)
}

fn headroom_at(splits: Splits, center: Str) -> Int {
  splits.values().sum(split => split.headroom.get(center) else 0)
}

// Every edge is taken to use all of its headroom.
fn sent_to(splits: Splits, center: Str) -> Int {
  assigned_to(splits, center) + headroom_at(splits, center)
}

fn visitors_at(fleet: Fleet, center: Str) -> Int {
  fleet.edges.values().sum(edge => assigned_to(edge.splits, center))
}

fn Site.loads(self, center: Str) -> List<Int> {
  @versions.map(((_, splits)) => sent_to(splits, center))
}

// The load if each edge is using whichever of its versions is worst for the center.
fn worst_load(world: World, center: Str) -> Int {
  world.sites.sum(site => site.loads(center).max() else 0)
}

// The rise if each edge makes whichever switch is worst for the center, all at once.
fn worst_jump(world: World, center: Str) -> Int {
  world.sites.sum(site => {
    loads = site.loads(center)
    var jump = 0
    for i, from in loads {
      for to in loads[i..] { jump = max(jump, to - from) }
    }

    jump
  })
}

// The most that the edges could do to a center, and what each of them has been told to send it.
data Exposure { load: Int, jump: Int, newest: List<Int> }

fn exposure(world: World, center: Str) -> Exposure {
  Exposure {
    load: worst_load(world, center),
    jump: worst_jump(world, center),
    newest: world.sites.map(site => site.loads(center)[site.versions.size - 1]),
  }
}

fn exposures(world: World) -> List<Exposure> { centers.map(center => exposure(world, center)) }

fn Exposure.is_raised_from(self, before: Exposure) -> Bool {
  @load > before.load or @jump > before.jump or any i, load in @newest { load > before.newest[i] }
}

// `delays` is in the order of `centers`, and has none for one that's out of reach.
fn World.send_report(edit self, i: Int, web: Rate, private: Rate, delays: [DelayMs?]) {
  edit site = @sites[i]
  site.web = web
  site.private = private
  site.quiet_steps = 0
  var reach = List<(Text, DelayMs)>()
  for at, delay in delays { reach.push((centers[at], delay else continue)) }
  report(edit @fleet, site.name, [("web", web), ("private", private)], reach)
}

fn World.draw_report(edit self, i: Int) {
  (web, private) = (@rng.below(120), @rng.below(50))
  var delays = List<DelayMs?>()
  for _ in centers {
    delays.push(if @rng.below(8) > 0 { some(@rng.below(200)) } else { none })
  }

  @send_report(i, web, private, delays)
}

fn World.take_step(edit self, proposal: Proposal) {
  for edit site in @sites {
    site.quiet_steps += 1
    if site.newest() > site.confirmed { site.unconfirmed_steps += 1 }
  }

  plan = dispatch.complete(@fleet, proposal, @least_gain)
  @fleet.step(plan)
  @update_sites()
  for edit site in @sites {
    site.keep_promises()
    for class, split in @fleet.edges.get(site.name)?.splits else continue {
      if split.unserved > 0 { site.steps_waited.increment(class) }
    }
  }
}

fn expect_fair_step(before: World, after: World) {
  expect_within_limits(before, after)
  expect_visitors_kept(before.fleet, after.fleet)
  if after.fleet.edges.any((_, edge) => after.fleet.is_silent(edge)) { return }
  expect_nobody_dropped(Model.of(before.fleet), Model.of(after.fleet))
  expect_no_faster_for_headroom(before.fleet, after.fleet)
  expect_nobody_overtaken(before, Model.of(after.fleet))
}

fn expect_within_limits(before: World, after: World) {
  for name, center in after.fleet.topology.centers {
    now = exposure(after, name)
    headroom = after.fleet.edges.values().sum(edge => headroom_at(edge.splits, name))
    expect now.newest.sum() <= center.capacity and headroom <= center.warming_limit
    if now.is_raised_from(exposure(before, name)) {
      expect not model.is_evacuated(after.fleet, name)
      expect now.load <= center.capacity and now.jump <= center.warming_limit
    }
  }
}

// Only a step may add to what the edges could do to a center.
fn expect_nothing_raised(before: [Exposure], after: World) {
  for i, now in exposures(after) { expect not now.is_raised_from(before[i]) }
}

// Takes a step, with this many other events after it has been planned.
fn step(edit world: World, events_during: Int = 0) {
  proposal = planner.next_step(world.fleet, world.least_gain)
  for _ in 0..events_during { disturb(edit world) }
  before = world
  world.take_step(proposal)
  expect_sound(world)
  expect_fair_step(before, world)
}

// Makes something other than a step happen.
fn disturb(edit world: World) {
  before = exposures(world)
  world.draw_event()
  expect_sound(world)
  expect_nothing_raised(before, world)
}

// It isn't evacuated, and has the capacity for its visitors and for what silent edges may still
// send.
fn is_healthy(fleet: Fleet, center: Str) -> Bool {
  load = fleet.edges.values().sum(edge => {
    if fleet.is_silent(edge) {
      sent_to(edge.splits, center) + edge.leaving(center)
    } else {
      assigned_to(edge.splits, center)
    }
  })

  load <= fleet.topology.centers[center].capacity and not model.is_evacuated(fleet, center)
}

// Whatever has happened to other centers, a step drops no visitor who was at a healthy one.
fn expect_visitors_kept(before: Fleet, after: Fleet) {
  healthy = centers.filter(center => is_healthy(before, center))
  for name, edge in after.edges {
    if after.is_silent(edge) { continue }
    for class, split in edge.splits {
      was = before.edges[name].splits[class]
      expect split.assigned.values().sum() >= healthy.sum(center => was.rate_to(center))
    }
  }
}

// Only what's over a center's capacity may be dropped before there's room for it elsewhere.
fn expect_nobody_dropped(before: Model, after: Model) {
  expect before.needlessly_dropped(after, traffic => traffic.served()) <= before.overload()
  expect before.needlessly_dropped(after, traffic => traffic.settled()) <= before.overload()
}

// For each split, in the model's order.
fn steps_waited(world: World) -> List<Int> {
  var waits = List<Int>()
  for name, edge in world.fleet.edges {
    site = world.sites.first_where(it => it.name == name) else panic("every edge has a site")
    for class, _ in edge.splits { waits.push(site.steps_waited.get(class) else 0) }
  }

  waits
}

// The positions of the splits that are still waiting after a step, though those who have waited
// less got more than half of the warming limit of a center that they could use.
fn overtaken(world: World, after: Model) -> List<Int> {
  (fleet, before, waits) = (world.fleet, Model.of(world.fleet), steps_waited(world))
  splits = fleet.edges.values().flat_map(edge => edge.splits.values())
  var found = List<Int>()
  for i, waiting in after.traffic {
    is_waiting = before.traffic[i].served() <= waiting.served() < waiting.demand
    if not is_waiting or before.overload() > 0 { continue }
    for center, _ in waiting.delays {
      var overtaking = 0
      for j, other in after.traffic {
        if waits[j] >= waits[i] { continue }

        // Some may have made way at another center, while others of the same split arrived there.
        moved = splits[j].assigned.keys().filter(to => to != center).sum(to => {
          splits[j].rate_to(to)
            - min(max((other.sent.get(to) else 0) - fleet.room(to), 0), splits[j].rate_to(to))
        })

        overtaking += max((other.sent.get(center) else 0) - splits[j].load_on(center) - moved, 0)
      }

      if overtaking > fleet.topology.centers[center].warming_limit / 2 { found.push_unique(i) }
    }
  }

  found
}

// Nobody is overtaken while there's capacity for them.
fn expect_nobody_overtaken(world: World, after: Model) {
  (fleet, before, waits) = (world.fleet, Model.of(world.fleet), steps_waited(world))
  evacuees = before.traffic.sum(it => it.served() - it.settled())

  // Delay decides who gets capacity that one step uses up.
  scarce = centers.sum(center => {
    if before.spare(center) - evacuees <= fleet.room(center) { fleet.room(center) } else { 0 }
  })

  for i in overtaken(world, after) {
    expect after.capacity_for(i, j => waits[j] >= waits[i]) <= scarce
  }
}

// Visitors move within the warming limits, unless their own center can't keep them.
fn expect_no_faster_for_headroom(before: Fleet, after: Fleet) {
  start = Model.of(before)
  is_short = start.most_served(it => it.served()) < start.traffic.sum(it => it.served())
  for name, center in before.topology.centers {
    var moved = 0
    for key, edge in before.edges {
      for class, was in edge.splits {
        split = after.edges[key].splits[class]
        may_fall_back = was.assigned.any((to, _) => {
          before.planned(to) > before.topology.centers[to].capacity
            or (model.is_evacuated(before, to) and is_short)
        })

        free = if may_fall_back { was.headroom_at(name) } else { 0 }
        moved += max(split.rate_to(name) - was.rate_to(name) - free, 0)
      }
    }

    expect moved <= center.warming_limit
  }
}

// Makes something other than a step happen.
fn World.draw_event(edit self) {
  i = @rng.below(edge_count)
  center = centers[@rng.below(centers.size)]
  can_call = @fleet.steps_taken >= @sites[i].cut_off_until_step
  match @rng.below(12) {
    0 => @fleet.topology.centers[center].capacity = @rng.below(250)
    1 => @set_evacuated(center, @rng.below(3) == 0)
    2..=3 => if can_call { @draw_report(i) }
    4..=9 => @switch(i, can_call)
    else => @rare_event(i, center)
  }

  @update_sites()
}

// The edge switches to any of the versions that it was given, and usually confirms it.
fn World.switch(edit self, i: Int, can_call: Bool) {
  if not @fleet.edges.has(@sites[i].name) { return }
  edit site = @sites[i]
  skipped = @rng.below(site.versions.size)
  site.versions.remove_range(0, skipped)
  if @rng.below(4) > 0 and can_call {
    is_stuck = @fleet.steps_taken < site.stops_confirming_until_step
    site.confirm(edit @fleet, if is_stuck { site.confirmed } else { site.versions[0].0 })
  }
}

fn World.rare_event(edit self, i: Int, center: Str) {
  region = regions[@rng.below(regions.size)]
  match @rng.below(13) {
    0..=1 => @restrict(if @rng.below(2) == 0 { "web" } else { "private" }, region)
    2..=3 => @fleet.topology.centers[center].warming_limit = 1 + @rng.below(50)
    4 => {
      @fleet.topology.evacuated_regions.add(region)
      @refit()
    }
    5..=7 => @fleet.topology.evacuated_regions.swap_remove(region)
    8 => @sites[i].cut_off_until_step = @fleet.steps_taken + 8 + @rng.below(12)
    10..=12 => @correct_region(center, region)
    else => {
      // An edge is only removed once it has stopped. It comes back if it reports again.
      @fleet.edges.swap_remove(@sites[i].name)
      @sites[i] = Site { name: @sites[i].name }
    }
  }
}

fn World.restrict(edit self, class: Str, region: Name) {
  choices: List<List<Name>?> = [none, some([region]), some(regions)]
  @fleet.topology.classes[class] = Class {
    regions: choices[@rng.below(choices.size)],
    headroom_percent: @draw_percent(),
  }

  @refit()
}

fn World.set_evacuated(edit self, center: Str, is_evacuated: Bool) {
  @fleet.topology.centers[center].is_evacuated = is_evacuated
  @refit()
}

fn World.correct_region(edit self, center: Str, region: Name) {
  var corrected = @fleet
  corrected.topology.centers[center].region = region
  for _, edge in @fleet.edges {
    for class, split in edge.splits {
      if split.assigned.has(center) and not model.permits(corrected, class, center) { return }
    }
  }

  for _, edit edge in corrected.edges { edge.restrict_headroom(center, corrected.topology) }

  @fleet = corrected
}

fn World.refit(edit self) {
  for _, edit edge in @fleet.edges { edge.restrict(@fleet.topology) }
}

// Lets each site see what has become of its edge.
fn World.update_sites(edit self) {
  for edit site in @sites { site.update(@fleet.edges.get(site.name) else continue) }
}

fn Site.update(edit self, edge: Edge) {
  if @newest() != edge.version {
    @versions.push((edge.version, edge.splits))
    @given.push((edge.version, edge.splits))
  }

  // An edge that hasn't been heard from may only switch to the newest version.
  if @quiet_steps >= 12 and @versions.size > 2 { @versions.remove_range(1, @versions.size - 1) }
  for class, split in edge.splits {
    if split.unserved == 0 { @steps_waited.swap_remove(class) }
  }
}

// The rules that hold at all times.
fn expect_sound(world: World) {
  for site in world.sites {
    edge = world.fleet.edges.get(site.name) else continue
    expect_edge_to_match(world.fleet, edge, site)
    for class, split in edge.splits {
      expect split.assigned.all((to, _) => model.permits(world.fleet, class, to))
      expect split.headroom.all((to, _) => model.headroom_places(world.fleet, edge, class).has(to))
      expect model.lacking(world.fleet, class, split) >= 0
        and (split.unserved == 0 or split.headroom.is_empty())
    }
  }
}

// The service knows an edge as its site knows itself.
fn expect_edge_to_match(fleet: Fleet, edge: Edge, site: Site) {
  expect site.versions.last()?.1 == edge.splits
  for (class, demand) in [("web", site.web), ("private", site.private)] {
    expect edge.splits[class].assigned.values().sum() + edge.splits[class].unserved == demand
  }

  expect fleet.is_silent(edge) == (site.quiet_steps >= 12 or site.unconfirmed_steps >= 12)
  if fleet.is_silent(edge) and not site.has_confirmed_part_of_long_run {
    for center in centers {
      expect edge.planned(center) + edge.leaving(center)
        == site.given.map(((_, splits)) => sent_to(splits, center)).max()
    }
  }
}

fn run_wild(edit world: World, steps: Int) {
  events_per_step = 1 + world.rng.below(12)
  for _ in 0..steps {
    for _ in 0..events_per_step { disturb(edit world) }
    step(edit world, if world.rng.below(3) == 0 { world.events_during_step } else { 0 })
  }
}

fn World.catch_up(edit self) {
  for edit site in @sites { site.catch_up(edit @fleet) }
}

// Takes a step that every edge confirms.
fn calm_step(edit world: World) {
  step(edit world)
  world.catch_up()
}

fn World.versions(self) -> List<Int> { @fleet.edges.map((_, edge) => edge.version) }

// Takes steps until one gives no edge a new version.
fn settle(edit world: World, take_step: fn(edit World)) {
  loop {
    before = world.versions()
    take_step(edit world)
    expect world.fleet.steps_taken <= most_steps
    if world.versions() == before { return }
  }
}

// Every edge reports the demand that it had, with new delays that are below `bound`.
fn World.redraw_delays(edit self, bound: Int) {
  for name, edge in copy @fleet.edges {
    delays = edge.delays.map((center, _) => (center, DelayMs(@rng.below(bound))))
    report(edit @fleet, name, edge.splits.map((class, split) => (class, split.demand)), delays)
  }

  for edit site in @sites { site.quiet_steps = 0 }
  @update_sites()
}

test "edges that lag never push a center past its capacity or its warming limit" (
  seed: u32,
  least_gain: Gain,
) {
  var world = either_world(seed, least_gain)
  run_wild(edit world, 40)
}

test "edges that report but stop confirming fall silent, and never push a center past a limit" (
  seed: u32,
  least_gain: Gain,
) {
  var world = either_world(seed, least_gain)
  for edit site in world.sites { site.stops_confirming_until_step = world.rng.below(30) }
  run_wild(edit world, 40)
}

test "as centers fail one by one, the others keep their visitors" (seed: u32, least_gain: Gain) {
  var world = either_world(seed, least_gain)
  for center in centers {
    for _ in 0..10 { calm_step(edit world) }
    world.fleet.topology.centers[center].capacity = 0
  }
}

test "evacuations finish and the most are served, though the delays never settle" (
  seed: u32,
  least_gain: Gain,
) {
  var world = either_world(seed, least_gain)
  run_wild(edit world, 10)
  while not Model.of(world.fleet).has_placed_everyone() {
    expect world.fleet.steps_taken <= most_steps
    world.redraw_delays(200)
    expect_sound(world)
    world.catch_up()
    step(edit world)
  }
}

test "evacuations finish, though every edge's demand and delays keep changing" (
  seed: u32,
  least_gain: Gain,
) {
  var world = either_world(seed, least_gain)
  run_wild(edit world, 10)
  lost = centers[world.rng.below(centers.size)]
  world.set_evacuated(lost, true)

  floors = copy world.sites  // A fall below these would empty the center without any step.
  while world.fleet.planned(lost) > 0 {
    expect world.fleet.steps_taken <= most_steps
    for i, edit site in world.sites {
      if not world.fleet.edges.has(site.name) { continue }
      site.web = floors[i].web + world.rng.below(200)
      site.private = floors[i].private + world.rng.below(200)
      site.quiet_steps = 0
      reach = world.fleet.edges[site.name].delays.keys()
      delays = reach.map(center => (center, DelayMs(world.rng.below(200))))
      report(edit world.fleet, site.name, [("web", site.web), ("private", site.private)], delays)
    }

    world.update_sites()
    expect_sound(world)
    world.catch_up()
    step(edit world)
  }
}

// Takes a step, which every edge confirms unless it's silent.
fn step_without_silent(edit world: World) {
  step(edit world)
  for edit site in world.sites {
    if world.fleet.is_silent(world.fleet.edges.get(site.name) else continue) { continue }
    site.catch_up(edit world.fleet)
  }
}

test "a preview says what a failure then does, whichever edges are silent" (
  seed: u32,
  least_gain: Gain,
) {
  var world = either_world(seed, least_gain)
  run_wild(edit world, 5)
  for edit site in world.sites {
    if world.rng.below(3) == 0 { site.cut_off_until_step = Int.max_value() }
    if world.rng.below(4) == 0 { site.stops_confirming_until_step = Int.max_value() }
  }

  run_wild(edit world, 15)
  lost = centers.filter(_ => world.rng.below(3) == 0)
  shown = preview.of_losing(world.fleet, lost, least_gain)
  expect centers.all(center => shown.now.loads[center] == visitors_at(world.fleet, center))

  for center in lost { world.fleet.topology.centers[center].capacity = 0 }
  step_without_silent(edit world)
  expect centers.all(
    center => shown.after_first_step.loads[center] == visitors_at(world.fleet, center)
  )

  settle(edit world, it => step_without_silent(edit it))
  end = Model.of(world.fleet)
  expect shown.settled.served == end.traffic.sum(traffic => traffic.served())
  expect shown.settled.unserved == end.traffic.sum(traffic => traffic.demand - traffic.served())
}

fn expect_to_settle(edit world: World) {
  world.catch_up()
  goal = target.solve(world.fleet, world.least_gain)
  start = Model.of(world.fleet)

  settle(edit world, it => {
    calm_step(edit it)
    dropped = goal.sum(stream => {
      split = it.fleet.edges[stream.edge].splits[stream.class]
      promised = min(stream.links.sum(link => link.current), stream.links.sum(link => link.target))
      max(promised - (split.demand - split.unserved), 0)
    })

    expect dropped <= start.overload()
    expect_nobody_dropped(start, Model.of(it.fleet))
  })

  end = Model.of(world.fleet)
  expect end.has_placed_everyone() and model.has_placed_headroom(world.fleet, world.least_gain)
  expect not end.can_lower_delay(world.least_gain, traffic => end.has_detour(traffic))

  // No worthwhile move is left, so at 0 the delay is the least possible, unless that takes a trade
  // of traffic that has no detour.
  is_blocked = end.can_lower_delay(world.least_gain, traffic => not end.has_detour(traffic))
  expect is_blocked or not end.can_lower_delay(world.least_gain, _ => true)

  settled = target.solve(world.fleet, world.least_gain)
  links = settled.flat_map(stream => stream.links)
  expect links.sum(link => link.current)
    == goal.flat_map(stream => stream.links).sum(link => link.target)
  expect links.all(link => not link.is_evacuated or link.current == 0)

  // Full centers can't trade traffic that has nowhere else to go, since that would drop some of it.
  for stream in settled {
    expect stream.links.all(link => link.current == link.target)
      or stream.links.all(link => link.is_evacuated or end.spare(link.center) == 0)
  }
}

test "once things are calm, the steps reach the target without dropping anyone" (seed: u32) {
  var world = either_world(seed)
  run_wild(edit world, 10)
  expect_to_settle(edit world)
}

test "once things are calm, the steps leave no move that's worth the least gain" (
  seed: u32,
  least_gain: Gain,
) {
  var world = either_world(seed, least_gain)
  run_wild(edit world, 10)
  expect_to_settle(edit world)
}

// Lets the steps settle, and then gives every edge new delays that are below `bound`.
fn settle_and_stir(edit world: World, bound: Int) {
  settle(edit world, it => calm_step(edit it))
  world.redraw_delays(bound)
  expect_sound(world)
}

test "nothing moves unless some move or trade is worth the least gain" (
  seed: u32,
  least_gain: Gain,
) {
  var world = either_world(seed, least_gain)
  for _ in 0..5 {
    settle_and_stir(edit world, min(2 * least_gain + 3, 60_000))
    before = Model.of(world.fleet)
    if not before.can_lower_delay(least_gain, _ => true) {
      is_placed = model.has_placed_headroom(world.fleet, least_gain)
      versions = world.versions()
      calm_step(edit world)
      expect (world.versions() == versions) == is_placed and Model.of(world.fleet) == before
    }
  }
}

test "where no center is full, each edge's move is worth the least gain by itself" (
  seed: u32,
  least_gain: Gain,
) {
  var world = either_world(seed, least_gain)
  for _, edit center in world.fleet.topology.centers { center.capacity = 9999 }
  for _ in 0..3 {
    settle_and_stir(edit world, min(4 * least_gain + 3, 60_000))
    before = Model.of(world.fleet)
    calm_step(edit world)
    for i, after in Model.of(world.fleet).traffic {
      expect before.traffic[i].gains_enough(after, least_gain)
    }
  }
}

// Whether a step on the way to settling overtakes visitors for whom there seems to be capacity.
fn overtakes_beside_capacity(take world: World) -> Bool {
  var is_seen = false
  world.catch_up()
  settle(edit world, it => {
    before = it
    calm_step(edit it)
    after = Model.of(it.fleet)
    if overtaken(before, after).any(i => after.capacity_for(i, _ => false) > 0) { is_seen = true }
  })

  is_seen
}

test "the longest waiting get their half beside a center that fills, and others who waited as long" {
  seed: u32 = each(12, 1040, 1593)
  var worlds = [false, true].map(has_headroom => drawn_world(seed, 0, has_headroom))
  for edit world in worlds { run_wild(edit world, 10) }

  // If a change to the draws or the planner makes this fail, look for seeds that pass it again.
  expect worlds.any(world => overtakes_beside_capacity(world))
  for edit world in worlds { expect_to_settle(edit world) }
}

// An edge of a fleet that's written out. Each array is in the order of `centers`, and each class
// has its demand and what's assigned.
data Row { delays: [DelayMs?; 4], web: (Rate, [Rate; 4]), private: (Rate, [Rate; 4]) }

fn written_world(capacities: [Rate; 4], limits: [Rate; 4], rows: [Row; edge_count]) -> World {
  var world = empty_world()
  for i, Row { delays, web, private } in rows {
    world.send_report(i, web.0, private.0, delays)
    var shares = List<(Text, Text, Text, Rate)>()
    for at, center in centers {
      for (class, rate) in [("web", web.1[at]), ("private", private.1[at])] {
        if rate > 0 { shares.push((world.sites[i].name, class, center, rate)) }
      }
    }

    step_to(edit world.fleet, shares)
    splits = world.fleet.edges[world.sites[i].name].splits
    expect shares.all(((_, class, center, rate)) => splits[class].rate_to(center) == rate)
  }

  for at, center in centers {
    world.fleet.topology.centers[center].capacity = capacities[at]
    world.fleet.topology.centers[center].warming_limit = limits[at]
  }

  world.update_sites()
  world
}

fn spare_capacities(world: World) -> List<Int> {
  centers.map(center => Model.of(world.fleet).spare(center))
}

test "steps settle with no spare capacity" {
  var world = written_world(capacities: [24, 65, 73, 89], limits: [17, 42, 16, 44], [
    Row { delays: [36, 26, 24, 69], web: (95, [0, 0, 0, 0]), private: (34, [7, 0, 0, 0]) },
    Row { delays: [27, 61, none, 123], web: (3, [0, 0, 0, 0]), private: (41, [11, 0, 0, 0]) },
    Row { delays: [118, none, 139, 172], web: (78, [0, 0, 8, 0]), private: (30, [6, 0, 0, 0]) },
    Row { delays: [27, 3, 122, none], web: (107, [0, 0, 16, 0]), private: (35, [0, 35, 0, 0]) },
  ])

  expect_to_settle(edit world)
  expect spare_capacities(world) == [0, 0, 0, 0]
}

test "steps settle from an overloaded center" {
  var world = written_world(capacities: [5, 64, 97, 0], limits: [40, 34, 25, 22], [
    Row { delays: [118, 110, 43, none], web: (114, [0, 0, 47, 0]), private: (46, [0, 0, 0, 0]) },
    Row { delays: [151, 128, 33, 161], web: (44, [27, 0, 17, 0]), private: (37, [4, 30, 0, 0]) },
    Row { delays: [65, 125, 139, 81], web: (34, [0, 34, 0, 0]), private: (18, [0, 0, 0, 0]) },
    Row { delays: [92, 74, 177, 112], web: (68, [0, 0, 33, 0]), private: (27, [0, 0, 0, 0]) },
  ])

  expect spare_capacities(world) == [-26, 0, 0, 0]
  expect_to_settle(edit world)
}

test "steps settle with one unit of spare capacity to trade through" {
  var world = written_world(capacities: [22, 240, 53, 167], limits: [11, 17, 34, 40], [
    Row { delays: [none, 151, 184, 198], web: (31, [0, 0, 0, 26]), private: (25, [0, 0, 0, 0]) },
    Row { delays: [116, 196, 131, 184], web: (59, [0, 0, 0, 26]), private: (32, [2, 0, 0, 0]) },
    Row { delays: [15, 72, 193, 120], web: (72, [0, 0, 0, 72]), private: (10, [10, 0, 0, 0]) },
    Row { delays: [145, 181, 97, 136], web: (57, [0, 0, 53, 4]), private: (13, [0, 0, 0, 0]) },
  ])

  world.set_evacuated("lulea", true)
  expect_to_settle(edit world)
  expect spare_capacities(world) == [0, 240, 0, 1] and world.fleet.steps_taken > 50
}

test "steps settle when the best trade is blocked, though a lesser one could be made" {
  var world = written_world(capacities: [184, 77, 4, 242], limits: [49, 8, 13, 24], [
    Row { delays: [80, none, 17, 30], web: (41, [0, 0, 0, 41]), private: (31, [31, 0, 0, 0]) },
    Row { delays: [72, 2, 17, 66], web: (26, [0, 0, 0, 26]), private: (35, [32, 3, 0, 0]) },
    Row { delays: [103, 123, 43, 164], web: (37, [9, 0, 4, 24]), private: (37, [8, 29, 0, 0]) },
    Row { delays: [67, 23, 56, none], web: (107, [73, 34, 0, 0]), private: (42, [31, 11, 0, 0]) },
  ])

  expect_to_settle(edit world)
  end = Model.of(world.fleet)
  expect end.can_lower_delay(0, traffic => not end.has_detour(traffic))
}
