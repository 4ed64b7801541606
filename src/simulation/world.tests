// A small fleet, its edges, and all that can happen to them. Nothing here judges the service.
import random
import ../dispatch/dispatch
import ../edge { DelayMs }
import ../fixtures { fleet_of, report, want_headroom }
import ../fleet { Fleet }
import ../planning/proposal { Proposal }
import ../topology { Class, Name, Percent, Rate }
import ./model
import ./site { Site }

pub const centers: List<Text> = ["dublin", "lulea", "ohio", "utah"]
const regions: List<Name> = ["eu", "us"]
pub const edge_count = 4

pub data World {
  fleet: Fleet,
  sites: List<Site>,
  rng: random.Rng = random.new(0),
  least_gain: DelayMs = 0,
  has_headroom: Bool = false,
  events_during_step: Int = 0,  // How many come while a step is being planned, if any do.
}

// No edge has reported yet, and the centers have room for anything.
pub fn empty_world() -> World {
  places: List<(Text, Name, Rate)> = [
    ("dublin", "eu", 9999),
    ("lulea", "eu", 9999),
    ("ohio", "us", 9999),
    ("utah", "us", 9999),
  ]

  World {
    fleet: fleet_of(places, 9999),
    sites: List.filled_by(edge_count, i => Site { name: "e{i}" }),
  }
}

pub fn drawn_world(seed: u32, least_gain: DelayMs, has_headroom: Bool) -> World {
  var world = World {
    ..empty_world(),
    rng: random.new(seed),
    least_gain,
    has_headroom,
    events_during_step: 1 + seed % 16,
  }

  for _, edit center in world.fleet.topology.centers {
    center.capacity = world.rng.below(250)
    center.warming_limit = 10 + world.rng.below(40)
  }

  want_headroom(edit world.fleet, world.draw_percent())
  for i in 0..edge_count { world.draw_report(i) }
  world
}

fn World.draw_percent(edit self) -> Percent {
  if @has_headroom { @rng.below(101) } else { 0 }
}

pub fn World.versions(self) -> List<Int> { @fleet.edges.map((_, edge) => edge.version) }

pub fn World.take_step(edit self, proposal: Proposal) {
  for edit site in @sites {
    site.quiet_steps += 1
    if site.newest() > site.confirmed { site.unconfirmed_steps += 1 }
  }

  plan = dispatch.complete(@fleet, proposal, @least_gain)
  @fleet.take_step(plan)
  @update_sites()
  for edit site in @sites {
    site.keep_promises()
    for class, split in @fleet.edges.get(site.name)?.splits else continue {
      if split.unserved > 0 { site.steps_waited.increment(class) }
    }
  }
}

// Lets each site see what has become of its edge.
pub fn World.update_sites(edit self) {
  for edit site in @sites { site.update(@fleet.edges.get(site.name) else continue) }
}

pub fn World.catch_up(edit self) {
  for edit site in @sites { site.catch_up(edit @fleet) }
}

// `delays` is in the order of `centers`, and has none for one that's out of reach.
pub fn World.send_report(edit self, i: Int, web: Rate, private: Rate, delays: [DelayMs?]) {
  edit site = @sites[i]
  site.web = web
  site.private = private
  site.quiet_steps = 0
  var reach = List<(Text, DelayMs)>()
  for at, delay in delays { reach.push((centers[at], delay else continue)) }
  report(edit @fleet, site.name, [("web", web), ("private", private)], reach)
}

fn World.draw_report(edit self, i: Int) {
  (web, private) = (@rng.below(120), @rng.below(50))
  var delays = List<DelayMs?>()
  for _ in centers {
    delays.push(if @rng.below(8) > 0 { some(@rng.below(200)) } else { none })
  }

  @send_report(i, web, private, delays)
}

// Every edge reports the demand that it had, with new delays that are below `bound`.
pub fn World.redraw_delays(edit self, bound: Int) {
  for name, edge in copy @fleet.edges {
    delays = edge.delays.map((center, _) => (center, DelayMs(@rng.below(bound))))
    report(edit @fleet, name, edge.splits.map((class, split) => (class, split.demand)), delays)
  }

  for edit site in @sites { site.quiet_steps = 0 }
  @update_sites()
}

// Makes something other than a step happen.
pub fn World.draw_event(edit self) {
  i = @rng.below(edge_count)
  center = centers[@rng.below(centers.size)]
  can_call = @fleet.steps_taken >= @sites[i].cut_off_until_step
  match @rng.below(12) {
    0 => @fleet.topology.centers[center].capacity = @rng.below(250)
    1 => @set_evacuated(center, @rng.below(3) == 0)
    2..=3 => if can_call { @draw_report(i) }
    4..=9 => @switch(i, can_call)
    else => @rare_event(i, center)
  }

  @update_sites()
}

// The edge switches to any of the versions that it was given, and usually confirms it.
fn World.switch(edit self, i: Int, can_call: Bool) {
  if not @fleet.edges.has(@sites[i].name) { return }
  edit site = @sites[i]
  skipped = @rng.below(site.versions.size)
  site.versions.remove_range(0, skipped)
  if @rng.below(4) > 0 and can_call {
    is_stuck = @fleet.steps_taken < site.stops_confirming_until_step
    site.confirm(edit @fleet, if is_stuck { site.confirmed } else { site.versions[0].0 })
  }
}

fn World.rare_event(edit self, i: Int, center: Str) {
  region = regions[@rng.below(regions.size)]
  match @rng.below(13) {
    0..=1 => @restrict(if @rng.below(2) == 0 { "web" } else { "private" }, region)
    2..=3 => @fleet.topology.centers[center].warming_limit = 1 + @rng.below(50)
    4 => {
      @fleet.topology.evacuated_regions.add(region)
      @refit()
    }
    5..=7 => @fleet.topology.evacuated_regions.swap_remove(region)
    8 => @sites[i].cut_off_until_step = @fleet.steps_taken + 8 + @rng.below(12)
    10..=12 => @correct_region(center, region)
    else => {
      // An edge is only removed once it has stopped. It comes back if it reports again.
      @fleet.edges.swap_remove(@sites[i].name)
      @sites[i] = Site { name: @sites[i].name }
    }
  }
}

fn World.restrict(edit self, class: Str, region: Name) {
  choices: List<List<Name>?> = [none, some([region]), some(regions)]
  @fleet.topology.classes[class] = Class {
    regions: choices[@rng.below(choices.size)],
    headroom_percent: @draw_percent(),
  }

  @refit()
}

pub fn World.set_evacuated(edit self, center: Str, is_evacuated: Bool) {
  @fleet.topology.centers[center].is_evacuated = is_evacuated
  @refit()
}

fn World.correct_region(edit self, center: Str, region: Name) {
  var corrected = @fleet
  corrected.topology.centers[center].region = region
  for _, edge in @fleet.edges {
    for class, split in edge.splits {
      if split.assigned.has(center) and not model.permits(corrected, class, center) { return }
    }
  }

  for _, edit edge in corrected.edges { edge.restrict_headroom(center, corrected.topology) }

  @fleet = corrected
}

fn World.refit(edit self) {
  for _, edit edge in @fleet.edges { edge.restrict(@fleet.topology) }
}
