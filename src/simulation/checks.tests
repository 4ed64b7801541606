// Judges a world, by what its edges really send and not by the backlogs. Nothing here changes it.
import ../edge { Edge }
import ../fleet { Fleet }
import ../splits { Splits }
import ./model { Model }
import ./site { Site }
import ./world { World, centers }

fn assigned_to(splits: Splits, center: Str) -> Int {
  splits.values().sum(split => split.assigned.get(center) else 0)
}

fn headroom_at(splits: Splits, center: Str) -> Int {
  splits.values().sum(split => split.headroom.get(center) else 0)
}

// Every edge is taken to use all of its headroom.
fn sent_to(splits: Splits, center: Str) -> Int {
  assigned_to(splits, center) + headroom_at(splits, center)
}

pub fn visitors_at(fleet: Fleet, center: Str) -> Int {
  fleet.edges.values().sum(edge => assigned_to(edge.splits, center))
}

// The rules that hold at all times.
pub fn expect_sound(world: World) {
  for site in world.sites {
    edge = world.fleet.edges.get(site.name) else continue
    expect_edge_to_match(world.fleet, edge, site)
    for class, split in edge.splits {
      expect split.assigned.all((to, _) => model.permits(world.fleet, class, to))
      expect split.headroom.all((to, _) => model.headroom_places(world.fleet, edge, class).has(to))
      expect model.lacking(world.fleet, class, split) >= 0
        and (split.unserved == 0 or split.headroom.is_empty())
    }
  }
}

// The service knows an edge as its site knows itself.
fn expect_edge_to_match(fleet: Fleet, edge: Edge, site: Site) {
  expect site.versions.last()?.1 == edge.splits
  for (class, demand) in [("web", site.web), ("private", site.private)] {
    expect edge.splits[class].assigned.values().sum() + edge.splits[class].unserved == demand
  }

  expect fleet.is_silent(edge) == (site.quiet_steps >= 12 or site.unconfirmed_steps >= 12)
  if fleet.is_silent(edge) and not site.has_confirmed_part_of_long_run {
    for center in centers {
      expect edge.planned(center) + edge.leaving(center)
        == site.given.map(((_, splits)) => sent_to(splits, center)).max()
    }
  }
}

fn loads_of(site: Site, center: Str) -> List<Int> {
  site.versions.map(((_, splits)) => sent_to(splits, center))
}

// The load if each edge is using whichever of its versions is worst for the center.
fn worst_load(world: World, center: Str) -> Int {
  world.sites.sum(site => loads_of(site, center).max() else 0)
}

// The rise if each edge makes whichever switch is worst for the center, all at once.
fn worst_jump(world: World, center: Str) -> Int {
  world.sites.sum(site => {
    loads = loads_of(site, center)
    var jump = 0
    for i, from in loads {
      for to in loads[i..] { jump = max(jump, to - from) }
    }

    jump
  })
}

// The most that the edges could do to a center, and what each of them has been told to send it.
pub data Exposure { load: Int, jump: Int, newest: List<Int> }

fn exposure(world: World, center: Str) -> Exposure {
  Exposure {
    load: worst_load(world, center),
    jump: worst_jump(world, center),
    newest: world.sites.map(site => loads_of(site, center)[site.versions.size - 1]),
  }
}

pub fn exposures(world: World) -> List<Exposure> { centers.map(center => exposure(world, center)) }

fn Exposure.is_raised_from(self, before: Exposure) -> Bool {
  @load > before.load or @jump > before.jump or any i, load in @newest { load > before.newest[i] }
}

// Only a step may add to what the edges could do to a center.
pub fn expect_nothing_raised(before: [Exposure], after: World) {
  for i, now in exposures(after) { expect not now.is_raised_from(before[i]) }
}

pub fn expect_fair_step(before: World, after: World) {
  expect_within_limits(before, after)
  expect_visitors_kept(before.fleet, after.fleet)
  if after.fleet.edges.any((_, edge) => after.fleet.is_silent(edge)) { return }
  expect_nobody_dropped(Model.of(before.fleet), Model.of(after.fleet))
  expect_no_faster_for_headroom(before.fleet, after.fleet)
  expect_nobody_overtaken(before, Model.of(after.fleet))
}

fn expect_within_limits(before: World, after: World) {
  for name, center in after.fleet.topology.centers {
    now = exposure(after, name)
    headroom = after.fleet.edges.values().sum(edge => headroom_at(edge.splits, name))
    expect now.newest.sum() <= center.capacity and headroom <= center.warming_limit
    if now.is_raised_from(exposure(before, name)) {
      expect not model.is_evacuated(after.fleet, name)
      expect now.load <= center.capacity and now.jump <= center.warming_limit
    }
  }
}

// It isn't evacuated, and has the capacity for its visitors and for what silent edges may still
// send.
fn is_healthy(fleet: Fleet, center: Str) -> Bool {
  load = fleet.edges.values().sum(edge => {
    if fleet.is_silent(edge) {
      sent_to(edge.splits, center) + edge.leaving(center)
    } else {
      assigned_to(edge.splits, center)
    }
  })

  load <= fleet.topology.centers[center].capacity and not model.is_evacuated(fleet, center)
}

// Whatever has happened to other centers, a step drops no visitor who was at a healthy one.
fn expect_visitors_kept(before: Fleet, after: Fleet) {
  healthy = centers.filter(center => is_healthy(before, center))
  for name, edge in after.edges {
    if after.is_silent(edge) { continue }
    for class, split in edge.splits {
      was = before.edges[name].splits[class]
      expect split.assigned.values().sum() >= healthy.sum(center => was.rate_to(center))
    }
  }
}

// Only what's over a center's capacity may be dropped before there's room for it elsewhere.
pub fn expect_nobody_dropped(before: Model, after: Model) {
  expect before.needlessly_dropped(after, traffic => traffic.served()) <= before.overload()
  expect before.needlessly_dropped(after, traffic => traffic.settled()) <= before.overload()
}

// Visitors move within the warming limits, unless their own center can't keep them.
fn expect_no_faster_for_headroom(before: Fleet, after: Fleet) {
  start = Model.of(before)
  is_short = start.most_served(it => it.served()) < start.traffic.sum(it => it.served())
  for name, center in before.topology.centers {
    var moved = 0
    for key, edge in before.edges {
      for class, was in edge.splits {
        split = after.edges[key].splits[class]
        may_fall_back = was.assigned.any((to, _) => {
          before.planned(to) > before.topology.centers[to].capacity
            or (model.is_evacuated(before, to) and is_short)
        })

        free = if may_fall_back { was.headroom_at(name) } else { 0 }
        moved += max(split.rate_to(name) - was.rate_to(name) - free, 0)
      }
    }

    expect moved <= center.warming_limit
  }
}

// For each split, in the model's order.
fn steps_waited(world: World) -> List<Int> {
  var waits = List<Int>()
  for name, edge in world.fleet.edges {
    site = world.sites.first_where(it => it.name == name) else panic("every edge has a site")
    for class, _ in edge.splits { waits.push(site.steps_waited.get(class) else 0) }
  }

  waits
}

// The positions of the splits that are still waiting after a step, though those who have waited
// less got more than half of the warming limit of a center that they could use.
pub fn overtaken(world: World, after: Model) -> List<Int> {
  (fleet, before, waits) = (world.fleet, Model.of(world.fleet), steps_waited(world))
  splits = fleet.edges.values().flat_map(edge => edge.splits.values())
  var found = List<Int>()
  for i, waiting in after.traffic {
    is_waiting = before.traffic[i].served() <= waiting.served() < waiting.demand
    if not is_waiting or before.overload() > 0 { continue }
    for center, _ in waiting.delays {
      var overtaking = 0
      for j, other in after.traffic {
        if waits[j] >= waits[i] { continue }

        // Some may have made way at another center, while others of the same split arrived there.
        moved = splits[j].assigned.keys().filter(to => to != center).sum(to => {
          splits[j].rate_to(to)
            - min(max((other.sent.get(to) else 0) - fleet.room(to), 0), splits[j].rate_to(to))
        })

        overtaking += max((other.sent.get(center) else 0) - splits[j].load_on(center) - moved, 0)
      }

      if overtaking > fleet.topology.centers[center].warming_limit / 2 { found.push_unique(i) }
    }
  }

  found
}

// Nobody is overtaken while there's capacity for them.
fn expect_nobody_overtaken(world: World, after: Model) {
  (fleet, before, waits) = (world.fleet, Model.of(world.fleet), steps_waited(world))
  evacuees = before.traffic.sum(it => it.served() - it.settled())

  // Delay decides who gets capacity that one step uses up.
  scarce = centers.sum(center => {
    if before.spare(center) - evacuees <= fleet.room(center) { fleet.room(center) } else { 0 }
  })

  for i in overtaken(world, after) {
    expect after.capacity_for(i, j => waits[j] >= waits[i]) <= scarce
  }
}
