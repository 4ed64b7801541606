// Fleets that drawn runs have found to be hard. Each test checks that its fleet still is.
import ../edge { DelayMs }
import ../fixtures { issue_shares }
import ../topology { Rate }
import ./checks { overtaken }
import ./model { Model }
import ./runs { calm_step, expect_to_settle, run_wild, settle }
import ./world { World, centers, drawn_world, edge_count, empty_world }

// An edge of a fleet that's written out. Each array is in the order of `centers`, and each class
// has its demand and what's assigned.
data Row { delays: [DelayMs?; 4], web: (Rate, [Rate; 4]), private: (Rate, [Rate; 4]) }

fn written_world(capacities: [Rate; 4], limits: [Rate; 4], rows: [Row; edge_count]) -> World {
  var world = empty_world()
  for i, Row { delays, web, private } in rows {
    world.send_report(i, web.0, private.0, delays)
    var shares = List<(Text, Text, Text, Rate)>()
    for at, center in centers {
      for (class, rate) in [("web", web.1[at]), ("private", private.1[at])] {
        if rate > 0 { shares.push((world.sites[i].name, class, center, rate)) }
      }
    }

    issue_shares(edit world.fleet, shares)
    splits = world.fleet.edges[world.sites[i].name].splits
    expect shares.all(((_, class, center, rate)) => splits[class].rate_to(center) == rate)
  }

  for at, center in centers {
    world.fleet.topology.centers[center].capacity = capacities[at]
    world.fleet.topology.centers[center].warming_limit = limits[at]
  }

  world.update_sites()
  world
}

fn spare_capacities(world: World) -> List<Int> {
  centers.map(center => Model.of(world.fleet).spare(center))
}

test "steps settle with no spare capacity" {
  var world = written_world(capacities: [24, 65, 73, 89], limits: [17, 42, 16, 44], [
    Row { delays: [36, 26, 24, 69], web: (95, [0, 0, 0, 0]), private: (34, [7, 0, 0, 0]) },
    Row { delays: [27, 61, none, 123], web: (3, [0, 0, 0, 0]), private: (41, [11, 0, 0, 0]) },
    Row { delays: [118, none, 139, 172], web: (78, [0, 0, 8, 0]), private: (30, [6, 0, 0, 0]) },
    Row { delays: [27, 3, 122, none], web: (107, [0, 0, 16, 0]), private: (35, [0, 35, 0, 0]) },
  ])

  expect_to_settle(edit world)
  expect spare_capacities(world) == [0, 0, 0, 0]
}

test "steps settle from an overloaded center" {
  var world = written_world(capacities: [5, 64, 97, 0], limits: [40, 34, 25, 22], [
    Row { delays: [118, 110, 43, none], web: (114, [0, 0, 47, 0]), private: (46, [0, 0, 0, 0]) },
    Row { delays: [151, 128, 33, 161], web: (44, [27, 0, 17, 0]), private: (37, [4, 30, 0, 0]) },
    Row { delays: [65, 125, 139, 81], web: (34, [0, 34, 0, 0]), private: (18, [0, 0, 0, 0]) },
    Row { delays: [92, 74, 177, 112], web: (68, [0, 0, 33, 0]), private: (27, [0, 0, 0, 0]) },
  ])

  expect spare_capacities(world) == [-26, 0, 0, 0]
  expect_to_settle(edit world)
}

test "steps settle with one unit of spare capacity to trade through" {
  var world = written_world(capacities: [22, 240, 53, 167], limits: [11, 17, 34, 40], [
    Row { delays: [none, 151, 184, 198], web: (31, [0, 0, 0, 26]), private: (25, [0, 0, 0, 0]) },
    Row { delays: [116, 196, 131, 184], web: (59, [0, 0, 0, 26]), private: (32, [2, 0, 0, 0]) },
    Row { delays: [15, 72, 193, 120], web: (72, [0, 0, 0, 72]), private: (10, [10, 0, 0, 0]) },
    Row { delays: [145, 181, 97, 136], web: (57, [0, 0, 53, 4]), private: (13, [0, 0, 0, 0]) },
  ])

  world.set_evacuated("lulea", true)
  expect_to_settle(edit world)
  expect spare_capacities(world) == [0, 240, 0, 1] and world.fleet.steps_taken > 50
}

test "steps settle when the best trade is blocked, though a lesser one could be made" {
  var world = written_world(capacities: [184, 77, 4, 242], limits: [49, 8, 13, 24], [
    Row { delays: [80, none, 17, 30], web: (41, [0, 0, 0, 41]), private: (31, [31, 0, 0, 0]) },
    Row { delays: [72, 2, 17, 66], web: (26, [0, 0, 0, 26]), private: (35, [32, 3, 0, 0]) },
    Row { delays: [103, 123, 43, 164], web: (37, [9, 0, 4, 24]), private: (37, [8, 29, 0, 0]) },
    Row { delays: [67, 23, 56, none], web: (107, [73, 34, 0, 0]), private: (42, [31, 11, 0, 0]) },
  ])

  expect_to_settle(edit world)
  end = Model.of(world.fleet)
  expect end.can_lower_delay(0, traffic => not end.has_detour(traffic))
}

// Whether a step on the way to settling overtakes visitors for whom there seems to be capacity.
fn overtakes_beside_capacity(take world: World) -> Bool {
  var is_seen = false
  world.catch_up()
  settle(edit world, it => {
    before = it
    calm_step(edit it)
    after = Model.of(it.fleet)
    if overtaken(before, after).any(i => after.capacity_for(i, _ => false) > 0) { is_seen = true }
  })

  is_seen
}

test "the longest waiting get their half beside a center that fills, and others who waited as long" {
  seed: u32 = each(12, 1040, 1593)
  var worlds = [false, true].map(has_headroom => drawn_world(seed, 0, has_headroom))
  for edit world in worlds { run_wild(edit world, 10) }

  // If a change to the draws or the planner makes this fail, look for seeds that pass it again.
  expect worlds.any(world => overtakes_beside_capacity(world))
  for edit world in worlds { expect_to_settle(edit world) }
}
