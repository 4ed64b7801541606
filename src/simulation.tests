// Runs a small fleet through drawn events, with edges that switch to their splits late, skip
// versions and fall silent. In simulation/, a new kind of event goes in world.tests, and a new rule
// in checks.tests. runs.tests puts the two together.
import ./edge { DelayMs }
import ./fixtures { report }
import ./preview
import ./simulation/checks { expect_sound, visitors_at }
import ./simulation/model { Model }
import ./simulation/runs {
  calm_step, expect_to_settle, most_steps, run_wild, settle, settle_and_stir, step,
  step_without_silent,
}
import ./simulation/world { World, centers, drawn_world }

// Most delays here are below 200 ms, so it's the small gains that matter.
type Gain = DelayMs where it <= 100 or it == 60_000

// Each drawn test is run both with headroom and without.
fn either_world(seed: u32, least_gain: DelayMs = 0) -> World {
  drawn_world(seed, least_gain, each(false, true))
}

test "edges that lag never push a center past its capacity or its warming limit" (
  seed: u32,
  least_gain: Gain,
) {
  var world = either_world(seed, least_gain)
  run_wild(edit world, 40)
}

test "edges that report but stop confirming fall silent, and never push a center past a limit" (
  seed: u32,
  least_gain: Gain,
) {
  var world = either_world(seed, least_gain)
  for edit site in world.sites { site.stops_confirming_until_step = world.rng.below(30) }
  run_wild(edit world, 40)
}

test "as centers fail one by one, the others keep their visitors" (seed: u32, least_gain: Gain) {
  var world = either_world(seed, least_gain)
  for center in centers {
    for _ in 0..10 { calm_step(edit world) }
    world.fleet.topology.centers[center].capacity = 0
  }
}

test "evacuations finish and the most are served, though the delays never settle" (
  seed: u32,
  least_gain: Gain,
) {
  var world = either_world(seed, least_gain)
  run_wild(edit world, 10)
  while not Model.of(world.fleet).has_placed_everyone() {
    expect world.fleet.steps_taken <= most_steps
    world.redraw_delays(200)
    expect_sound(world)
    world.catch_up()
    step(edit world)
  }
}

test "evacuations finish, though every edge's demand and delays keep changing" (
  seed: u32,
  least_gain: Gain,
) {
  var world = either_world(seed, least_gain)
  run_wild(edit world, 10)
  lost = centers[world.rng.below(centers.size)]
  world.set_evacuated(lost, true)

  floors = copy world.sites  // A fall below these would empty the center without any step.
  while world.fleet.planned(lost) > 0 {
    expect world.fleet.steps_taken <= most_steps
    for i, edit site in world.sites {
      if not world.fleet.edges.has(site.name) { continue }
      site.web = floors[i].web + world.rng.below(200)
      site.private = floors[i].private + world.rng.below(200)
      site.quiet_steps = 0
      reach = world.fleet.edges[site.name].delays.keys()
      delays = reach.map(center => (center, DelayMs(world.rng.below(200))))
      report(edit world.fleet, site.name, [("web", site.web), ("private", site.private)], delays)
    }

    world.update_sites()
    expect_sound(world)
    world.catch_up()
    step(edit world)
  }
}

test "a preview says what a failure then does, whichever edges are silent" (
  seed: u32,
  least_gain: Gain,
) {
  var world = either_world(seed, least_gain)
  run_wild(edit world, 5)
  for edit site in world.sites {
    if world.rng.below(3) == 0 { site.cut_off_until_step = Int.max_value() }
    if world.rng.below(4) == 0 { site.stops_confirming_until_step = Int.max_value() }
  }

  run_wild(edit world, 15)
  lost = centers.filter(_ => world.rng.below(3) == 0)
  shown = preview.of_losing(world.fleet, lost, least_gain)
  expect centers.all(center => shown.now.loads[center] == visitors_at(world.fleet, center))

  for center in lost { world.fleet.topology.centers[center].capacity = 0 }
  step_without_silent(edit world)
  expect centers.all(
    center => shown.after_first_step.loads[center] == visitors_at(world.fleet, center)
  )

  settle(edit world, it => step_without_silent(edit it))
  end = Model.of(world.fleet)
  expect shown.settled.served == end.traffic.sum(traffic => traffic.served())
  expect shown.settled.unserved == end.traffic.sum(traffic => traffic.demand - traffic.served())
}

test "once things are calm, the steps reach the target without dropping anyone" (seed: u32) {
  var world = either_world(seed)
  run_wild(edit world, 10)
  expect_to_settle(edit world)
}

test "once things are calm, the steps leave no move that's worth the least gain" (
  seed: u32,
  least_gain: Gain,
) {
  var world = either_world(seed, least_gain)
  run_wild(edit world, 10)
  expect_to_settle(edit world)
}

test "nothing moves unless some move or trade is worth the least gain" (
  seed: u32,
  least_gain: Gain,
) {
  var world = either_world(seed, least_gain)
  for _ in 0..5 {
    settle_and_stir(edit world, min(2 * least_gain + 3, 60_000))
    before = Model.of(world.fleet)
    if not before.can_lower_delay(least_gain, _ => true) {
      is_placed = model.has_placed_headroom(world.fleet, least_gain)
      versions = world.versions()
      calm_step(edit world)
      expect (world.versions() == versions) == is_placed and Model.of(world.fleet) == before
    }
  }
}

test "where no center is full, each edge's move is worth the least gain by itself" (
  seed: u32,
  least_gain: Gain,
) {
  var world = either_world(seed, least_gain)
  for _, edit center in world.fleet.topology.centers { center.capacity = 9999 }
  for _ in 0..3 {
    settle_and_stir(edit world, min(4 * least_gain + 3, 60_000))
    before = Model.of(world.fleet)
    calm_step(edit world)
    for i, after in Model.of(world.fleet).traffic {
      expect before.traffic[i].gains_enough(after, least_gain)
    }
  }
}
