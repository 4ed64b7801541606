// Moves a world on, and has it judged after every event and every step.
import ../planning/planner
import ../planning/target
import ./checks {
  expect_fair_step, expect_nobody_dropped, expect_nothing_raised, expect_sound, exposures,
}
import ./model { Model }
import ./world { World }

// With one unit of spare capacity, a trade takes two steps for each unit of traffic.
pub const most_steps = 2000

// Takes a step, with this many other events after it has been planned.
pub fn step(edit world: World, events_during: Int = 0) {
  proposal = planner.next_step(world.fleet, world.least_gain)
  for _ in 0..events_during { disturb(edit world) }
  before = world
  world.take_step(proposal)
  expect_sound(world)
  expect_fair_step(before, world)
}

// Makes something other than a step happen.
fn disturb(edit world: World) {
  before = exposures(world)
  world.draw_event()
  expect_sound(world)
  expect_nothing_raised(before, world)
}

pub fn run_wild(edit world: World, steps: Int) {
  events_per_step = 1 + world.rng.below(12)
  for _ in 0..steps {
    for _ in 0..events_per_step { disturb(edit world) }
    step(edit world, if world.rng.below(3) == 0 { world.events_during_step } else { 0 })
  }
}

// Takes a step that every edge confirms.
pub fn calm_step(edit world: World) {
  step(edit world)
  world.catch_up()
}

// Takes a step, which every edge confirms unless it's silent.
pub fn step_without_silent(edit world: World) {
  step(edit world)
  for edit site in world.sites {
    if world.fleet.is_silent(world.fleet.edges.get(site.name) else continue) { continue }
    site.catch_up(edit world.fleet)
  }
}

// Takes steps until one gives no edge a new version.
pub fn settle(edit world: World, take_step: fn(edit World)) {
  loop {
    before = world.versions()
    take_step(edit world)
    expect world.fleet.steps_taken <= most_steps
    if world.versions() == before { return }
  }
}

// Lets the steps settle, and then gives every edge new delays that are below `bound`.
pub fn settle_and_stir(edit world: World, bound: Int) {
  settle(edit world, it => calm_step(edit it))
  world.redraw_delays(bound)
  expect_sound(world)
}

// Every edge confirms from here on, and the steps have to reach the best splits without dropping
// anyone on the way.
pub fn expect_to_settle(edit world: World) {
  world.catch_up()
  goal = target.solve(world.fleet, world.least_gain)
  start = Model.of(world.fleet)

  settle(edit world, it => {
    calm_step(edit it)
    dropped = goal.sum(stream => {
      split = it.fleet.edges[stream.edge].splits[stream.class]
      promised = min(stream.links.sum(link => link.current), stream.links.sum(link => link.target))
      max(promised - (split.demand - split.unserved), 0)
    })

    expect dropped <= start.overload()
    expect_nobody_dropped(start, Model.of(it.fleet))
  })

  end = Model.of(world.fleet)
  expect end.has_placed_everyone() and model.has_placed_headroom(world.fleet, world.least_gain)
  expect not end.can_lower_delay(world.least_gain, traffic => end.has_detour(traffic))

  // No worthwhile move is left, so at 0 the delay is the least possible, unless that takes a trade
  // of traffic that has no detour.
  is_blocked = end.can_lower_delay(world.least_gain, traffic => not end.has_detour(traffic))
  expect is_blocked or not end.can_lower_delay(world.least_gain, _ => true)

  settled = target.solve(world.fleet, world.least_gain)
  links = settled.flat_map(stream => stream.links)
  expect links.sum(link => link.current)
    == goal.flat_map(stream => stream.links).sum(link => link.target)
  expect links.all(link => not link.is_evacuated or link.current == 0)

  // Full centers can't trade traffic that has nowhere else to go, since that would drop some of it.
  for stream in settled {
    expect stream.links.all(link => link.current == link.target)
      or stream.links.all(link => link.is_evacuated or end.spare(link.center) == 0)
  }
}
