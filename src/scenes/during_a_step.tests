// Calls that arrive after a step has been planned, and before it is taken.
import tasks
import server/scenarios
import ./helpers/calls {
  end_evacuation, evacuate, planned_at, set_capacity, set_region, set_warming_limit, set_web,
}
import ./helpers/fleets { with_centers, with_paris_in_dublin }
import ./helpers/sites { dublin_edge, near_dublin, near_ohio, paris, paris_with }
import ./helpers/steps { expect_steps, step_during, step_together, step_with }

with scenarios

test "callers who act together during a step all get what they asked for" {
  with_centers(capacity: 100, warming_limit: 30, () => {
    paris_with(80, 20).report()
    expect_steps(1)
    paris.confirm(paris.version())
    expect planned_at("ohio") == 30
    step_together(4, i => match i {
      0 => paris_with(65, 3).report()
      1 => dublin_edge(9, 9).report()
      2 => evacuate("/centers/ohio")
      else => set_web(0, regions: `["us"]`)
    })

    expect paris.split() == `{"demand":65,"assigned":{"ohio":30},"headroom":{},"unserved":35}`
    expect paris.splits().int_at("splits.private.demand") == 3
  })
}

type Recovery = evacuation_ends | region_is_corrected | capacity_returns

test "a step keeps the visitors of a center that recovered while it was being planned" {
  with_paris_in_dublin(() => {
    (local, recovery) = (near_dublin("paris", 100), each(Recovery.all))
    step_with([local])
    if recovery is :capacity_returns { set_capacity("dublin", 0) } else { evacuate("/regions/eu") }

    step_during(() => match recovery {
      :evacuation_ends => end_evacuation("/regions/eu")
      :region_is_corrected => set_region("dublin", "ie")
      :capacity_returns => set_capacity("dublin", 1000)
    })

    expect local.shares() == `{"dublin":100}`
  })
}

test "another edge's dip during each step doesn't slow an evacuation" {
  with_paris_in_dublin(() => {
    name = each("new-york", "washington")  // A step takes the edges in order of name.
    set_capacity("dublin", 10_000)
    set_capacity("ohio", 100_000)
    set_warming_limit("ohio", 1000)
    sites = [paris_with(1000), near_ohio(name, 1000)]
    step_with(sites)
    set_warming_limit("ohio", 30)
    evacuate("/centers/dublin")
    for _ in 0..20 {
      before = planned_at("dublin")
      step_during(() => _ = tasks.map_index(2, i => {
        _ = tasks.sleep(100ms * i)
        near_ohio(name, 999 + i).report()
      }))

      for site in sites { site.keep_up() }
      expect planned_at("dublin") <= before - 15 and paris.unserved() == 0
    }
  })
}
