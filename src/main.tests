// These tests run the real server on a simulated network, disk and clock.
import tasks
import server/scenarios { kill, power_loss, run_command, start }
import ./scenes/helpers/calls {
  define_classes, define_web, end_evacuation, engineer, evacuate, fleet_status, load_at, planned_at,
  set_capacity, set_region, set_warming_limit, set_web,
}
import ./scenes/helpers/fleets {
  with_headroom, with_headroom_at_dublin, with_headroom_at_ohio, with_paris_in_dublin,
  with_small_centers,
}
import ./scenes/helpers/sites {
  Site, dublin_edge, near_dublin, near_ohio, paris, paris_at, paris_with,
}
import ./scenes/helpers/steps { step_during, step_together, step_with }

with scenarios

pub fn token_of(name: Str) -> Text { "a-long-test-token-for-{name}" }

pub fn with_server(scene: fn()) {
  scenarios.run(
    main,
    settings: [
      "ENGINEER_TOKENS=ann:{token_of("ann")}",
      "EDGE_TOKENS=paris:{token_of("paris")},dublin:{token_of("dublin-edge")}",
      "CENTER_TOKENS=dublin:{token_of("dublin")}",
    ],
    scene,
  )
}

test "callers who act together during a step all get what they asked for" {
  with_small_centers(() => {
    step_with([paris_with(80, 20)])
    expect planned_at("ohio") == 30
    step_together(4, i => match i {
      0 => paris_with(65, 3).report()
      1 => dublin_edge(9, 9).report()
      2 => evacuate("/centers/ohio")
      else => set_web(0, regions: `["us"]`)
    })

    expect paris.split() == `{"demand":65,"assigned":{"ohio":30},"headroom":{},"unserved":35}`
    expect paris.splits().int_at("splits.private.demand") == 3
  })
}

test "a bad least gain stops the server from starting" {
  with_server(() => {
    kill()
    expect run_command("LEAST_GAIN_MS={each("-1", "60001", "2.5", "soon")}").exit_code == 2
  })
}

test "a fall in demand stays as headroom, until the center is evacuated" {
  with_paris_in_dublin(() => {
    set_web(20)
    paris_with(100).keep_up()
    expect paris.headroom() == `{"dublin":20}` and load_at("dublin") == [120, 20, 0, 0]
    expect fleet_status().int_at("edges.paris.headroom") == 20

    evacuate(each("/centers/dublin", "/regions/eu"))
    expect paris.headroom() == `{}` and load_at("dublin") == [100, 0, 0, 20]
    paris_with(90).report()
    expect paris.headroom() == `{}` and load_at("dublin") == [90, 0, 0, 30]
  })
}

test "edges share headroom in proportion, up to the center's warming limit" {
  with_headroom(20, () => {
    (boston, denver) = (near_ohio("boston", 100), near_ohio("denver", 200))
    set_web(0)
    for _ in 0..3 { step_with([boston, denver]) }
    set_warming_limit("ohio", 30)
    before = (boston.report(), denver.report())
    set_web(20)
    expect (boston.report(), denver.report()) == before and load_at("ohio") == [300, 0, 0, 0]

    for _ in 0..3 {
      step_with([boston, denver])
      expect (boston.headroom(), denver.headroom()) == (`{"ohio":10}`, `{"ohio":20}`)
    }

    set_warming_limit("ohio", 15)
    step_with([boston, denver])
    expect load_at("ohio") == [315, 15, 0, 0]
    expect boston.unserved() == 0 and denver.unserved() == 0
  })
}

test "headroom is granted where there's warming to spare, and then moves nearer" {
  with_headroom(20, () => {
    step_with([paris_with(100)])
    expect (paris.shares(), paris.headroom()) == (`{"dublin":100}`, `{"ohio":20}`)
    step_with([paris_with(100)])
    for _ in 0..2 {
      expect paris.split()
        == `{"demand":100,"assigned":{"dublin":100},"headroom":{"dublin":20},"unserved":0}`
      expect load_at("dublin") == [120, 20, 0, 0]
      power_loss()
      start([])
    }
  })
}

test "headroom only moves to save more than the least gain" {
  with_headroom(20, () => {
    (ohio_ms, expected) = each((15, `{"ohio":20}`), (16, `{"dublin":20}`))
    for _ in 0..3 { step_with([Site { ..paris_at(10, ohio_ms), web: 100 }]) }
    expect paris.headroom() == expected
  })
}

test "a class that leaves the percentage out gets no headroom" {
  with_headroom(20, () => {
    define_classes()
    for _ in 0..2 { step_with([paris_with(100)]) }
    expect paris.headroom() == `{}` and planned_at("dublin") == 100
  })
}

test "headroom serves a rise at once, and a fall gives it back" {
  with_headroom_at_dublin(() => {
    for (web, assigned, headroom, unserved, load) in [
      (115, `{"dublin":115}`, `{"dublin":5}`, 0, [120, 5, 0, 0]),
      (130, `{"dublin":120}`, `{}`, 10, [120, 0, 0, 0]),
      (100, `{"dublin":100}`, `{"dublin":20}`, 0, [120, 20, 0, 0]),
      (51, `{"dublin":51}`, `{"dublin":11}`, 0, [62, 11, 0, 58]),
    ] {
      paris_with(web).report()
      expect (paris.shares(), paris.headroom(), paris.unserved()) == (assigned, headroom, unserved)
      expect load_at("dublin") == load
    }
  })
}

test "demand that wavers within its headroom is never unserved" {
  with_headroom_at_dublin(() => {
    for step in 1..=20 {
      site = paris_with(if step % 2 == 1 { 115 } else { 100 })
      site.report()
      expect site.unserved() == 0
      step_with([site])
      expect site.unserved() == 0
    }
  })
}

test "an evacuation uses a warming limit before headroom does" {
  with_headroom_at_dublin(() => {
    set_warming_limit("ohio", 30)
    evacuate("/centers/dublin")
    expect paris.headroom() == `{}` and load_at("dublin") == [100, 0, 0, 20]
    if each(true, false) {
      paris_with(110).report()
      expect paris.unserved() == 10
    }

    for step in 1..=3 {
      step_with([paris_with(100)])
      expect planned_at("ohio") == 30 * step and paris.headroom() == `{}`
    }

    step_with([paris_with(100)])
    expect (paris.shares(), paris.headroom()) == (`{"ohio":100}`, `{"ohio":20}`)
  })
}

test "a lower percentage takes headroom away at once, and a bad one changes nothing" {
  with_headroom_at_dublin(() => {
    before = fleet_status().body
    for percent in ["101", "-1", "2.5"] { expect define_web(percent).status() == 400 }
    expect fleet_status().body == before
    set_web(5)
    expect paris.headroom() == `{"dublin":5}` and load_at("dublin") == [105, 5, 0, 15]
  })
}

test "headroom at another center serves a rise, or those whose center goes out of reach" {
  with_headroom_at_ohio(() => {
    (site, assigned, headroom, unserved) = each(
      (paris_with(110), `{"dublin":100,"ohio":10}`, `{"ohio":10}`, 0),
      (near_ohio("paris", 100), `{"ohio":20}`, `{}`, 80),
    )

    site.report()
    expect (paris.shares(), paris.headroom(), paris.unserved()) == (assigned, headroom, unserved)
  })
}

test "headroom is restricted as visitors are, and keeps its center in use" {
  with_headroom_at_ohio(() => {
    expect engineer().delete("/centers/ohio").status() == 409
    set_web(20, regions: `["eu"]`)
    for _ in 0..3 {
      expect (paris.shares(), paris.headroom()) == (`{"dublin":100}`, `{}`)
      step_with([paris_with(100)])
    }
  })
}

// Ohio can take 130, and Boston has confirmed 100 there with 20 of headroom.
fn with_boston_in_ohio(scene: fn(Site)) {
  with_headroom(20, () => {
    boston = near_ohio("boston", 100)
    set_capacity("ohio", 130)
    for _ in 0..2 { step_with([boston]) }
    expect load_at("ohio") == [120, 20, 0, 0]
    scene(boston)
  })
}

test "headroom gives way to visitors, who get its capacity once the edge confirms" {
  with_boston_in_ohio(boston => {
    denver = near_ohio("denver", 25)
    for _ in 0..4 {
      step_with([denver])
      boston.report()
      expect (denver.shares(), boston.headroom()) == (`{"ohio":10}`, `{"ohio":5}`)
    }

    for _ in 0..3 {
      step_with([boston, denver])
      expect (denver.shares(), denver.headroom()) == (`{"ohio":25}`, `{}`)
      expect boston.headroom() == `{"ohio":5}`
    }
  })
}

test "a center that loses capacity loses headroom before visitors" {
  with_boston_in_ohio(boston => {
    (capacity, expected) = each(
      (105, `{"demand":100,"assigned":{"ohio":100},"headroom":{"ohio":5},"unserved":0}`),
      (90, `{"demand":100,"assigned":{"ohio":90},"headroom":{},"unserved":10}`),
    )

    set_capacity("ohio", capacity)
    step_with([boston])
    expect boston.split() == expected
  })
}

test "edges that use their headroom together, while a step takes it back, keep their visitors" {
  with_boston_in_ohio(boston => {
    denver = near_ohio("denver", 5)
    step_with([boston, denver])
    near_ohio("omaha", 24).report()
    surging = [near_ohio("boston", 115), near_ohio("denver", 6)]
    step_together(2, i => surging[i].report())
    expect (boston.shares(), denver.shares()) == (`{"ohio":115}`, `{"ohio":6}`)
    expect load_at("ohio") == [125, 0, 4, 5]  // Omaha has the last 4, and needs all that's leaving.
  })
}

type Recovery = evacuation_ends | region_is_corrected | capacity_returns

test "a step keeps the visitors of a center that recovered while it was being planned" {
  with_paris_in_dublin(() => {
    (local, recovery) = (near_dublin("paris", 100), each(Recovery.all))
    step_with([local])
    if recovery is :capacity_returns { set_capacity("dublin", 0) } else { evacuate("/regions/eu") }

    step_during(() => match recovery {
      :evacuation_ends => end_evacuation("/regions/eu")
      :region_is_corrected => set_region("dublin", "ie")
      :capacity_returns => set_capacity("dublin", 1000)
    })

    expect local.shares() == `{"dublin":100}`
  })
}

test "another edge's dip during each step doesn't slow an evacuation" {
  with_paris_in_dublin(() => {
    name = each("new-york", "washington")  // A step takes the edges in order of name.
    set_capacity("dublin", 10_000)
    set_capacity("ohio", 100_000)
    set_warming_limit("ohio", 1000)
    sites = [paris_with(1000), near_ohio(name, 1000)]
    step_with(sites)
    set_warming_limit("ohio", 30)
    evacuate("/centers/dublin")
    for _ in 0..20 {
      before = planned_at("dublin")
      step_during(() => _ = tasks.map_index(2, i => {
        _ = tasks.sleep(100ms * i)
        near_ohio(name, 999 + i).report()
      }))

      for site in sites { site.keep_up() }
      expect planned_at("dublin") <= before - 15 and paris.unserved() == 0
    }
  })
}
