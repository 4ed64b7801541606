// These tests run the real server on a simulated network, disk and clock.
import tasks
import server/scenarios { kill, power_loss, run_command, start, wait }
import ./scenes/helpers/calls {
  add_center, client, define_center, define_classes, define_web, end_evacuation, engineer, evacuate,
  fleet_status, is_evacuated, load_at, planned_at, region_of, set_capacity, set_region,
  set_warming_limit, set_web, warming_limit_of,
}
import ./scenes/helpers/fleets {
  with_headroom, with_headroom_at_dublin, with_headroom_at_ohio, with_paris_in_dublin,
  with_small_centers,
}
import ./scenes/helpers/sites {
  Site, dublin_edge, near_dublin, near_ohio, paris, paris_at, paris_with,
}
import ./scenes/helpers/steps { expect_steps, follow_steps, step_during, step_together, step_with }

with scenarios

pub fn token_of(name: Str) -> Text { "a-long-test-token-for-{name}" }

pub fn with_server(scene: fn()) {
  scenarios.run(
    main,
    settings: [
      "ENGINEER_TOKENS=ann:{token_of("ann")}",
      "EDGE_TOKENS=paris:{token_of("paris")},dublin:{token_of("dublin-edge")}",
      "CENTER_TOKENS=dublin:{token_of("dublin")}",
    ],
    scene,
  )
}

test "a center keeps its region through a crash, until it's corrected" {
  with_server(() => {
    expect define_center("dublin", "eu", 100).status() == 204
    kill()
    start([])
    expect region_of("dublin") == "eu"
    expect define_center("dublin", "eu", 50).status() == 204
    expect define_center("dublin", "us", 100).status() == 204 and region_of("dublin") == "us"
  })
}

test "a silent edge keeps what it confirmed, and is planned for again once it confirms more" {
  with_small_centers(() => {
    paris_with(0, 100).report()
    follow_steps(1)
    wait(110s)
    expect not paris.is_silent()
    expect paris.shares("private") == `{"dublin":60}`
    wait(30s)
    expect paris.is_silent()
    splits = paris.splits()
    expect splits.json_at("splits.private.assigned") == `{"dublin":30}`

    paris_with(0, 100).report()
    wait(10s)
    expect paris.splits().body == splits.body
    paris.confirm(splits.int_at("version"))
    wait(10s)
    expect paris.shares("private") == `{"dublin":60}`
  })
}

test "a silent edge that has nothing to confirm is planned for again once it's heard from" {
  with_small_centers(() => {
    paris_with(0, 20).report()
    follow_steps(1)
    version = paris.version()
    wait(130s)
    expect paris.is_silent()
    if each(true, false) { paris_with(0, 20).report() } else { paris.confirm(version) }
    evacuate("/centers/dublin")
    wait(10s)
    expect paris.shares("private") == `{}`
  })
}

test "a silent edge keeps its share of an evacuated center, but only as far as there's capacity" {
  with_small_centers(() => {
    paris_with(0, 80).report()
    follow_steps(3)
    wait(130s)
    evacuate("/centers/dublin")
    wait(20s)
    expect paris.shares("private") == `{"dublin":80}`

    for (capacity, assigned) in [(50, `{"dublin":50}`), (0, `{}`)] {
      set_capacity("dublin", capacity, client("dublin"))
      wait(10s)
      expect paris.shares("private") == assigned
      expect fleet_status().int_at("centers.dublin.leaving") == 80 - capacity
    }
  })
}

test "callers who act together during a step all get what they asked for" {
  with_small_centers(() => {
    step_with([paris_with(80, 20)])
    expect planned_at("ohio") == 30
    step_together(4, i => match i {
      0 => paris_with(65, 3).report()
      1 => dublin_edge(9, 9).report()
      2 => evacuate("/centers/ohio")
      else => set_web(0, regions: `["us"]`)
    })

    expect paris.split() == `{"demand":65,"assigned":{"ohio":30},"headroom":{},"unserved":35}`
    expect paris.splits().int_at("splits.private.demand") == 3
  })
}

test "an edge that reports but never confirms holds up an evacuation for only 12 steps" {
  with_paris_in_dublin(() => {
    (restarts, confirms_zero) = each((false, false), (true, false), (false, true))
    boston = near_ohio("boston", 30)
    boston.report()
    step_with([paris])
    expect boston.shares() == `{"ohio":30}`
    evacuate("/centers/dublin")

    for step in 2..=22 {
      boston.report()
      if confirms_zero { boston.confirm(0) }
      step_with([paris])
      expect boston.is_silent() == (step >= 12)
      expect planned_at("dublin") == 300 - 30 * max(step - 12, 0)
      if step == 12 {
        expect boston.unserved() == 30 and fleet_status().int_at("centers.ohio.arriving") == 0
      }

      if restarts and step == 6 {
        power_loss()
        start([])
      }
    }

    step_with([paris, boston])
    expect boston.shares() == `{"ohio":30}`
  })
}

test "an edge that always confirms five steps late is never silent" {
  with_paris_in_dublin(() => {
    var versions = List<Int>()
    for step in 0..25 {
      boston = near_ohio("boston", 30 - step)
      versions.push(boston.report())
      if step >= 5 { boston.confirm(versions[step - 5]) }
      step_with([paris])
      if step == 0 { evacuate("/centers/dublin") }
      expect not boston.is_silent()
    }
  })
}

test "a bad least gain stops the server from starting" {
  with_server(() => {
    kill()
    expect run_command("LEAST_GAIN_MS={each("-1", "60001", "2.5", "soon")}").exit_code == 2
  })
}

test "defining a class again doesn't count as hearing from an edge" {
  with_paris_in_dublin(() => {
    boston = near_ohio("boston", 30)
    step_with([paris, boston])
    expect boston.shares() == `{"ohio":30}`
    for step in 1..=12 {
      step_with([paris])
      define_classes()
      expect boston.is_silent() == (step == 12)
    }

    expect fleet_status().int_at("edges.boston.demand") == 30
  })
}

test "a fall in demand stays as headroom, until the center is evacuated" {
  with_paris_in_dublin(() => {
    set_web(20)
    paris_with(100).keep_up()
    expect paris.headroom() == `{"dublin":20}` and load_at("dublin") == [120, 20, 0, 0]
    expect fleet_status().int_at("edges.paris.headroom") == 20

    evacuate(each("/centers/dublin", "/regions/eu"))
    expect paris.headroom() == `{}` and load_at("dublin") == [100, 0, 0, 20]
    paris_with(90).report()
    expect paris.headroom() == `{}` and load_at("dublin") == [90, 0, 0, 30]
  })
}

test "edges share headroom in proportion, up to the center's warming limit" {
  with_headroom(20, () => {
    (boston, denver) = (near_ohio("boston", 100), near_ohio("denver", 200))
    set_web(0)
    for _ in 0..3 { step_with([boston, denver]) }
    set_warming_limit("ohio", 30)
    before = (boston.report(), denver.report())
    set_web(20)
    expect (boston.report(), denver.report()) == before and load_at("ohio") == [300, 0, 0, 0]

    for _ in 0..3 {
      step_with([boston, denver])
      expect (boston.headroom(), denver.headroom()) == (`{"ohio":10}`, `{"ohio":20}`)
    }

    set_warming_limit("ohio", 15)
    step_with([boston, denver])
    expect load_at("ohio") == [315, 15, 0, 0]
    expect boston.unserved() == 0 and denver.unserved() == 0
  })
}

test "an edge that falls silent loses the headroom that it hadn't confirmed" {
  with_headroom(20, () => {
    boston = near_ohio("boston", 100)
    set_web(0)
    step_with([boston])
    set_web(20)
    for _ in 1..=12 {
      step_with([])
      boston.report()
      expect load_at("ohio") == [120, 20, 20, 0] and not boston.is_silent()
    }

    step_with([])
    expect boston.is_silent() and load_at("ohio") == [100, 0, 0, 20]
    expect boston.split() == `{"demand":100,"assigned":{"ohio":100},"headroom":{},"unserved":0}`
  })
}

test "headroom is granted where there's warming to spare, and then moves nearer" {
  with_headroom(20, () => {
    step_with([paris_with(100)])
    expect (paris.shares(), paris.headroom()) == (`{"dublin":100}`, `{"ohio":20}`)
    step_with([paris_with(100)])
    for _ in 0..2 {
      expect paris.split()
        == `{"demand":100,"assigned":{"dublin":100},"headroom":{"dublin":20},"unserved":0}`
      expect load_at("dublin") == [120, 20, 0, 0]
      power_loss()
      start([])
    }
  })
}

test "headroom only moves to save more than the least gain" {
  with_headroom(20, () => {
    (ohio_ms, expected) = each((15, `{"ohio":20}`), (16, `{"dublin":20}`))
    for _ in 0..3 { step_with([Site { ..paris_at(10, ohio_ms), web: 100 }]) }
    expect paris.headroom() == expected
  })
}

test "a class that leaves the percentage out gets no headroom" {
  with_headroom(20, () => {
    define_classes()
    for _ in 0..2 { step_with([paris_with(100)]) }
    expect paris.headroom() == `{}` and planned_at("dublin") == 100
  })
}

test "headroom serves a rise at once, and a fall gives it back" {
  with_headroom_at_dublin(() => {
    for (web, assigned, headroom, unserved, load) in [
      (115, `{"dublin":115}`, `{"dublin":5}`, 0, [120, 5, 0, 0]),
      (130, `{"dublin":120}`, `{}`, 10, [120, 0, 0, 0]),
      (100, `{"dublin":100}`, `{"dublin":20}`, 0, [120, 20, 0, 0]),
      (51, `{"dublin":51}`, `{"dublin":11}`, 0, [62, 11, 0, 58]),
    ] {
      paris_with(web).report()
      expect (paris.shares(), paris.headroom(), paris.unserved()) == (assigned, headroom, unserved)
      expect load_at("dublin") == load
    }
  })
}

test "demand that wavers within its headroom is never unserved" {
  with_headroom_at_dublin(() => {
    for step in 1..=20 {
      site = paris_with(if step % 2 == 1 { 115 } else { 100 })
      site.report()
      expect site.unserved() == 0
      step_with([site])
      expect site.unserved() == 0
    }
  })
}

test "an evacuation uses a warming limit before headroom does" {
  with_headroom_at_dublin(() => {
    set_warming_limit("ohio", 30)
    evacuate("/centers/dublin")
    expect paris.headroom() == `{}` and load_at("dublin") == [100, 0, 0, 20]
    if each(true, false) {
      paris_with(110).report()
      expect paris.unserved() == 10
    }

    for step in 1..=3 {
      step_with([paris_with(100)])
      expect planned_at("ohio") == 30 * step and paris.headroom() == `{}`
    }

    step_with([paris_with(100)])
    expect (paris.shares(), paris.headroom()) == (`{"ohio":100}`, `{"ohio":20}`)
  })
}

test "a lower percentage takes headroom away at once, and a bad one changes nothing" {
  with_headroom_at_dublin(() => {
    before = fleet_status().body
    for percent in ["101", "-1", "2.5"] { expect define_web(percent).status() == 400 }
    expect fleet_status().body == before
    set_web(5)
    expect paris.headroom() == `{"dublin":5}` and load_at("dublin") == [105, 5, 0, 15]
  })
}

test "headroom at another center serves a rise, or those whose center goes out of reach" {
  with_headroom_at_ohio(() => {
    (site, assigned, headroom, unserved) = each(
      (paris_with(110), `{"dublin":100,"ohio":10}`, `{"ohio":10}`, 0),
      (near_ohio("paris", 100), `{"ohio":20}`, `{}`, 80),
    )

    site.report()
    expect (paris.shares(), paris.headroom(), paris.unserved()) == (assigned, headroom, unserved)
  })
}

test "headroom is restricted as visitors are, and keeps its center in use" {
  with_headroom_at_ohio(() => {
    expect engineer().delete("/centers/ohio").status() == 409
    set_web(20, regions: `["eu"]`)
    for _ in 0..3 {
      expect (paris.shares(), paris.headroom()) == (`{"dublin":100}`, `{}`)
      step_with([paris_with(100)])
    }
  })
}

// Ohio can take 130, and Boston has confirmed 100 there with 20 of headroom.
fn with_boston_in_ohio(scene: fn(Site)) {
  with_headroom(20, () => {
    boston = near_ohio("boston", 100)
    set_capacity("ohio", 130)
    for _ in 0..2 { step_with([boston]) }
    expect load_at("ohio") == [120, 20, 0, 0]
    scene(boston)
  })
}

test "headroom gives way to visitors, who get its capacity once the edge confirms" {
  with_boston_in_ohio(boston => {
    denver = near_ohio("denver", 25)
    for _ in 0..4 {
      step_with([denver])
      boston.report()
      expect (denver.shares(), boston.headroom()) == (`{"ohio":10}`, `{"ohio":5}`)
    }

    for _ in 0..3 {
      step_with([boston, denver])
      expect (denver.shares(), denver.headroom()) == (`{"ohio":25}`, `{}`)
      expect boston.headroom() == `{"ohio":5}`
    }
  })
}

test "a center that loses capacity loses headroom before visitors" {
  with_boston_in_ohio(boston => {
    (capacity, expected) = each(
      (105, `{"demand":100,"assigned":{"ohio":100},"headroom":{"ohio":5},"unserved":0}`),
      (90, `{"demand":100,"assigned":{"ohio":90},"headroom":{},"unserved":10}`),
    )

    set_capacity("ohio", capacity)
    step_with([boston])
    expect boston.split() == expected
  })
}

test "edges that use their headroom together, while a step takes it back, keep their visitors" {
  with_boston_in_ohio(boston => {
    denver = near_ohio("denver", 5)
    step_with([boston, denver])
    near_ohio("omaha", 24).report()
    surging = [near_ohio("boston", 115), near_ohio("denver", 6)]
    step_together(2, i => surging[i].report())
    expect (boston.shares(), denver.shares()) == (`{"ohio":115}`, `{"ohio":6}`)
    expect load_at("ohio") == [125, 0, 4, 5]  // Omaha has the last 4, and needs all that's leaving.
  })
}

// Dublin is filed under "ue".
fn with_dublin_misfiled(scene: fn()) {
  with_headroom(0, () => {
    set_region("dublin", "ue")
    scene()
  })
}

// Paris confirms 100 at Dublin, and the headroom that it wants there.
fn settle_in_dublin(percent: Int = 0, regions: Str = "null") {
  set_web(percent, regions)
  for _ in 0..2 { step_with([paris_with(100)]) }
  expect load_at("dublin") == [100 + percent, percent, 0, 0]
}

// Its only center is Cork, which is empty.
fn evacuate_eu() {
  add_center("cork", "eu", capacity: 1000, warming_limit: 30)
  evacuate("/regions/eu")
}

test "a corrected center keeps all that it had, through a restart and a step" {
  with_dublin_misfiled(() => {
    percent = each(0, 20)
    settle_in_dublin(percent, regions: each("null", `["ue","eu"]`))
    (before, splits) = (fleet_status().body, paris.splits().body)
    set_region("dublin", "eu")
    for _ in 0..2 {
      expect fleet_status().body == before.replace(`"region":"ue"`, `"region":"eu"`)
      expect region_of("dublin") == "eu" and paris.splits().body == splits
      power_loss()
      start([])
    }

    step_with([paris_with(100)])
    expect paris.splits().body == splits
  })
}

test "a correction is refused while it would take visitors out of their regions" {
  with_dublin_misfiled(() => {
    settle_in_dublin(20, regions: `["ue","us"]`)
    (before, splits) = (fleet_status().body, paris.splits().body)
    refusal = define_center("dublin", "eu", 50)
    expect refusal.status() == 409 and refusal.text_at("error") == "restricted_visitors"
    expect fleet_status().body == before and paris.splits().body == splits

    evacuate("/centers/dublin")
    step_with([])
    set_region("dublin", "eu")
    expect load_at("dublin") == [0, 0, 0, 120]
  })
}

test "a center that joins an evacuation loses its headroom at once, even a silent edge's" {
  with_dublin_misfiled(() => {
    settle_in_dublin(20)
    evacuate_eu()
    is_silent = each(false, true)
    if is_silent { expect_steps(12) }
    version = paris.version()
    set_region("dublin", "eu")
    expect paris.split() == `{"demand":100,"assigned":{"dublin":100},"headroom":{},"unserved":0}`
    expect load_at("dublin") == [100, 0, 0, 20] and paris.version() > version
    expect paris.is_silent() == is_silent
  })
}

test "a corrected center loses only the headroom of classes that may not go to its new region" {
  with_headroom_at_ohio(() => {
    set_web(20, regions: `["eu","us"]`)
    expect engineer().put("/classes/api", `{"regions":null,"headroom_percent":50}`).status() == 204
    body = `{"demand":{"api":10},"delays_ms":{"ohio":20}}`
    expect engineer().put("/edges/boston/report", body).status() == 200
    step_with([paris_with(100)])
    expect load_at("ohio") == [35, 25, 15, 0]

    boston = engineer().get("/edges/boston/splits").body
    set_region("ohio", "ca")
    expect paris.split() == `{"demand":100,"assigned":{"dublin":100},"headroom":{},"unserved":0}`
    expect load_at("ohio") == [15, 5, 15, 20]
    expect engineer().get("/edges/boston/splits").body == boston
  })
}

test "what's arriving at a corrected center is confirmed by the version from before" {
  with_dublin_misfiled(() => {
    paris_with(100).keep_up()
    step_with([])
    version = paris.version()
    set_region("dublin", "eu")
    expect load_at("dublin") == [100, 0, 100, 0]
    paris.confirm(version)
    expect load_at("dublin") == [100, 0, 0, 0]
  })
}

test "a corrected center counts in its new region, and no longer in its old one" {
  with_dublin_misfiled(() => {
    settle_in_dublin()
    expect engineer().get("/regions/eu/preview").status() == 404
    set_region("dublin", "eu")
    shown = engineer().get("/regions/eu/preview")
    expect shown.status() == 200
    expect shown.int_at("now.loads.dublin") == 100 and shown.int_at("settled.loads.ohio") == 100
    expect engineer().get("/regions/ue/preview").status() == 404
    expect engineer().put("/regions/ue/evacuation", "").status() == 404
  })
}

test "a corrected center joins its new region's evacuation" {
  with_dublin_misfiled(() => {
    settle_in_dublin()
    set_warming_limit("ohio", 30)
    evacuate_eu()
    splits = paris.splits().body
    set_region("dublin", "eu")
    expect is_evacuated("dublin") and planned_at("dublin") == 100 and paris.splits().body == splits
    for left in [70, 40, 10, 0] {
      step_with([paris_with(100)])
      expect planned_at("dublin") == left and paris.unserved() == 0
    }
  })
}

// Evacuates this center or region, and takes one step of that.
fn move_30_to_ohio(place: Str) {
  settle_in_dublin()
  set_warming_limit("ohio", 30)
  evacuate(place)
  step_with([paris_with(100)])
  expect paris.shares() == `{"ohio":30,"dublin":70}`
}

test "a corrected center leaves its old region's evacuation, which outlasts its last center" {
  with_dublin_misfiled(() => {
    move_30_to_ohio("/regions/ue")
    set_region("dublin", "eu")
    expect not is_evacuated("dublin")
    step_with([paris_with(100)])
    expect paris.shares() == `{"dublin":100}`
    expect fleet_status().json_at("evacuated_regions") == `["ue"]`
    end_evacuation("/regions/ue")
    expect fleet_status().json_at("evacuated_regions") == `[]`
  })
}

test "a corrected center keeps its own evacuation" {
  with_dublin_misfiled(() => {
    move_30_to_ohio("/centers/dublin")
    set_region("dublin", "eu")
    expect is_evacuated("dublin")
    step_with([paris_with(100)])
    expect planned_at("dublin") == 40
  })
}

test "a bad correction changes nothing, and a good one may change the warming limit too" {
  with_dublin_misfiled(() => {
    settle_in_dublin()
    before = fleet_status().body
    body = `{"region":"eu","warming_limit":50}`
    expect define_center("dublin", "eu", 0).status() == 400
    expect define_center("dublin", "EU", 50).status() == 400
    expect client("dublin").put("/centers/dublin", body).status() == 403
    expect fleet_status().body == before
    expect engineer().put("/centers/dublin", body).status() == 204
    expect region_of("dublin") == "eu"
    expect warming_limit_of("dublin") == 50
  })
}

test "a step that was planned before two corrections at once keeps to the new regions" {
  with_dublin_misfiled(() => {
    boston = near_ohio("boston", 50)
    set_web(20, regions: `["ue","us","eu"]`)
    evacuate_eu()
    step_with([boston])
    paris_with(10).report()
    near_ohio("boston", 55).report()
    step_together(2, i => {
      expect define_center(["dublin", "ohio"][i], ["uk", "eu"][i], 100).status() == 204
    })

    expect load_at("dublin") == [0, 0, 0, 0] and load_at("ohio") == [55, 0, 0, 5]
  })
}

// Paris ends with 100 at Dublin, all of it confirmed.
fn change_paris_demand(times: Int) {
  for i in reverse 0..times { paris_with(100 + i).report() }
  paris_with(100).keep_up()
}

test "confirming numbers between an edge's versions doesn't put off its silence" {
  with_paris_in_dublin(() => {
    new_york = near_ohio("new-york", 30)
    first = new_york.report()
    new_york.confirm(first)
    change_paris_demand(30)
    step_with([paris_with(100)])
    expect new_york.shares() == `{"ohio":30}`
    given = new_york.report()
    evacuate("/centers/dublin")
    for step in 2..=17 {
      next = first + step - 1
      new_york.confirm(if next < given { next } else { first })
      step_with([paris_with(100)])
      expect new_york.is_silent() == (step >= 13)
      expect planned_at("dublin") == max(100 - 30 * max(step - 13, 0), 0)
    }
  })
}

test "nor does confirming numbers below its first version" {
  with_paris_in_dublin(() => {
    change_paris_demand(200)
    new_york = near_ohio("new-york", 30)
    expect new_york.report() > 200
    step_with([paris_with(100)])
    expect new_york.shares() == `{"ohio":30}`
    evacuate("/centers/dublin")
    for step in 2..=16 {
      new_york.confirm(step - 1)
      step_with([paris_with(100)])
      expect new_york.is_silent() == (step >= 12)
      expect planned_at("dublin") == max(100 - 30 * max(step - 12, 0), 0)
    }

    expect fleet_status().int_at("edges.new-york.confirmed") == 0
  })
}

test "a silent edge whose demand swung holds only the most that it was given" {
  with_paris_in_dublin(() => {
    local = near_dublin("paris", 300)
    for _ in 0..15 {
      for web in [0, 100] { near_dublin("rome", web).report() }
      step_with([local])
    }

    expect near_dublin("rome", 100).is_silent() and load_at("dublin") == [300, 0, 0, 100]
    for (capacity, unserved) in [(700, 0), (400, 0), (350, 50)] {
      set_capacity("dublin", capacity)
      step_with([local])
      expect local.unserved() == unserved
    }
  })
}

test "the step that makes an edge silent gives it nothing more to hold" {
  with_paris_in_dublin(() => {
    for _ in 0..11 { step_with([]) }
    evacuate("/centers/dublin")
    step_with([])
    expect paris.is_silent() and load_at("ohio") == [0, 0, 0, 0]
    expect paris.shares() == `{"dublin":300}`
  })
}

type Recovery = evacuation_ends | region_is_corrected | capacity_returns

test "a step keeps the visitors of a center that recovered while it was being planned" {
  with_paris_in_dublin(() => {
    (local, recovery) = (near_dublin("paris", 100), each(Recovery.all))
    step_with([local])
    if recovery is :capacity_returns { set_capacity("dublin", 0) } else { evacuate("/regions/eu") }

    step_during(() => match recovery {
      :evacuation_ends => end_evacuation("/regions/eu")
      :region_is_corrected => set_region("dublin", "ie")
      :capacity_returns => set_capacity("dublin", 1000)
    })

    expect local.shares() == `{"dublin":100}`
  })
}

test "another edge's dip during each step doesn't slow an evacuation" {
  with_paris_in_dublin(() => {
    name = each("new-york", "washington")  // A step takes the edges in order of name.
    set_capacity("dublin", 10_000)
    set_capacity("ohio", 100_000)
    set_warming_limit("ohio", 1000)
    sites = [paris_with(1000), near_ohio(name, 1000)]
    step_with(sites)
    set_warming_limit("ohio", 30)
    evacuate("/centers/dublin")
    for _ in 0..20 {
      before = planned_at("dublin")
      step_during(() => _ = tasks.map_index(2, i => {
        _ = tasks.sleep(100ms * i)
        near_ohio(name, 999 + i).report()
      }))

      for site in sites { site.keep_up() }
      expect planned_at("dublin") <= before - 15 and paris.unserved() == 0
    }
  })
}
