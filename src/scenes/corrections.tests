// Correcting a center's region.
import server/scenarios { kill, power_loss, start }
import ../main { with_server }
import ./helpers/calls {
  add_center, client, define_center, end_evacuation, engineer, evacuate, fleet_status, is_evacuated,
  load_at, planned_at, region_of, set_region, set_warming_limit, set_web, warming_limit_of,
}
import ./helpers/fleets { with_headroom, with_headroom_at_ohio }
import ./helpers/sites { near_ohio, paris, paris_with }
import ./helpers/steps { expect_steps, step_together, step_with }

with scenarios

// Dublin is filed under "ue".
fn with_dublin_misfiled(scene: fn()) {
  with_headroom(0, () => {
    set_region("dublin", "ue")
    scene()
  })
}

// Paris confirms 100 at Dublin, and the headroom that it wants there.
fn settle_in_dublin(percent: Int = 0, regions: Str = "null") {
  set_web(percent, regions)
  for _ in 0..2 { step_with([paris_with(100)]) }
  expect load_at("dublin") == [100 + percent, percent, 0, 0]
}

// Its only center is Cork, which is empty.
fn evacuate_eu() {
  add_center("cork", "eu", capacity: 1000, warming_limit: 30)
  evacuate("/regions/eu")
}

// Evacuates this center or region, and takes one step of that.
fn move_30_to_ohio(place: Str) {
  settle_in_dublin()
  set_warming_limit("ohio", 30)
  evacuate(place)
  step_with([paris_with(100)])
  expect paris.shares() == `{"ohio":30,"dublin":70}`
}

test "a center keeps its region through a crash, until it's corrected" {
  with_server(() => {
    expect define_center("dublin", "eu", 100).status() == 204
    kill()
    start([])
    expect region_of("dublin") == "eu"
    expect define_center("dublin", "eu", 50).status() == 204
    expect define_center("dublin", "us", 100).status() == 204 and region_of("dublin") == "us"
  })
}

test "a corrected center keeps all that it had, through a restart and a step" {
  with_dublin_misfiled(() => {
    percent = each(0, 20)
    settle_in_dublin(percent, regions: each("null", `["ue","eu"]`))
    (before, splits) = (fleet_status().body, paris.splits().body)
    set_region("dublin", "eu")
    for _ in 0..2 {
      expect fleet_status().body == before.replace(`"region":"ue"`, `"region":"eu"`)
      expect region_of("dublin") == "eu" and paris.splits().body == splits
      power_loss()
      start([])
    }

    step_with([paris_with(100)])
    expect paris.splits().body == splits
  })
}

test "what's arriving at a corrected center is confirmed by the version from before" {
  with_dublin_misfiled(() => {
    paris_with(100).keep_up()
    step_with([])
    version = paris.version()
    set_region("dublin", "eu")
    expect load_at("dublin") == [100, 0, 100, 0]
    paris.confirm(version)
    expect load_at("dublin") == [100, 0, 0, 0]
  })
}

test "a corrected center counts in its new region, and no longer in its old one" {
  with_dublin_misfiled(() => {
    settle_in_dublin()
    expect engineer().get("/regions/eu/preview").status() == 404
    set_region("dublin", "eu")
    shown = engineer().get("/regions/eu/preview")
    expect shown.status() == 200
    expect shown.int_at("now.loads.dublin") == 100 and shown.int_at("settled.loads.ohio") == 100
    expect engineer().get("/regions/ue/preview").status() == 404
    expect engineer().put("/regions/ue/evacuation", "").status() == 404
  })
}

test "a correction is refused while it would take visitors out of their regions" {
  with_dublin_misfiled(() => {
    settle_in_dublin(20, regions: `["ue","us"]`)
    (before, splits) = (fleet_status().body, paris.splits().body)
    refusal = define_center("dublin", "eu", 50)
    expect refusal.status() == 409 and refusal.text_at("error") == "restricted_visitors"
    expect fleet_status().body == before and paris.splits().body == splits

    evacuate("/centers/dublin")
    step_with([])
    set_region("dublin", "eu")
    expect load_at("dublin") == [0, 0, 0, 120]
  })
}

test "a bad correction changes nothing, and a good one may change the warming limit too" {
  with_dublin_misfiled(() => {
    settle_in_dublin()
    before = fleet_status().body
    body = `{"region":"eu","warming_limit":50}`
    expect define_center("dublin", "eu", 0).status() == 400
    expect define_center("dublin", "EU", 50).status() == 400
    expect client("dublin").put("/centers/dublin", body).status() == 403
    expect fleet_status().body == before
    expect engineer().put("/centers/dublin", body).status() == 204
    expect region_of("dublin") == "eu"
    expect warming_limit_of("dublin") == 50
  })
}

test "a center that joins an evacuation loses its headroom at once, even a silent edge's" {
  with_dublin_misfiled(() => {
    settle_in_dublin(20)
    evacuate_eu()
    is_silent = each(false, true)
    if is_silent { expect_steps(12) }
    version = paris.version()
    set_region("dublin", "eu")
    expect paris.split() == `{"demand":100,"assigned":{"dublin":100},"headroom":{},"unserved":0}`
    expect load_at("dublin") == [100, 0, 0, 20] and paris.version() > version
    expect paris.is_silent() == is_silent
  })
}

test "a corrected center loses only the headroom of classes that may not go to its new region" {
  with_headroom_at_ohio(() => {
    set_web(20, regions: `["eu","us"]`)
    expect engineer().put("/classes/api", `{"regions":null,"headroom_percent":50}`).status() == 204
    body = `{"demand":{"api":10},"delays_ms":{"ohio":20}}`
    expect engineer().put("/edges/boston/report", body).status() == 200
    step_with([paris_with(100)])
    expect load_at("ohio") == [35, 25, 15, 0]

    boston = engineer().get("/edges/boston/splits").body
    set_region("ohio", "ca")
    expect paris.split() == `{"demand":100,"assigned":{"dublin":100},"headroom":{},"unserved":0}`
    expect load_at("ohio") == [15, 5, 15, 20]
    expect engineer().get("/edges/boston/splits").body == boston
  })
}

test "a corrected center joins its new region's evacuation" {
  with_dublin_misfiled(() => {
    settle_in_dublin()
    set_warming_limit("ohio", 30)
    evacuate_eu()
    splits = paris.splits().body
    set_region("dublin", "eu")
    expect is_evacuated("dublin") and planned_at("dublin") == 100 and paris.splits().body == splits
    for left in [70, 40, 10, 0] {
      step_with([paris_with(100)])
      expect planned_at("dublin") == left and paris.unserved() == 0
    }
  })
}

test "a corrected center leaves its old region's evacuation, which outlasts its last center" {
  with_dublin_misfiled(() => {
    move_30_to_ohio("/regions/ue")
    set_region("dublin", "eu")
    expect not is_evacuated("dublin")
    step_with([paris_with(100)])
    expect paris.shares() == `{"dublin":100}`
    expect fleet_status().json_at("evacuated_regions") == `["ue"]`
    end_evacuation("/regions/ue")
    expect fleet_status().json_at("evacuated_regions") == `[]`
  })
}

test "a corrected center keeps its own evacuation" {
  with_dublin_misfiled(() => {
    move_30_to_ohio("/centers/dublin")
    set_region("dublin", "eu")
    expect is_evacuated("dublin")
    step_with([paris_with(100)])
    expect planned_at("dublin") == 40
  })
}

test "a step that was planned before two corrections at once keeps to the new regions" {
  with_dublin_misfiled(() => {
    boston = near_ohio("boston", 50)
    set_web(20, regions: `["ue","us","eu"]`)
    evacuate_eu()
    step_with([boston])
    paris_with(10).report()
    near_ohio("boston", 55).report()
    step_together(2, i => {
      expect define_center(["dublin", "ohio"][i], ["uk", "eu"][i], 100).status() == 204
    })

    expect load_at("dublin") == [0, 0, 0, 0] and load_at("ohio") == [55, 0, 0, 5]
  })
}
