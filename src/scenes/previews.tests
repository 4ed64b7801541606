// Previews of losing a center or a region.
import server/scenarios { start, wait }
import ./helpers/calls {
  client, define_center, engineer, evacuate, load_at, planned_at, set_capacity, set_warming_limit,
}
import ./helpers/fleets {
  with_headroom_at_dublin, with_headroom_at_ohio, with_paris_in_dublin, with_small_centers,
}
import ./helpers/sites { near_ohio, paris, paris_at, paris_with }
import ./helpers/steps { follow_steps, step_with }

with scenarios

test "a preview changes nothing, and foretells both a failure and an evacuation" {
  with_small_centers(() => {
    paris_with(70, 20).report()
    follow_steps(4)
    before = paris.splits()
    shown = engineer().get("/centers/dublin/preview")
    expect shown.json_at("now.loads") == `{"dublin":90,"ohio":0}`
    expect shown.json_at("after_first_step.unserved_by_class") == `{"private":20,"web":40}`
    expect shown.json_at("settled.unserved_by_class") == `{"private":20,"web":0}`
    expect shown.json_at("settled.mean_delay_ms").to_float() == 90.0
    expect shown.int_at("min_steps") == 3
    expect engineer().get("/regions/eu/preview").body == shown.body
    follow_steps(1)
    expect paris.splits().body == before.body

    if each(true, false) {
      set_capacity("dublin", 0, client("dublin"))
      follow_steps(1)
      expect paris.unserved() == shown.int_at("after_first_step.unserved")
    } else {
      evacuate("/centers/dublin")
      follow_steps(1)
    }

    follow_steps(2)
    expect planned_at("ohio") == shown.int_at("settled.loads.ohio")
    expect paris.unserved() == shown.int_at("settled.unserved")
  })
}

test "a preview is for engineers, needs a known name, and counts silent edges" {
  with_small_centers(() => {
    expect client("dublin").get("/centers/dublin/preview").status() == 403
    expect engineer().get("/centers/mars/preview").status() == 404
    expect engineer().get("/regions/mars/preview").status() == 404
    expect engineer().get("/regions/eu/preview").json_at("now.mean_delay_ms") == "null"
    paris_with(0, 20).report()
    follow_steps(1)
    wait(3m)
    expect engineer().get("/regions/eu/preview").int_at("settled.unserved") == 20
  })
}

test "a preview doesn't count on capacity that a silent edge is holding" {
  with_small_centers(() => {
    dead = `{"demand":{"web":30},"delays_ms":{"ohio":5}}`
    expect engineer().put("/edges/dead/report", dead).status() == 200
    wait(10s)
    expect engineer().put("/edges/dead/report", dead.replace("30", "0")).status() == 200
    paris_with(90, 0).report()
    follow_steps(13)
    expect paris.shares() == `{"dublin":90}`

    shown = engineer().get("/centers/dublin/preview")
    evacuate("/centers/dublin")
    follow_steps(4)
    expect paris.splits().int_at("splits.web.unserved") == 20
    expect shown.int_at("settled.unserved") == 20
  })
}

test "a preview follows the least gain" {
  with_paris_in_dublin(() => {
    (least_gain, first, settled) = each((6, 30, 300), (7, 0, 0))
    start(["LEAST_GAIN_MS={least_gain}"])
    expect define_center("cork", "ie", 1).status() == 204
    paris_at(17, 10).keep_up()
    shown = engineer().get(each("/centers/cork/preview", "/regions/ie/preview"))
    expect shown.int_at("after_first_step.loads.ohio") == first
    expect shown.int_at("settled.loads.ohio") == settled
  })
}

test "a preview counts only visitors, and allows for their headroom" {
  with_headroom_at_ohio(() => {
    shown = engineer().get("/centers/dublin/preview")
    expect shown.int_at("now.served") == 100 and shown.int_at("now.loads.ohio") == 0
    expect shown.int_at("after_first_step.served") == 50
    expect shown.int_at("settled.served") == 100 and shown.int_at("min_steps") == 3

    set_capacity("dublin", 0)
    for unserved in [50, 20, 0] {
      step_with([paris_with(100)])
      expect paris.unserved() == unserved
    }
  })
}

test "a preview doesn't count on another edge's headroom" {
  with_headroom_at_dublin(() => {
    step_with([paris_with(100), near_ohio("boston", 50)])
    set_warming_limit("ohio", 30)
    expect load_at("ohio") == [60, 10, 0, 0]
    expect engineer().get("/centers/dublin/preview").int_at("min_steps") == 4
  })
}
