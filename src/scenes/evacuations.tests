// Emptying a center or a region.
import server/scenarios { power_loss, start, wait }
import ./helpers/calls {
  add_center, client, end_evacuation, engineer, evacuate, is_evacuated, planned_at,
  set_warming_limit,
}
import ./helpers/fleets { with_centers, with_paris_in_dublin, with_small_centers }
import ./helpers/sites { Site, near_ohio, paris, paris_near_cork, paris_with }
import ./helpers/steps { follow_steps, step_with }

with scenarios

test "a region is emptied through a power loss, and its restricted traffic never leaves" {
  with_small_centers(() => {
    paris_with(50, 20).report()
    follow_steps(3)
    expect paris.shares() == `{"dublin":50}`
    evacuate("/regions/eu")
    power_loss()
    start([])
    wait(3s)

    for expected in [`{"ohio":30,"dublin":20}`, `{"ohio":50}`] {
      follow_steps(1)
      expect paris.shares() == expected
      expect paris.split("private") == `{"demand":20,"assigned":{},"headroom":{},"unserved":20}`
    }

    end_evacuation("/regions/eu")
    follow_steps(1)
    expect paris.shares("private") == `{"dublin":20}`
    expect paris.shares() == `{"dublin":10,"ohio":40}`
  })
}

test "a center is evacuated until both its own evacuation and its region's have ended" {
  with_small_centers(() => {
    paths = ["/centers/dublin/evacuation", "/regions/eu/evacuation"]
    first = each(0, 1)
    for path in paths {
      expect client("dublin").put(path, "").status() == 403
      expect engineer().put(path, "").status() == 204
      expect client("dublin").delete(path).status() == 403
    }

    expect engineer().delete(paths[first]).status() == 204
    expect is_evacuated("dublin")
    expect engineer().delete(paths[1 - first]).status() == 204
    expect not is_evacuated("dublin")
  })
}

test "a misspelled evacuation is refused" {
  with_small_centers(() => {
    for path in ["/centers/dubln/evacuation", "/regions/europe/evacuation"] {
      expect engineer().put(path, "").status() == 404 and engineer().delete(path).status() == 404
    }
  })
}

test "an evacuation gets half of a warming limit while other edges' demand wavers" {
  with_paris_in_dublin(() => {
    for _ in 0..8 {
      step_with([paris, near_ohio("boston", 100), near_ohio("denver", 130)])
    }

    expect planned_at("ohio") == 230
    evacuate("/centers/dublin")

    for step in 1..=20 {
      boston = near_ohio("boston", if step % 2 == 1 { 130 } else { 100 })
      denver = near_ohio("denver", 230 - boston.web)
      step_with([paris, boston, denver])
      expect planned_at("dublin") == 300 - 15 * step
      expect paris.unserved() == 0 and boston.unserved() + denver.unserved() == 15
    }
  })
}

test "an evacuation's half is rounded up, and unserved visitors get what it leaves" {
  with_paris_in_dublin(() => {
    (web, is_evacuated, for_paris, for_boston) = each(
      (300, true, `{"ohio":16,"dublin":284}`, `{"ohio":15}`),
      (5, true, `{"ohio":5}`, `{"ohio":26}`),
      (300, false, `{"dublin":300}`, `{"ohio":31}`),
    )

    set_warming_limit("ohio", 31)
    if is_evacuated { evacuate("/centers/dublin") }
    boston = near_ohio("boston", 100)
    step_with([Site { ..paris, web }, boston])
    expect (paris.shares(), boston.shares()) == (for_paris, for_boston)
  })
}

test "the largest least gain doesn't hold back an evacuation" {
  with_paris_in_dublin(() => {
    start(["LEAST_GAIN_MS=60000"])
    evacuate("/centers/dublin")
    for step in 1..=10 {
      step_with([paris])
      expect planned_at("ohio") == 30 * step and paris.unserved() == 0
    }
  })
}

test "a center that's added to an evacuated region gets nothing until the evacuation ends" {
  with_centers(capacity: 1000, warming_limit: 1000, () => {
    step_with([paris_with(100)])
    evacuate("/regions/eu")
    add_center("cork", "eu", capacity: 1000, warming_limit: 1000)
    site = paris_near_cork(cork_ms: 5)
    site.keep_up()
    expect is_evacuated("cork")
    step_with([site])
    expect paris.shares() == `{"ohio":100}`
    end_evacuation("/regions/eu")
    step_with([site])
    expect paris.shares() == `{"cork":100}`
  })
}

test "an evacuation that's sent again with its idempotency key doesn't start again" {
  with_paris_in_dublin(() => {
    keyed = engineer().with_header("idempotency-key", "evacuate-dublin-0001")
    expect keyed.put("/centers/dublin/evacuation", "").status() == 204 and is_evacuated("dublin")
    end_evacuation("/centers/dublin")
    expect keyed.put("/centers/dublin/evacuation", "").status() == 204
    expect not is_evacuated("dublin")
  })
}
