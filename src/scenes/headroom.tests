// How headroom is granted, used and taken back.
import server/scenarios { power_loss, start }
import ./helpers/calls {
  define_classes, define_web, engineer, evacuate, fleet_status, load_at, planned_at, set_capacity,
  set_warming_limit, set_web,
}
import ./helpers/fleets {
  with_headroom, with_headroom_at_dublin, with_headroom_at_ohio, with_paris_in_dublin,
}
import ./helpers/sites { Site, near_ohio, paris, paris_at, paris_with }
import ./helpers/steps { step_together, step_with }

with scenarios

// Ohio can take 130, and Boston has confirmed 100 there with 20 of headroom.
fn with_boston_in_ohio(scene: fn(Site)) {
  with_headroom(20, () => {
    boston = near_ohio("boston", 100)
    set_capacity("ohio", 130)
    for _ in 0..2 { step_with([boston]) }
    expect load_at("ohio") == [120, 20, 0, 0]
    scene(boston)
  })
}

test "headroom is granted where there's warming to spare, and then moves nearer" {
  with_headroom(20, () => {
    step_with([paris_with(100)])
    expect (paris.shares(), paris.headroom()) == (`{"dublin":100}`, `{"ohio":20}`)
    step_with([paris_with(100)])
    for _ in 0..2 {
      expect paris.split()
        == `{"demand":100,"assigned":{"dublin":100},"headroom":{"dublin":20},"unserved":0}`
      expect load_at("dublin") == [120, 20, 0, 0]
      power_loss()
      start([])
    }
  })
}

test "headroom only moves to save more than the least gain" {
  with_headroom(20, () => {
    (ohio_ms, expected) = each((15, `{"ohio":20}`), (16, `{"dublin":20}`))
    for _ in 0..3 { step_with([Site { ..paris_at(10, ohio_ms), web: 100 }]) }
    expect paris.headroom() == expected
  })
}

test "a class that leaves the percentage out gets no headroom" {
  with_headroom(20, () => {
    define_classes()
    for _ in 0..2 { step_with([paris_with(100)]) }
    expect paris.headroom() == `{}` and planned_at("dublin") == 100
  })
}

test "edges share headroom in proportion, up to the center's warming limit" {
  with_headroom(20, () => {
    (boston, denver) = (near_ohio("boston", 100), near_ohio("denver", 200))
    set_web(0)
    for _ in 0..3 { step_with([boston, denver]) }
    set_warming_limit("ohio", 30)
    before = (boston.report(), denver.report())
    set_web(20)
    expect (boston.report(), denver.report()) == before and load_at("ohio") == [300, 0, 0, 0]

    for _ in 0..3 {
      step_with([boston, denver])
      expect (boston.headroom(), denver.headroom()) == (`{"ohio":10}`, `{"ohio":20}`)
    }

    set_warming_limit("ohio", 15)
    step_with([boston, denver])
    expect load_at("ohio") == [315, 15, 0, 0]
    expect boston.unserved() == 0 and denver.unserved() == 0
  })
}

test "headroom serves a rise at once, and a fall gives it back" {
  with_headroom_at_dublin(() => {
    for (web, assigned, headroom, unserved, load) in [
      (115, `{"dublin":115}`, `{"dublin":5}`, 0, [120, 5, 0, 0]),
      (130, `{"dublin":120}`, `{}`, 10, [120, 0, 0, 0]),
      (100, `{"dublin":100}`, `{"dublin":20}`, 0, [120, 20, 0, 0]),
      (51, `{"dublin":51}`, `{"dublin":11}`, 0, [62, 11, 0, 58]),
    ] {
      paris_with(web).report()
      expect (paris.shares(), paris.headroom(), paris.unserved()) == (assigned, headroom, unserved)
      expect load_at("dublin") == load
    }
  })
}

test "demand that wavers within its headroom is never unserved" {
  with_headroom_at_dublin(() => {
    for step in 1..=20 {
      site = paris_with(if step % 2 == 1 { 115 } else { 100 })
      site.report()
      expect site.unserved() == 0
      step_with([site])
      expect site.unserved() == 0
    }
  })
}

test "headroom at another center serves a rise, or those whose center goes out of reach" {
  with_headroom_at_ohio(() => {
    (site, assigned, headroom, unserved) = each(
      (paris_with(110), `{"dublin":100,"ohio":10}`, `{"ohio":10}`, 0),
      (near_ohio("paris", 100), `{"ohio":20}`, `{}`, 80),
    )

    site.report()
    expect (paris.shares(), paris.headroom(), paris.unserved()) == (assigned, headroom, unserved)
  })
}

test "a fall in demand stays as headroom, until the center is evacuated" {
  with_paris_in_dublin(() => {
    set_web(20)
    paris_with(100).keep_up()
    expect paris.headroom() == `{"dublin":20}` and load_at("dublin") == [120, 20, 0, 0]
    expect fleet_status().int_at("edges.paris.headroom") == 20

    evacuate(each("/centers/dublin", "/regions/eu"))
    expect paris.headroom() == `{}` and load_at("dublin") == [100, 0, 0, 20]
    paris_with(90).report()
    expect paris.headroom() == `{}` and load_at("dublin") == [90, 0, 0, 30]
  })
}

test "a lower percentage takes headroom away at once, and a bad one changes nothing" {
  with_headroom_at_dublin(() => {
    before = fleet_status().body
    for percent in ["101", "-1", "2.5"] { expect define_web(percent).status() == 400 }
    expect fleet_status().body == before
    set_web(5)
    expect paris.headroom() == `{"dublin":5}` and load_at("dublin") == [105, 5, 0, 15]
  })
}

test "headroom is restricted as visitors are, and keeps its center in use" {
  with_headroom_at_ohio(() => {
    expect engineer().delete("/centers/ohio").status() == 409
    set_web(20, regions: `["eu"]`)
    for _ in 0..3 {
      expect (paris.shares(), paris.headroom()) == (`{"dublin":100}`, `{}`)
      step_with([paris_with(100)])
    }
  })
}

test "an evacuation uses a warming limit before headroom does" {
  with_headroom_at_dublin(() => {
    set_warming_limit("ohio", 30)
    evacuate("/centers/dublin")
    expect paris.headroom() == `{}` and load_at("dublin") == [100, 0, 0, 20]
    if each(true, false) {
      paris_with(110).report()
      expect paris.unserved() == 10
    }

    for step in 1..=3 {
      step_with([paris_with(100)])
      expect planned_at("ohio") == 30 * step and paris.headroom() == `{}`
    }

    step_with([paris_with(100)])
    expect (paris.shares(), paris.headroom()) == (`{"ohio":100}`, `{"ohio":20}`)
  })
}

test "headroom gives way to visitors, who get its capacity once the edge confirms" {
  with_boston_in_ohio(boston => {
    denver = near_ohio("denver", 25)
    for _ in 0..4 {
      step_with([denver])
      boston.report()
      expect (denver.shares(), boston.headroom()) == (`{"ohio":10}`, `{"ohio":5}`)
    }

    for _ in 0..3 {
      step_with([boston, denver])
      expect (denver.shares(), denver.headroom()) == (`{"ohio":25}`, `{}`)
      expect boston.headroom() == `{"ohio":5}`
    }
  })
}

test "a center that loses capacity loses headroom before visitors" {
  with_boston_in_ohio(boston => {
    (capacity, expected) = each(
      (105, `{"demand":100,"assigned":{"ohio":100},"headroom":{"ohio":5},"unserved":0}`),
      (90, `{"demand":100,"assigned":{"ohio":90},"headroom":{},"unserved":10}`),
    )

    set_capacity("ohio", capacity)
    step_with([boston])
    expect boston.split() == expected
  })
}

test "edges that use their headroom together, while a step takes it back, keep their visitors" {
  with_boston_in_ohio(boston => {
    denver = near_ohio("denver", 5)
    step_with([boston, denver])
    near_ohio("omaha", 24).report()
    surging = [near_ohio("boston", 115), near_ohio("denver", 6)]
    step_together(2, i => surging[i].report())
    expect (boston.shares(), denver.shares()) == (`{"ohio":115}`, `{"ohio":6}`)
    expect load_at("ohio") == [125, 0, 4, 5]  // Omaha has the last 4, and needs all that's leaving.
  })
}
