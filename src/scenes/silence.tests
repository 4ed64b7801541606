// When an edge falls silent, and what it then loses and holds.
import server/scenarios { power_loss, start, wait }
import ./helpers/calls {
  client, define_classes, evacuate, fleet_status, load_at, planned_at, set_capacity, set_web,
}
import ./helpers/fleets { with_headroom, with_paris_in_dublin, with_small_centers }
import ./helpers/sites { near_dublin, near_ohio, paris, paris_with }
import ./helpers/steps { follow_steps, step_with }

with scenarios

test "a silent edge keeps what it confirmed, and is planned for again once it confirms more" {
  with_small_centers(() => {
    paris_with(0, 100).report()
    follow_steps(1)
    wait(110s)
    expect not paris.is_silent()
    expect paris.shares("private") == `{"dublin":60}`
    wait(30s)
    expect paris.is_silent()
    splits = paris.splits()
    expect splits.json_at("splits.private.assigned") == `{"dublin":30}`

    paris_with(0, 100).report()
    wait(10s)
    expect paris.splits().body == splits.body
    paris.confirm(splits.int_at("version"))
    wait(10s)
    expect paris.shares("private") == `{"dublin":60}`
  })
}

test "a silent edge that has nothing to confirm is planned for again once it's heard from" {
  with_small_centers(() => {
    paris_with(0, 20).report()
    follow_steps(1)
    version = paris.version()
    wait(130s)
    expect paris.is_silent()
    if each(true, false) { paris_with(0, 20).report() } else { paris.confirm(version) }
    evacuate("/centers/dublin")
    wait(10s)
    expect paris.shares("private") == `{}`
  })
}

test "an edge that reports but never confirms holds up an evacuation for only 12 steps" {
  with_paris_in_dublin(() => {
    (restarts, confirms_zero) = each((false, false), (true, false), (false, true))
    boston = near_ohio("boston", 30)
    boston.report()
    step_with([paris])
    expect boston.shares() == `{"ohio":30}`
    evacuate("/centers/dublin")

    for step in 2..=22 {
      boston.report()
      if confirms_zero { boston.confirm(0) }
      step_with([paris])
      expect boston.is_silent() == (step >= 12)
      expect planned_at("dublin") == 300 - 30 * max(step - 12, 0)
      if step == 12 {
        expect boston.unserved() == 30 and fleet_status().int_at("centers.ohio.arriving") == 0
      }

      if restarts and step == 6 {
        power_loss()
        start([])
      }
    }

    step_with([paris, boston])
    expect boston.shares() == `{"ohio":30}`
  })
}

test "an edge that always confirms five steps late is never silent" {
  with_paris_in_dublin(() => {
    var versions = List<Int>()
    for step in 0..25 {
      boston = near_ohio("boston", 30 - step)
      versions.push(boston.report())
      if step >= 5 { boston.confirm(versions[step - 5]) }
      step_with([paris])
      if step == 0 { evacuate("/centers/dublin") }
      expect not boston.is_silent()
    }
  })
}

test "defining a class again doesn't count as hearing from an edge" {
  with_paris_in_dublin(() => {
    boston = near_ohio("boston", 30)
    step_with([paris, boston])
    expect boston.shares() == `{"ohio":30}`
    for step in 1..=12 {
      step_with([paris])
      define_classes()
      expect boston.is_silent() == (step == 12)
    }

    expect fleet_status().int_at("edges.boston.demand") == 30
  })
}

// Paris ends with 100 at Dublin, all of it confirmed.
fn change_paris_demand(times: Int) {
  for i in reverse 0..times { paris_with(100 + i).report() }
  paris_with(100).keep_up()
}

test "confirming numbers between an edge's versions doesn't put off its silence" {
  with_paris_in_dublin(() => {
    new_york = near_ohio("new-york", 30)
    first = new_york.report()
    new_york.confirm(first)
    change_paris_demand(30)
    step_with([paris_with(100)])
    expect new_york.shares() == `{"ohio":30}`
    given = new_york.report()
    evacuate("/centers/dublin")
    for step in 2..=17 {
      next = first + step - 1
      new_york.confirm(if next < given { next } else { first })
      step_with([paris_with(100)])
      expect new_york.is_silent() == (step >= 13)
      expect planned_at("dublin") == max(100 - 30 * max(step - 13, 0), 0)
    }
  })
}

test "confirming numbers below an edge's first version doesn't put off its silence" {
  with_paris_in_dublin(() => {
    change_paris_demand(200)
    new_york = near_ohio("new-york", 30)
    expect new_york.report() > 200
    step_with([paris_with(100)])
    expect new_york.shares() == `{"ohio":30}`
    evacuate("/centers/dublin")
    for step in 2..=16 {
      new_york.confirm(step - 1)
      step_with([paris_with(100)])
      expect new_york.is_silent() == (step >= 12)
      expect planned_at("dublin") == max(100 - 30 * max(step - 12, 0), 0)
    }

    expect fleet_status().int_at("edges.new-york.confirmed") == 0
  })
}

test "the step that makes an edge silent gives it nothing more to hold" {
  with_paris_in_dublin(() => {
    for _ in 0..11 { step_with([]) }
    evacuate("/centers/dublin")
    step_with([])
    expect paris.is_silent() and load_at("ohio") == [0, 0, 0, 0]
    expect paris.shares() == `{"dublin":300}`
  })
}

test "an edge that falls silent loses the headroom that it hadn't confirmed" {
  with_headroom(20, () => {
    boston = near_ohio("boston", 100)
    set_web(0)
    step_with([boston])
    set_web(20)
    for _ in 1..=12 {
      step_with([])
      boston.report()
      expect load_at("ohio") == [120, 20, 20, 0] and not boston.is_silent()
    }

    step_with([])
    expect boston.is_silent() and load_at("ohio") == [100, 0, 0, 20]
    expect boston.split() == `{"demand":100,"assigned":{"ohio":100},"headroom":{},"unserved":0}`
  })
}

test "a silent edge keeps its share of an evacuated center, but only as far as there's capacity" {
  with_small_centers(() => {
    paris_with(0, 80).report()
    follow_steps(3)
    wait(130s)
    evacuate("/centers/dublin")
    wait(20s)
    expect paris.shares("private") == `{"dublin":80}`

    for (capacity, assigned) in [(50, `{"dublin":50}`), (0, `{}`)] {
      set_capacity("dublin", capacity, client("dublin"))
      wait(10s)
      expect paris.shares("private") == assigned
      expect fleet_status().int_at("centers.dublin.leaving") == 80 - capacity
    }
  })
}

test "a silent edge whose demand swung holds only the most that it was given" {
  with_paris_in_dublin(() => {
    local = near_dublin("paris", 300)
    for _ in 0..15 {
      for web in [0, 100] { near_dublin("rome", web).report() }
      step_with([local])
    }

    expect near_dublin("rome", 100).is_silent() and load_at("dublin") == [300, 0, 0, 100]
    for (capacity, unserved) in [(700, 0), (400, 0), (350, 50)] {
      set_capacity("dublin", capacity)
      step_with([local])
      expect local.unserved() == unserved
    }
  })
}
