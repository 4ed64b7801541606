// The first call of the unserved visitors who have waited longest.
import server/scenarios { power_loss, start }
import ../main { with_server }
import ./helpers/calls { add_center, define_classes, engineer, set_capacity, set_warming_limit }
import ./helpers/fleets { with_paris_in_dublin }
import ./helpers/sites { Site, near_ohio, paris, paris_with }
import ./helpers/steps { step_with }

with scenarios

// Boston and Denver swap their demands of 100 and 130 at each step.
fn swapping(step: Int) -> List<Site> {
  web = if step % 2 == 0 { 100 } else { 130 }
  [near_ohio("boston", web), near_ohio("denver", 230 - web)]
}

fn settle_boston_and_denver() {
  set_warming_limit("ohio", 1000)
  step_with(swapping(0) + [paris])
  set_warming_limit("ohio", 30)
}

test "those who have waited longest get half of a limit while nearer edges' demand wavers" {
  with_paris_in_dublin(() => {
    (is_new, restarts) = each((false, false), (false, true), (true, false))
    settle_boston_and_denver()
    set_capacity("dublin", 0)
    if is_new {
      for path in ["/edges/paris", "/centers/dublin"] {
        expect engineer().delete(path).status() == 204
      }
    }

    for step in 1..=21 {
      step_with(swapping(step) + [paris])
      expect paris.unserved() == 300 - 15 * (step - 1)
      if restarts {
        power_loss()
        start([])
      }
    }
  })
}

test "traffic that makes way for the longest waiting moves, though nearer edges' demand wavers" {
  with_paris_in_dublin(() => {
    settle_boston_and_denver()
    set_capacity("dublin", 300)
    for step in 1..=10 {
      paris_with(300, 100).keep_up()
      step_with(swapping(step))
      expect paris.splits().int_at("splits.web.unserved") == 0
    }

    expect paris.shares("private") == `{"dublin":100}`
    expect paris.shares() == `{"dublin":200,"ohio":100}`
  })
}

const perth = Site { name: "perth", web: 100, delays: [("ohio", 200)] }
const lima = Site { name: "lima", web: 100, delays: [("ohio", 100)] }

// Ohio is the only center, and has no capacity. Perth has waited for two steps, and Lima for one.
fn with_perth_ahead_of_lima(scene: fn()) {
  with_server(() => {
    define_classes()
    add_center("ohio", "us", capacity: 0, warming_limit: 30)
    step_with([perth])
    step_with([perth, lima])
    scene()
  })
}

// Boston first reports, and Ohio gets capacity. Returns what a step gives Perth, Lima and Boston.
fn open_ohio() -> List<Int> {
  sites = [perth, lima, Site { name: "boston", web: 100, delays: [("ohio", 10)] }]
  set_capacity("ohio", 1000)
  step_with(sites)
  sites.map(site => site.web - site.unserved())
}

test "an edge's wait starts again once it has had nobody unserved" {
  with_perth_ahead_of_lima(() => {
    has_dipped = each(false, true)
    if has_dipped { Site { ..perth, web: 0 }.report() }
    expect open_ohio() == if has_dipped { [0, 15, 15] } else { [15, 0, 15] }
  })
}

test "an edge keeps its wait through a silence" {
  with_perth_ahead_of_lima(() => {
    for _ in 0..12 { step_with([lima]) }
    expect perth.is_silent()
    expect open_ohio() == [15, 0, 15]
  })
}
