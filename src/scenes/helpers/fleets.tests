// The fleets that scenes start from.
import server/scenarios { wait }
import /src/main { with_server }
import ./calls { add_center, define_classes, set_capacity, set_warming_limit, set_web }
import ./sites { paris, paris_with }
import ./steps { step_with }

// Dublin is in "eu", and Ohio is in "us". Both classes are defined, and there are no edges.
pub fn with_centers(capacity: Int, warming_limit: Int, scene: fn()) {
  with_server(() => {
    define_classes()
    add_center("dublin", "eu", capacity, warming_limit)
    add_center("ohio", "us", capacity, warming_limit)
    scene()
  })
}

// Dublin and Ohio can each take 100, and warm up by 30 a step. The scene starts between two steps.
pub fn with_small_centers(scene: fn()) {
  with_centers(capacity: 100, warming_limit: 30, () => {
    wait(3s)
    scene()
  })
}

// Dublin and Ohio can each take 1,000, and Ohio warms up by 30 a step. Paris has confirmed 300 at
// Dublin. The scene starts just after a step.
pub fn with_paris_in_dublin(scene: fn()) {
  with_centers(capacity: 1000, warming_limit: 1000, () => {
    set_warming_limit("ohio", 30)
    step_with([paris])
    expect paris.shares() == `{"dublin":300}`
    scene()
  })
}

// Dublin and Ohio can each take 1,000, and warm up by 100 a step. "web" wants this much headroom.
pub fn with_headroom(percent: Int, scene: fn()) {
  with_centers(capacity: 1000, warming_limit: 100, () => {
    set_web(percent)
    scene()
  })
}

// Paris has confirmed 100 assigned and 20 of headroom, all at Dublin.
pub fn with_headroom_at_dublin(scene: fn()) {
  with_headroom(20, () => {
    for _ in 0..2 { step_with([paris_with(100)]) }
    scene()
  })
}

// Paris fills Dublin with 100, and has 20 of headroom at Ohio, which warms up by 30 a step.
pub fn with_headroom_at_ohio(scene: fn()) {
  with_headroom(20, () => {
    set_capacity("dublin", 100)
    set_warming_limit("ohio", 30)
    for _ in 0..2 { step_with([paris_with(100)]) }
    expect (paris.shares(), paris.headroom()) == (`{"dublin":100}`, `{"ohio":20}`)
    scene()
  })
}
