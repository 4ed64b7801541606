// The ways that a scene waits for steps.
import tasks
import server/scenarios { becomes_true, set_disk_fault, wait }
import ./calls { steps_taken }
import ./sites { Site, paris }

// Waits for one step, which these sites report and confirm both before and after.
pub fn step_with(sites: [Site]) {
  for site in sites { site.keep_up() }
  before = steps_taken()
  expect becomes_true(61s, () => steps_taken() > before) and steps_taken() == before + 1
  for site in sites { site.keep_up() }
}

// Waits 10 seconds for each step, and has Paris confirm it without reporting.
pub fn follow_steps(count: Int) {
  for _ in 0..count {
    wait(10s)
    paris.confirm(paris.version())
  }
}

// Expects each step on time. The pause starts when a step ends, so steps are a little over 10
// seconds apart.
pub fn expect_steps(count: Int) {
  before = steps_taken()
  for taken in 1..=count {
    wait(9900ms)
    expect becomes_true(1s, () => steps_taken() == before + taken)
  }
}

// Takes the next step, when the last has just been taken. The slow disk keeps the calls from being
// seen until the step has been planned.
pub fn step_during(calls: fn()) {
  steps = steps_taken()
  wait(9s)
  set_disk_fault(:slow(2s))
  calls()
  set_disk_fault(:ok)
  expect becomes_true(5s, () => steps_taken() == steps + 1)
}

// The same, with this many callers who act at once, in many orders.
pub fn step_together(callers: Size, call: fn(Int)) {
  step_during(() => _ = simulate(only: [], () => tasks.map_index(callers, i => call(i))))
}
