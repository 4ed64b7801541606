// Takes a step at regular intervals, for as long as the server runs.
import cores
import tasks
import server/rules
import ./edge { DelayMs }
import ./planner
import ./state { database }

// It waits a whole interval before each step, and never catches up on missed ones. So neither a
// restart nor a change to the date can bring two steps closer together than centers expect.
pub fn run(interval: Duration, least_gain: DelayMs) {
  while tasks.sleep(interval) is :woke {
    // Planning is done outside the change, so that reports don't wait for it.
    fleet = database.state().fleet()
    plan = cores.compute(() => planner.next_step(fleet, least_gain)) else return
    database.change(rules.no_caller(), (state, _) => state.take_step(plan))
  }
}
