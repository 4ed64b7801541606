// Takes a step at regular intervals, for as long as the server runs.
import cores
import tasks
import server/rules
import ./edge { DelayMs }
import ./planning/planner
import ./state { State, database }

// It waits a whole interval before each step, and never catches up on missed ones. So neither a
// restart nor a change to the date can bring two steps closer together than centers expect.
pub fn run(interval: Duration, least_gain: DelayMs) {
  claim never uses State.take_step except [step]
  claim before step(_) {
    has_waited(interval) returned true
      and after step(_) returned _ { has_waited(interval) returned true }
  }

  while has_waited(interval) { step(least_gain) }
}

// A claim can't ask about `tasks.sleep` itself.
fn has_waited(interval: Duration) -> Bool { tasks.sleep(interval) is :woke }

fn step(least_gain: DelayMs) {
  // Planning is done outside the change, so that reports don't wait for it.
  fleet = database.state().fleet()
  proposal = cores.compute(() => planner.next_step(fleet, least_gain)) else return
  database.change(rules.no_caller(), (state, _) => state.take_step(proposal, least_gain))
}
