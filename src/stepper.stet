// Takes a step at regular intervals, for as long as the server runs. A step has three stages.
//
// 1. planning/ proposes moves. That can take a second, so it works on a copy while calls go on.
//    - planner.stet runs the others in this order, and plans the moves that evacuation.stet leaves.
//    - target.stet finds where the traffic should end up, once fallback.stet has put visitors who
//      have no place into their own headroom.
//    - evacuation.stet chooses the moves that evacuations have first call on.
//    - proposal.stet lists all the moves by name, so that they outlast the calls.
//    They work on the streams of stream.stet, and solve their flows with flow.stet.
//
// 2. dispatch/ makes a plan from the proposal and the fleet as it now is. Calls wait from here on.
//    - dispatch.stet drops the moves that are out of date, lines up the rest, and runs the others.
//    - turns.stet says whose turn it is, and how much of each warming limit they may use.
//    - mover.stet makes a turn's moves, once bookings.stet has found capacity for them.
//    - headroom.stet shares what the visitors leave, by way of proportion.stet.
//    They work on the one draft of draft.stet, which becomes the plan.
//
// 3. fleet/step.stet issues as much of the plan as is safe, and cuts what's still over a limit.
//    It's proved safe whatever the plan, so the first two stages are only tested.
import cores
import tasks
import server/rules
import ./edge { DelayMs }
import ./planning/planner
import ./state { State, database }

// It waits a whole interval before each step, and never catches up on missed ones. So neither a
// restart nor a change to the date can bring two steps closer together than centers expect.
pub fn run(interval: Duration, least_gain: DelayMs) {
  claim never uses State.take_step except [step]
  claim before step(_) {
    has_waited(interval) returned true
      and after step(_) returned _ { has_waited(interval) returned true }
  }

  while has_waited(interval) { step(least_gain) }
}

// A claim can't ask about `tasks.sleep` itself.
fn has_waited(interval: Duration) -> Bool { tasks.sleep(interval) is :woke }

fn step(least_gain: DelayMs) {
  // Planning is done outside the change, so that reports don't wait for it.
  fleet = database.state().fleet()
  proposal = cores.compute(() => planner.next_step(fleet, least_gain)) else return
  database.change(rules.no_caller(), (state, _) => state.take_step(proposal, least_gain))
}
