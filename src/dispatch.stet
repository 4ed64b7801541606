// Decides a step from the planner's proposal, and the fleet as it is when the step is taken.
//
// Any number of calls may have come in between, so each move is only made as far as it's still
// needed and still fits. Reports wait for this, so it has to be far quicker than the planner.
import ./draft { Draft }
import ./edge { DelayMs }
import ./fleet { Fleet, Plan }
import ./headroom
import ./moves { Move }
import ./planner { Proposal }

// What's still to be done of a move.
data Transfer { traffic: Int, from: Int?, to: Int?, rate: Size }

// Returns the plan for the whole step.
pub fn complete(fleet: Fleet, proposal: Proposal, least_gain: DelayMs) -> Plan {
  var draft = Draft.of(fleet)
  is_evacuated = fleet.topology.centers.map((name, _) => fleet.topology.is_evacuated(name))
  var transfers = still_needed(fleet, draft, proposal.moves)
  shed_overload(edit draft, edit transfers)
  draft.use_headroom()
  for Transfer { traffic, from, to, rate } in transfers {
    most = min(rate, draft.traffic[traffic].visitors_at(from))
    if to is some(center) {
      draft.move(traffic, from, center, min(most, draft.rooms[center]))
    } else if from is some(center) and is_evacuated[center] {
      draft.shed(traffic, center, most)
    }
  }

  draft.use_headroom()
  headroom.complete(fleet, draft.plan(), proposal.reserved, least_gain)
}

// Leaves out the moves from a center that has recovered, and any destination that can't be used.
fn still_needed(fleet: Fleet, draft: Draft, moves: [Move]) -> List<Transfer> {
  var positions = Map<(Text, Text), Int>()
  for i, traffic in draft.traffic { positions[(traffic.edge, traffic.class)] = i }
  moves.filter_map(move => {
    traffic = try positions.get((move.edge, move.class))
    var transfer = Transfer { traffic, from: none, to: none, rate: move.rate }
    if move.from is some(name) {
      center = try draft.centers.get(name)
      is_healthy = draft.spare[center] >= 0 and not fleet.topology.is_evacuated(name)
      if move.is_forced and is_healthy { return none }
      transfer.from = center
    }

    if move.to is some(name)
        and draft.centers.get(name) is some(center)
        and draft.traffic[traffic].delay_to(center) is not none {
      transfer.to = center
    }

    some(transfer)
  })
}

// Those who were to leave a center that's over its capacity lose their place, as far as it's over.
// Any who had somewhere to go lose it last, and then go there as unserved visitors.
fn shed_overload(edit draft: Draft, edit transfers: List<Transfer>) {
  transfers.sort_by(transfer => transfer.to is not none)
  var unserved = List<Transfer>()
  for edit transfer in transfers {
    center = transfer.from else continue
    present = draft.traffic[transfer.traffic].assigned[center]
    rate = min(min(transfer.rate, present), -draft.spare[center])
    if rate <= 0 { continue }
    draft.shed(transfer.traffic, center, rate)
    transfer.rate -= rate
    unserved.push(Transfer { ..transfer, from: none, rate })
  }

  transfers.append(unserved)
}
