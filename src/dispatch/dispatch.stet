// Decides a step from the planner's proposal, and the fleet as it is when the step is taken.
//
// Any number of calls may have come in between. So a move is only made as far as it's still needed
// and still fits, and those who have first call get their share whatever was planned. Reports wait
// for this, so it has to be far quicker than the planner.
import ../edge { DelayMs }
import ../fleet { Fleet, Plan }
import ../planning/proposal { Proposal, ProposedMove }
import ../topology { max_centers }
import ./draft { Draft, DraftStream, Move, PerCenter }
import ./headroom
import ./mover { Mover }
import ./turns

// Returns the plan for the whole step.
pub fn complete(fleet: Fleet, proposal: Proposal, least_gain: DelayMs) -> Plan {
  var draft = Draft.of(fleet), moves = still_needed(fleet, draft, proposal.moves)
  shed_overload(edit draft, edit moves)
  draft.use_headroom()

  var queues = line_up(fleet, draft, moves)
  var mover = Mover.new(draft, take queues.staying, take queues.departures)
  turns.call_evacuees(edit mover, edit queues.evacuees, proposal.evacuated)
  turns.call_longest_waiting(edit mover, edit queues.unserved)
  turns.share_the_rest(edit mover, edit queues.unserved, edit queues.evacuees)
  mover.draft.use_headroom()

  reserved = reserved_for_visitors(fleet, proposal, mover)
  headroom.decide(fleet, edit mover.draft, reserved, least_gain)
  mover.draft.plan()
}

// Leaves out the moves from a center that has recovered, and any destination that can't be used.
fn still_needed(fleet: Fleet, draft: Draft, proposed_moves: [ProposedMove]) -> List<Move> {
  var positions = Map<(Text, Text), Int>()
  for i, stream in draft.streams { positions[(stream.edge, stream.class)] = i }
  proposed_moves.filter_map(proposed => {
    stream = try positions.get((proposed.edge, proposed.class))
    var move = Move { stream, from: none, to: none, rate: proposed.rate }
    if proposed.from is some(name) {
      center = try draft.centers.get(name)
      is_healthy = draft.spare[center] >= 0 and not fleet.topology.is_evacuated(name)
      if proposed.is_forced and is_healthy { return none }
      move.from = center
    }

    if proposed.to is some(name)
        and draft.centers.get(name) is some(center)
        and draft.streams[stream].delay_to(center) is not none {
      move.to = center
    }

    some(move)
  })
}

// Those who were to leave a center that's over its capacity lose their place, as far as it's over.
// Any who had somewhere to go lose it last, and then go there as unserved visitors.
fn shed_overload(edit draft: Draft, edit moves: List<Move>) {
  moves.sort_by(move => move.to is not none)
  var unserved = List<Move>()
  for edit move in moves {
    center = move.from else continue
    present = draft.streams[move.stream].assigned[center]
    rate = min(min(move.rate, present), -draft.spare[center])
    if rate <= 0 { continue }
    draft.shed(move.stream, center, rate)
    move.rate -= rate
    unserved.push(Move { ..move, from: none, rate })
  }

  moves.append(unserved)
}

// Each visitor is in just one of these. Departures are planned moves from a center that could keep
// them.
data Queues {
  evacuees: List<Move> = [],
  unserved: List<Move> = [],
  departures: List<Move> = [],
  staying: List<DraftStream>,
}

fn line_up(fleet: Fleet, draft: Draft, planned: [Move]) -> Queues {
  is_evacuated = fleet.topology.centers.map((name, _) => fleet.topology.is_evacuated(name))
  var queues = Queues { staying: draft.streams }, given_up = List<Move>()
  for Move { stream, from, to, rate: wanted, .. } in planned.sorted_by(it => it.to is none) {
    rate = min(wanted, queues.staying[stream].visitors_at(from))
    if rate == 0 { continue }
    move = Move { stream, from, to, rate }
    match (from, to) {
      (none, _) => queues.unserved.push(move)
      (some(center), some(_)) if is_evacuated[center] => queues.evacuees.push(move)
      (some(center), none) if is_evacuated[center] => given_up.push(move)
      (some(_), some(_)) => queues.departures.push(move)
      (some(_), none) => continue  // Their center can keep them after all.
    }

    queues.staying[stream].add_visitors(from, -rate)
  }

  for stream, edit rest in queues.staying {
    if rest.unserved > 0 {
      queues.unserved.push(Move { stream, from: none, to: none, rate: rest.unserved })
    }

    for center, has_to_leave in is_evacuated {
      if not has_to_leave or rest.assigned[center] == 0 { continue }
      rate = replace(edit rest.assigned[center], 0)
      queues.evacuees.push(Move { stream, from: center, to: none, rate })
    }
  }

  // The planner chose by delay who would have no capacity, so they're the last to ask for any.
  queues.evacuees.append(given_up)
  queues
}

// The capacity that headroom has to stay out of. That's what the planner reserved, or if it's more,
// what the next step can add of the moves that this one has left unfinished.
fn reserved_for_visitors(fleet: Fleet, proposal: Proposal, mover: Mover) -> PerCenter {
  to_come = mover.still_to_come()
  var reserved: PerCenter = [0; max_centers]
  for name, center in mover.draft.centers {
    next_step = min(to_come[center], fleet.topology.centers[name].warming_limit)
    reserved[center] = max(proposal.reserved.get(name) else 0, next_step)
  }

  reserved
}
