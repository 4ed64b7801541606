// Decides a step from the planner's proposal, and the fleet as it is when the step is taken.
//
// Any number of calls may have come in between. So a move is only made as far as it's still needed
// and still fits, and those who have first call get their share whatever was planned. Reports wait
// for this, so it has to be far quicker than the planner.
import ../edge { DelayMs }
import ../fleet { Fleet, Plan }
import ../planning/proposal { Proposal, ProposedMove }
import ../topology { max_centers }
import ./draft { Draft, DraftStream, Move, PerCenter }
import ./headroom
import ./turns { Turns }

// Returns the plan for the whole step.
pub fn complete(fleet: Fleet, proposal: Proposal, least_gain: DelayMs) -> Plan {
  var draft = Draft.of(fleet), moves = still_needed(fleet, draft, proposal.moves)
  shed_overload(edit draft, edit moves)
  draft.use_headroom()

  first_rooms = draft.rooms
  var queues = line_up(fleet, draft, moves)
  var turns = Turns.new(draft, take queues.staying, take queues.departures)
  call_evacuees(edit turns, edit queues.evacuees, proposal.evacuated)
  limits_left = fleet.topology.centers.map((name, center) => {
    at = turns.draft.centers[name]
    center.warming_limit - (first_rooms[at] - turns.draft.rooms[at])
  })

  call_longest_waiting(edit turns, edit queues.unserved, limits_left)
  share_the_rest(edit turns, edit queues.unserved, edit queues.evacuees)
  turns.draft.use_headroom()

  to_come = turns.still_to_come()
  var reserved: PerCenter = [0; max_centers]
  for name, center in turns.draft.centers {
    next_step = min(to_come[center], fleet.topology.centers[name].warming_limit)
    reserved[center] = max(proposal.reserved.get(name) else 0, next_step)
  }

  headroom.decide(fleet, edit turns.draft, reserved, least_gain)
  turns.draft.plan()
}

// Leaves out the moves from a center that has recovered, and any destination that can't be used.
fn still_needed(fleet: Fleet, draft: Draft, proposed_moves: [ProposedMove]) -> List<Move> {
  var positions = Map<(Text, Text), Int>()
  for i, stream in draft.streams { positions[(stream.edge, stream.class)] = i }
  proposed_moves.filter_map(proposed => {
    stream = try positions.get((proposed.edge, proposed.class))
    var move = Move { stream, from: none, to: none, rate: proposed.rate }
    if proposed.from is some(name) {
      center = try draft.centers.get(name)
      is_healthy = draft.spare[center] >= 0 and not fleet.topology.is_evacuated(name)
      if proposed.is_forced and is_healthy { return none }
      move.from = center
    }

    if proposed.to is some(name)
        and draft.centers.get(name) is some(center)
        and draft.streams[stream].delay_to(center) is not none {
      move.to = center
    }

    some(move)
  })
}

// Those who were to leave a center that's over its capacity lose their place, as far as it's over.
// Any who had somewhere to go lose it last, and then go there as unserved visitors.
fn shed_overload(edit draft: Draft, edit moves: List<Move>) {
  moves.sort_by(move => move.to is not none)
  var unserved = List<Move>()
  for edit move in moves {
    center = move.from else continue
    present = draft.streams[move.stream].assigned[center]
    rate = min(min(move.rate, present), -draft.spare[center])
    if rate <= 0 { continue }
    draft.shed(move.stream, center, rate)
    move.rate -= rate
    unserved.push(Move { ..move, from: none, rate })
  }

  moves.append(unserved)
}

// Each visitor is in just one of these.
data Queues {
  evacuees: List<Move> = [],
  unserved: List<Move> = [],
  departures: List<Move> = [],
  staying: List<DraftStream>,
}

fn line_up(fleet: Fleet, draft: Draft, planned: [Move]) -> Queues {
  is_evacuated = fleet.topology.centers.map((name, _) => fleet.topology.is_evacuated(name))
  var queues = Queues { staying: draft.streams }, given_up = List<Move>()
  for Move { stream, from, to, rate: wanted, .. } in planned.sorted_by(it => it.to is none) {
    rate = min(wanted, queues.staying[stream].visitors_at(from))
    if rate == 0 { continue }
    move = Move { stream, from, to, rate }
    match (from, to) {
      (none, _) => queues.unserved.push(move)
      (some(center), some(_)) if is_evacuated[center] => queues.evacuees.push(move)
      (some(center), none) if is_evacuated[center] => given_up.push(move)
      (some(_), some(_)) => queues.departures.push(move)
      (some(_), none) => continue  // Their center can keep them after all.
    }

    queues.staying[stream].add_visitors(from, -rate)
  }

  for stream, edit rest in queues.staying {
    if rest.unserved > 0 {
      queues.unserved.push(Move { stream, from: none, to: none, rate: rest.unserved })
    }

    for center, has_to_leave in is_evacuated {
      if not has_to_leave or rest.assigned[center] == 0 { continue }
      rate = replace(edit rest.assigned[center], 0)
      queues.evacuees.push(Move { stream, from: center, to: none, rate })
    }
  }

  // The planner chose by delay who would have no capacity, so they're the last to ask for any.
  queues.evacuees.append(given_up)
  queues
}

// Evacuations have first call on half of each room. Visitors for whom there's no capacity become
// unserved, if their center was `evacuated` when the step began.
fn call_evacuees(edit turns: Turns, edit evacuees: [Move], evacuated: [Text]) {
  due = evacuated.filter_map(name => turns.draft.centers.get(name))
  for center, room in turns.draft.rooms { turns.share[center] = room.ceil_div(2) }
  for edit move in evacuees {
    lacking = turns.book(edit move)
    if move.from is some(center) and due.has(center) {
      turns.draft.shed(move.stream, center, lacking)
    }

    turns.send_as_planned(edit move)
  }

  turns.send_all(edit evacuees)
}

// To the center that was planned for it, or else to its nearest.
fn delay_of(draft: Draft, move: Move) -> Int {
  choices = draft.streams[move.stream].choices
  choices.first_where(it => move.to is none or move.to == it.center)?.delay_ms else 0
}

// Unserved visitors have first call on half of each of `limits`, in order of how long they've
// waited.
fn call_longest_waiting(edit turns: Turns, edit unserved: List<Move>, limits: [Int]) {
  var halves: PerCenter = [0; max_centers]
  for center, limit in limits {
    halves[center] = min(limit.ceil_div(2), turns.draft.rooms[center])
  }

  book_nearest(edit turns, edit unserved, halves)

  turns.share = halves
  unserved.sort_by(it => (-steps_waited(turns.draft, it), delay_of(turns.draft, it)))
  var start = 0
  for size in unserved.chunks_by(it => steps_waited(turns.draft, it)).map(tied => tied.size) {
    call_together(edit turns, edit unserved[start..start + size])
    start += size
  }
}

// The first call is on warming and not on capacity. So those whom the planner chose by delay keep
// the capacity for the rest of each room, and all of it at a center that this step fills.
fn book_nearest(edit turns: Turns, edit unserved: List<Move>, halves: PerCenter) {
  var kept: PerCenter = [0; max_centers], booked = List<Move>()
  for move in unserved { kept[move.to else continue] += move.rate }
  for center, edit rate in kept {
    if rate < turns.bookings.spare[center] { rate = turns.draft.rooms[center] - halves[center] }
  }

  turns.share = [0; max_centers]
  unserved.sort_by(it => delay_of(turns.draft, it))
  for edit move in unserved {
    center = move.to else continue
    var part = Move { ..move, rate: min(move.rate, kept[center]) }
    move.rate -= part.rate
    kept[center] -= part.rate
    turns.book(edit part)
    booked.push(part)
  }

  unserved = booked + unserved
}

fn steps_waited(draft: Draft, move: Move) -> Int { draft.streams[move.stream].steps_waited }

fn call_together(edit turns: Turns, edit unserved: [Move]) {
  for edit move in unserved {
    if move.to is none { continue }
    if not move.is_booked { turns.book(edit move) }
    turns.send_as_planned(edit move)
  }

  for edit move in unserved {
    if move.to is none { turns.book(edit move) }
  }

  turns.send_all(edit unserved)
}

fn share_the_rest(edit turns: Turns, edit unserved: [Move], edit evacuees: [Move]) {
  turns.share = turns.draft.rooms
  unserved.sort_by(it => delay_of(turns.draft, it))
  turns.send_all(edit unserved)
  turns.send_all(edit evacuees)
  turns.make_departures()
}
