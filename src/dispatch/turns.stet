// The three turns in which a step shares out the centers' rooms, which NOTES.md numbers under "Who
// gets a warming limit". Each turn works out its own share, and can add no more than that. What it
// leaves of its queue waits for the last turn.
import ../topology { max_centers }
import ./draft { Draft, Move, PerCenter }
import ./mover { Mover }

// Turn 1: evacuations have first call on half of each room, rounded up. Visitors for whom there's
// no capacity become unserved, if their center was `evacuated` when the step began.
//
// The planner aimed for this half too, but calls may have changed the rooms since. It's this turn
// that keeps the rule.
pub fn call_evacuees(edit mover: Mover, edit evacuees: [Move], evacuated: [Text]) {
  var share: PerCenter = [0; max_centers]
  for center, room in mover.draft.rooms { share[center] = room.ceil_div(2) }
  due = evacuated.filter_map(name => mover.draft.centers.get(name))
  for edit move in evacuees {
    lacking = mover.book(edit move, edit share)
    if move.from is some(center) and due.has(center) {
      mover.draft.shed(move.stream, center, lacking)
    }

    mover.send_as_planned(edit move, edit share)
  }

  mover.send_all(edit evacuees, edit share)
}

// Turn 2: those who have waited longest have first call on half of what evacuations left of each
// warming limit, rounded up, as far as there's room. What they don't use goes to the next longest,
// and equal waits go by delay.
pub fn call_longest_waiting(edit mover: Mover, edit unserved: List<Move>) {
  var share: PerCenter = [0; max_centers]
  for center, left in mover.draft.limits_left {
    share[center] = min(left.ceil_div(2), mover.draft.rooms[center])
  }

  book_nearest(edit mover, edit unserved, share)
  unserved.sort_by(it => (-steps_waited(mover.draft, it), delay_of(mover.draft, it)))
  var start = 0
  for size in unserved.chunks_by(it => steps_waited(mover.draft, it)).map(tied => tied.size) {
    call_together(edit mover, edit unserved[start..start + size], edit share)
    start += size
  }
}

// The first call is on warming and not on capacity. So those whom the planner chose by delay keep
// the capacity for the rest of each room, and all of it at a center that this step fills.
fn book_nearest(edit mover: Mover, edit unserved: List<Move>, first_call: PerCenter) {
  var kept: PerCenter = [0; max_centers], booked = List<Move>()
  for move in unserved { kept[move.to else continue] += move.rate }
  for center, edit rate in kept {
    if rate < mover.bookings.spare[center] { rate = mover.draft.rooms[center] - first_call[center] }
  }

  // Being near gives them no first call, so whoever has to make way for them waits for turn 3.
  var no_share: PerCenter = [0; max_centers]
  unserved.sort_by(it => delay_of(mover.draft, it))
  for edit move in unserved {
    center = move.to else continue
    var part = Move { ..move, rate: min(move.rate, kept[center]) }
    move.rate -= part.rate
    kept[center] -= part.rate
    mover.book(edit part, edit no_share)
    booked.push(part)
  }

  unserved = booked + unserved
}

// Among those who have waited equally long, any whom the planner had a place for go first.
fn call_together(edit mover: Mover, edit unserved: [Move], edit share: PerCenter) {
  for edit move in unserved {
    if move.to is none { continue }
    if not move.is_booked { mover.book(edit move, edit share) }
    mover.send_as_planned(edit move, edit share)
  }

  for edit move in unserved {
    if not move.is_booked { mover.book(edit move, edit share) }
  }

  mover.send_all(edit unserved, edit share)
}

// Turn 3: the rest of each room goes to unserved visitors, nearest first, then to evacuated ones,
// then to traffic that has to make way for either, and then to any that would only lower its delay.
pub fn share_the_rest(edit mover: Mover, edit unserved: [Move], edit evacuees: [Move]) {
  var share = copy mover.draft.rooms
  unserved.sort_by(it => delay_of(mover.draft, it))
  mover.send_all(edit unserved, edit share)
  mover.send_all(edit evacuees, edit share)
  mover.make_departures(edit share)
}

fn steps_waited(draft: Draft, move: Move) -> Int { draft.streams[move.stream].steps_waited }

// To the center that was planned for it, or else to its nearest.
fn delay_of(draft: Draft, move: Move) -> Int {
  choices = draft.streams[move.stream].choices
  choices.first_where(it => move.to is none or move.to == it.center)?.delay_ms else 0
}
