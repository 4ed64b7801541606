// A planned step as a list of moves. Unlike whole splits, those still make sense after the reports
// that arrive while it's being planned.
import ../fleet { Fleet }
import ../topology { Amounts, Rate }
import ./stream { Stream, list_streams, spare_capacity }

// The visitors' part of a step, which `dispatch.complete` finishes.
pub data Proposal {
  moves: List<ProposedMove>,
  evacuated: List<Text>,  // The centers that it was to empty.
  reserved: Amounts,      // How much more of each center's capacity visitors will need later.
}

// Some of a stream's visitors. Where there's no center, they're unserved. It has names and not
// positions, since edges and centers may come and go before the step is taken.
pub data ProposedMove {
  edge: Text,
  class: Text,
  from: Text?,
  to: Text?,
  rate: Rate,
  is_forced: Bool,  // Their center was evacuated or over its capacity.
}

// The moves that take the fleet's visitors to `end`. In `start`, some have fallen back on their
// headroom. That takes no warming, so it's left to their splits, and here they only leave.
pub fn moves_between(fleet: Fleet, start: [Stream], end: [Stream]) -> List<ProposedMove> {
  now = list_streams(fleet, edge => not fleet.is_silent(edge))
  spare = spare_capacity(fleet, now)
  var moves = List<ProposedMove>()
  for i, stream in now {
    var falls = List<Fall>(), rises = List<Rise>()
    for j, link in stream.links {
      (first, last) = (start[i].links[j].current, end[i].links[j].current)
      rate = max(link.current - first, 0) + max(first - last, 0)
      if rate > 0 {
        reason = reason_to_leave(link.is_evacuated, spare[link.center] < 0)
        falls.push(Fall { center: link.center, rate, reason })
      }

      if last > first { rises.push(Rise { center: link.center, rate: last - first }) }
    }

    moves.append(pair_up(stream, falls, rises))
  }

  moves
}

// In the order that they get their stream's new places.
type Reason = choice | evacuation | overload

table reason_to_leave(is_evacuated: Bool, is_overloaded: Bool) -> Reason {
  true  | _     => :evacuation
  false | true  => :overload
  false | false => :choice
}

// The changes in one stream's visitors at a center, which pair up into moves.
data Fall { center: Text, rate: Rate, reason: Reason }
data Rise { center: Text, rate: Rate }

fn pair_up(stream: Stream, falls: [Fall], take rises: List<Rise>) -> List<ProposedMove> {
  Stream { edge, class, .. } = stream
  var moves = List<ProposedMove>()
  for fall in falls.sorted_by(it => Int(it.reason)) {
    is_forced = fall.reason is not :choice
    var rest = ProposedMove { edge, class, from: fall.center, to: none, rate: fall.rate, is_forced }

    for edit rise in rises {
      rate = min(rest.rate, rise.rate)
      if rate > 0 { moves.push(ProposedMove { ..rest, to: rise.center, rate }) }
      rest.rate -= rate
      rise.rate -= rate
    }

    if rest.rate > 0 { moves.push(rest) }
  }

  for Rise { center, rate } in rises {
    if rate > 0 {
      moves.push(ProposedMove { edge, class, from: none, to: center, rate, is_forced: false })
    }
  }

  moves
}
