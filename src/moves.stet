// A planned step as a list of moves. Unlike whole splits, those still make sense after the reports
// that arrive while it's being planned.
import ./fleet { Fleet }
import ./target { Stream }
import ./topology { Rate }

// Some of one edge's visitors in one class. Where there's no center, they're unserved.
pub data Move {
  edge: Text,
  class: Text,
  from: Text?,
  to: Text?,
  rate: Rate,
  is_forced: Bool,  // Their center was evacuated or over its capacity.
}

// The moves that take the fleet's visitors to `end`. In `start`, some have fallen back on their
// headroom. That takes no warming, so it's left to their splits, and here they only leave.
pub fn between(fleet: Fleet, start: [Stream], end: [Stream]) -> List<Move> {
  now = target.list_streams(fleet, edge => not fleet.is_silent(edge))
  spare = target.spare_capacity(fleet, now)
  var moves = List<Move>()
  for i, stream in now {
    var departures = List<Departure>(), arrivals = List<Arrival>()
    for j, link in stream.links {
      (first, last) = (start[i].links[j].current, end[i].links[j].current)
      rate = max(link.current - first, 0) + max(first - last, 0)
      if rate > 0 {
        reason = reason_to_leave(link.is_evacuated, spare[link.center] < 0)
        departures.push(Departure { center: link.center, rate, reason })
      }

      if last > first {
        arrivals.push(Arrival { center: link.center, rate: last - first })
      }
    }

    moves.append(pair_up(stream, departures, arrivals))
  }

  moves
}

// In the order that they get their stream's new places.
type Reason = choice | evacuation | overload

table reason_to_leave(is_evacuated: Bool, is_overloaded: Bool) -> Reason {
  true  | _     => :evacuation
  false | true  => :overload
  false | false => :choice
}

data Departure { center: Text, rate: Rate, reason: Reason }
data Arrival { center: Text, rate: Rate }

fn pair_up(stream: Stream, departures: [Departure], take arrivals: List<Arrival>) -> List<Move> {
  Stream { edge, class, .. } = stream
  var moves = List<Move>()
  for departure in departures.sorted_by(it => Int(it.reason)) {
    is_forced = departure.reason is not :choice
    var rest = Move {
      edge,
      class,
      from: departure.center,
      to: none,
      rate: departure.rate,
      is_forced,
    }

    for edit arrival in arrivals {
      rate = min(rest.rate, arrival.rate)
      if rate > 0 { moves.push(Move { ..rest, to: arrival.center, rate }) }
      rest.rate -= rate
      arrival.rate -= rate
    }

    if rest.rate > 0 { moves.push(rest) }
  }

  for Arrival { center, rate } in arrivals {
    if rate > 0 {
      moves.push(Move { edge, class, from: none, to: center, rate, is_forced: false })
    }
  }

  moves
}
