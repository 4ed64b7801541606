// Makes a step's moves on its draft. Visitors who need a place first book capacity, and are then
// sent. Whatever is sent comes out of a `share`, which is what the turn may still add to each
// center.
import ../topology { max_centers }
import ./bookings { Bookings }
import ./draft { Draft, DraftStream, Move, PerCenter }

pub type Mover {
  pub draft: Draft,
  pub readonly bookings: Bookings,
  making_way: List<Move> = [],  // What the shares had no room for.
  // What's still to come of the planned moves of evacuated and unserved visitors.
  promised: PerCenter = [0; max_centers],
}

pub fn Mover.new(take draft: Draft, take staying: List<DraftStream>, departures: [Move]) -> Mover {
  bookings = Bookings.new(staying, departures, draft.spare)
  Mover { draft, bookings }
}

// Returns how much of `most` it moved.
fn Mover.shift(
  edit self,
  stream: Int,
  from: Int?,
  to: Int,
  most: Size,
  edit share: PerCenter,
) -> Size {
  rate = min(most, share[to])
  share[to] -= rate
  @draft.move(stream, from, to, rate)
  rate
}

fn Mover.depart(edit self, departure: Move, edit share: PerCenter) -> Size {
  (from, to) = departure.ends()
  @shift(departure.stream, from, to, departure.rate, edit share)
}

// Cuts a move to what there's capacity for, and returns how much it lost. Any traffic that has
// to make way for it moves now, as far as the share allows.
pub fn Mover.book(edit self, edit move: Move, edit share: PerCenter) -> ignorable Size {
  require not move.is_booked

  var left = move.rate
  while left > 0 and @bookings.book(move.stream, move.to, left, share) is some(booking) {
    left -= booking.rate
    for other in booking.making_way {
      moved = @depart(other, edit share)
      if moved < other.rate { @making_way.push(Move { ..other, rate: other.rate - moved }) }
    }
  }

  move.rate -= left
  move.is_booked = true
  if move.to is some(planned) { @promised[planned] += move.rate }
  left
}

// Moves the traffic that still has to make way, and then any that would only lower its delay.
pub fn Mover.make_departures(edit self, edit share: PerCenter) {
  for departure in @making_way + @bookings.other_departures() { _ = @depart(departure, edit share) }
}

fn Mover.send(edit self, edit move: Move, to: Int, most: Size, edit share: PerCenter) {
  moved = @shift(move.stream, move.from, to, most, edit share)
  move.rate -= moved
  if move.to is some(planned) { @promised[planned] -= moved }
}

pub fn Mover.send_as_planned(edit self, edit move: Move, edit share: PerCenter) {
  (to, rate) = (move.to else return, move.rate)
  @send(edit move, to, rate, edit share)
}

// Sends visitors who have been booked. Those who have no planned place, or may lose it, take any
// that the others leave, nearest first.
pub fn Mover.send_all(edit self, edit moves: [Move], edit share: PerCenter) {
  require moves.all(move => move.is_booked)

  for edit move in moves { @send_as_planned(edit move, edit share) }
  for edit move in moves {
    if move.rate == 0 { continue }
    for choice in copy @draft.streams[move.stream].choices {
      var rate = move.rate
      if move.to is some(to) { rate = min(rate, max(@promised[to] - @draft.rooms[to], 0)) }
      @send(edit move, choice.center, rate, edit share)
    }
  }
}

// How much more of each center's capacity would be in use, if every booking and departure were
// made.
pub fn Mover.still_to_come(self) -> List<Int> {
  var rates = List.filled_by(max_centers, center => @draft.spare[center] - @bookings.spare[center])
  for departure in @bookings.other_departures() {
    (from, to) = departure.ends()
    rates[from] -= departure.rate
    rates[to] += departure.rate
  }

  rates
}
