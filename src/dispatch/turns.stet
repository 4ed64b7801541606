// Makes a step's moves for one group of visitors after another, each within its share of the rooms.
import ../topology { max_centers }
import ./bookings { Bookings, Departure }
import ./draft { Draft, PerCenter, Traffic }

// What's still to be done of a move. With no `from`, its visitors are unserved. With no `to`, the
// planner had no place for them in this step.
pub data Transfer { traffic: Int, from: Int?, to: Int?, rate: Size, is_booked: Bool = false }

pub type Turns {
  pub draft: Draft,
  pub share: PerCenter = [0; max_centers],  // What those whose turn it is may still add.
  pub readonly bookings: Bookings,
  making_way: List<Departure> = [],  // What the shares had no room for.
  // What's still to come of the planned moves of evacuated and unserved visitors.
  promised: PerCenter = [0; max_centers],
}

pub fn Turns.new(take draft: Draft, take staying: List<Traffic>, departures: [Departure]) -> Turns {
  bookings = Bookings.new(staying, departures, draft.spare)
  Turns { draft, bookings }
}

// Returns how much of `most` it moved.
fn Turns.move(edit self, traffic: Int, from: Int?, to: Int, most: Size) -> Size {
  rate = min(most, @share[to])
  @share[to] -= rate
  @draft.move(traffic, from, to, rate)
  rate
}

// Cuts a transfer to what there's capacity for, and returns how much it lost. Any traffic that has
// to make way for it moves now, as far as the share allows.
pub fn Turns.book(edit self, edit transfer: Transfer) -> ignorable Size {
  require not transfer.is_booked

  var left = transfer.rate
  while left > 0 and @bookings.book(transfer.traffic, transfer.to, left, @share) is some(booking) {
    left -= booking.rate
    for it in booking.making_way {
      moved = @move(it.traffic, it.from, it.to, it.rate)
      if moved < it.rate { @making_way.push(Departure { ..it, rate: it.rate - moved }) }
    }
  }

  transfer.rate -= left
  transfer.is_booked = true
  if transfer.to is some(planned) { @promised[planned] += transfer.rate }
  left
}

// Moves the traffic that still has to make way, and then any that would only lower its delay.
pub fn Turns.make_departures(edit self) {
  for it in @making_way + @bookings.other_departures() {
    _ = @move(it.traffic, it.from, it.to, it.rate)
  }
}

fn Turns.send(edit self, edit transfer: Transfer, to: Int, most: Size) {
  moved = @move(transfer.traffic, transfer.from, to, most)
  transfer.rate -= moved
  if transfer.to is some(planned) { @promised[planned] -= moved }
}

pub fn Turns.send_as_planned(edit self, edit transfer: Transfer) {
  (to, rate) = (transfer.to else return, transfer.rate)
  @send(edit transfer, to, rate)
}

// Sends visitors who have been booked. Those who have no planned place, or may lose it, take any
// that the others leave, nearest first.
pub fn Turns.send_all(edit self, edit transfers: [Transfer]) {
  for edit transfer in transfers { @send_as_planned(edit transfer) }
  for edit transfer in transfers {
    if transfer.rate == 0 { continue }
    for choice in copy @draft.traffic[transfer.traffic].choices {
      var rate = transfer.rate
      if transfer.to is some(to) { rate = min(rate, max(@promised[to] - @draft.rooms[to], 0)) }
      @send(edit transfer, choice.center, rate)
    }
  }
}

// How much more of each center's capacity would be in use, if every booking and departure were
// made.
pub fn Turns.still_to_come(self) -> List<Int> {
  var rates = List.filled_by(max_centers, center => @draft.spare[center] - @bookings.spare[center])
  for it in @bookings.other_departures() {
    rates[it.from] -= it.rate
    rates[it.to] += it.rate
  }

  rates
}
