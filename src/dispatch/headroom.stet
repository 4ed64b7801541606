// Decides a step's headroom, from what its visitors leave over.
//
// Reports use up headroom while a step is being planned. So this is worked out from the fleet as it
// is when the step is taken. Like the planner, it only proposes.
import ../edge { DelayMs }
import ../fleet { Fleet, Plan, fitting_splits }
import ../split { Allotment, Shares, Split, nearest_first }
import ../topology { Rate, max_centers }
import ./proportion { share_out }

// One edge's traffic of one class, with the centers where it may have headroom, nearest first.
data Holder { edge: Text, class: Text, assigned: Shares, wanted: Rate, places: List<Place> }

data Place { center: Text, delay_ms: DelayMs, headroom: Rate }

fn Holder.place_at(self, center: Str) -> edit Place? {
  @places.first_where(place => place.center == center)
}

fn Holder.held(self) -> Int { @places.sum(place => place.headroom) }

fn Holder.held_beyond(self, delay_ms: Int) -> Int {
  @places.sum(place => if place.delay_ms > delay_ms { place.headroom } else { 0 })
}

// Whatever that gives it beyond what it wants comes off its slowest centers.
fn Holder.receive(edit self, rank: Int, rate: Int) {
  @places[rank].headroom += rate
  var left = @wanted
  for edit place in @places {
    place.headroom = min(place.headroom, left)
    left -= place.headroom
  }
}

// An amount for every center.
type ByCenter = Map<Text, Int>

// Adds headroom to a plan for the visitors, who will need `reserved` more of each center's
// capacity.
pub fn complete(
  fleet: Fleet,
  take plan: Plan,
  reserved: Map<Text, Int>,
  least_gain: DelayMs,
) -> Plan {
  if not fleet.topology.wants_headroom() { return plan }

  var holders = List<Holder>(), rooms = fleet.rooms()
  for name, edge in fleet.edges {
    if fleet.is_silent(edge) { continue }
    planned = if plan.get(name) is some(wanted) {
      fitting_splits(edge, wanted, fleet.topology, edit rooms)
    } else {
      none
    }

    centers = nearest_first(edge.delays.keys(), edge.delays)
    for class, split in planned else edge.splits {
      holders.push(holder_of(fleet, name, centers, class, split))
    }
  }

  allowed = most_allowed(fleet, holders, reserved)
  held = headroom_by_center(fleet, holders)
  for center, most in allowed {
    if held[center] > most { take_back(edit holders, center, most) }
  }

  var offers = Map.of_pairs(rooms.map((center, room) => {
    (center, min(room, max(allowed[center] - held[center], 0)))
  }))

  ask_in_turn(edit holders, edit offers, (holder, _) => holder.wanted - holder.held())
  ask_in_turn(
    edit holders,
    edit offers,
    (holder, place) => holder.held_beyond(place.delay_ms + least_gain),
  )
  plan_of(holders)
}

fn holder_of(fleet: Fleet, name: Str, centers: [Text], class: Str, split: Split) -> Holder {
  edge = fleet.edges[name]
  places = centers
    .filter(center => edge.may_keep_headroom(class, center, fleet.topology))
    .map(center => Place {
      center,
      delay_ms: edge.delays[center],
      headroom: split.headroom_at(center),
    })

  // Unserved visitors would only use it, and they've had all that the planner could give them.
  wanted = if split.unserved > 0 { 0 } else { fleet.topology.wanted_headroom(class, split.demand) }
  Holder { edge: name, class, assigned: split.assigned, wanted, places }
}

fn zeros(fleet: Fleet) -> ByCenter { Map.of(fleet.topology.centers.keys(), name => (name, 0)) }

fn headroom_by_center(fleet: Fleet, holders: [Holder]) -> ByCenter {
  var held = zeros(fleet)
  for holder in holders {
    for place in holder.places { held[place.center] += place.headroom }
  }

  held
}

// The most headroom that each center may have, apart from what silent edges keep.
fn most_allowed(fleet: Fleet, holders: [Holder], reserved: Map<Text, Int>) -> ByCenter {
  var visitors = zeros(fleet), allowed = zeros(fleet)
  for holder in holders {
    for center, rate in holder.assigned { visitors[center] += rate }
  }

  for name, center in fleet.topology.centers {
    needed = visitors[name] + (reserved.get(name) else 0)
    kept = fleet.silent_headroom(name)
    allowed[name] =
      max(min(fleet.plannable_capacity(name) - needed, center.warming_limit - kept), 0)
  }

  allowed
}

// Leaves `most` headroom at a center, in proportion to what each holder has there.
fn take_back(edit holders: [Holder], center: Str, most: Rate) {
  kept = share_out(most, holders.map(holder => holder.place_at(center)?.headroom else 0))
  for i, edit holder in holders {
    if edit holder.place_at(center) is some(place) { place.headroom = kept[i] }
  }
}

// Every holder asks its nearest center for what `ask` says, then its next nearest, and so on.
fn ask_in_turn(edit holders: [Holder], edit offers: ByCenter, ask: fn(Holder, Place) -> Int) {
  for rank in 0..max_centers {
    var queues = Map<Text, List<Int>>()
    for i, holder in holders {
      place = holder.places.get(rank) else continue
      if offers[place.center] > 0 { queues.get_or_insert(place.center, []).push(i) }
    }

    for center, queue in queues {
      asks = queue.map(i => Rate(ask(holders[i], holders[i].places[rank])))
      shares = share_out(offers[center], asks)
      offers[center] -= shares.sum()
      for at, i in queue { holders[i].receive(rank, shares[at]) }
    }
  }
}

fn plan_of(holders: [Holder]) -> Plan {
  var plan: Plan = Map()
  for holder in holders {
    var shares = Allotment { assigned: holder.assigned }
    for place in holder.places {
      if place.headroom > 0 { shares.headroom[place.center] = place.headroom }
    }

    plan.get_or_insert(holder.edge, Map())[holder.class] = shares
  }

  plan
}
