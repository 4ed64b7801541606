// Decides a step's headroom, from what its visitors leave over.
//
// Reports use up headroom while a step is being planned. So this is worked out from the fleet as it
// is when the step is taken.
import ../edge { DelayMs }
import ../fleet { Fleet }
import ../topology { Rate, max_centers }
import ./draft { Choice, Draft, DraftStream, PerCenter }
import ./proportion { share_out }

// Grants, moves and takes back headroom, in a draft whose visitors have had their turns. They will
// need `reserved` more of each center's capacity.
pub fn decide(fleet: Fleet, edit draft: Draft, reserved: PerCenter, least_gain: DelayMs) {
  if not fleet.topology.wants_headroom() { return }

  draft.fit_every_edge(fleet)
  var offers: PerCenter = [0; max_centers]
  for center, name in fleet.topology.centers.keys() {
    allowed = most_allowed(fleet, name, draft.spare[center] - reserved[center])
    held = draft.streams.sum(stream => stream.headroom[center])
    if held > allowed { take_back(edit draft, center, allowed) }
    offers[center] = min(draft.rooms[center], max(allowed - held, 0))
  }

  wanted = draft.streams.map(stream => wanted_by(fleet, stream))
  ask_in_turn(edit draft, edit offers, wanted, (stream, most, _) => most - stream.headroom.sum())
  ask_in_turn(edit draft, edit offers, wanted, (stream, _, choice) => {
    held_beyond(stream, choice.delay_ms + least_gain)
  })
}

// The most headroom that a center may have in this `spare` capacity, apart from what silent edges
// keep.
fn most_allowed(fleet: Fleet, center: Str, spare: Int) -> Int {
  warming_limit = fleet.topology.centers[center].warming_limit
  max(min(spare, warming_limit - fleet.silent_headroom(center)), 0)
}

// Unserved visitors would only use it, and they've had all that the planner could give them.
fn wanted_by(fleet: Fleet, stream: DraftStream) -> Rate {
  if stream.unserved > 0 { 0 } else { fleet.topology.wanted_headroom(stream.class, stream.demand) }
}

fn held_beyond(stream: DraftStream, delay_ms: Int) -> Int {
  stream.choices.sum(it => if it.delay_ms > delay_ms { stream.headroom[it.center] } else { 0 })
}

// Leaves `most` headroom at a center, in proportion to what each stream has there.
fn take_back(edit draft: Draft, center: Int, most: Rate) {
  kept = share_out(most, draft.streams.map(stream => Rate(stream.headroom[center])))
  for stream, rate in kept { draft.set_headroom(stream, center, rate) }
}

// Every stream asks its nearest center, then its next nearest, and so on. `ask` says for how much,
// given all that the stream wants.
fn ask_in_turn(
  edit draft: Draft,
  edit offers: PerCenter,
  wanted: [Rate],
  ask: fn(DraftStream, Rate, Choice) -> Int,
) {
  for rank in 0..max_centers {
    var queues = List.filled(max_centers, List<Int>())
    for i, stream in draft.streams {
      Choice { center, .. } = stream.choices.get(rank) else continue
      if offers[center] > 0 { queues[center].push(i) }
    }

    for center, queue in queues {
      asks = queue.map(i => Rate(ask(draft.streams[i], wanted[i], draft.streams[i].choices[rank])))
      shares = share_out(offers[center], asks)
      offers[center] -= shares.sum()
      for at, i in queue { draft.add_headroom(i, center, shares[at], wanted[i]) }
    }
  }
}
