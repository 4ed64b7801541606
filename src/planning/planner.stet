// Plans one step toward the target, as a second minimum-cost flow in which each center can only
// gain as much as it has room for. The planner only proposes: `Fleet.take_step` decides what's
// safe.
import ../edge { DelayMs, max_delay_ms }
import ../fleet { Fleet }
import ../topology { Amounts }
import ./evacuation
import ./fallback
import ./flow { Arc, Network, Node }
import ./proposal { Proposal, moves_between }
import ./stream { Stream, spare_capacity }
import ./target

// The costs of a unit of traffic, from what matters least to what matters most.
const move_cost = 1
const ms_cost = 2
const blocking_cost = (2 * max_delay_ms + 1) * ms_cost  // more than a delay and a least gain
const off_target_cost = 3 * blocking_cost
const in_the_way_cost = 4 * off_target_cost
const evacuated_cost = 3 * in_the_way_cost

// Traffic that stays at a center flows to `stay`. New traffic has to pass through `gate`.
data CenterNodes { gate: Node, stay: Node }

// A move that only lowers delay has to save more than `least_gain` for each request.
pub fn next_step(fleet: Fleet, least_gain: DelayMs) -> Proposal {
  var streams = target.solve(fleet, least_gain)
  start = streams
  evacuation.make_moves(fleet, edit streams)
  rooms = rooms_after_evacuation(fleet, streams)
  advance(fleet, edit streams, rooms, least_gain)
  planned = moves_between(fleet, start, streams)
  fallback.use_headroom(fleet, edit streams)
  evacuated = fleet.topology.centers.keys().filter(name => fleet.topology.is_evacuated(name))
  Proposal { moves: planned, evacuated, reserved: capacity_to_reserve(fleet, streams, least_gain) }
}

// Changes the streams' `current` to where they are after a step that has these rooms.
fn advance(fleet: Fleet, edit streams: [Stream], rooms: Amounts, least_gain: DelayMs) {
  may_stay = traffic_that_may_stay(fleet, streams)
  to_clear = space_to_clear(fleet, streams)
  var network = Network.new(), centers = Map<Text, CenterNodes>()
  for name, _ in fleet.topology.centers {
    gate = network.add_node()
    stay = network.add_node()
    inside = network.add_node()
    capacity = fleet.plannable_capacity(name)
    network.add_arc(gate, inside, rooms[name], move_cost + least_gain * ms_cost)
    network.add_arc(stay, inside, may_stay.get(name) else 0, 0)
    network.add_arc(stay, inside, capacity, in_the_way_cost)
    space = to_clear.get(name) else 0
    network.add_arc(inside, flow.sink, capacity - space, 0)
    network.add_arc(inside, flow.sink, space, blocking_cost)
    centers[name] = CenterNodes { gate, stay }
  }

  arcs = streams.map(stream => add_stream(edit network, stream, centers))
  solution = network.solve()
  for i, edit stream in streams {
    for j, edit link in stream.links {
      link.current = solution.total_on(arcs[i][j])
      link.moved_in = 0
    }
  }
}

// Visitors need the capacity that they'll have once they're on target. On the way, a trade or a
// detour can take more. Headroom that's taken back now is only free for the next step, so this
// looks at what that step would do if there were none, and every edge confirmed.
fn capacity_to_reserve(fleet: Fleet, streams: [Stream], least_gain: DelayMs) -> Amounts {
  if not fleet.topology.wants_headroom() { return Map() }

  var later = copy streams
  if streams.any(stream => stream.links.any(link => link.current != link.target)) {
    var rooms: Amounts = Map()
    for name, spare in spare_capacity(fleet, streams) {
      limit = fleet.topology.centers[name].warming_limit
      rooms[name] = if fleet.topology.is_evacuated(name) { 0 } else { min(spare, limit) }
    }

    advance(fleet, edit later, rooms, least_gain)
  }

  // Traffic that leaves in a step holds its capacity while other traffic arrives.
  var arrivals = Map<Text, Int>(), shortfalls = Map<Text, Int>()
  for i, stream in streams {
    for j, link in stream.links {
      arrivals.get_or_insert(link.center, 0) += max(later[i].links[j].current - link.current, 0)
      shortfalls.get_or_insert(link.center, 0) += link.target - link.current
    }
  }

  Map.of_pairs(arrivals.map((name, rate) => (name, Size(max(rate, shortfalls[name])))))
}

fn rooms_after_evacuation(fleet: Fleet, streams: [Stream]) -> Amounts {
  var rooms = fleet.rooms()
  for stream in streams {
    for link in stream.links { rooms[link.center] -= link.moved_in }
  }

  rooms
}

// Returns the arcs that stand for each of the stream's links. Traffic may go off target, since it's
// better served by a slower center than not at all while its own warms up.
fn add_stream(
  edit network: Network,
  stream: Stream,
  centers: Map<Text, CenterNodes>,
) -> List<[Arc; 4]> {
  // A stream stays where it has just been moved to, or the room that it took would be wasted.
  held = stream.links.sum(link => if link.moved_in > 0 { link.current } else { 0 })
  node = network.add_node()
  network.add_arc(flow.source, node, stream.total_target() - held, 0)
  stream.links.map(link => {
    center = centers[link.center]
    holder = if link.moved_in > 0 { flow.source } else { node }
    on_target = link.delay_ms * ms_cost
    off_target = on_target + if link.is_evacuated { evacuated_cost } else { off_target_cost }
    [
      network.add_arc(holder, center.stay, min(link.current, link.target), on_target),
      network.add_arc(holder, center.stay, link.surplus(), off_target),
      network.add_arc(node, center.gate, link.shortfall(), on_target),
      network.add_arc(node, center.gate, stream.demand, off_target),
    ]
  })
}

// How much of each center's traffic stays, if as little as possible moves to make way for evacuated
// and unserved visitors. The rest has to move before any that would only lower its delay, or else
// delays that kept changing could use up the warming limits at every step.
fn traffic_that_may_stay(fleet: Fleet, streams: [Stream]) -> Amounts {
  var network = Network.new(), centers = Map<Text, Node>()
  for name, _ in fleet.topology.centers {
    centers[name] = network.add_node()
    network.add_arc(centers[name], flow.sink, fleet.plannable_capacity(name), 0)
  }

  var staying = Map<Text, List<Arc>>()
  for stream in streams {
    node = network.add_node()
    network.add_arc(flow.source, node, stream.total_target(), 0)
    for link in stream.links {
      if link.is_evacuated { continue }
      arc = network.add_arc(node, centers[link.center], link.current, 0)
      staying.get_or_insert(link.center, []).push(arc)
      network.add_arc(node, centers[link.center], stream.demand, move_cost)
    }
  }

  solution = network.solve()
  Map.of_pairs(staying.map((name, arcs) => (name, Size(solution.total_on(arcs)))))
}

// Full centers that should trade traffic would each wait for the other to make room. This finds
// them, and how much space each should clear by sending traffic on a detour to some other center.
fn space_to_clear(fleet: Fleet, streams: [Stream]) -> Amounts {
  var present = Map<Text, Int>(), waiting = Map<Text, Int>()
  for stream in streams {
    for link in stream.links {
      present.get_or_insert(link.center, 0) += link.current
      waiting.get_or_insert(link.center, 0) += link.shortfall()
    }
  }

  var stuck: Amounts = Map()
  for name, rate in waiting {
    needed = min(rate, fleet.topology.centers[name].warming_limit)
    if present[name] + needed > fleet.plannable_capacity(name) { stuck[name] = needed }
  }

  // A center isn't stuck if some of its traffic is bound for a center that isn't.
  loop {
    count = stuck.size
    for stream in streams {
      if not stream.links.any(link => link.shortfall() > 0 and not stuck.has(link.center)) {
        continue
      }

      for link in stream.links {
        if link.surplus() > 0 { stuck.swap_remove(link.center) }
      }
    }

    if stuck.size == count { return stuck }
  }
}
