// Plans one step toward the target, as a second minimum-cost flow in which each center can only
// gain as much as it has room for. The planner only proposes: `Fleet.take_step` decides what's
// safe.
import ./edge { max_delay_ms }
import ./fleet { Fleet, Plan }
import ./flow { Arc, Network, Node }
import ./target { Stream }

// The costs of a unit of traffic, from what matters least to what matters most.
const move_cost = 1
const ms_cost = 2
const blocking_cost = (max_delay_ms + 1) * ms_cost
const off_target_cost = 3 * blocking_cost
const evacuated_cost = 3 * off_target_cost

// Traffic that stays at a center flows to `inside`. New traffic has to pass through `gate`.
data CenterNodes { gate: Node, inside: Node }

pub fn next_step(fleet: Fleet) -> Plan {
  streams = target.solve(fleet)
  to_clear = space_to_clear(fleet, streams)
  var network = Network.new(), centers = Map<Text, CenterNodes>()
  for name, _ in fleet.topology.centers {
    gate = network.add_node()
    inside = network.add_node()
    network.add_arc(gate, inside, fleet.room(name), move_cost)
    space = to_clear.get(name) else 0
    network.add_arc(inside, flow.sink, fleet.plannable_capacity(name) - space, 0)
    network.add_arc(inside, flow.sink, space, blocking_cost)
    centers[name] = CenterNodes { gate, inside }
  }

  arcs = streams.map(stream => add_stream(edit network, stream, centers))
  solution = network.solve()
  var plan: Plan = Map()
  for i, stream in streams {
    edit shares = plan.get_or_insert(stream.edge, Map()).get_or_insert(stream.class, Map())
    for j, link in stream.links {
      rate = solution.total_on(arcs[i][j])
      if rate > 0 { shares[link.center] = rate }
    }
  }

  plan
}

// Returns the arcs that stand for each of the stream's links. Traffic may go off target, since it's
// better served by a slower center than not at all while its own warms up.
fn add_stream(
  edit network: Network,
  stream: Stream,
  centers: Map<Text, CenterNodes>,
) -> List<[Arc; 4]> {
  node = network.add_node()
  network.add_arc(flow.source, node, stream.links.sum(link => link.target), 0)
  stream.links.map(link => {
    center = centers[link.center]
    on_target = link.delay_ms * ms_cost
    off_target = on_target + if link.is_evacuated { evacuated_cost } else { off_target_cost }
    [
      network.add_arc(node, center.inside, min(link.current, link.target), on_target),
      network.add_arc(node, center.inside, link.surplus(), off_target),
      network.add_arc(node, center.gate, link.shortfall(), on_target),
      network.add_arc(node, center.gate, stream.demand, off_target),
    ]
  })
}

// Full centers that should trade traffic would each wait for the other to make room. This finds
// them, and how much space each should clear by sending traffic on a detour to some other center.
fn space_to_clear(fleet: Fleet, streams: [Stream]) -> Map<Text, Int> {
  var present = Map<Text, Int>(), waiting = Map<Text, Int>()
  for stream in streams {
    for link in stream.links {
      present.get_or_insert(link.center, 0) += link.current
      waiting.get_or_insert(link.center, 0) += link.shortfall()
    }
  }

  var stuck = Map<Text, Int>()
  for name, rate in waiting {
    needed = min(rate, fleet.topology.centers[name].warming_limit)
    if present[name] + needed > fleet.plannable_capacity(name) { stuck[name] = needed }
  }

  // A center isn't stuck if some of its traffic is bound for a center that isn't.
  loop {
    count = stuck.size
    for stream in streams {
      if not stream.links.any(link => link.shortfall() > 0 and not stuck.has(link.center)) {
        continue
      }

      for link in stream.links {
        if link.surplus() > 0 { stuck.swap_remove(link.center) }
      }
    }

    if stuck.size == count { return stuck }
  }
}
