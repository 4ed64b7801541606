// Works out where the traffic should end up, however many steps it takes to get there.
import ../edge { DelayMs, max_delay_ms }
import ../fleet { Fleet }
import ../topology { max_centers }
import ./fallback
import ./flow { Arc, Network, Node }
import ./stream { Stream, list_streams }

// Moving a unit of traffic costs the least gain plus 1, so that a tie leaves it where it is. Any
// exchange of traffic passes each center at most once, so each of these outweighs all that the one
// before can save, even with a least gain as large as any delay.
const ms_cost = max_centers + 1
const evacuee_cost = (max_centers + 1) * (2 * max_delay_ms * ms_cost + 1)
const excess_cost = 2 * evacuee_cost
const newcomer_cost = 3 * evacuee_cost

// Visitors come from the `origin` of the center that serves them now, and go to a `destination`.
data CenterNodes { origin: Node, destination: Node }

// Returns every stream with its targets. They serve as much as the centers' capacities allow, don't
// drop anyone to serve someone else, and within that have the least total delay, counting
// `least_gain` more for each request that moves. Headroom gives way, so it doesn't count.
pub fn solve(fleet: Fleet, least_gain: DelayMs) -> List<Stream> {
  var network = Network.new(), centers = Map<Text, CenterNodes>()
  for name, _ in fleet.topology.centers { centers[name] = add_center(edit network, fleet, name) }

  var streams = list_streams(fleet, edge => not fleet.is_silent(edge))
  fallback.use_headroom(fleet, edit streams)
  arcs = streams.map(stream => add_stream(edit network, stream, centers, least_gain))
  solution = network.solve()
  for i, edit stream in streams {
    for j, edit link in stream.links { link.target = solution.total_on(arcs[i][j]) }
  }

  streams
}

// Only as many of a center's visitors count as settled as it has capacity for. The excess is about
// to be shed, so it mustn't take the place of anyone who could go on being served.
fn add_center(edit network: Network, fleet: Fleet, name: Str) -> CenterNodes {
  origin = network.add_node()
  destination = network.add_node()
  capacity = fleet.plannable_capacity(name)
  if fleet.topology.is_evacuated(name) {
    network.add_arc(flow.source, origin, capacity, evacuee_cost)
  } else {
    network.add_arc(flow.source, origin, capacity, 0)
    network.add_arc(destination, flow.sink, capacity, 0)
  }

  network.add_arc(flow.source, origin, fleet.planned(name), excess_cost)
  CenterNodes { origin, destination }
}

// Returns the arcs that stand for each of the stream's links.
fn add_stream(
  edit network: Network,
  stream: Stream,
  centers: Map<Text, CenterNodes>,
  least_gain: DelayMs,
) -> List<[Arc; 2]> {
  node = network.add_node()
  network.add_arc(flow.source, node, stream.unserved(), newcomer_cost)
  stream.links.map(link => {
    center = centers[link.center]
    if link.current > 0 { network.add_arc(center.origin, node, link.current, 0) }
    cost = link.delay_ms * ms_cost
    [
      network.add_arc(node, center.destination, link.current, cost),
      network.add_arc(node, center.destination, stream.demand, cost + least_gain * ms_cost + 1),
    ]
  })
}
