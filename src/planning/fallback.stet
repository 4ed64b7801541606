// Moves visitors who are losing their place into their own headroom, while a step is being planned.
//
// Their splits would do that anyway. But this way they leave the warming limits to others, and stay
// out of headroom at a center that needs all of its capacity for the visitors that it has.
import ../edge { max_delay_ms }
import ../fleet { Fleet }
import ../topology { max_centers }
import ./flow { Arc, Network, Node }
import ./stream { Stream, spare_capacity }

const ms_cost = max_centers  // This leaves room to break ties by name.

// For each of a stream's links, the arcs for visitors who are shed there, and who use headroom
// there.
data Users { stream: Int, shed: List<Arc>, used: List<Arc> }

// Changes the streams' `current` and `headroom`, for those who are unserved or over a capacity.
pub fn use_headroom(fleet: Fleet, edit streams: [Stream]) {
  if not fleet.topology.wants_headroom() { return }

  spare = spare_capacity(fleet, streams)
  var network = Network.new(), centers = Map<Text, Node>()
  for name, rate in spare {
    centers[name] = network.add_node()
    network.add_arc(flow.source, centers[name], max(-rate, 0), 0)
    network.add_arc(centers[name], flow.sink, max(rate, 0), 0)
  }

  var groups = List<Users>()
  for i, stream in streams {
    is_at_risk =
      stream.unserved() > 0 or stream.links.any(link => link.current > 0 and spare[link.center] < 0)
    if is_at_risk and stream.links.any(link => link.headroom > 0) {
      groups.push(add_users(edit network, streams, i, centers, spare))
    }
  }

  solution = network.solve()
  for group in groups {
    for i, edit link in streams[group.stream].links {
      used = solution.total_on([group.used[i]])
      link.current += used - solution.total_on([group.shed[i]])
      link.headroom -= used
    }

    if streams[group.stream].unserved() > 0 {
      for edit link in streams[group.stream].links { link.headroom = 0 }
    }
  }
}

fn add_users(
  edit network: Network,
  streams: [Stream],
  stream: Int,
  centers: Map<Text, Node>,
  spare: Map<Text, Int>,
) -> Users {
  links = streams[stream].links
  node = network.add_node()
  network.add_arc(flow.source, node, streams[stream].unserved(), 0)
  shed = links.map(link => {
    rate = if spare[link.center] < 0 { link.current } else { 0 }
    network.add_arc(centers[link.center], node, rate, (max_delay_ms - link.delay_ms) * ms_cost)
  })

  used = links.map(link => {
    rate = if spare[link.center] > 0 { link.headroom } else { 0 }
    by_name = links.count(other => other.center < link.center)
    network.add_arc(node, centers[link.center], rate, link.delay_ms * ms_cost + by_name)
  })

  Users { stream, shed, used }
}
