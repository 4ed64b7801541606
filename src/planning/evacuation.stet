// Chooses the moves that evacuations have first call on, before the rest of a step is planned.
//
// It finds a whole way to empty the evacuated centers, as a minimum-cost flow that leaves as few
// moves as it can for later steps. So any other traffic that it moves has to make way.
//
// It's `turns.call_evacuees` that guarantees the half, since calls can change the rooms after this
// has run. But that has no time to solve a flow, and only takes one move after another. So the half
// is worked out here too, to propose the best moves for it, and to plan the rest of the step around
// them. The longest waiting have no such stage, and get their first call in `turns` alone.
import ../edge { max_delay_ms }
import ../fleet { Fleet }
import ../topology { Amounts, max_centers }
import ./flow { Arc, Network, Node }
import ./stream { Link, Stream, spare_capacity }

// The costs of a unit of traffic. Each outweighs what the one before can save at every center.
const move_cost = (max_centers + 1) * (max_delay_ms + 1)
const later_cost = (max_centers + 1) * (move_cost + 2 * max_delay_ms)
const evacuee_later_cost = (max_centers + 1) * later_cost

// Traffic that moves in this step passes through `gate`. What makes way leaves from `inside`.
data CenterNodes { gate: Node, inside: Node }

// Some of a stream's traffic. For each link, it has an arc for what leaves, sooner or later, and
// one for what arrives in this step.
data Movers { stream: Int, leaving: List<Arc>, arriving: List<Arc> }

// Changes the streams' `current` and `moved_in`. Evacuations get half of each room, and whatever
// unserved visitors couldn't use of the other half.
pub fn make_moves(fleet: Fleet, edit streams: [Stream]) {
  spare = spare_capacity(fleet, streams)
  wanted = wanted_by_unserved(streams, spare)

  // With nobody unserved, the planner puts evacuations first by itself.
  if wanted.is_empty() or streams.all(stream => evacuees(stream) == 0) { return }

  var network = Network.new(), centers = Map<Text, CenterNodes>()
  for name, _ in fleet.topology.centers {
    gate = network.add_node()
    inside = network.add_node()
    room = fleet.room(name)
    half_or_more = max(room.ceil_div(2), room - (wanted.get(name) else 0))
    network.add_arc(gate, inside, half_or_more, 0)
    network.add_arc(inside, flow.sink, max(spare[name], 0), 0)
    centers[name] = CenterNodes { gate, inside }
  }

  var groups = List<Movers>()
  for i, stream in streams {
    if evacuees(stream) > 0 {
      origin = network.add_node()
      network.add_arc(flow.source, origin, evacuees(stream), 0)
      groups.push(add_movers(edit network, streams, i, centers, origin))
    }

    // One that's about to lose visitors may have no use for another place.
    if 0 < settled(stream) <= stream.total_target() {
      groups.push(add_movers(edit network, streams, i, centers, none))
    }
  }

  solution = network.solve()
  for group in groups { apply(group, solution, edit streams[group.stream].links) }
}

// The most that each center could be asked to take for visitors who are unserved, or may be shed.
fn wanted_by_unserved(streams: [Stream], spare: Map<Text, Int>) -> Amounts {
  var wanted: Amounts = Map()
  for stream in streams {
    placed = stream.links.sum(link => if spare[link.center] >= 0 { link.current } else { 0 })
    if placed >= stream.total_target() { continue }
    for link in stream.links {
      wanted.get_or_insert(link.center, 0) += stream.total_target() - placed
    }
  }

  wanted
}

fn settled(stream: Stream) -> Int {
  stream.links.sum(link => if link.is_evacuated { 0 } else { link.current })
}

// Its traffic at evacuated centers that has somewhere to go.
fn evacuees(stream: Stream) -> Int {
  kept = min(stream.links.sum(link => link.current), stream.total_target())
  max(kept - settled(stream), 0)
}

// Adds a stream's evacuees, who come from `origin`, or if that's none, the rest of its traffic.
fn add_movers(
  edit network: Network,
  streams: [Stream],
  stream: Int,
  centers: Map<Text, CenterNodes>,
  origin: Node?,
) -> Movers {
  Stream { demand, links, .. } = streams[stream]
  are_evacuees = origin is not none
  node = network.add_node()
  leaving = links.map(link => {
    rate = if link.is_evacuated == are_evacuees { link.current } else { 0 }
    from = origin else centers[link.center].inside
    network.add_arc(from, node, rate, move_cost + max_delay_ms - link.delay_ms)
  })

  arriving = links.map(link => {
    center = centers[link.center]
    rate = if link.is_evacuated { 0 } else { demand }
    cost = if are_evacuees { evacuee_later_cost } else { later_cost }
    network.add_arc(node, center.inside, rate, cost + link.delay_ms)
    network.add_arc(node, center.gate, rate, link.delay_ms)
  })

  Movers { stream, leaving, arriving }
}

fn apply(group: Movers, solution: flow.Solution, edit links: [Link]) {
  var left = solution.total_on(group.arriving)
  for i, edit link in links {
    taken = min(solution.total_on([group.leaving[i]]), left)
    left -= taken
    arrived = solution.total_on([group.arriving[i]])
    link.current += arrived - taken
    link.moved_in += arrived
  }
}
