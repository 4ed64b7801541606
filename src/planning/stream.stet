// The fleet's traffic, as planning sees it.
import ../edge { DelayMs, Edge }
import ../fleet { Fleet }
import ../topology { Rate }

// One edge's traffic of one class, with the centers that it can reach and is permitted to use.
// The links are in the order that the edge reported them, which is how the flows break ties.
pub data Stream { edge: Text, class: Text, demand: Rate, links: List<Link> }

pub fn Stream.total_target(self) -> Int { @links.sum(link => link.target) }

pub fn Stream.unserved(self) -> Int { @demand - @links.sum(link => link.current) }

pub data Link {
  center: Text,
  delay_ms: DelayMs,
  is_evacuated: Bool,
  current: Rate,
  target: Rate,
  headroom: Rate,
  moved_in: Rate = 0,  // How much of `current` an evacuation's first call has just moved here.
}

pub fn Link.surplus(self) -> Rate { max(@current - @target, 0) }

pub fn Link.shortfall(self) -> Rate { max(@target - @current, 0) }

// Returns the streams of the chosen edges, with targets that leave them where they are.
pub fn list_streams(fleet: Fleet, is_chosen: fn(Edge) -> Bool) -> List<Stream> {
  var streams = List<Stream>()
  for name, edge in fleet.edges {
    if not is_chosen(edge) { continue }
    for class, split in edge.splits {
      links = edge.delays
        .filter((center, _) => fleet.topology.permits(class, center))
        .map((center, delay_ms) => Link {
          center,
          delay_ms,
          is_evacuated: fleet.topology.is_evacuated(center),
          current: split.rate_to(center),
          target: split.rate_to(center),
          headroom: split.headroom_at(center),
        })

      streams.push(Stream { edge: name, class, demand: split.demand, links })
    }
  }

  streams
}

// The capacity that these streams' visitors leave free, which headroom may be holding. It's
// negative for a center that they overload, so it can't be `Amounts`.
pub fn spare_capacity(fleet: Fleet, streams: [Stream]) -> Map<Text, Int> {
  var spare = Map<Text, Int>()
  for name, _ in fleet.topology.centers { spare[name] = fleet.plannable_capacity(name) }
  for stream in streams {
    for link in stream.links { spare[link.center] -= link.current }
  }

  spare
}
