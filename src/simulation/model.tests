// Says how well a small fleet could be served, by trying every case. It only reads the fleet's
// fields, so it shares no mistakes with the planner, the flow solver or `Fleet.room`.
import ../edge { DelayMs, Edge }
import ../fleet { Fleet }
import ../split { Split }

// One edge's traffic of one class. `delays` has just the centers where it may end up.
pub data Traffic { demand: Int, sent: Map<Text, Int>, delays: Map<Text, Int> }

pub data Model { traffic: List<Traffic>, capacities: Map<Text, Int> }

pub fn is_evacuated(fleet: Fleet, name: Str) -> Bool {
  center = fleet.topology.centers[name]
  center.is_evacuated or fleet.topology.evacuated_regions.has(center.region)
}

pub fn permits(fleet: Fleet, class: Str, center: Str) -> Bool {
  regions = fleet.topology.classes[class].regions else return true
  regions.has(fleet.topology.centers[center].region)
}

// The delay to each center where an edge may have headroom in a class.
pub fn headroom_places(fleet: Fleet, edge: Edge, class: Str) -> Map<Text, DelayMs> {
  edge.delays.filter((to, _) => permits(fleet, class, to) and not is_evacuated(fleet, to))
}

// How much less headroom a split has than it wants.
pub fn lacking(fleet: Fleet, class: Str, split: Split) -> Int {
  wanted = (split.demand * fleet.topology.classes[class].headroom_percent + 99) / 100
  wanted - split.headroom.values().sum()
}

// No center has room for headroom that a split lacks, or has at a center that's worth moving from.
pub fn has_placed_headroom(fleet: Fleet, least_gain: Int) -> Bool {
  splits = fleet.edges.values().flat_map(edge => edge.splits.values())
  roomy = fleet.topology.centers.filter((name, center) => {
    held = splits.sum(split => split.headroom.get(name) else 0)
    held < center.warming_limit
      and held + splits.sum(split => split.assigned.get(name) else 0) < center.capacity
  })

  fleet.edges.all((_, edge) => edge.splits.all((class, split) => {
    headroom_places(fleet, edge, class).filter((to, _) => roomy.has(to)).all((_, delay) => {
      lacking(fleet, class, split) == 0
        and split.headroom.all((from, _) => edge.delays[from] - delay <= least_gain)
    })
  }))
}

pub fn Model.of(fleet: Fleet) -> Model {
  var model = Model { traffic: [], capacities: Map() }
  for name, center in fleet.topology.centers { model.capacities[name] = center.capacity }
  for _, edge in fleet.edges {
    for class, split in edge.splits {
      var traffic = Traffic { demand: split.demand, sent: Map(), delays: Map() }
      for to, rate in split.assigned { traffic.sent[to] = rate }
      for to, delay in edge.delays {
        if permits(fleet, class, to) and not is_evacuated(fleet, to) { traffic.delays[to] = delay }
      }

      model.traffic.push(traffic)
    }
  }

  model
}

pub fn Traffic.served(self) -> Int { @sent.values().sum() }

// What's served and isn't being evacuated.
pub fn Traffic.settled(self) -> Int { @delays.keys().sum(center => @sent.get(center) else 0) }

pub fn Model.spare(self, center: Str) -> Int {
  @capacities[center] - @traffic.sum(traffic => traffic.sent.get(center) else 0)
}

pub fn Model.overload(self) -> Int { @capacities.keys().sum(center => max(-@spare(center), 0)) }

// The most of `wanted` that any splits could serve. No splits serve more than the capacity of some
// centers plus the traffic that can go to any other, and the best serve the least of those sums.
pub fn Model.most_served(self, wanted: fn(Traffic) -> Int) -> Int {
  var groups: List<List<Text>> = [[]]
  for center, _ in @capacities { groups.append(groups.map(group => group + [center])) }
  bounds = groups.map(group => {
    can_escape = @traffic.filter(traffic => traffic.delays.any((to, _) => not group.has(to)))
    group.sum(center => @capacities[center]) + can_escape.sum(wanted)
  })

  bounds.min() else panic("there's always the empty group")
}

// As many are served as can be, and none at a center that's evacuated or over its capacity.
pub fn Model.has_placed_everyone(self) -> Bool {
  @overload() == 0
    and @traffic.all(traffic => traffic.settled() == traffic.served())
    and @traffic.sum(traffic => traffic.served()) == @most_served(traffic => traffic.demand)
}

// How many of these visitors would have a place in the best splits, but aren't served `later`.
pub fn Model.needlessly_dropped(self, later: Model, visitors: fn(Traffic) -> Int) -> Int {
  var kept = 0
  for i, traffic in @traffic { kept += min(visitors(traffic), later.traffic[i].served()) }
  @most_served(visitors) - kept
}

// How much more of this traffic could be served, without dropping anyone or taking capacity that
// the traffic ahead of it could use.
pub fn Model.capacity_for(self, position: Int, is_ahead: fn(Int) -> Bool) -> Int {
  var asking = copy self
  for i, edit traffic in asking.traffic {
    if i == position or not is_ahead(i) { traffic.demand = traffic.served() }
  }

  without = asking.most_served(it => it.demand)
  asking.traffic[position].demand += @capacities.values().sum()
  asking.most_served(it => it.demand) - without
}

pub fn Model.has_detour(self, traffic: Traffic) -> Bool {
  traffic.delays.any((to, _) => @spare(to) > 0)
}

// Whether some of the `movers` could each go to another center, and save more than `least_gain` for
// each of them.
pub fn Model.can_lower_delay(self, least_gain: Int, movers: fn(Traffic) -> Bool) -> Bool {
  @capacities.any(
    (center, _) => @can_finish_moves([center], 0, least_gain, @traffic.filter(movers))
  )
}

// A visitor has moved from each center in `path` to the next, so the last has one too many.
fn Model.can_finish_moves(
  self,
  path: List<Text>,
  saved: Int,
  least_gain: Int,
  movers: [Traffic],
) -> Bool {
  from = path[path.size - 1]
  if saved > least_gain * (path.size - 1) and @spare(from) > 0 { return true }
  movers.filter(traffic => (traffic.sent.get(from) else 0) > 0).any(traffic => {
    traffic.delays.any((to, delay) => {
      total = saved + traffic.delays[from] - delay
      if path.has(to) {
        to == path[0] and total > least_gain * path.size
      } else {
        @can_finish_moves(path + [to], total, least_gain, movers)
      }
    })
  })
}

// Whether those who are at another center `later`, if any, save more than `least_gain` each.
pub fn Traffic.gains_enough(self, later: Traffic, least_gain: Int) -> Bool {
  var moved = 0, saved = 0
  for center, delay in @delays {
    fall = (@sent.get(center) else 0) - (later.sent.get(center) else 0)
    moved += max(fall, 0)
    saved += fall * delay
  }

  moved == 0 or saved > least_gain * moved
}

// Paris and Miami each want 60, and each is sending this much to the center that's far from it.
fn crossed(paris: Int, miami: Int, capacity: Int) -> Model {
  Model {
    traffic: [("ohio", "dublin", paris), ("dublin", "ohio", miami)].map(((far, near, rate)) => {
      Traffic {
        demand: 60,
        sent: Map.of_pairs([(far, rate)]),
        delays: Map.of_pairs([(near, 10), (far, 90)]),
      }
    }),
    capacities: Map.of_pairs([("dublin", capacity), ("ohio", capacity)]),
  }
}

test "the model notices visitors who could be served, were dropped or could be nearer" {
  expect crossed(0, 0, capacity: 50).most_served(traffic => traffic.demand) == 100
  expect crossed(0, 0, capacity: 70).most_served(traffic => traffic.demand) == 120

  full = crossed(60, 60, capacity: 60)
  expect full.needlessly_dropped(crossed(45, 60, capacity: 60), traffic => traffic.served()) == 15
  expect full.can_lower_delay(0, _ => true) and not full.traffic.any(it => full.has_detour(it))
  expect full.can_lower_delay(79, _ => true) and not full.can_lower_delay(80, _ => true)
  expect not crossed(0, 0, capacity: 60).can_lower_delay(0, _ => true)
}
