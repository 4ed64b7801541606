// What would happen if some centers were lost, worked out on a copy of the fleet.
import json { Json }
import ./dispatch/dispatch
import ./edge { DelayMs }
import ./fleet { Fleet }
import ./planning/planner
import ./planning/stream { Stream, list_streams }
import ./planning/target

pub data Preview is Json {
  now: Outcome,
  // If the centers fail at once, and the others have had one step to warm up.
  after_first_step: Outcome,
  settled: Outcome,  // Where the steps lead from there.
  min_steps: Int,    // The warming limits allow no fewer steps than this to get there.
}

pub data Outcome {
  served: Int,
  unserved: Int,
  mean_delay_ms: F64?,
  unserved_by_class: Map<Text, Int>,
  loads: Map<Text, Int>,
}

pub Outcome is Json { writes_null = true }

// Silent edges count, and are taken to stay silent, so they neither move nor make way.
pub fn of_losing(take fleet: Fleet, lost: [Text], least_gain: DelayMs) -> Preview {
  start = list_streams(fleet, _ => true)
  now = outcome(fleet, start)

  for name in lost { fleet.topology.centers[name].capacity = 0 }
  plan = dispatch.complete(fleet, planner.next_step(fleet, least_gain), least_gain)
  fleet.take_step(plan)
  after_first_step = outcome(fleet, list_streams(fleet, _ => true))

  silent = list_streams(fleet, edge => fleet.is_silent(edge))
  end = target.solve(fleet, least_gain) + silent
  settled = outcome(fleet, end)
  warm = gains_within_headroom(start, end)
  steps = fleet.topology.centers.map((name, center) => {
    rise = settled.loads[name] - now.loads[name] - (warm.get(name) else 0)
    max(rise, 0).ceil_div(center.warming_limit)
  })

  Preview { now, after_first_step, settled, min_steps: steps.max() else 0 }
}

// The visitors that each center may gain with no warming, since their own streams have headroom
// there.
fn gains_within_headroom(start: [Stream], end: [Stream]) -> Map<Text, Int> {
  var positions = Map<(Text, Text), Int>(), gains = Map<Text, Int>()
  for i, stream in end { positions[(stream.edge, stream.class)] = i }
  for stream in start {
    later = end[positions[(stream.edge, stream.class)]]
    for i, link in stream.links {
      gain = max(later.links[i].target - link.current, 0)
      gains.get_or_insert(link.center, 0) += min(gain, link.headroom)
    }
  }

  gains
}

// The outcome if every stream is on its targets.
fn outcome(fleet: Fleet, streams: [Stream]) -> Outcome {
  var loads = Map<Text, Int>(), unserved_by_class = Map<Text, Int>(), total_delay = 0
  for name, _ in fleet.topology.centers { loads[name] = 0 }
  for name, _ in fleet.topology.classes { unserved_by_class[name] = 0 }
  for stream in streams {
    unserved_by_class[stream.class] += stream.demand - stream.links.sum(link => link.target)
    for link in stream.links {
      loads[link.center] += link.target
      total_delay += link.target * link.delay_ms
    }
  }

  served = loads.values().sum()
  mean_delay_ms = if served > 0 { some(F64(total_delay) / F64(served)) } else { none }
  Outcome {
    served,
    unserved: unserved_by_class.values().sum(),
    mean_delay_ms,
    unserved_by_class,
    loads,
  }
}
