// What would happen if some centers were lost, worked out on a copy of the fleet.
import json { Json }
import ./fleet { Fleet }
import ./planner
import ./target { Link, Stream }

pub data Preview is Json {
  now: Outcome,
  // If the centers fail at once, and the others have had one step to warm up.
  after_first_step: Outcome,
  settled: Outcome,  // Where the steps lead, whether the centers fail or are evacuated.
  min_steps: Int,    // The warming limits allow no fewer steps than this to get there.
}

pub data Outcome {
  served: Int,
  unserved: Int,
  mean_delay_ms: F64?,
  unserved_by_class: Map<Text, Int>,
  loads: Map<Text, Int>,
}

pub Outcome is Json { writes_null = true }

pub fn of_losing(take fleet: Fleet, lost: [Text]) -> Preview {
  // A silent edge's visitors would be affected too.
  for _, edit edge in fleet.edges { edge.mark_heard(fleet.steps_taken) }
  for name in lost { fleet.topology.centers[name].is_evacuated = true }

  streams = target.solve(fleet)
  now = outcome(fleet, streams, link => link.current)
  settled = outcome(fleet, streams, link => link.target)
  steps = fleet.topology.centers.map((name, center) => {
    max(settled.loads[name] - now.loads[name], 0).ceil_div(center.warming_limit)
  })

  for name in lost { fleet.topology.centers[name].capacity = 0 }
  plan = planner.next_step(fleet)
  fleet.take_step(plan, version: Int.max_value())  // It only has to be a new version.
  after_first_step = outcome(fleet, target.list_streams(fleet), link => link.current)
  Preview { now, after_first_step, settled, min_steps: steps.max() else 0 }
}

fn outcome(fleet: Fleet, streams: [Stream], rate_on: fn(Link) -> Int) -> Outcome {
  var loads = Map<Text, Int>(), unserved_by_class = Map<Text, Int>(), total_delay = 0
  for name, _ in fleet.topology.centers { loads[name] = 0 }
  for name, _ in fleet.topology.classes { unserved_by_class[name] = 0 }
  for stream in streams {
    unserved_by_class[stream.class] += stream.demand - stream.links.sum(rate_on)
    for link in stream.links {
      loads[link.center] += rate_on(link)
      total_delay += rate_on(link) * link.delay_ms
    }
  }

  served = loads.values().sum()
  mean_delay_ms = if served > 0 { some(F64(total_delay) / F64(served)) } else { none }
  Outcome {
    served,
    unserved: unserved_by_class.values().sum(),
    mean_delay_ms,
    unserved_by_class,
    loads,
  }
}
