// What engineers see of the whole fleet.
import json { Json }
import server/http { Request }
import server/verbs { Verbs }
import ../callers { Engineer }
import ../edge { Edge }
import ../fleet { Fleet }
import ../state { database }
import ../topology { Center, Name }

pub fn add_routes(edit router: http.Router<Text>) { router.read("GET /status", show) }

data Status is Json {
  steps_taken: Int,
  evacuated_regions: List<Text>,
  centers: Map<Text, CenterStatus> = Map(),
  classes: Map<Text, ClassStatus> = Map(),
  edges: Map<Text, EdgeStatus> = Map(),
}

data CenterStatus {
  region: Name,
  capacity: Int,
  warming_limit: Int,
  is_evacuated: Bool,
  planned: Int,
  headroom: Int,
  arriving: Int,
  leaving: Int,
}

data ClassStatus { regions: List<Name>?, headroom_percent: Int }
ClassStatus is Json { writes_null = true }

data EdgeStatus {
  version: Int,
  confirmed: Int,
  is_silent: Bool,
  demand: Int,
  headroom: Int,
  unserved: Int,
}

fn show(_: Engineer, request: Request) -> Status {
  database.read(request, state => {
    fleet = state.fleet()
    var status = Status {
      steps_taken: state.steps_taken,
      evacuated_regions: state.evacuated_regions.keys().sorted(),
    }

    for name, center in fleet.topology.centers {
      status.centers[name] = center_status(fleet, name, center)
    }

    for name, class in fleet.topology.classes {
      status.classes[name] = ClassStatus {
        regions: class.regions,
        headroom_percent: class.headroom_percent,
      }
    }

    for name, edge in fleet.edges { status.edges[name] = edge_status(fleet, edge) }
    status
  })
}

fn center_status(fleet: Fleet, name: Str, center: Center) -> CenterStatus {
  CenterStatus {
    region: center.region,
    capacity: center.capacity,
    warming_limit: center.warming_limit,
    is_evacuated: fleet.topology.is_evacuated(name),
    planned: fleet.planned(name),
    headroom: fleet.headroom(name),
    arriving: fleet.arriving(name),
    leaving: fleet.leaving(name),
  }
}

fn edge_status(fleet: Fleet, edge: Edge) -> EdgeStatus {
  splits = edge.splits.values()
  EdgeStatus {
    version: edge.version,
    confirmed: edge.confirmed,
    is_silent: fleet.is_silent(edge),
    demand: splits.sum(split => split.demand),
    headroom: splits.sum(split => split.headroom.values().sum()),
    unserved: splits.sum(split => split.unserved),
  }
}
