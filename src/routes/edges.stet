// The routes that edges call.
import error
import json { Json }
import server/http { Request, Response }
import server/verbs { Verbs }
import ../callers { Engineer, ForEdge }
import ../edge { DelayMs, Edge, max_edges }
import ../splits { Demand, Splits }
import ../state { database }
import ../topology { Name }

pub fn add_routes(edit router: http.Router<Text>) {
  router.write("PUT /edges/:edge/report", report)
  router.read("GET /edges/:edge/splits", show_splits)
  router.write("POST /edges/:edge/confirm", confirm)
  router.write("DELETE /edges/:edge", remove)
}

data Issued is Json { version: Int, splits: Splits }

fn issued_to(edge: Edge) -> Issued { Issued { version: edge.version, splits: edge.splits } }

data Report is Json { demand: Demand, delays_ms: Map<Text, DelayMs> }

fn report(caller: ForEdge, request: Request, given: Report) -> Response {
  database.write(request, caller.by, (state, _) => {
    if not given.demand.all((class, _) => state.classes.has(class)) {
      fail error.new(422, "The demand names a class that isn't defined.", code: "unknown_class")
    }

    // An edge may measure a center before it's defined, or after it's removed.
    delays = given.delays_ms.filter((center, _) => state.centers.has(center))
    state.take_report(caller, given.demand, delays)
    if state.edges.size() > max_edges { fail error.conflict(code: "too_many_edges") }
    http.json_of(200, issued_to(error.found(state.edges.get(caller.edge))))
  })
}

fn show_splits(caller: ForEdge, request: Request) -> Issued {
  issued_to(error.found(database.read(request, state => state.edges.get(caller.edge))))
}

data Confirmation is Json { version: Size }

fn confirm(caller: ForEdge, request: Request, given: Confirmation) -> Response {
  database.write(request, caller.by, (state, _) => {
    edge = error.found(state.edges.get(caller.edge))
    if given.version > edge.version { fail error.conflict(code: "version_not_issued") }
    state.take_confirmation(caller, given.version)
    http.empty(204)
  })
}

// This frees the edge's capacity at once, so it's the engineer's word that the edge has stopped.
fn remove(caller: Engineer, request: Request, edge: Name) -> Response {
  database.write(request, caller, (state, _) => {
    if not state.edges.has(edge) { fail error.not_found() }
    state.remove_edge(edge)
    http.empty(204)
  })
}
