// The routes for classes of traffic, with their restrictions and the headroom that they want.
import error
import json { Json }
import server/http { Request, Response }
import server/verbs { Verbs }
import ../callers { Engineer }
import ../state { database }
import ../topology { Class, Name, Percent, max_centers, max_classes }

pub fn add_routes(edit router: http.Router<Text>) {
  router.write("PUT /classes/:class", define)
  router.write("DELETE /classes/:class", remove)
}

// There can't be more regions than centers.
type Regions = List<Name>
  where 1 <= it.size <= max_centers, "must name 1 to 32 regions, or be null for anywhere"

// `regions` has to be sent even if it's null, so that forgetting it can't lift a restriction.
data Definition is Json { regions: Regions??, headroom_percent: Percent = 0 }

fn define(caller: Engineer, request: Request, class: Name, given: Definition) -> Response {
  regions = error.check_field("regions", given.regions, "is needed, and may be null for anywhere")
  database.write(request, caller, (state, _) => {
    state.classes.put(class, Class { regions, headroom_percent: given.headroom_percent })
    if state.classes.size() > max_classes { fail error.conflict(code: "too_many_classes") }

    state.restrict_edges()
    http.empty(204)
  })
}

// `State.rules` refuses this while the class is in any edge's last report.
fn remove(caller: Engineer, request: Request, class: Name) -> Response {
  database.write(request, caller, (state, _) => {
    if not state.classes.has(class) { fail error.not_found() }
    state.classes.remove(class)
    http.empty(204)
  })
}
