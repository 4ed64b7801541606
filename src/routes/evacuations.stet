// The routes that start and end evacuations. A center's evacuation and its region's are kept apart,
// so that ending one doesn't end the other.
import error
import server/http { Request, Response }
import server/verbs { Verbs }
import ../callers { Engineer }
import ../state { State, database }
import ../topology { Name }

pub fn add_routes(edit router: http.Router<Text>) {
  router.write("PUT /centers/:center/evacuation", evacuate_center)
  router.write("DELETE /centers/:center/evacuation", restore_center)
  router.write("PUT /regions/:region/evacuation", evacuate_region)
  router.write("DELETE /regions/:region/evacuation", restore_region)
}

fn evacuate_center(caller: Engineer, request: Request, center: Name) -> Response {
  set_evacuated(caller, request, center, true)
}

fn restore_center(caller: Engineer, request: Request, center: Name) -> Response {
  set_evacuated(caller, request, center, false)
}

fn set_evacuated(caller: Engineer, request: Request, name: Str, is_evacuated: Bool) -> Response {
  database.write(request, caller, (state, _) => {
    if not state.centers.update(name, center => { center.is_evacuated = is_evacuated }) {
      fail error.not_found()
    }

    if is_evacuated { clear_headroom(edit state) }
    http.empty(204)
  })
}

// An evacuated center's visitors wait for the steps, but its headroom goes at once.
fn clear_headroom(edit state: State) {
  if state.topology().wants_headroom() { state.restrict_edges() }
}

// A region with no centers is refused, since a misspelled evacuation mustn't seem to have worked.
fn evacuate_region(caller: Engineer, request: Request, region: Name) -> Response {
  database.write(request, caller, (state, _) => {
    if state.topology().centers_in(region).is_empty() { fail error.not_found() }
    state.evacuated_regions.add(region)
    clear_headroom(edit state)
    http.empty(204)
  })
}

fn restore_region(caller: Engineer, request: Request, region: Name) -> Response {
  database.write(request, caller, (state, _) => {
    if state.topology().centers_in(region).is_empty() and not state.evacuated_regions.has(region) {
      fail error.not_found()
    }

    state.evacuated_regions.swap_remove(region)
    http.empty(204)
  })
}
