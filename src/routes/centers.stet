// The routes for data centers.
import error
import json { Json }
import server/http { Request, Response }
import server/verbs { Verbs }
import ../callers { Engineer, ForCenter }
import ../state { database }
import ../topology { Center, Name, Rate, WarmingLimit, max_centers }

pub fn add_routes(edit router: http.Router<Text>) {
  router.write("PUT /centers/:center", define)
  router.write("PUT /centers/:center/report", report)
  router.write("DELETE /centers/:center", remove)
}

data Definition is Json { region: Name, warming_limit: WarmingLimit }

fn define(caller: Engineer, request: Request, center: Name, given: Definition) -> Response {
  database.write(request, caller, (state, _) => {
    Definition { region, warming_limit } = given
    if state.centers.get(center) is some(known) {
      state.centers.put(center, Center { ..known, warming_limit })
      if region != known.region and not state.correct_region(center, region) {
        fail error.conflict(
          "Some of its visitors may not be sent to that region. Evacuate it, or change their class.",
          code: "restricted_visitors",
        )
      }
    } else {
      if state.centers.size() >= max_centers { fail error.conflict(code: "too_many_centers") }
      state.centers.insert(center, Center { region, warming_limit })
    }

    http.empty(204)
  })
}

data Report is Json { capacity: Rate }

fn report(caller: ForCenter, request: Request, given: Report) -> Response {
  database.write(request, caller.by, (state, _) => {
    if not state.centers.update(caller.center, center => { center.capacity = given.capacity }) {
      fail error.not_found()
    }

    http.empty(204)
  })
}

// `State.rules` refuses this while any edge may still be sending to the center.
fn remove(caller: Engineer, request: Request, center: Name) -> Response {
  database.write(request, caller, (state, _) => {
    if not state.centers.has(center) { fail error.not_found() }
    state.centers.remove(center)
    http.empty(204)
  })
}
