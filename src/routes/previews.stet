// The routes that preview the loss of a center or a region. They change nothing.
import error
import server/http { Request }
import server/verbs { Verbs }
import ../callers { Engineer }
import ../preview { Preview }
import ../state { database }
import ../topology { Name }

pub fn add_routes(edit router: http.Router<Text>) {
  // The largest fleet takes more than a request's usual CPU time.
  router.with(http.Options { cpu: 10s }, group => {
    group.read("GET /centers/:center/preview", without_center)
    group.read("GET /regions/:region/preview", without_region)
  })
}

fn without_center(_: Engineer, request: Request, center: Name) -> Preview {
  fleet = database.read(request, state => state.fleet())
  if not fleet.topology.centers.has(center) { fail error.not_found() }
  request.compute(() => preview.of_losing(fleet, [center]))
}

fn without_region(_: Engineer, request: Request, region: Name) -> Preview {
  fleet = database.read(request, state => state.fleet())
  lost = fleet.topology.centers_in(region)
  if lost.is_empty() { fail error.not_found() }
  request.compute(() => preview.of_losing(fleet, lost))
}
