// The routes that preview the loss of a center or a region. They change nothing.
import error
import server/http { Request }
import server/verbs { Verbs }
import ../callers { Engineer }
import ../edge { DelayMs }
import ../preview { Preview }
import ../state { database }
import ../topology { Name }

pub fn add_routes(edit router: http.Router<Text>, least_gain: DelayMs) {
  // The largest fleet takes more than a request's usual CPU time.
  router.with(http.Options { cpu: 10s }, group => {
    group.read("GET /centers/:center/preview", (_: Engineer, request: Request, center: Name) => {
      without_center(request, center, least_gain)
    })

    group.read("GET /regions/:region/preview", (_: Engineer, request: Request, region: Name) => {
      without_region(request, region, least_gain)
    })
  })
}

fn without_center(request: Request, center: Name, least_gain: DelayMs) -> Preview {
  fleet = database.read(request, state => state.fleet())
  if not fleet.topology.centers.has(center) { fail error.not_found() }
  request.compute(() => preview.of_losing(fleet, [center], least_gain))
}

fn without_region(request: Request, region: Name, least_gain: DelayMs) -> Preview {
  fleet = database.read(request, state => state.fleet())
  lost = fleet.topology.centers_in(region)
  if lost.is_empty() { fail error.not_found() }
  request.compute(() => preview.of_losing(fleet, lost, least_gain))
}
