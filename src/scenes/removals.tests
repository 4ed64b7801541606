// Removing centers, classes and edges.
import server/scenarios { wait }
import ./helpers/calls { client, engineer, evacuate, fleet_status, planned_at }
import ./helpers/fleets { with_small_centers }
import ./helpers/sites { paris, paris_with }
import ./helpers/steps { follow_steps }

with scenarios

test "a center can't be removed until the last edge has confirmed leaving it" {
  with_small_centers(() => {
    paris_with(20, 0).report()
    follow_steps(1)
    evacuate("/centers/dublin")
    expect engineer().delete("/centers/dublin").status() == 409
    wait(10s)
    expect engineer().delete("/centers/dublin").status() == 409
    follow_steps(1)
    expect client("dublin").delete("/centers/dublin").status() == 403
    expect engineer().delete("/centers/dublin").status() == 204
    follow_steps(1)
    expect paris.shares() == `{"ohio":20}`
    expect paris_with(20, 0).try_report().json_at("splits.web.assigned") == `{"ohio":20}`
  })
}

test "removing an edge frees its capacity and its classes" {
  with_small_centers(() => {
    paris_with(20, 0).report()
    follow_steps(1)
    expect engineer().delete("/classes/web").status() == 409
    expect client("paris").delete("/edges/paris").status() == 403
    expect engineer().delete("/edges/paris").status() == 204
    expect planned_at("dublin") == 0
    expect engineer().delete("/classes/web").status() == 204
  })
}

test "a confirmation from before an edge was removed releases nothing" {
  with_small_centers(() => {
    paris_with(20, 0).report()
    follow_steps(1)
    version = paris.version()
    expect engineer().delete("/edges/paris").status() == 204
    paris_with(20, 0).report()
    wait(10s)
    paris.confirm(version)
    expect fleet_status().int_at("centers.dublin.arriving") == 20
  })
}

test "an edge that comes back with no demand gets a newer version" {
  with_small_centers(() => {
    paris_with(20, 0).report()
    follow_steps(1)
    version = paris.version()
    expect engineer().delete("/edges/paris").status() == 204
    reply = client("paris").put("/edges/paris/report", `{"demand":{},"delays_ms":{}}`)
    expect reply.int_at("version") > version
  })
}

test "an unknown edge, center or class can't be removed" {
  with_small_centers(() => {
    expect engineer().delete(each("/edges/mars", "/centers/mars", "/classes/mars")).status() == 404
  })
}
