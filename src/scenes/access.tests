// Who may call each route.
import server/scenarios { anonymous }
import ../main { with_server }
import ./helpers/calls { client, define_classes, engineer, fleet_status }
import ./helpers/fleets { with_small_centers }
import ./helpers/sites { Site, dublin_edge }

with scenarios

test "only an engineer defines a center" {
  with_server(() => {
    body = `{"region":"eu","warming_limit":100}`
    expect anonymous().put("/centers/dublin", body).status() == 401
    expect client("stranger").put("/centers/dublin", body).status() == 401
    expect client("paris").put("/centers/dublin", body).status() == 403
    expect client("dublin").put("/centers/dublin", body).status() == 403
    expect engineer().put("/centers/dublin", body).status() == 204
  })
}

test "only a center or an engineer reports its capacity" {
  with_small_centers(() => {
    body = `{"capacity":5}`
    expect client("dublin").put("/centers/dublin/report", body).status() == 204
    expect client("dublin").put("/centers/ohio/report", body).status() == 403
    expect client("dublin-edge").put("/centers/dublin/report", body).status() == 403
    expect engineer().put("/centers/mars/report", body).status() == 404
  })
}

test "only an edge or an engineer speaks for that edge" {
  with_server(() => {
    define_classes()
    for (name, is_allowed) in [
      ("paris", false),
      ("dublin", false),
      ("dublin-edge", true),
      ("ann", true),
    ] {
      site = Site { ..dublin_edge(1, 1), caller: name }
      statuses = [site.try_report().status(), site.splits().status(), site.try_confirm(0).status()]
      expect statuses == if is_allowed { [200, 200, 204] } else { [403, 403, 403] }
    }
  })
}

test "no edge or center may use an engineer's route, even on itself" {
  with_small_centers(() => {
    caller = client(each("dublin", "dublin-edge"))
    dublin_edge(1, 1).report()
    before = fleet_status().body
    for path in ["/status", "/centers/dublin/preview", "/regions/eu/preview"] {
      expect caller.get(path).status() == 403
    }

    for path in [
      "/centers/dublin", "/classes/web", "/centers/dublin/evacuation", "/regions/eu/evacuation",
    ] {
      expect caller.put(path, "").status() == 403 and caller.delete(path).status() == 403
    }

    expect caller.delete("/edges/dublin").status() == 403
    expect fleet_status().body == before
  })
}

test "the health check needs no token" {
  with_server(() => expect anonymous().get("/healthz").status() == 200)
}
