// What the routes accept, refuse and reply.
import json
import server/scenarios { wait }
import ../main { with_server }
import ./helpers/calls {
  add_center, client, define_center, define_classes, define_web, engineer, fleet_status,
  set_capacity, steps_taken,
}
import ./helpers/fleets { with_centers, with_small_centers }
import ./helpers/sites { paris, paris_near_cork, paris_with }
import ./helpers/steps { follow_steps, step_with }

with scenarios

test "a bad center is refused, and so is one too many" {
  with_server(() => {
    expect define_center("Dublin", "eu", 100).status() == 404
    expect define_center("dublin", "EU", 100).status() == 400
    expect define_center("dublin", "eu", -1).status() == 400
    expect define_center("dublin", "eu", 0).status() == 400
    for i in 0..32 { expect define_center("c{i}", "eu", 1).status() == 204 }
    expect define_center("dublin", "eu", 1).status() == 409
    expect define_center("c0", "eu", 2).status() == 204
  })
}

test "a class has to say where it may go" {
  with_server(() => {
    for body in [`{}`, `{"regions":[]}`, `{"region":["eu"]}`, `{"regions":["EU"]}`] {
      expect engineer().put("/classes/private", body).status() == 400
    }

    expect client("paris").put("/classes/private", `{"regions":null}`).status() == 403
  })
}

test "a class may name as many regions as there can be, and no more" {
  with_server(() => {
    for (count, expected) in [(32, 204), (33, 400)] {
      body = json.object().put("regions", List.filled_by(count, i => "r{i}")).finish()
      expect engineer().put("/classes/private", body).status() == expected
    }
  })
}

test "a class's headroom is a whole percentage, which is 0 if it's left out" {
  with_server(() => {
    for percent in ["0", "100", "20"] {
      expect define_web(percent).status() == 204
      expect fleet_status().json_at("classes.web.headroom_percent") == percent
    }

    before = fleet_status().body
    for percent in ["101", "-1", "2.5", "null", `"5"`] {
      expect define_web(percent).status() == 400
    }

    expect fleet_status().body == before

    define_classes()
    expect fleet_status().int_at("classes.web.headroom_percent") == 0
  })
}

test "a new restriction doesn't wait for a step" {
  with_small_centers(() => {
    paris_with(80, 0).report()
    follow_steps(1)
    expect engineer().put("/classes/web", `{"regions":["us"]}`).status() == 204
    expect paris.split() == `{"demand":80,"assigned":{"ohio":30},"headroom":{},"unserved":50}`
  })
}

test "an edge reports, reads its splits and confirms them" {
  with_server(() => {
    define_classes()
    expect paris.splits().status() == 404 and paris.try_confirm(0).status() == 404
    reply = paris_with(70, 30).try_report()
    expect reply.json_at("splits.web") == `{"demand":70,"assigned":{},"headroom":{},"unserved":70}`
    expect paris.splits().body == reply.body
    expect paris.try_confirm(reply.int_at("version") + 1).status() == 409
    expect paris.try_confirm(reply.int_at("version")).status() == 204
  })
}

test "a bad report is refused" {
  with_server(() => {
    expect paris_with(1, 1).try_report().status() == 422
    define_classes()
    expect paris_with(-1, 0).try_report().status() == 400
      and paris_with(1_000_000_001, 0).try_report().status() == 400
    slow = `{"demand":{},"delays_ms":{"dublin":60001}}`
    expect client("paris").put("/edges/paris/report", slow).status() == 400
    expect paris.splits().status() == 404
  })
}

test "what an edge or a center sends is always acted on, even under a used idempotency key" {
  with_small_centers(() => {
    edge = client("paris").with_header("idempotency-key", "a-key-that-is-used-again")
    dublin = client("dublin").with_header("idempotency-key", "a-key-that-is-used-again")
    for capacity in [50, 60] {
      reply = edge.put("/edges/paris/report", paris_with(80, 0).report_body())
      expect reply.body == paris.splits().body
      confirmation = json.object().put("version", reply.int_at("version")).finish()
      expect edge.post("/edges/paris/confirm", confirmation).status() == 204
      set_capacity("dublin", capacity, dublin)
      wait(10s)
    }
  })
}

test "the status shows traffic that's on the move, and who hasn't confirmed it" {
  with_small_centers(() => {
    paris_with(80, 0).report()
    follow_steps(1)
    expect paris.unserved() == 20
    wait(10s)
    shown = fleet_status()
    expect shown.int_at("steps_taken") == 2
    expect shown.int_at("centers.dublin.planned") == 60
    expect shown.int_at("centers.dublin.arriving") == 30
    expect shown.int_at("centers.ohio.leaving") == 10
    expect shown.int_at("edges.paris.confirmed") < shown.int_at("edges.paris.version")
    expect shown.json_at("classes")
      == `{"private":{"regions":["eu"],"headroom_percent":0},"web":{"regions":null,"headroom_percent":0}}`
    expect client("paris").get("/status").status() == 403
  })
}

test "a delay to an unknown center is ignored, until it's reported again once there is one" {
  with_centers(capacity: 1000, warming_limit: 1000, () => {
    step_with([paris_with(100)])
    site = paris_near_cork(cork_ms: 1)
    site.keep_up()
    add_center("cork", "eu", capacity: 1000, warming_limit: 1000)
    follow_steps(2)
    expect steps_taken() == 3 and paris.shares() == `{"dublin":100}`
    step_with([site])
    expect paris.shares() == `{"cork":100}`
  })
}

test "a center's name and its region may each have 40 letters, and no more" {
  with_server(() => {
    (longest, too_long) = ("a".repeat(40), "a".repeat(41))
    expect define_center(longest, longest, 1000).status() == 204
    expect define_center(too_long, longest, 1000).status() == 404
    expect define_center(longest, too_long, 1000).status() == 400
  })
}
