// These tests run the real server on a simulated network, disk and clock.
import json
import server/scenarios { Reply, TestClient, anonymous, as_user, kill, start }

with scenarios

fn token_of(name: Str) -> Text { "a-long-test-token-for-{name}" }

fn with_server(scene: fn()) {
  scenarios.run(
    main,
    settings: [
      "ENGINEER_TOKENS=ann:{token_of("ann")}",
      "EDGE_TOKENS=paris:{token_of("paris")},dublin:{token_of("dublin-edge")}",
      "CENTER_TOKENS=dublin:{token_of("dublin")}",
    ],
    scene,
  )
}

fn client(name: Str) -> TestClient {
  as_user(name).with_header("authorization", "Bearer {token_of(name)}")
}

fn engineer() -> TestClient { client("ann") }

fn define_center(name: Str, region: Str, warming_limit: Int) -> Reply {
  body = json.object().put("region", region).put("warming_limit", warming_limit).finish()
  engineer().put("/centers/{name}", body)
}

test "only an engineer defines a center" {
  with_server(() => {
    body = `{"region":"eu","warming_limit":100}`
    expect anonymous().put("/centers/dublin", body).status() == 401
    expect client("stranger").put("/centers/dublin", body).status() == 401
    expect client("paris").put("/centers/dublin", body).status() == 403
    expect client("dublin").put("/centers/dublin", body).status() == 403
    expect engineer().put("/centers/dublin", body).status() == 204
  })
}

test "a center stays in its region, even after a crash" {
  with_server(() => {
    expect define_center("dublin", "eu", 100).status() == 204
    kill()
    start([])
    expect define_center("dublin", "us", 100).status() == 409
    expect define_center("dublin", "eu", 50).status() == 204
  })
}

test "a bad center is refused, and so is one too many" {
  with_server(() => {
    expect define_center("Dublin", "eu", 100).status() == 404
    expect define_center("dublin", "EU", 100).status() == 400
    expect define_center("dublin", "eu", -1).status() == 400
    for i in 0..32 { expect define_center("c{i}", "eu", 1).status() == 204 }
    expect define_center("dublin", "eu", 1).status() == 409
    expect define_center("c0", "eu", 2).status() == 204
  })
}
