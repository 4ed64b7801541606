// What an engineer does and sees, for the scenes in this folder. A helper that returns no reply
// expects its call to be accepted.
import json
import server/scenarios { Reply, TestClient, as_user }
import /src/main { token_of }

pub fn client(name: Str) -> TestClient {
  as_user(name).with_header("authorization", "Bearer {token_of(name)}")
}

pub fn engineer() -> TestClient { client("ann") }

// Centers

pub fn define_center(name: Str, region: Str, warming_limit: Int) -> Reply {
  body = json.object().put("region", region).put("warming_limit", warming_limit).finish()
  engineer().put("/centers/{name}", body)
}

pub fn add_center(name: Str, region: Str, capacity: Int, warming_limit: Int) {
  expect define_center(name, region, warming_limit).status() == 204
  set_capacity(name, capacity)
}

pub fn set_capacity(center: Str, capacity: Int, caller: TestClient = engineer()) {
  body = json.object().put("capacity", capacity).finish()
  expect caller.put("/centers/{center}/report", body).status() == 204
}

pub fn set_warming_limit(center: Str, limit: Int) {
  expect define_center(center, region_of(center), limit).status() == 204
}

pub fn set_region(center: Str, region: Str) {
  expect define_center(center, region, warming_limit_of(center)).status() == 204
}

// `place` is a path such as "/centers/dublin" or "/regions/eu".
pub fn evacuate(place: Str) {
  expect engineer().put("{place}/evacuation", "").status() == 204
}

pub fn end_evacuation(place: Str) {
  expect engineer().delete("{place}/evacuation").status() == 204
}

// Classes

// "web" may go anywhere, and "private" has to stay in the EU.
pub fn define_classes() {
  expect engineer().put("/classes/web", `{"regions":null}`).status() == 204
  expect engineer().put("/classes/private", `{"regions":["eu"]}`).status() == 204
}

// Both are JSON, so that they can be malformed.
pub fn define_web(percent: Str, regions: Str = "null") -> Reply {
  engineer().put("/classes/web", "\{\"regions\":{regions},\"headroom_percent\":{percent}\}")
}

pub fn set_web(headroom_percent: Int, regions: Str = "null") {
  expect define_web("{headroom_percent}", regions).status() == 204
}

// The status

pub fn fleet_status() -> Reply { engineer().get("/status") }

pub fn steps_taken() -> Int { fleet_status().int_at("steps_taken") }

pub fn region_of(center: Str) -> Text { fleet_status().text_at("centers.{center}.region") }

pub fn warming_limit_of(center: Str) -> Int {
  fleet_status().int_at("centers.{center}.warming_limit")
}

pub fn is_evacuated(center: Str) -> Bool {
  json.decode<Bool>(fleet_status().json_at("centers.{center}.is_evacuated"))
}

pub fn planned_at(center: Str) -> Int { fleet_status().int_at("centers.{center}.planned") }

// A center's planned load, and its headroom, arriving and leaving traffic.
pub fn load_at(center: Str) -> List<Int> {
  shown = fleet_status()
  ["planned", "headroom", "arriving", "leaving"].map(
    part => shown.int_at("centers.{center}.{part}")
  )
}
