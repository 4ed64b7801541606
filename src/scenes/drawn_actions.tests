// Drawn calls, silences and crashes, with a step after each.
import json
import server/scenarios { power_loss, start, wait }
import ../topology { Percent }
import ./helpers/calls {
  define_center, engineer, fleet_status, region_of, set_capacity, set_warming_limit, set_web,
}
import ./helpers/fleets { with_small_centers }
import ./helpers/sites { Site, paris_with }
import ./helpers/steps { expect_steps }

with scenarios

type Action =
  | report(edge: Bool, web: u8, private: u8)
  | confirm(edge: Bool)
  | set_capacity(center: Bool, capacity: u8)
  | set_warming_limit(center: Bool, limit: u8)
  | correct(center: Bool, region: Bool)
  | restrict(region: Bool?, percent: Percent)
  | evacuate(region: Bool, is_on: Bool)
  | remove(edge: Bool)
  | fall_silent
  | crash

fn edge_named(is_paris: Bool, web: Int = 0, private: Int = 0) -> Site {
  Site { ..paris_with(web, private), name: if is_paris { "paris" } else { "rome" }, caller: "ann" }
}

fn center_named(is_eu: Bool) -> Text {
  if is_eu { "dublin" } else { "ohio" }
}

fn region_named(is_eu: Bool) -> Text {
  if is_eu { "eu" } else { "us" }
}

// For each of the edges' splits, its class and its visitors at each center.
fn visitors() -> List<(Text, Map<Text, Int>)> {
  var found = List<(Text, Map<Text, Int>)>()
  for edge in [true, false] {
    issued = edge_named(edge).splits()
    if issued.status() == 404 { continue }
    for class in ["web", "private"] {
      found.push((class, json.decode<Map<Text, Int>>(issued.json_at("splits.{class}.assigned"))))
    }
  }

  found
}

fn try_correction(center: Str, region: Str) {
  (shown, before) = (fleet_status(), visitors())
  is_barred = before.any(((class, assigned)) => {
    regions = shown.json_at("classes.{class}.regions")
    assigned.has(center) and regions != "null" and not regions.contains(json.quote(region))
  })

  answer = define_center(center, region, shown.int_at("centers.{center}.warming_limit")).status()
  expect visitors() == before
  if is_barred {
    expect answer == 409 and fleet_status().body == shown.body
  } else {
    expect answer == 204 and region_of(center) == region
  }
}

fn perform(action: Action) {
  match action {
    :report(edge, web, private) => edge_named(edge, web, private).report()
    :confirm(edge) => {
      site = edge_named(edge)
      if site.splits().status() != 404 { site.confirm(site.version()) }
    }
    :set_capacity(center, capacity) => set_capacity(center_named(center), capacity)
    :set_warming_limit(center, limit) => set_warming_limit(center_named(center), Int(limit) + 1)
    :correct(center, region) => try_correction(center_named(center), region_named(region))
    :restrict(region, percent) => {
      regions = if region is some(is_eu) { "[\"{region_named(is_eu)}\"]" } else { "null" }
      set_web(percent, regions)
    }
    :evacuate(region, is_on) => {
      name = region_named(region)
      path = "/regions/{name}/evacuation"
      is_known = ["dublin", "ohio"].any(center => region_of(center) == name)
        or (not is_on and fleet_status().json_at("evacuated_regions").contains(json.quote(name)))
      expect (if is_on { engineer().put(path, "") } else { engineer().delete(path) }).status()
        == if is_known { 204 } else { 404 }
    }
    :remove(edge) => {
      is_known = edge_named(edge).splits().status() == 200
      expect engineer().delete("/edges/{edge_named(edge).name}").status()
        == if is_known { 204 } else { 404 }
    }
    :fall_silent => expect_steps(12)
    :crash => {
      paths = ["/status", "/edges/paris/splits", "/edges/rome/splits"]
      before = paths.map(path => engineer().get(path).body)
      power_loss()
      start([])
      wait(3s)
      expect paths.map(path => engineer().get(path).body) == before
    }
  }
}

// A rule in `State.rules` that was too strict would refuse a request here, or stop the steps.
test "every fair request and step is saved, and a crash loses none" (
  percent: Percent,
  actions: List<Action>,
) {
  set_time_limit(120s)
  with_small_centers(() => {
    perform(:restrict(none, percent))
    perform(:report(true, 90, 40))
    perform(:report(false, 60, 20))
    for action in actions {
      perform(action)
      expect_steps(1)
    }
  })
}
