import random
import ../fixtures { Runner, confirm, confirm_all, fleet_of, report, issue_shares, want_headroom }
import ../topology { Rate }

const runner = Runner { least_gain: 5 }

fn keep_up_near_ohio(edit fleet: Fleet, name: Str, web: Rate) {
  report(edit fleet, name, [("web", web)], [("ohio", 10)])
  confirm(edit fleet, name)
}

// Paris has 300 at Dublin. Boston has 100 at Ohio, which warms up by 30 a step.
fn paris_and_boston() -> Fleet {
  var fleet = fleet_of([("dublin", "eu", 1000), ("ohio", "us", 1000)], 1000)
  report(edit fleet, "paris", [("web", 300)], [("dublin", 10), ("ohio", 90)])
  keep_up_near_ohio(edit fleet, "boston", 100)
  issue_shares(edit fleet, [("paris", "web", "dublin", 300), ("boston", "web", "ohio", 100)])
  confirm_all(edit fleet)
  fleet.topology.centers["ohio"].warming_limit = 30
  fleet
}

// Paris's visitors at Dublin and at Ohio, and those who are unserved.
fn paris(fleet: Fleet) -> (Int, Int, Int) {
  split = fleet.edges["paris"].splits["web"]
  (split.rate_to("dublin"), split.rate_to("ohio"), split.unserved)
}

test "nobody is moved off a center that recovered during the step, or only its excess" {
  var fleet = paris_and_boston()
  (capacity, expected) = each((300, (300, 0, 0)), (260, (260, 30, 10)))
  fleet.topology.centers["dublin"].capacity = 0
  runner.step_during(edit fleet, it => it.topology.centers["dublin"].capacity = capacity)
  expect paris(fleet) == expected
}

test "an evacuation gets half of the room that a confirmation frees during the step" {
  var fleet = paris_and_boston()
  keep_up_near_ohio(edit fleet, "boston", 500)
  issue_shares(edit fleet, [("boston", "web", "ohio", each(110, 130))])
  fleet.topology.centers["dublin"].is_evacuated = true
  runner.step_during(edit fleet, it => confirm(edit it, "boston"))
  expect paris(fleet) == (285, 15, 0) and fleet.edges["boston"].arriving("ohio") == 15
}

test "evacuated visitors aren't dropped if capacity for them comes during the step" {
  var fleet = paris_and_boston()
  fleet.topology.centers["ohio"].capacity = 100
  fleet.topology.centers["dublin"].is_evacuated = true
  is_raised = each(true, false)
  runner.step_during(edit fleet, it => if is_raised {
    it.topology.centers["ohio"].capacity = 200
  } else {
    keep_up_near_ohio(edit it, "boston", 0)
  })

  expect paris(fleet) == (70, 30, 200)
}

test "an evacuation finishes, though another edge's headroom comes and goes during each step" {
  var fleet = paris_and_boston()
  want_headroom(edit fleet, 100)
  fleet.topology.centers["ohio"].capacity = 100
  fleet.topology.centers["dublin"].is_evacuated = true
  (between, during) = each((80, 100), (100, 80))
  for _ in 0..3 {
    keep_up_near_ohio(edit fleet, "boston", between)
    runner.step_during(edit fleet, it => keep_up_near_ohio(edit it, "boston", during))
    confirm(edit fleet, "paris")
  }

  expect paris(fleet) == (0, 100 - during, 200 + during)
}

test "a failed center's visitors are served, though forty nearer edges waver by 3%" {
  var fleet = fleet_of([("dublin", "eu", 10_000), ("ohio", "us", 100_000)], 100_000)
  report(edit fleet, "paris", [("web", 10_000)], [("dublin", 10), ("ohio", 90)])
  for i in 0..40 {
    report(edit fleet, "e{i}", [("web", 1000)], [("ohio", 10 + i)])
  }

  runner.run(edit fleet, 1)
  expect paris(fleet) == (10_000, 0, 0)

  fleet.topology.centers["ohio"].warming_limit = 300
  fleet.topology.centers["dublin"].capacity = 0
  var rng = random.new(1)
  for _ in 0..75 {
    for i in 0..40 {
      report(edit fleet, "e{i}", [("web", 970 + rng.below(61))], [("ohio", 10 + i)])
    }

    runner.run(edit fleet, 1)
  }

  expect paris(fleet) == (0, 10_000, 0)
}

test "delay decides who gets capacity that one step uses up, however long others have waited" {
  var fleet = paris_and_boston()
  fleet.topology.centers["dublin"].capacity = 0
  fleet.topology.centers["ohio"].capacity = 100
  runner.run(edit fleet, 1)

  (capacity, for_paris) = each((130, 0), (131, 15))
  fleet.topology.centers["ohio"].capacity = capacity
  keep_up_near_ohio(edit fleet, "boston", 500)
  runner.run(edit fleet, 1)
  expect paris(fleet) == (0, for_paris, 300 - for_paris) and fleet.planned("ohio") == 130
}

test "the longest waiting get half of what an evacuation leaves, and pass on what they don't use" {
  var fleet = paris_and_boston()
  (web, expected) = each((50, [8, 0, 7]), (3, [3, 5, 7]))
  fleet.topology.centers["ohio"].capacity = 100
  for (name, demand) in [("lima", web), ("perth", 50)] {
    report(edit fleet, name, [("web", demand)], [("ohio", 200)])
    runner.run(edit fleet, 1)
  }

  fleet.topology.centers["ohio"].capacity = 1000
  fleet.topology.centers["dublin"].is_evacuated = true
  keep_up_near_ohio(edit fleet, "denver", 50)
  runner.run(edit fleet, 1)
  expect paris(fleet) == (285, 15, 0)
  expect ["lima", "perth", "denver"].map(name => fleet.edges[name].planned("ohio")) == expected
}
