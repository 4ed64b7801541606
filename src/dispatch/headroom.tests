import ../fixtures { Runner, confirm, fleet_of, grant, report, issue_shares, want_headroom }

const runner = Runner { least_gain: 5 }

fn headroom_of(fleet: Fleet, name: Str) -> List<Int> {
  fleet.topology.centers.map((center, _) => fleet.edges[name].headroom(center))
}

fn three_centers() -> Fleet {
  fleet_of([("cork", "eu", 1000), ("dublin", "eu", 1000), ("ohio", "us", 1000)], 1000)
}

test "edges that a center can't give headroom ask their next nearest, after those who asked it first" {
  var fleet = three_centers()
  report(edit fleet, "paris", [("web", 100)], [("cork", 10), ("dublin", 20), ("ohio", 90)])
  report(edit fleet, "rome", [("web", 300)], [("cork", 10), ("ohio", 90)])
  report(edit fleet, "oslo", [("private", 50)], [("dublin", 20), ("ohio", 10)])
  runner.run(edit fleet, 1)
  want_headroom(edit fleet, 20)
  fleet.topology.centers["cork"].capacity = 420
  fleet.topology.centers["dublin"].warming_limit = 14
  runner.run(edit fleet, 1)
  expect fleet.edges.keys().map(name => headroom_of(fleet, name))
    == [[5, 4, 11], [15, 0, 45], [0, 10, 0]]
}

test "of two centers that are as near, the first by name is asked for headroom first" {
  var fleet = three_centers()
  want_headroom(edit fleet, 20)
  report(edit fleet, "azores", [("web", 101)], [("ohio", 40), ("dublin", 40), ("cork", 41)])
  runner.run(edit fleet, 2)
  expect headroom_of(fleet, "azores") == [0, 21, 0]
}

test "no edge's headroom is taken back just to give it to others" {
  var fleet = three_centers()
  want_headroom(edit fleet, 20)
  fleet.topology.centers["ohio"].warming_limit = 20
  for name in ["boston", "denver"] {
    report(edit fleet, name, [("web", 100)], [("ohio", 20)])
    runner.run(edit fleet, 8)
  }

  expect (headroom_of(fleet, "boston"), headroom_of(fleet, "denver")) == ([0, 0, 20], [0, 0, 0])
}

test "headroom takes no room from visitors, even if there's less than when the step was planned" {
  var fleet = three_centers()
  report(edit fleet, "boston", [("web", 100)], [("ohio", 20)])
  runner.run(edit fleet, 1)
  want_headroom(edit fleet, 20)
  report(edit fleet, "denver", [("web", 25)], [("ohio", 20)])
  runner.step_during(edit fleet, it => it.topology.centers["ohio"].warming_limit = 30)
  expect fleet.edges["denver"].splits["web"].unserved == 0 and fleet.headroom("ohio") == 5
}

test "the slowest headroom moves first, into what's left once others have what they lack" {
  var fleet = three_centers()
  report(edit fleet, "paris", [("web", 100)], [("cork", 10), ("dublin", 20), ("ohio", 90)])
  report(edit fleet, "rome", [("web", 50)], [("cork", 10)])
  runner.run(edit fleet, 1)
  want_headroom(edit fleet, 20)
  for center in ["dublin", "ohio"] { grant(edit fleet, "paris", "web", center, 10) }
  fleet.topology.centers["cork"].warming_limit = 23
  runner.run(edit fleet, 1)
  expect (headroom_of(fleet, "paris"), headroom_of(fleet, "rome")) == ([13, 7, 0], [10, 0, 0])
}

test "headroom doesn't speed up a move or an evacuation" {
  var fleet = three_centers()
  want_headroom(edit fleet, 20)
  report(edit fleet, "paris", [("web", 100)], [("dublin", 10), ("ohio", 90)])
  runner.run(edit fleet, 1)
  report(edit fleet, "paris", [("web", 100)], [("dublin", 90), ("ohio", 10)])
  grant(edit fleet, "paris", "web", "ohio", 20)
  fleet.topology.centers["ohio"].warming_limit = 30
  fleet.topology.centers["dublin"].is_evacuated = each(false, true)
  runner.run(edit fleet, 1)
  expect fleet.edges["paris"].splits["web"].rate_to("ohio") == 30
  expect headroom_of(fleet, "paris") == [0, 0, 20]
}

test "visitors who use headroom while a step is being planned keep their place" {
  var fleet = three_centers()
  want_headroom(edit fleet, 20)
  report(edit fleet, "paris", [("web", 100)], [("dublin", 10), ("ohio", 90)])
  runner.run(edit fleet, 1)
  report(edit fleet, "rome", [("web", 25)], [("dublin", 10)])
  fleet.topology.centers["dublin"].capacity = 130
  runner.step_during(edit fleet, it => {
    report(edit it, "paris", [("web", 115)], [("dublin", 10), ("ohio", 90)])
    it.topology.centers["dublin"].is_evacuated = each(false, true)
  })

  expect fleet.edges["paris"].splits["web"].unserved == 0
}

fn served_at(fleet: Fleet, name: Str, center: Str) -> Int {
  fleet.edges[name].splits["web"].rate_to(center)
}

test "headroom gives way to visitors who would lower their delay, and is asked for elsewhere" {
  var fleet = three_centers()
  fleet.topology.centers["dublin"].capacity = 120
  want_headroom(edit fleet, 20)
  report(edit fleet, "paris", [("web", 100)], [("dublin", 10), ("cork", 90)])
  report(edit fleet, "rome", [("web", 15)], [("ohio", 90)])
  runner.run(edit fleet, 1)
  report(edit fleet, "rome", [("web", 15)], [("dublin", 10), ("ohio", 90)])
  runner.run(edit fleet, 1)
  expect headroom_of(fleet, "paris") == [15, 5, 0] and served_at(fleet, "rome", "dublin") == 0
  runner.run(edit fleet, 1)
  expect headroom_of(fleet, "paris") == [15, 5, 0] and served_at(fleet, "rome", "dublin") == 15
}

test "headroom gives way to a trade, whether it fills the two centers or their detour" {
  var fleet = three_centers()
  (trading, detour) = each((120, 0), (100, 40))
  for center in ["cork", "dublin"] { fleet.topology.centers[center].capacity = trading }
  fleet.topology.centers["ohio"].capacity = detour
  want_headroom(edit fleet, 20)
  for (near, far) in [("cork", "dublin"), ("dublin", "cork")] {
    expect fleet.topology.centers.all((center, _) => fleet.room(center) == 0)
      or fleet.edges.is_empty()
    report(edit fleet, "paris", [("web", 100)], [(near, 10), (far, 50), ("ohio", 90)])
    report(edit fleet, "rome", [("web", 100)], [(near, 50), (far, 10), ("ohio", 90)])
    runner.run(edit fleet, 12)
    expect served_at(fleet, "paris", near) == 100 and served_at(fleet, "rome", far) == 100
    expect headroom_of(fleet, "paris").sum() == 20 and headroom_of(fleet, "rome").sum() == 20
  }
}

test "headroom stays out of the capacity that an evacuation will need later" {
  var fleet = three_centers()
  fleet.topology.centers["ohio"].capacity = 150
  report(edit fleet, "boston", [("web", 45)], [("ohio", 20)])
  report(edit fleet, "paris", [("web", 100)], [("dublin", 10), ("ohio", 90)])
  runner.run(edit fleet, 1)
  want_headroom(edit fleet, 20)
  grant(edit fleet, "boston", "web", "ohio", 9)
  fleet.topology.centers["ohio"].warming_limit = 30
  fleet.topology.centers["dublin"].is_evacuated = true
  for moved in [30, 60, 90, 100, 100] {
    runner.run(edit fleet, 1)
    expect served_at(fleet, "paris", "ohio") == moved and fleet.headroom("ohio") == 5
  }
}

// Paris and Rome each have 30 at Dublin, and Ohio is their only other center.
fn two_in_dublin() -> Fleet {
  var fleet = three_centers()
  for name in ["paris", "rome"] {
    report(edit fleet, name, [("web", 30)], [("dublin", 10), ("ohio", 90)])
  }

  runner.run(edit fleet, 1)
  want_headroom(edit fleet, 50)
  fleet
}

fn unserved(fleet: Fleet) -> List<Int> {
  fleet.edges.map((_, edge) => Int(edge.splits["web"].unserved))
}

test "a failed center's visitors use their headroom before they take any warming" {
  var fleet = two_in_dublin()
  for name in ["paris", "rome"] { grant(edit fleet, name, "web", "ohio", 15) }
  fleet.topology.centers["ohio"].warming_limit = 30
  fleet.topology.centers["dublin"].capacity = 0
  runner.run(edit fleet, 1)
  expect unserved(fleet) == [0, 0]
}

test "a center sheds first those who have headroom elsewhere, and only as many as it has to" {
  var fleet = two_in_dublin()
  name = each("paris", "rome")
  grant(edit fleet, name, "web", "ohio", 15)
  fleet.topology.centers["ohio"].warming_limit = 1
  fleet.topology.centers["dublin"].capacity = 50
  runner.run(edit fleet, 1)
  expect unserved(fleet) == [0, 0] and served_at(fleet, name, "ohio") == 10
}

test "those who lose their place don't use headroom that would cost another visitor theirs" {
  var fleet = two_in_dublin()
  report(edit fleet, "boston", [("web", 40)], [("ohio", 20)])
  issue_shares(edit fleet, [("boston", "web", "ohio", 40)])
  grant(edit fleet, "paris", "web", "ohio", 15)
  if each(true, false) {
    fleet.topology.centers["dublin"].capacity = 0
  } else {
    fleet.topology.centers["dublin"].is_evacuated = true
  }

  fleet.topology.centers["ohio"].capacity = 45
  fleet.steps_taken += 1
  confirm(edit fleet, "boston")  // It would be the first to give way.
  runner.run(edit fleet, 1)
  expect served_at(fleet, "boston", "ohio") == 40 and fleet.planned("ohio") <= 45
  runner.run(edit fleet, 1)
  expect served_at(fleet, "boston", "ohio") == 40 and unserved(fleet).sum() == 55
}
