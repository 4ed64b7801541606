import ./fixtures { confirm, fleet_of, grant, report, issue_shares, want_headroom }
import ./topology { Rate }

fn two_edges(warming_limit: Rate) -> Fleet {
  var fleet = fleet_of([("dublin", "eu", 100), ("ohio", "us", 100)], warming_limit)
  for name in ["paris", "rome"] {
    report(edit fleet, name, [("web", 100), ("private", 50)], [("dublin", 10), ("ohio", 90)])
  }

  fleet
}

test "edges share a center's warming limit" {
  var fleet = two_edges(30)
  rate: Rate = each(10, 11)
  issue_shares(edit fleet, [("paris", "web", "dublin", 20), ("rome", "web", "dublin", rate)])
  expect fleet.planned("dublin") == if rate == 10 { 30 } else { 20 }
}

test "a center isn't taken to be warm until its traffic is confirmed" {
  var fleet = two_edges(30)
  issue_shares(edit fleet, [("paris", "web", "dublin", 30)])
  expect fleet.room("dublin") == 0
  confirm(edit fleet, "paris")
  expect fleet.room("dublin") == 30
}

test "capacity isn't given to another edge until the first has left" {
  var fleet = two_edges(1000)
  issue_shares(edit fleet, [("paris", "web", "dublin", 100)])
  confirm(edit fleet, "paris")
  for _ in 0..2 {
    issue_shares(edit fleet, [("paris", "web", "ohio", 100), ("rome", "web", "dublin", 100)])
    expect (fleet.planned("dublin"), fleet.leaving("dublin")) == (0, 100)
  }

  confirm(edit fleet, "paris")
  issue_shares(edit fleet, [("rome", "web", "dublin", 100)])
  expect fleet.planned("dublin") == 100
}

test "a plan that's out of date can't break a restriction or exceed the demand" {
  var fleet = two_edges(1000)
  issue_shares(edit fleet, [
    ("paris", "private", "ohio", 50),
    ("paris", "web", "gone", 50),
    ("gone", "web", "ohio", 50),
    ("rome", "private", "dublin", 80),
  ])

  expect (fleet.planned("dublin"), fleet.planned("ohio"), fleet.planned("gone")) == (50, 0, 0)
}

test "a move is skipped if its destination went out of reach after it was planned" {
  var fleet = two_edges(1000)
  issue_shares(edit fleet, [("paris", "web", "ohio", 100)])
  report(edit fleet, "paris", [("web", 100)], [("ohio", 90)])
  issue_shares(edit fleet, [("paris", "web", "dublin", 100)])
  expect fleet.planned("ohio") == 100
}

test "an edge that's silent gives way last, however lately it reported" {
  var fleet = two_edges(1000)
  issue_shares(edit fleet, [("paris", "web", "dublin", 60), ("rome", "web", "dublin", 40)])
  for name in ["paris", "rome"] { confirm(edit fleet, name) }
  for step in 1..=12 {
    confirm(edit fleet, "rome")
    if step == 12 { fleet.topology.centers["dublin"].capacity = 90 }
    report(edit fleet, "paris", [("web", 100 + step)], [("dublin", 10)])
    fleet.take_step(Map())
  }

  expect fleet.edges.map((_, edge) => edge.planned("dublin")) == [60, 30]
}

test "a step sheds just what's over capacity, from the edge that was heard from last" {
  var fleet = two_edges(1000)
  issue_shares(edit fleet, [("paris", "web", "dublin", 60), ("rome", "private", "dublin", 40)])
  fleet.steps_taken += 1
  (heard, other) = each(("paris", "rome"), ("rome", "paris"))
  confirm(edit fleet, heard)

  // The plan says nothing of the loss, as if it had been made before it.
  fleet.topology.centers["dublin"].capacity = each(90, 30)
  before = fleet.edges[other].planned("dublin")
  fleet.take_step(Map())

  capacity = fleet.topology.centers["dublin"].capacity
  expect (fleet.planned("dublin"), fleet.leaving("dublin")) == (capacity, 100 - capacity)
  expect fleet.edges[other].planned("dublin") == min(before, capacity)
}

// Paris and Rome each have 30 at Dublin, and 20 of headroom there. Paris has 10 more at Ohio.
fn two_edges_with_headroom() -> Fleet {
  var fleet = fleet_of([("dublin", "eu", 100), ("ohio", "us", 100)], 1000)
  want_headroom(edit fleet, 100)
  for name in ["paris", "rome"] {
    report(edit fleet, name, [("web", 30)], [("dublin", 10), ("ohio", 90)])
    issue_shares(edit fleet, [(name, "web", "dublin", 30)])
    grant(edit fleet, name, "web", "dublin", 20)
  }

  grant(edit fleet, "paris", "web", "ohio", 10)
  fleet
}

fn silence_paris(edit fleet: Fleet) {
  fleet.steps_taken += 12
  confirm(edit fleet, "rome")
}

// Takes a step with an empty plan, and returns each edge's visitors and headroom at Dublin.
fn cut_at_dublin(edit fleet: Fleet) -> List<(Int, Int)> {
  fleet.take_step(Map())
  fleet.edges.map((_, edge) => (Int(edge.splits["web"].rate_to("dublin")), edge.headroom("dublin")))
}

test "at a center that's over its capacity, every edge's headroom goes before any visitor" {
  var fleet = two_edges_with_headroom()
  fleet.topology.centers["dublin"].capacity = 65
  expect cut_at_dublin(edit fleet) == [(30, 0), (30, 5)]
  fleet.topology.centers["dublin"].capacity = 56
  expect cut_at_dublin(edit fleet) == [(26, 0), (30, 0)]
  expect fleet.edges["paris"].splits["web"].rate_to("ohio") == 4
}

test "a silent edge's headroom goes after others' visitors, and before its own" {
  var fleet = two_edges_with_headroom()
  silence_paris(edit fleet)
  for (capacity, paris, rome) in [
    (60, (30, 20), (10, 0)),
    (35, (30, 5), (0, 0)),
    (25, (25, 0), (0, 0)),
  ] {
    fleet.topology.centers["dublin"].capacity = capacity
    expect cut_at_dublin(edit fleet) == [paris, rome]
  }
}

test "headroom over a warming limit is cut whatever the plan, and a silent edge's last" {
  var fleet = two_edges_with_headroom()
  silence_paris(edit fleet)
  for (limit, paris, rome) in [(40, 20, 20), (25, 20, 5), (15, 15, 0)] {
    fleet.topology.centers["dublin"].warming_limit = limit
    expect cut_at_dublin(edit fleet) == [(30, paris), (30, rome)]
  }
}

type Call = paris_reports(u8) | rome_reports(u8) | rome_confirms(u8)

test "a confirmation is new only if it reaches one of the edge's own unconfirmed versions" (
  head_start: List<u8>,
  calls: List<Call>,
) {
  var fleet = fleet_of([], 1)
  for web in head_start { report(edit fleet, "paris", [("web", web)], []) }
  report(edit fleet, "rome", [], [])

  var unconfirmed: List<Int> = [fleet.edges["rome"].version], steps_behind = 0
  for call in calls {
    before = fleet.edges["rome"]
    match call {
      :paris_reports(web) => report(edit fleet, "paris", [("web", web)], [])
      :rome_reports(web) => report(edit fleet, "rome", [("web", web)], [])
      :rome_confirms(choice) => {
        number = Int(choice) % (before.version + 1)
        fleet.edges["rome"].confirm(number)
        is_new = unconfirmed.any(own => own <= number)
        expect is_new or fleet.edges["rome"] == before
        if is_new { steps_behind = 0 }
        unconfirmed.retain(own => own > number)
      }
    }

    newest = fleet.edges["rome"].version
    if newest != before.version { unconfirmed.push(newest) }
    if not unconfirmed.is_empty() { steps_behind += 1 }
    fleet.take_step(Map())
    expect fleet.edges["rome"].steps_behind == min(steps_behind, 12)
  }
}
