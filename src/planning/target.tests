import ../fixtures { fleet_of, report, issue_shares }
import ../topology { Rate }

fn targets(fleet: Fleet, least_gain: DelayMs = 0) -> List<List<Int>> {
  solve(fleet, least_gain).map(stream => stream.links.map(link => Int(link.target)))
}

fn two_centers() -> Fleet { fleet_of([("dublin", "eu", 100), ("ohio", "us", 100)], 1000) }

test "the nearest center goes to the edge that gains most from it" {
  var fleet = two_centers()
  report(edit fleet, "london", [("web", 100)], [("dublin", 10), ("ohio", 70)])
  report(edit fleet, "cairo", [("web", 60)], [("dublin", 60), ("ohio", 200)])
  expect targets(fleet) == [[40, 60], [60, 0]]
}

test "traffic that can go anywhere makes way for restricted traffic" {
  var fleet = two_centers()
  report(edit fleet, "paris", [("web", 100), ("private", 130)], [("dublin", 0), ("ohio", 60_000)])
  issue_shares(edit fleet, [("paris", "web", "dublin", 100)])
  expect targets(fleet, each(0, 60_000)) == [[0, 100], [100]]
}

test "visitors aren't dropped to serve nearer ones" {
  var fleet = two_centers()
  report(edit fleet, "paris", [("web", 100)], [("dublin", 0)])
  report(edit fleet, "perth", [("web", 80)], [("dublin", 60_000)])
  issue_shares(edit fleet, [("perth", "web", "dublin", 80)])
  expect targets(fleet, each(0, 60_000)) == [[20], [80]]
}

test "traffic stays where it is when two centers are as near" {
  var fleet = two_centers()
  report(edit fleet, "azores", [("web", 100)], [("dublin", 40), ("ohio", 40)])
  issue_shares(edit fleet, [("azores", "web", "dublin", 30), ("azores", "web", "ohio", 70)])
  expect targets(fleet) == [[30, 70]]
}

expect targets(fleet_of([], 1)).is_empty()

type Few = Int where 0 <= it <= 4
data Site { demand: Few, is_private: Bool, to_dublin: DelayMs, to_ohio: DelayMs }

// Tries every way to place the sites' traffic, and returns the least (unserved, total delay).
fn best_by_search(sites: [Site], dublin: Int, ohio: Int) -> (Int, Int) {
  site = sites.first() else return (0, 0)
  var outcomes = List<(Int, Int)>()
  for near in 0..=min(site.demand, dublin) {
    for far in 0..=if site.is_private { 0 } else { min(site.demand - near, ohio) } {
      (unserved, delay) = best_by_search(sites[1..], dublin - near, ohio - far)
      outcomes.push(
        (unserved + site.demand - near - far, delay + near * site.to_dublin + far * site.to_ohio)
      )
    }
  }

  outcomes.min() else panic("serving nobody is always a way")
}

test "the target is as good as a search of every placement" (
  sites: [Site; 3],
  dublin: Few,
  ohio: Few,
) {
  var fleet = fleet_of([("dublin", "eu", dublin), ("ohio", "us", ohio)], 1)
  for i, site in sites {
    class = if site.is_private { "private" } else { "web" }
    report(
      edit fleet,
      "e{i}",
      [(class, site.demand)],
      [("dublin", site.to_dublin), ("ohio", site.to_ohio)],
    )
  }

  links = solve(fleet, 0).flat_map(stream => stream.links)
  unserved = sites.sum(site => site.demand) - links.sum(link => link.target)
  delay = links.sum(link => link.target * link.delay_ms)
  expect (unserved, delay) == best_by_search(sites, dublin, ohio)
}

test "evacuated visitors come after those who are settled, and before new ones" {
  var fleet = two_centers()
  report(edit fleet, "settled", [("web", 70)], [("ohio", 60_000)])
  report(edit fleet, "evacuated", [("web", 50)], [("dublin", 0), ("ohio", 30_000)])
  report(edit fleet, "new", [("web", 50)], [("ohio", 0)])
  issue_shares(edit fleet, [("settled", "web", "ohio", 70), ("evacuated", "web", "dublin", 50)])
  fleet.topology.centers["dublin"].is_evacuated = true
  expect targets(fleet, each(0, 60_000)) == [[70], [0, 30], [0]]
}

test "a failed center's visitors come after evacuated ones, and before new ones" {
  var fleet = fleet_of([("dublin", "eu", 100), ("lulea", "eu", 100), ("ohio", "us", 100)], 1000)
  report(edit fleet, "evacuated", [("web", 70)], [("dublin", 0), ("ohio", 60_000)])
  report(edit fleet, "failed", [("web", 50)], [("lulea", 0), ("ohio", 30_000)])
  report(edit fleet, "new", [("web", 50)], [("ohio", 0)])
  issue_shares(edit fleet, [("evacuated", "web", "dublin", 70), ("failed", "web", "lulea", 50)])
  fleet.topology.centers["dublin"].is_evacuated = true
  fleet.topology.centers["lulea"].is_evacuated = each(true, false)
  fleet.topology.centers["lulea"].capacity = 0
  expect targets(fleet, each(0, 60_000)) == [[0, 70], [0, 30], [0]]
}

test "the costliest flow that the limits allow is solved" {
  most: Rate = 1_000_000_000
  names = List.filled_by(max_centers, i => "c{i}")
  var fleet = fleet_of(names.map(name => (name, topology.Name("eu"), most)), 1)
  for name in names {
    report(edit fleet, name, [("web", most)], [(name, max_delay_ms)])
  }

  expect targets(fleet, each(0, 60_000)).all(rates => rates == [most])
}
