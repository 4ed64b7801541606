import ./split { Shares }
import ./topology { Center, Class, Name, Percent }

fn topology_with(regions: List<Name>?) -> Topology {
  Topology {
    centers: Map.of_pairs([
      ("dublin", Center { region: "eu", warming_limit: 100 }),
      ("ohio", Center { region: "us", warming_limit: 100 }),
    ]),
    classes: Map.of_pairs([("web", Class { regions })]),
  }
}

const anywhere = topology_with(none)
const delays: Map<Text, DelayMs> = Map.of_pairs([("ohio", 90), ("dublin", 10)])

fn web(rate: Rate) -> Demand { Map.of_pairs([("web", rate)]) }

fn shares(dublin: Rate, ohio: Rate) -> Assignment {
  Map.of_pairs([
    ("web", Allotment { assigned: Map.of_pairs([("dublin", dublin), ("ohio", ohio)]) }),
  ])
}

// It has confirmed version 2, which sends 60 to Dublin and 40 to Ohio.
fn busy_edge() -> Edge {
  var edge = Edge.new()
  edge.report(web(100), delays, anywhere)
  edge.issue(edge.fit(web(100), shares(60, 40), anywhere))
  edge.confirm(2)
  edge
}

fn Edge.summary(self) -> (Int, Int, Int) {
  (@planned("dublin"), @planned("ohio"), @splits["web"].unserved)
}

test "extra demand is unserved, and a fall comes off the slowest center" {
  var edge = busy_edge()
  edge.report(web(130), delays, anywhere)
  expect edge.summary() == (60, 40, 30)
  edge.report(web(70), delays, anywhere)
  expect edge.summary() == (60, 10, 0)
}

data Place { share: u8, delay_ms: DelayMs, is_evacuated: Bool, is_in_eu: Bool }

test "a fall in demand takes all that it can off evacuated centers" (places: [Place; 4], fall: u8) {
  var known = Topology { ..anywhere, evacuated_regions: Set.of(["eu"]) }
  var reach = Map<Text, DelayMs>(), sent: Shares = Map(), evacuated = List<Text>()
  for i, place in places {
    name = "c{i}"
    region: Name = if place.is_in_eu { "eu" } else { "us" }
    known.centers[name] = Center { region, warming_limit: 1, is_evacuated: place.is_evacuated }
    reach[name] = place.delay_ms
    sent[name] = place.share
    if place.is_evacuated or place.is_in_eu { evacuated.push(name) }
  }

  total = sent.values().sum()
  var edge = Edge.new()
  edge.report(web(total), reach, known)
  edge.issue(edge.fit(web(total), Map.of_pairs([("web", Allotment { assigned: sent })]), known))
  edge.report(web(max(total - fall, 0)), reach, known)
  expect evacuated.sum(name => edge.planned(name))
    == max(evacuated.sum(name => sent[name]) - fall, 0)
}

test "a report that changes nothing keeps the version" {
  var edge = busy_edge()
  edge.report(web(100), delays, anywhere)
  expect edge.version == 2
}

test "a center that's left out of the delays gets nothing" {
  var edge = busy_edge()
  edge.report(web(100), Map.of_pairs([("ohio", 90)]), anywhere)
  expect edge.summary() == (0, 40, 60)
}

test "a class that's left out of a report still counts as leaving" {
  var edge = busy_edge()
  edge.report(Map(), delays, anywhere)
  expect edge.splits.is_empty() and edge.leaving("dublin") == 60
}

test "a tighter restriction applies at once" {
  var edge = busy_edge()
  edge.restrict(topology_with(some(["eu"])))
  expect edge.summary() == (60, 0, 40) and edge.version == 3
}

test "a move counts at both ends until it's confirmed" {
  var edge = busy_edge()
  edge.issue(edge.fit(web(100), shares(85, 15), anywhere))
  edge.confirm(2)
  expect (edge.arriving("dublin"), edge.leaving("ohio")) == (25, 25)
  edge.confirm(3)
  edge.confirm(1)
  expect (edge.arriving("dublin"), edge.leaving("ohio"), edge.confirmed) == (0, 0, 3)
}

test "withdrawing arrivals takes back just the rises, which then count as leaving" {
  var edge = busy_edge()
  edge.issue(edge.fit(web(100), shares(85, 15), anywhere))
  edge.withdraw_arrivals()
  expect edge.summary() == (60, 15, 25) and edge.version == 4
  expect (edge.arriving("dublin"), edge.leaving("dublin"), edge.leaving("ohio")) == (0, 25, 25)
}

test "withdrawing arrivals doesn't take back a rise that's already been undone" {
  var edge = busy_edge()
  edge.issue(edge.fit(web(130), shares(60, 70), anywhere))
  edge.report(web(100), delays, anywhere)
  edge.withdraw_arrivals()
  expect edge.summary() == (60, 40, 0)
}

// A backlog keeps this many changes apart.
type Changes = List<(u8, u8)> where it.size <= 16

test "withdrawing arrivals leaves the least that the edge may be sending" (
  changes: Changes,
  choice: u8,
) {
  var edge = busy_edge(), sent: List<(Int, Int)> = [(60, 40)]
  for i, (dublin, ohio) in changes {
    edge.issue(edge.fit(web(999), shares(dublin, ohio), anywhere))
    if i == choice % 16 {
      edge.confirm(edge.version)
      sent.clear()
    }

    sent.push((dublin, ohio))
  }

  edge.withdraw_arrivals()
  expect edge.planned("dublin") == sent.map(loads => loads.0).min()
  expect edge.planned("ohio") == sent.map(loads => loads.1).min()
}

fn wanting(percent: Percent) -> Topology {
  Topology {
    ..anywhere,
    classes: Map.of_pairs([("web", Class { regions: none, headroom_percent: percent })]),
  }
}

// It has confirmed version 2, which sends 100 to Dublin and has 20 of headroom at Ohio.
fn edge_with_headroom() -> Edge {
  var edge = Edge.new(), wanted = shares(100, 0)
  wanted["web"].headroom["ohio"] = 20
  edge.report(web(100), delays, wanting(20))
  edge.issue(edge.fit(web(100), wanted, wanting(20)))
  edge.confirm(2)
  edge
}

test "headroom is part of the load, so using it takes no warming" {
  var edge = edge_with_headroom()
  expect edge.summary() == (100, 20, 0)
  edge.report(web(130), delays, wanting(20))
  expect edge.summary() == (100, 20, 10) and edge.version == 3 and edge.arriving("ohio") == 0
}

test "headroom that's no longer wanted or permitted counts as leaving" {
  var edge = edge_with_headroom()
  edge.restrict(wanting(5))
  expect (edge.planned("ohio"), edge.leaving("ohio")) == (5, 15)

  var restricted = wanting(20)
  restricted.classes["web"].regions = some(["eu"])
  edge.restrict(restricted)
  expect (edge.planned("ohio"), edge.leaving("ohio")) == (0, 20)
}

test "of two centers that are as near, the first by name has its headroom used first" {
  var edge = edge_with_headroom()
  tied: Map<Text, DelayMs> = Map.of_pairs([("ohio", 10), ("dublin", 10)])
  edge.report(web(90), tied, wanting(100))
  edge.report(web(95), tied, wanting(100))
  expect edge.splits["web"].assigned == Map.of_pairs([("dublin", 95)])
}

test "withdrawing arrivals takes headroom in any class before visitors, who use what's left" {
  var known = wanting(100), edge = edge_with_headroom()
  known.classes["api"] = known.classes["web"]
  demand: Demand = Map.of_pairs([("web", 100), ("api", 30)])
  var wanted = edge.assignment()
  wanted["api"] = Allotment {
    assigned: Map.of_pairs([("dublin", 30)]),
    headroom: Map.of_pairs([("dublin", 5)]),
  }

  edge.issue(edge.fit(demand, wanted, known))
  edge.withdraw_arrivals()
  expect edge.summary() == (100, 20, 10) and edge.splits["api"].unserved == 0
  expect edge.splits.all((_, split) => split.headroom.is_empty())
}

// None is a withdrawal.
fn Edge.send_to_dublin(edit self, rate: u8?) {
  if rate is some(given) {
    @issue(@fit(web(999), shares(given, 0), anywhere))
  } else {
    @withdraw_arrivals()
  }
}

test "an edge holds the most that any one version sent, however long it goes without confirming" (
  early: [u8?; 16],
  choice: u8,
  later: [u8?; 40],
) {
  var edge = busy_edge(), sent: List<(Int, Int)> = [(2, 60)]
  for i, rate in early[..] + later[..] {
    if i == early.size { edge.confirm(sent[Int(choice) % sent.size].0) }
    edge.send_to_dublin(rate)
    sent.push((edge.version, edge.planned("dublin")))
    sent.retain(((version, _)) => version >= edge.confirmed)
    expect edge.planned("dublin") + edge.leaving("dublin") == sent.map(((_, load)) => load).max()
  }
}
