// Each test breaks a rule in `State.rules` on purpose, so that it's noticed if the rule is weakened
// or removed.
import ./split { Allotment }
import ./splits { Assignment }
import ./topology { Name, Rate }

fn one_center() -> State {
  var state = State {}
  state.centers.put("ohio", Center { region: "us", warming_limit: 30, capacity: 100 })
  state.classes.put("web", Class { regions: none })
  state
}

// Takes a step that tells an edge to send this much to Ohio, whether or not that's safe.
fn State.sending(take self, name: Str, rate: Rate) -> State {
  var site = @edges.get(name) else Edge.new()
  demand: Demand = Map.of_pairs([("web", 1000)])
  wanted: Assignment =
    Map.of_pairs([("web", Allotment { assigned: Map.of_pairs([("ohio", rate)]) })])
  site.report(demand, Map.of_pairs([("ohio", 5)]), @topology())
  site.issue(site.fit(demand, wanted, one_center().topology()))
  @edges.put(name, site)
  @steps_taken += 1
  self
}

fn State.restricted_to(take self, region: Name) -> State {
  @classes.put("web", Class { regions: some([region]) })
  self
}

fn allows(before: State, after: State) -> Bool {
  var tx = saved_state.fake_tx("", Moment.epoch())
  saved_state.run_rules(before, after, edit tx)
  tx.broken_rule is none
}

test "restricted traffic can't be sent outside its regions" {
  region: Name = each("us", "eu")
  before = one_center().restricted_to(region)
  after = (copy before).sending("paris", 10)
  expect allows(before, after) == (region == "us")
}

test "a restriction can't leave traffic outside its regions" {
  region: Name = each("us", "eu")
  before = one_center().sending("paris", 10)
  after = (copy before).restricted_to(region)
  expect allows(before, after) == (region == "us")
}

fn State.with_region(take self, name: Str, region: Name) -> State {
  expect @centers.update(name, center => { center.region = region })
  self
}

test "a change to a center's region can't leave traffic outside its regions" {
  region: Name = each("west", "eu")
  var before = one_center().sending("paris", 10)
  before.classes.put("web", Class { regions: some(["us", "west"]) })
  expect allows(before, (copy before).with_region("ohio", region)) == (region == "west")
}

fn State.confirmed_by(take self, name: Str) -> State {
  expect @edges.update(name, site => site.confirm(site.version))
  self
}

test "a step can't exceed the warming limit, counting what's still arriving" {
  rate: Rate = each(10, 11)
  before = one_center().sending("paris", 20)
  after = (copy before).sending("rome", rate)
  expect allows(before, after) == (rate == 10)
}

test "a step can't exceed the capacity, counting what's still leaving" {
  rate: Rate = each(10, 11)
  before = one_center().sending("paris", 90).confirmed_by("paris").sending("paris", 0)
  after = (copy before).sending("rome", rate)
  expect allows(before, after) == (rate == 10)
}

// Counts all that was done since `before` as this many steps.
fn State.as_steps_from(take self, before: State, count: Int) -> State {
  @steps_taken = before.steps_taken + count
  self
}

test "nothing but a step raises a load" {
  after = one_center().sending("paris", 1).as_steps_from(one_center(), 0)
  expect not allows(one_center(), after)
}

// Rome is given this much of what Paris has, so Ohio's planned load doesn't rise.
fn State.handed_over(self, rate: Rate, steps: Int) -> State {
  (copy self).sending("paris", 0).sending("rome", rate).as_steps_from(self, steps)
}

test "telling one edge to leave makes no room for another" {
  rate: Rate = each(10, 11)
  before = one_center().sending("paris", 90).confirmed_by("paris")
  expect allows(before, before.handed_over(rate, steps: 1)) == (rate == 10)
}

test "telling one edge to leave doesn't stretch the warming limit" {
  rate: Rate = each(30, 31)
  before = one_center().sending("paris", 50).confirmed_by("paris")
  expect allows(before, before.handed_over(rate, steps: 1)) == (rate == 30)
}

test "nothing but a step hands one edge's share to another" {
  before = one_center().sending("paris", 50).confirmed_by("paris")
  expect not allows(before, before.handed_over(1, steps: 0))
}

test "an evacuated center may lose traffic, but no edge gains there" {
  var before = one_center().sending("paris", 50).confirmed_by("paris")
  if each(true, false) {
    before.evacuated_regions.add("us")
  } else {
    expect before.centers.update("ohio", center => { center.is_evacuated = true })
  }

  rate: Rate = each(0, 1)
  expect allows(before, before.handed_over(rate, steps: 1)) == (rate == 0)
}

test "a rise counts even if the same step takes it back" {
  rate: Rate = each(30, 31)
  after = one_center().sending("paris", rate).sending("paris", 0).as_steps_from(one_center(), 1)
  expect allows(one_center(), after) == (rate == 30)
}

// Paris's demand falls from 20 to 10, which leaves 10 of headroom at Ohio.
fn State.with_headroom(take self) -> State {
  var known = one_center().topology()
  known.classes["web"].headroom_percent = 100
  expect @edges.update("paris", site => {
    site.report(Map.of_pairs([("web", 10)]), copy site.delays, known)
  })

  expect @fleet().headroom("ohio") == 10
  self
}

fn State.evacuated(take self, is_whole_region: Bool) -> State {
  if is_whole_region {
    @evacuated_regions.add("us")
  } else {
    expect @centers.update("ohio", center => { center.is_evacuated = true })
  }

  self
}

test "an evacuated center neither keeps headroom nor gets any" {
  is_whole_region = each(true, false)
  busy = one_center().sending("paris", 20)
  (spare, evacuated) = ((copy busy).with_headroom(), (copy busy).evacuated(is_whole_region))
  both = (copy spare).evacuated(is_whole_region)
  expect allows(busy, spare) and allows(busy, evacuated)
  expect not allows(spare, both) and not allows(evacuated, both)
}

test "a center can't take headroom into an evacuated region" {
  region: Name = each("west", "eu")
  var before = one_center().sending("paris", 20).with_headroom()
  before.evacuated_regions.add("eu")
  expect allows(before, (copy before).with_region("ohio", region)) == (region == "west")
}

test "a restriction can't leave headroom outside its regions" {
  var before = one_center().sending("paris", 20), known = one_center().topology()
  known.classes["web"].headroom_percent = 100
  known.centers["utah"] = Center { region: "west", warming_limit: 30, capacity: 100 }
  before.centers.put("utah", known.centers["utah"])
  var site = before.edges.get("paris") else panic("it has just been added")
  wanted = Allotment {
    ..site.splits["web"].allotment(),
    headroom: Map.of_pairs([("utah", each(0, 5))]),
  }

  site.report(Map.of_pairs([("web", 20)]), Map.of_pairs([("ohio", 5), ("utah", 9)]), known)
  site.issue(site.fit(site.demand(), Map.of_pairs([("web", wanted)]), known))
  before.edges.put("paris", site)
  expect allows(before, (copy before).restricted_to("us")) == (wanted.headroom["utah"] == 0)

  before.classes.put("web", Class { regions: some(["us", "west"]) })
  expect allows(before, (copy before).with_region("utah", "eu")) == (wanted.headroom["utah"] == 0)
}
