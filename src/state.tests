// Each test breaks a rule in `State.rules` on purpose, so that it's noticed if the rule is weakened
// or removed.
import ./topology { Name, Rate }

fn one_center() -> State {
  var state = State {}
  state.centers.put("ohio", Center { region: "us", warming_limit: 30, capacity: 100 })
  state.classes.put("web", Class { regions: none })
  state
}

// Takes a step that tells an edge to send this much to Ohio, whether or not that's safe.
fn State.sending(take self, name: Str, rate: Rate) -> State {
  var site = @edges.get(name) else Edge.new()
  demand: edge.Demand = Map.of_pairs([("web", 1000)])
  wanted: edge.Assignment = Map.of_pairs([("web", Map.of_pairs([("ohio", rate)]))])
  version = @new_version()
  site.report(demand, Map.of_pairs([("ohio", 5)]), @topology(), version)
  site.issue(site.fit(demand, wanted, one_center().topology()), @topology(), version)
  @edges.put(name, site)
  @steps_taken += 1
  self
}

fn State.restricted_to(take self, region: Name) -> State {
  @classes.put("web", Class { regions: some([region]) })
  self
}

fn allows(before: State, after: State) -> Bool {
  var tx = saved_state.fake_tx("", Moment.epoch())
  saved_state.run_rules(before, after, edit tx)
  tx.broken_rule is none
}

test "restricted traffic can't be sent outside its regions" {
  region: Name = each("us", "eu")
  before = one_center().restricted_to(region)
  after = (copy before).sending("paris", 10)
  expect allows(before, after) == (region == "us")
}

test "a restriction can't leave traffic outside its regions" {
  region: Name = each("us", "eu")
  before = one_center().sending("paris", 10)
  after = (copy before).restricted_to(region)
  expect allows(before, after) == (region == "us")
}

fn State.confirmed_by(take self, name: Str) -> State {
  expect @edges.update(name, site => site.confirm(site.version))
  self
}

test "a step can't exceed the warming limit, counting what's still arriving" {
  rate: Rate = each(10, 11)
  before = one_center().sending("paris", 20)
  after = (copy before).sending("rome", rate)
  expect allows(before, after) == (rate == 10)
}

test "a step can't exceed the capacity, counting what's still leaving" {
  rate: Rate = each(10, 11)
  before = one_center().sending("paris", 90).confirmed_by("paris").sending("paris", 0)
  after = (copy before).sending("rome", rate)
  expect allows(before, after) == (rate == 10)
}

test "nothing but a step raises a load" {
  var after = one_center().sending("paris", 1)
  after.steps_taken = 0
  expect not allows(one_center(), after)
}
