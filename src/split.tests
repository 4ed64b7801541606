fn fit(demand: Rate, usable: List<Text>) -> Text {
  wanted = Allotment { assigned: Map.of_pairs([("far", 30), ("near", 70)]) }
  json.encode(Split.fit(demand, wanted, usable, usable, 0))
}

test "demand beyond what's wanted is unserved" {
  expect fit(120, ["near", "far"])
    == `{"demand":120,"assigned":{"near":70,"far":30},"headroom":{},"unserved":20}`
}

test "a fall in demand comes off the last center first" {
  expect fit(80, ["near", "far"])
    == `{"demand":80,"assigned":{"near":70,"far":10},"headroom":{},"unserved":0}`
  expect fit(50, ["near", "far"])
    == `{"demand":50,"assigned":{"near":50},"headroom":{},"unserved":0}`
  expect fit(0, ["near", "far"]) == `{"demand":0,"assigned":{},"headroom":{},"unserved":0}`
}

test "traffic for a center that isn't usable is unserved" {
  expect fit(100, ["far", "other", "far"])
    == `{"demand":100,"assigned":{"far":30},"headroom":{},"unserved":70}`
  expect fit(100, []) == `{"demand":100,"assigned":{},"headroom":{},"unserved":100}`
}

const delays: Map<Text, DelayMs> = Map.of_pairs([("far", 90), ("mid", 50), ("near", 10)])

// Fits 100 that's assigned to the middle center, with 10 of headroom at each of the others.
fn with_headroom(demand: Rate, most_headroom: Rate = 20) -> Split {
  wanted = Allotment {
    assigned: Map.of_pairs([("mid", 100)]),
    headroom: Map.of_pairs([("far", 10), ("near", 10)]),
  }

  centers = nearest_first(delays.keys(), delays)
  Split.fit(demand, wanted, centers, centers, most_headroom)
}

// What's assigned, the headroom, both from the nearest center to the slowest, and what's unserved.
fn Split.summary(self) -> (List<Int>, List<Int>, Int) {
  centers = ["near", "mid", "far"]
  (centers.map(to => Int(@rate_to(to))), centers.map(to => Int(@headroom_at(to))), @unserved)
}

test "only a rise uses headroom, and it uses the nearest first" {
  expect with_headroom(100).summary() == ([0, 100, 0], [10, 0, 10], 0)
  expect with_headroom(113).summary() == ([10, 100, 3], [0, 0, 7], 0)
  expect with_headroom(125).summary() == ([10, 100, 10], [0, 0, 0], 5)
}

test "a fall stays as headroom, and any excess goes from the slowest center first" {
  expect with_headroom(95, 30).summary() == ([0, 95, 0], [10, 5, 10], 0)
  expect with_headroom(95, 19).summary() == ([0, 95, 0], [10, 5, 4], 0)
  expect with_headroom(50, 10).summary() == ([0, 50, 0], [10, 0, 0], 0)
}

test "visitors who are cut use the headroom, nearest first" {
  var split = with_headroom(100)
  expect split.cut("mid", 13, delays) == 13 and split.summary() == ([10, 87, 3], [0, 0, 7], 0)
  expect split.cut("far", 8, delays) == 8 and split.summary() == ([10, 87, 2], [0, 0, 0], 1)
}
