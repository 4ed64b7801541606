fn fit(demand: Rate, usable: List<Text>) -> Text {
  json.encode(Split.fit(demand, Map.of_pairs([("far", 30), ("near", 70)]), usable))
}

test "demand beyond what's wanted is unserved" {
  expect fit(120, ["near", "far"]) == `{"demand":120,"assigned":{"near":70,"far":30},"unserved":20}`
}

test "a fall in demand comes off the last center first" {
  expect fit(80, ["near", "far"]) == `{"demand":80,"assigned":{"near":70,"far":10},"unserved":0}`
  expect fit(50, ["near", "far"]) == `{"demand":50,"assigned":{"near":50},"unserved":0}`
  expect fit(0, ["near", "far"]) == `{"demand":0,"assigned":{},"unserved":0}`
}

test "traffic for a center that isn't usable is unserved" {
  expect fit(100, ["far", "other", "far"]) == `{"demand":100,"assigned":{"far":30},"unserved":70}`
  expect fit(100, []) == `{"demand":100,"assigned":{},"unserved":100}`
}
