type Event = issue(u8) | confirm(u8)

test "a backlog covers every version that the edge may be using" (
  start: [u8; 20],
  events: List<Event>,
) {
  var backlog = Backlog.new(), loads: List<Int> = [0], confirmed = 0
  for event in start.map(load => Event.issue(load)) + events {
    match event {
      :issue(load) => {
        backlog.record(loads.size, Int(load) - loads[loads.size - 1])
        loads.push(load)
      }
      :confirm(choice) => {
        version = Int(choice) % loads.size
        backlog.confirm(version)
        confirmed = max(confirmed, version)
      }
    }

    for using in confirmed..loads.size {
      expect loads[using] <= loads[loads.size - 1] + backlog.leaving()
      expect loads[using] >= loads[loads.size - 1] - backlog.rise()
      expect loads[using..].all(later => later - loads[using] <= backlog.arriving())
    }

    expect backlog.changes.size <= 16
  }
}

test "confirming a version releases the changes up to it" {
  var backlog = Backlog.new()
  backlog.record(1, 50)
  backlog.record(2, -20)
  backlog.record(3, 5)
  expect (backlog.arriving(), backlog.leaving()) == (55, 15)
  backlog.confirm(1)
  expect (backlog.arriving(), backlog.leaving()) == (5, 15)
  backlog.confirm(3)
  expect backlog.is_empty()
}

test "an edge that's always far behind still releases what it confirms" {
  var backlog = Backlog.new()
  for version in 1..=1000 {
    backlog.record(version, 1)
    backlog.confirm(version - 40)
  }

  expect 40 <= backlog.arriving() <= 80
}
