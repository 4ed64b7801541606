// Runs the real server on a simulated network, disk and clock. This file tests how it starts, and
// scenes/ has the rest, by subject.
import server/scenarios { kill, run_command }

with scenarios

pub fn token_of(name: Str) -> Text { "a-long-test-token-for-{name}" }

pub fn with_server(scene: fn()) {
  scenarios.run(
    main,
    settings: [
      "ENGINEER_TOKENS=ann:{token_of("ann")}",
      "EDGE_TOKENS=paris:{token_of("paris")},dublin:{token_of("dublin-edge")}",
      "CENTER_TOKENS=dublin:{token_of("dublin")}",
    ],
    scene,
  )
}

test "a bad least gain stops the server from starting" {
  with_server(() => {
    kill()
    expect run_command("LEAST_GAIN_MS={each("-1", "60001", "2.5", "soon")}").exit_code == 2
  })
}

test "the server doesn't start with a token that's used twice, or with no pause between steps" {
  with_server(() => {
    kill()
    expect run_command(each("EDGE_TOKENS=paris:{token_of("ann")}", "STEP_SECONDS=0")).exit_code == 2
  })
}
