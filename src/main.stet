// A service that tells edge sites how to split their visitors among data centers. NOTES.md has the
// rules that must always hold, and README.md says what checks each of them.

import cores
import settings
import system
import server/config
import server/http
import server/saved_state
import ./callers
import ./edge { DelayMs, Edge, max_delay_ms }
import ./fleet { Fleet }
import ./preview
import ./routes/centers
import ./routes/classes
import ./routes/edges
import ./routes/evacuations
import ./routes/previews
import ./routes/status
import ./state { State, database }
import ./stepper

// Only the passing of STEP_SECONDS brings a step, or else a warming limit would mean nothing.
claim never uses State.take_step except [stepper.run]
claim never uses Fleet.issue_plan except [State.take_step, preview.of_losing]

// Only an edge's own report or confirmation counts as hearing from it, and only its report changes
// its demand. Each of State's methods that edits an edge claims what it leaves alone.
claim never uses State.take_report except [edges.report]
claim never uses State.take_confirmation except [edges.confirm]
claim never uses Edge.mark_heard except [State.take_report, State.take_confirmation]
claim never uses Edge.confirm except [State.take_confirmation]

claim never uses Edge.issue except [
  State.take_report,
  Edge.restrict,
  Edge.restrict_headroom,
  Fleet.take_step,
]

fn add_routes(edit router: http.Router<Text>, step_interval: Duration, least_gain: DelayMs) {
  centers.add_routes(edit router)
  classes.add_routes(edit router)
  edges.add_routes(edit router)
  evacuations.add_routes(edit router)
  previews.add_routes(edit router, least_gain)
  status.add_routes(edit router)
  router.health("/healthz", () => true)
  router.background(() => stepper.run(step_interval, least_gain))
}

fn main() {
  system.private_file_modes()  // so that this machine's other users can't read what it saves
  host = settings.host("HOST") else "127.0.0.1"
  port = settings.port("PORT") else 8080
  step_interval = Duration.from_seconds(settings.int("STEP_SECONDS", min: 1) else 10)
  least_gain = settings.int("LEAST_GAIN_MS", min: 0, max: max_delay_ms) else 5
  tokens = callers.tokens_from_env()
  http_config = http.Config {
    max_body: 65_536,
    staff_role: callers.engineer_role,
    logged_params: ["center", "class", "edge", "region"],
  }

  // Check the settings first, since opening the data may upgrade it, and that can't be undone.
  http_config.validate(host)
  with saved_state.Store = database.open() {
    cores.each(config.core_count(port), _ => {
      http.serve(
        host,
        port,
        http_config,
        request => tokens.sign_in(request),
        http.coded_errors,
        router => add_routes(edit router, step_interval, least_gain),
        store: database.upkeep(),
      )
    })
  }
}
