# Regional Traffic Evacuation

An HTTP service that tells edge sites how to split visitors among data centers. It keeps delays low, and empties a center or a region at a pace that the others can absorb.

Edges report demand and delays, and centers report capacity. Every few seconds the service solves a minimum-cost flow for where the traffic should be, and takes one *step* toward it. A step adds no more to a center than its *warming limit*. Until an edge confirms a change, traffic that's *leaving* a center still uses its capacity, and traffic that's *arriving* still uses its warming limit.

## Running it

    stet build
    export TOKEN=$(od -An -N16 -tx1 /dev/urandom | tr -d ' ')
    ENGINEER_TOKENS=ann:$TOKEN tmp/main &

| Setting | |
|-|-|
| `ENGINEER_TOKENS` | Required. Bearer tokens, as `name:token,name:token` |
| `EDGE_TOKENS`, `CENTER_TOKENS` | The same. Each token speaks only for the edge or the center that it names |
| `STEP_SECONDS` | The pause between steps, 10 by default |
| `LEAST_GAIN_MS` | A move that only lowers delay has to save more than this for each request moved. A whole number from 0 to 60,000, and 5 by default |
| `HOST`, `PORT`, `DATA` | Where it listens and keeps its data: 127.0.0.1, 8080 and data/ by default |
| `HOSTS` | The names that it answers to, when it isn't only for this machine |

Set up two centers, two classes of traffic and an edge. Traffic is in whole requests a second.

    call() { curl -s -X "$1" "127.0.0.1:8080$2" -H "authorization: Bearer $TOKEN" ${3:+--json} ${3:+"$3"}; }
    call PUT /centers/dublin '{"region":"eu","warming_limit":100}'
    call PUT /centers/ohio '{"region":"us","warming_limit":30}'
    call PUT /centers/dublin/report '{"capacity":500}'
    call PUT /centers/ohio/report '{"capacity":500}'
    call PUT /classes/web '{"regions":null}'
    call PUT /classes/private '{"regions":["eu"]}'
    call PUT /edges/paris/report '{"demand":{"web":70,"private":20},"delays_ms":{"dublin":10,"ohio":90}}'
    sleep 11; call GET /edges/paris/splits

Everything goes to Dublin. Now see what losing it would do, and evacuate it:

    call GET /centers/dublin/preview
    call PUT /centers/dublin/evacuation
    sleep 11; call GET /edges/paris/splits

The reply has a `version` and these `splits`. Ohio gets another 30 once Paris confirms that version.

    "web":     {"demand":70,"assigned":{"ohio":30,"dublin":40},"unserved":0}
    "private": {"demand":20,"assigned":{},"unserved":20}

## Routes

An engineer may call all of them.

| Route | Also for | |
|-|-|-|
| `PUT /edges/E/report` | edge E | Replaces its `demand` and `delays_ms`, and returns its splits. The first report adds the edge |
| `GET /edges/E/splits` | edge E | Its newest splits, and their `version` |
| `POST /edges/E/confirm` | edge E | `{"version":N}` says that it has switched to that version |
| `PUT /centers/C/report` | center C | Its `capacity`, which is 0 until it reports |
| `PUT /centers/C` | | Its `region` and `warming_limit` |
| `PUT /classes/K` | | The `regions` that a class is restricted to, or null for anywhere |
| `DELETE /edges/E`, `/centers/C`, `/classes/K` | | Removes it. A center or a class that's in use gets 409 |
| `PUT` or `DELETE /centers/C/evacuation`, `/regions/R/evacuation` | | Starts or ends an evacuation |
| `GET /centers/C/preview`, `/regions/R/preview` | | Loads, unserved traffic and mean delay `now`, `after_first_step` of a sudden loss, and once `settled`, with `min_steps`, a lower bound on the steps that it takes to reach those loads. Real steps serve as many, but may leave some at a center that isn't worth moving from |
| `GET /status` | | Every center, class and edge. A center is empty when `planned` and `leaving` are both 0 |
| `GET /healthz` | anyone | |

An edge should report, switch to the splits that it gets, and confirm them, at least once a step. One that isn't heard from for 12 steps, or that's behind and confirms nothing new for as long, is *silent*: it gets no more traffic, and loses the rises that it hadn't confirmed. The limits rely on three promises from each edge:
1. It never goes back to an older version.
2. After 12 steps without a report or a confirmation, it reports before it switches again, and then skips any version older than the reply's.
3. Once it has had a version to confirm for 12 steps without confirming anything new, it switches only to splits that it fetched within the last step, that is, less than `STEP_SECONDS` ago. That holds, whatever it confirms, until it's using splits that it fetched after those 12 steps.

An edge that only ever switches to the reply to a report that it has just made keeps the last two without counting steps.

## What's checked

**Proved of every change that a route or the stepper saves,** taking the store's own code on trust:
- In each split, assigned and unserved traffic add up exactly to its demand.
- No restricted class is assigned to a center outside its regions. This starts from an empty store, and relies on the first two run-time checks below.
- An edge that's added, or added again, starts on a version above the counter that all versions come from.
- Nothing but a step gives any edge more at a center, whether as planned load, as planned plus leaving, or as arriving.
- After a step, whatever the planner proposed, no center's planned load is over its capacity. If any edge gained at a center, then that isn't evacuated, its planned plus leaving traffic is within its capacity, and both the rise and all arriving traffic are within its warming limit.
- An edge goes on being allowed for in every version from the one that it last confirmed. Whichever of those it's using, it sends a center no more than its planned plus leaving traffic, and switching to a later one adds no more than its arriving traffic. The one exception is a switch that a silent edge has promised not to make.
- An edge's count of steps without a new confirmation rises by one at each step that finds it with a version to confirm, up to 12. A new confirmation clears it, and nothing else changes it.

Those proofs take a confirmation, and an engineer's removal of an edge, at their word. They say nothing of an edge that breaks the promises above. And a center that lowers a limit can be over it until its edges catch up.

**Proved of the functions that take a report, apply a restriction and take a step:**
- An edge's splits have exactly the demand that it reported, and a restriction or a step doesn't change that.
- A report or a restriction leaves a class with unserved traffic only if it keeps all of its share of each center that it may still use.
- If no center is over its capacity, and the plan is within the limits, the restrictions and the edges' reach, then every edge that isn't silent gets its part, as far as it has the demand. One that the plan leaves out keeps its splits.
- The cut that ends a step takes just what's over a center's capacity.

That the routes give those functions what was sent, and reply with what was saved, is only tested.

**Proved of the whole program:**
- Only the stepper takes steps, and it pauses before each one. That there's one stepper, and that its pause lasts `STEP_SECONDS`, is only tested.
- Only the routes for a report and a confirmation count as hearing from an edge, and only the first changes its demand. Neither does so for any edge but the one in its path.

**Checked at run time,** before any change is saved: that a center stays in its region, that a center or a class that's in use isn't removed, and the restrictions and the limits on a gain again, by separate code.

**Only tested:**
- The planner. The proofs would pass one that served nobody, or that dropped every evacuated visitor. Random runs with lagging and silent edges, restrictions, evacuations and removals check that steps settle on serving the most traffic, and that nobody is dropped who has somewhere to go. They also check that no move worth the least gain is left, which at 0 means the least delay, unless that takes a trade which NOTES.md rules out, and that a settled fleet stays put when no move is worth it. They judge by a model that shares no code with the planner. Every step has to keep the visitors of healthy centers, but other dropped visitors are looked for only in steps with a fresh plan and no silent edge.
- That the promises cover every switch that a silent edge can make.
- That evacuations finish while delays and demand keep changing, and while other edges confirm late or never. That they get their half of each warming limit, and that a fall in demand comes off evacuated centers first.
- That a silent edge loses no more than it has to.
- That the run-time checks refuse no fair request or step.
- That an edge is silent in the status, in plans and in previews just when it should be, and which edges give way when a center is over its capacity.
- Previews, whose first step and final totals are compared with real failures in the random runs.
- The routes and who may call them, races, and crashes.
- The largest fleet: 256 edges, 32 centers and 8 classes. A preview of that takes about a second.
