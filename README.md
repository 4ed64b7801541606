# Regional Traffic Evacuation

An HTTP service that tells edge sites how to split visitors among data centers. It keeps delays low, and empties a center or a region at a pace that the others can absorb.

Edges report demand and delays, and centers report capacity. Every few seconds the service solves a minimum-cost flow for where the traffic should be, and takes one *step* toward it. A step adds no more to a center than its *warming limit*. Until an edge confirms a change, traffic that's *leaving* a center still uses its capacity, and traffic that's *arriving* still uses its warming limit.

## Running it

    stet build
    export TOKEN=$(od -An -N16 -tx1 /dev/urandom | tr -d ' ')
    ENGINEER_TOKENS=ann:$TOKEN tmp/main &

| Setting | |
|-|-|
| `ENGINEER_TOKENS` | Required. Bearer tokens, as `name:token,name:token` |
| `EDGE_TOKENS`, `CENTER_TOKENS` | The same. Each token speaks only for the edge or the center that it names |
| `STEP_SECONDS` | The pause between steps, 10 by default |
| `HOST`, `PORT`, `DATA` | Where it listens and keeps its data: 127.0.0.1, 8080 and data/ by default |
| `HOSTS` | The names that it answers to, when it isn't only for this machine |

Set up two centers, two classes of traffic and an edge. Traffic is in whole requests a second.

    call() { curl -s -X "$1" "127.0.0.1:8080$2" -H "authorization: Bearer $TOKEN" ${3:+--json} ${3:+"$3"}; }
    call PUT /centers/dublin '{"region":"eu","warming_limit":100}'
    call PUT /centers/ohio '{"region":"us","warming_limit":30}'
    call PUT /centers/dublin/report '{"capacity":500}'
    call PUT /centers/ohio/report '{"capacity":500}'
    call PUT /classes/web '{"regions":null}'
    call PUT /classes/private '{"regions":["eu"]}'
    call PUT /edges/paris/report '{"demand":{"web":70,"private":20},"delays_ms":{"dublin":10,"ohio":90}}'
    sleep 11; call GET /edges/paris/splits

Everything goes to Dublin. Now see what losing it would do, and evacuate it:

    call GET /centers/dublin/preview
    call PUT /centers/dublin/evacuation
    sleep 11; call GET /edges/paris/splits

The reply has a `version` and these `splits`. Ohio gets another 30 once Paris confirms that version.

    "web":     {"demand":70,"assigned":{"dublin":40,"ohio":30},"unserved":0}
    "private": {"demand":20,"assigned":{},"unserved":20}

## Routes

An engineer may call all of them.

| Route | Also for | |
|-|-|-|
| `PUT /edges/E/report` | edge E | Replaces its `demand` and `delays_ms`, and returns its splits. The first report adds the edge |
| `GET /edges/E/splits` | edge E | Its newest splits, and their `version` |
| `POST /edges/E/confirm` | edge E | `{"version":N}` says that it has switched to that version |
| `PUT /centers/C/report` | center C | Its `capacity`, which is 0 until it reports |
| `PUT /centers/C` | | Its `region` and `warming_limit` |
| `PUT /classes/K` | | The `regions` that a class is restricted to, or null for anywhere |
| `DELETE /edges/E`, `/centers/C`, `/classes/K` | | Removes it. A center or a class that's in use gets 409 |
| `PUT` or `DELETE /centers/C/evacuation`, `/regions/R/evacuation` | | Starts or ends an evacuation |
| `GET /centers/C/preview`, `/regions/R/preview` | | Loads, unserved traffic and mean delay `now`, `after_first_step` of a sudden loss, and once `settled`, with `min_steps`, a lower bound on the steps that takes |
| `GET /status` | | Every center, class and edge. A center is empty when `planned` and `leaving` are both 0 |
| `GET /healthz` | anyone | |

An edge should report, switch to the splits that it gets, and confirm them, at least once a step. The limits rely on two things: it never goes back to an older version, and after 12 steps without a report or a confirmation, it reports before it switches again.

## What's checked

**Proved,** of the functions that take a report, apply a restriction and issue a step:
- Each class's assigned and unserved traffic add up exactly to the reported demand.
- No restricted class is assigned to a center outside its regions.
- Whatever the planner proposes, issuing it doesn't raise an evacuated center's planned load. It raises another's only if planned plus leaving traffic stays within its capacity, and both the rise and all arriving traffic stay within its warming limit.

**Checked at run time,** before any change is saved: the restrictions and those limits again, and that nothing but a step raises a center's planned load.

**Only tested:**
- That arriving and leaving traffic cover whatever lagging and silent edges really send (random runs).
- That the target serves the most traffic at the least delay (against a search of small cases), that steps reach it, and that an evacuation drops nobody who has somewhere to go. The proofs would pass a service that served nobody.
- Previews, the routes and who may call them, races, and crashes.
- The largest fleet: 256 edges, 32 centers and 8 classes. A preview of that takes about a third of a second.
