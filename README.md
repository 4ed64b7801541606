# Regional Traffic Evacuation

An HTTP service that tells edge sites how to split visitors among data centers. It keeps delays low, and empties a center or a region at a pace that the others can absorb.

Edges report demand and delays, and centers report capacity. Every few seconds the service solves a minimum-cost flow for where the traffic should be, and takes one *step* toward it. A step adds no more to a center than its *warming limit*. Until an edge confirms a change, traffic that's *leaving* a center still uses its capacity, and traffic that's *arriving* still uses its warming limit. A rise in demand waits for a step, unless the edge has *headroom* for it.

Evacuations have first call on half of each warming limit, and the unserved visitors who have waited longest on half of what's left, so nearer edges' changing demand can't hold up either. Calls don't wait while a step is planned. Its moves are then fitted to the fleet as it is when the step is taken.

## Running it

    stet build
    export TOKEN=$(od -An -N16 -tx1 /dev/urandom | tr -d ' ')
    ENGINEER_TOKENS=ann:$TOKEN tmp/main &

| Setting | |
|-|-|
| `ENGINEER_TOKENS` | Required. Bearer tokens, as `name:token,name:token` |
| `EDGE_TOKENS`, `CENTER_TOKENS` | The same. Each token speaks only for the edge or the center that it names |
| `STEP_SECONDS` | The pause between steps, 10 by default |
| `LEAST_GAIN_MS` | A move that only lowers delay has to save more than this for each request moved. A whole number from 0 to 60,000, and 5 by default |
| `HOST`, `PORT`, `DATA` | Where it listens and keeps its data: 127.0.0.1, 8080 and data/ by default |
| `HOSTS` | The names that it answers to, when it isn't only for this machine |

Set up two centers, two classes of traffic and an edge. Traffic is in whole requests a second.

    call() { curl -s -X "$1" "127.0.0.1:8080$2" -H "authorization: Bearer $TOKEN" ${3:+--json} ${3:+"$3"}; }
    call PUT /centers/dublin '{"region":"eu","warming_limit":100}'
    call PUT /centers/ohio '{"region":"us","warming_limit":30}'
    call PUT /centers/dublin/report '{"capacity":500}'
    call PUT /centers/ohio/report '{"capacity":500}'
    call PUT /classes/web '{"regions":null}'
    call PUT /classes/private '{"regions":["eu"]}'
    call PUT /edges/paris/report '{"demand":{"web":70,"private":20},"delays_ms":{"dublin":10,"ohio":90}}'
    sleep 11; call GET /edges/paris/splits

Everything goes to Dublin. Now see what losing it would do, and evacuate it:

    call GET /centers/dublin/preview
    call PUT /centers/dublin/evacuation
    sleep 11; call GET /edges/paris/splits

The reply has a `version` and these `splits`. Ohio gets another 30 once Paris confirms that version.

    "web":     {"demand":70,"assigned":{"ohio":30,"dublin":40},"headroom":{},"unserved":0}
    "private": {"demand":20,"assigned":{},"headroom":{},"unserved":20}

## Headroom

Headroom is traffic that an edge may send to a center beyond what's assigned, without asking first. Give a class a `headroom_percent`, and each edge wants that percentage of its demand in the class, rounded up:

    call PUT /classes/web '{"regions":null,"headroom_percent":20}'

Once the steps have moved Paris and granted it, its split is:

    "web": {"demand":70,"assigned":{"ohio":70},"headroom":{"ohio":14},"unserved":0}

When demand rises, the edge sends the extra visitors into that class's `headroom`, nearest center first. The reply to its next report shows them as assigned. A fall in demand turns back into headroom.

Headroom is part of a center's planned load. So only a step grants it, within both limits, and it arrives, leaves and is restricted like assigned traffic. It only gets what visitors leave over, a step takes it back when they need the capacity, and an evacuated center has none. NOTES.md has the details.

**A surge into headroom can come on top of a step's rise.** Using headroom takes no more warming, and edges may use all of it at once. No step leaves a center with more headroom than its warming limit, but the next step may add as much again, so a center can see twice its limit within moments. Between steps, falls in demand can leave it with more headroom than that, where it was serving those visitors before.

## Correcting a region

`PUT /centers/C` with another `region` puts the center there at once. It keeps its capacity, its own evacuation, its visitors and its headroom, so nothing has to be confirmed or warmed up again. It joins an evacuation of the new region and leaves one of the old, which stays evacuated until an engineer ends that, even with no centers. There are two exceptions:
- If it has visitors whose class may not go to the new region, the call gets 409 `restricted_visitors`, and changes nothing. First add that region to the class, or evacuate the center.
- It loses the headroom of such a class at once, and all of its headroom if the new region is evacuated. The edges that held it get a new version.

## Routes

An engineer may call all of them.

| Route | Also for | |
|-|-|-|
| `PUT /edges/E/report` | edge E | Replaces its `demand` and `delays_ms`, and returns its splits. The first report adds the edge |
| `GET /edges/E/splits` | edge E | Its newest splits, and their `version` |
| `POST /edges/E/confirm` | edge E | `{"version":N}` says that it has switched to that version |
| `PUT /centers/C/report` | center C | Its `capacity`, which is 0 until it reports |
| `PUT /centers/C` | | Adds it, or changes its `region` and `warming_limit` |
| `PUT /classes/K` | | The `regions` that a class is restricted to, or null for anywhere, and its `headroom_percent`, a whole number from 0 to 100. Left out, that's 0 |
| `DELETE /edges/E`, `/centers/C`, `/classes/K` | | Removes it. A center or a class that's in use gets 409 |
| `PUT` or `DELETE /centers/C/evacuation`, `/regions/R/evacuation` | | Starts or ends an evacuation |
| `GET /centers/C/preview`, `/regions/R/preview` | | Loads, unserved traffic and mean delay `now`, `after_first_step` of a sudden loss, and once `settled`, with `min_steps`, a lower bound on the steps that it takes to reach those loads. Real steps serve as many, but may leave some at a center that isn't worth moving from. Only visitors are counted, but `after_first_step` and `min_steps` allow for the headroom that they have |
| `GET /status` | | Every center, class and edge, with each center's and edge's total `headroom`. A center's `planned` includes that, and it's empty when `planned` and `leaving` are both 0 |
| `GET /healthz` | anyone | |

An edge should report, switch to the splits that it gets, and confirm them, at least once a step. One that isn't heard from for 12 steps, or that's behind and confirms nothing new for as long, is *silent*: it gets no more traffic, and loses the rises that it hadn't confirmed. A confirmation is new only if it reaches one of that edge's own versions which it hadn't yet confirmed. The limits rely on three promises from each edge:
1. It never goes back to an older version.
2. After 12 steps without a report or a confirmation, it reports before it switches again, and then skips any version older than the reply's.
3. Once it has had a version to confirm for 12 steps without confirming anything new, it switches only to splits that it fetched within the last step, that is, less than `STEP_SECONDS` ago. That holds, whatever it confirms, until it's using splits that it fetched after those 12 steps.

An edge that only ever switches to the reply to a report that it has just made keeps the last two without counting steps.

## What's checked

**Proved of every change that a route or the stepper saves,** taking the store's own code on trust:
- In each split, assigned and unserved traffic add up exactly to its demand. No split has both unserved visitors and headroom.
- In an edge's newest splits, no restricted class has visitors or headroom outside its regions, even when a center's region is corrected. An edge that's still using older splits may send it elsewhere. This starts from an empty store, and relies on the run-time check that a center in use isn't removed.
- An edge that's removed and added again starts on a version above every one that it had before.
- Nothing but a step gives an edge more at a center, whether as planned load, as planned plus leaving, or as arriving.
- After a step, whatever the planner proposed, no center's planned load is over its capacity, nor its headroom over its warming limit.
- A step gives an edge more only at a center that isn't evacuated. That center's planned plus leaving traffic is then within its capacity, and both its rise and all that's arriving are within its warming limit.
- An edge may be using any version from the one that it last confirmed. Whichever that is, and even with all of its headroom, it sends a center no more than its planned plus leaving traffic. Switching to a later version adds no more than its arriving traffic, unless it fell silent and switches to one from before its rises were taken back.
- An edge's count of steps without a new confirmation rises by one at each step that finds it with a version to confirm, up to 12. A new confirmation clears it, and nothing else changes it.

What an edge has at a center is counted with all of its classes together. Arriving traffic is an upper bound, and can be many times what an edge could really add. The proofs take a confirmation, and an engineer's removal of an edge, at their word, and say nothing of an edge that breaks the promises above. A center that lowers a limit can be over it until its edges catch up.

**Proved of the functions that take a report or a confirmation, apply a restriction, correct a region and take a step:**
- An edge's splits have exactly the demand that it reported, and a restriction or a step doesn't change that.
- A confirmation is new just when it's above the edge's last one, and reaches its first version. New splits raise its version by at most 1, so it skips no number. Older builds did, and NOTES.md says how those count.
- New splits leave an edge's planned plus leaving traffic at each center as it was, unless they send more than that, and then it's just what they send.
- A report or a restriction leaves a class with unserved traffic only if its visitors fill all of its share of each center that it may still use, including the headroom.
- Neither leaves a split with more headroom than it wants, or with any at a center that's evacuated or out of reach.
- A correction leaves every edge's assigned and unserved visitors as they were. It's refused just when some of the center's visitors may not go to the new region. Otherwise the center has the new region, and keeps its capacity and its own evacuation. A refused correction changes nothing. That it also discards a warming limit sent in the same call is only tested.
- A step carries out its plan, if no center is over its capacity and the whole plan still fits the limits, the restrictions and the edges' reach. Each edge that isn't silent then gets no more than the plan gives it, and has unserved visitors only if it fills that. One that the plan leaves out keeps its visitors where they are.
- After the plan, a step's last cut to visitors takes just what's still over a center's capacity. A cut to headroom alone moves no visitor.
- A center with too little headroom to give shares all of it in proportion to what it's asked for, to within 1. How much it has to give, who asks it, and for how much, are only tested.

That the routes give those functions what was sent, and reply with what was saved, is only tested.

**It isn't proved that a step keeps the visitors of a healthy center, that an evacuation finishes, or that unserved visitors are served in the end.** Those depend on the plan, and are only tested.

**Proved of the whole program:**
- Only the stepper takes steps, and it pauses before each one. That there's one stepper, and that its pause lasts `STEP_SECONDS`, is only tested.
- Only the routes for a report and a confirmation count as hearing from an edge, and only the first changes its demand. Neither does so for any edge but the one in its path.

**Checked at run time,** before any change is saved: that a center or a class that's in use isn't removed, that an evacuated center has no headroom, and the restrictions and the limits on a gain again, by separate code.

**Only tested:**
- The planner. The proofs would pass one that served nobody, or that dropped every evacuated visitor. Random runs with lagging and silent edges, restrictions, evacuations, corrections and removals check that steps settle on serving the most traffic, and that nobody is dropped who has somewhere to go. They also check that no move worth the least gain is left, which at 0 means the least delay, unless that takes a trade which NOTES.md rules out, and that a settled fleet stays put when no move is worth it. They judge by a model that shares no code with the planner. Up to 16 calls arrive while a step is being planned. Every step has to keep the visitors of centers that are healthy when it's taken, but other dropped visitors are looked for only in steps with no silent edge.
- That headroom never costs a visitor a place. The random runs are made both with headroom and without, and take every edge to be using all of it. They also check that it doesn't speed up a move, and that a settled fleet lacks none that a center has room for.
- Where headroom is granted, moved and taken back, that it's used nearest first, and that it goes before visitors. The proofs would pass steps that granted none.
- That a correction keeps all the headroom that may stay, and the versions and unconfirmed changes of edges that lose none. That the center then counts in its new region's previews and evacuation, and not its old one's.
- That the promises cover every switch that a silent edge can make.
- That evacuations finish while delays and demand keep changing, and while other edges confirm late or never. That they get their half of each warming limit whenever reports and confirmations arrive, and that a fall in demand comes off evacuated centers first.
- That those who have waited longest get their half too, with the traffic that has to make way for them, and that their wait survives a restart.
- That a silent edge loses no more than it has to, and holds no more than the most that one of its versions sent.
- That the run-time checks refuse no fair request or step.
- That an edge is silent in the status, in plans and in previews just when it should be, and which edges give way when a center is over its capacity.
- Previews, whose first step and final totals are compared with real failures in the random runs.
- The routes and who may call them, races, and crashes.
- The largest fleet: 256 edges, 32 centers and 8 classes. A preview of that takes about a second. Measured by hand, a report that arrives just as one of its steps is taken waits up to about 0.15 s. That rose to 0.7 s with every split spread over all 32 centers, and half of the traffic having to make way.
