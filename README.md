# Regional Traffic Evacuation

A large site's visitors arrive at *edges*, which forward them to data *centers*. This HTTP service tells each edge how to *split* its visitors among the centers. It keeps their delays low, and lets an engineer empty a center or a whole region at a pace that the others can absorb.

Edges report their demand and their delay to each center, and centers report their capacity. Traffic is counted in whole requests a second, and comes in *classes*, which may be restricted to certain regions. Every few seconds the service works out where the traffic should be, and takes one *step* toward that. A center needs time to warm up, so a step adds no more to it than its *warming limit*. Visitors who have no place yet are *unserved*.

Each change to an edge's splits has a *version*, which the edge confirms once it has switched. Until then, traffic that's *leaving* a center still uses its capacity, and traffic that's *arriving* still uses its warming limit.

NOTES.md has the detailed rules and their limits. To read the code, start at the top of src/stepper.stet.

## Evacuating a center

Run these commands in one shell. First build the service and start it, with a token for one engineer.

    stet build
    export TOKEN=$(od -An -N16 -tx1 /dev/urandom | tr -d ' ')
    ENGINEER_TOKENS=ann:$TOKEN DATA=$(mktemp -d) tmp/main > server.log 2>&1 &
    sleep 2

Set up two centers and two classes. The class `private` has to stay in the EU.

    call() { curl -s -X "$1" "127.0.0.1:8080$2" -H "authorization: Bearer $TOKEN" ${3:+--json} ${3:+"$3"}; }
    call PUT /centers/dublin '{"region":"eu","warming_limit":100}'
    call PUT /centers/ohio '{"region":"us","warming_limit":30}'
    call PUT /centers/dublin/report '{"capacity":500}'
    call PUT /centers/ohio/report '{"capacity":500}'
    call PUT /classes/web '{"regions":null}'
    call PUT /classes/private '{"regions":["eu"]}'

The function `paris` plays an edge. It reports, prints the splits that it gets, and confirms their version.

    paris() {
      reply=$(call PUT /edges/paris/report '{"demand":{"web":70,"private":20},"delays_ms":{"dublin":10,"ohio":90}}')
      echo "$reply"
      call POST /edges/paris/confirm "${reply%%,*}}"
    }
    paris; sleep 11; paris

At first all of its visitors are unserved. A step comes every 10 seconds, and the first one sends them all to Dublin, which is nearest. Now ask what losing Dublin would do.

    call GET /centers/dublin/preview; echo

The preview says that Ohio would take the 70 `web` visitors in no fewer than 3 steps, and that the 20 `private` ones would be unserved. Start the evacuation, and have Paris confirm each step.

    paris
    call PUT /centers/dublin/evacuation
    for step in 1 2 3; do sleep 11; paris; done

Ohio gains no more than its warming limit of 30 at each step, and only once Paris has confirmed the step before. The `private` visitors have nowhere to go, so they're unserved from the first step.

| After | `web` at Dublin | `web` at Ohio | `private` at Dublin | `private` unserved |
|-|-|-|-|-|
| no step | 70 | 0 | 20 | 0 |
| step 1 | 40 | 30 | 0 | 20 |
| step 2 | 10 | 60 | 0 | 20 |
| step 3 | 0 | 70 | 0 | 20 |

A center is empty when the status shows 0 for both its `planned` and its `leaving` traffic, as it now does for Dublin.

    call GET /status; echo

Once you end the evacuation, the steps bring the traffic back. The last line stops the service.

    call DELETE /centers/dublin/evacuation
    sleep 11; paris
    kill $!

To evacuate a whole region, use `/regions/eu` in place of `/centers/dublin`. If a real evacuation stalls, look in the status for edges that are silent, or whose `confirmed` is behind their `version`.

## Settings

| Setting | Meaning |
|-|-|
| `ENGINEER_TOKENS` | This is required. It lists bearer tokens, as `name:token,name:token`. |
| `EDGE_TOKENS`, `CENTER_TOKENS` | These have the same form. Each token speaks only for the edge or the center that it names, and no two of the three lists may share one. |
| `STEP_SECONDS` | This is the pause between steps. It's at least 1, and 10 by default. |
| `LEAST_GAIN_MS` | A move that only lowers delay has to save more than this *least gain* for each request moved. It's a whole number from 0 to 60,000, and 5 by default. |
| `HOST`, `PORT`, `DATA` | These say where it listens and keeps its data. The defaults are 127.0.0.1, 8080 and data/. |
| `HOSTS` | This lists the names that it answers to, when it isn't only for this machine. |

## Routes

An engineer may call all of them. The largest fleet has 256 edges, 32 centers and 8 classes.

| Route | Also for | What it does |
|-|-|-|
| `PUT /edges/E/report` | edge E | Replaces its `demand` and `delays_ms`, and returns its splits. The first report adds the edge. |
| `GET /edges/E/splits` | edge E | Returns its newest splits, and their `version`. |
| `POST /edges/E/confirm` | edge E | Says that it has switched to a version, given as `{"version":N}`. |
| `PUT /centers/C/report` | center C | Sets its `capacity`, which is 0 until it reports. |
| `PUT /centers/C` | | Adds it, or changes its `region` and `warming_limit`. |
| `PUT /classes/K` | | Sets the `regions` that a class is restricted to, or null for anywhere. Its `headroom_percent` is a whole number from 0 to 100, and 0 if it's left out. |
| `DELETE /edges/E`, `/centers/C`, `/classes/K` | | Removes it. A center or a class that's in use gets 409. |
| `PUT` or `DELETE /centers/C/evacuation`, `/regions/R/evacuation` | | Starts or ends an evacuation. |
| `GET /centers/C/preview`, `/regions/R/preview` | | Returns the loads, unserved traffic and mean delay `now`, `after_first_step` of a sudden loss, and once `settled`. `min_steps` is a lower bound on the steps that it takes to reach those last loads. |
| `GET /status` | | Shows every center, class and edge, with each center's and edge's total `headroom`. A center's `planned` includes that. |
| `GET /healthz` | anyone | Gives 200 while the server is running. |

## What an edge has to do

An edge should report, switch to the splits that it gets, and confirm them, at least once a step. One that isn't heard from for 12 steps, or that's behind and confirms nothing new for as long, is *silent*. It gets no more traffic, and at each center its unconfirmed rises are taken back, with all of its classes counted together.

The limits rely on three promises from each edge:
1. It never goes back to an older version.
2. After 12 steps without a report or a confirmation, it reports before it switches again, and then skips any version older than the reply's.
3. Once it has had a version to confirm for 12 steps without confirming anything new, it switches only to splits that it fetched within the last step, that is, less than `STEP_SECONDS` ago. That holds, whatever it confirms, until it's using splits that it fetched after those 12 steps.

An edge that only ever switches to the reply to a report that it has just made keeps the last two without counting steps.

## Headroom

A rise in demand is unserved until a step places it, unless the edge has *headroom* for it. That's traffic which it may send to a center beyond what's assigned, without asking first. Give a class a `headroom_percent`, and each edge wants that percentage of its demand in the class, rounded up. At 20%, the steps would give Paris this split:

    "web": {"demand":70,"assigned":{"dublin":70},"headroom":{"dublin":14},"unserved":0}

When demand rises, the edge sends the extra visitors into that class's `headroom`, nearest center first. The reply to its next report shows them as assigned.

Headroom is part of a center's planned load. So only a step grants it, within both limits, and it arrives, leaves and is restricted like assigned traffic. It only gets what visitors leave over.

**A surge into headroom can come on top of a step's rise.** Using headroom takes no more warming, and edges may use all of it at once. No step leaves a center with more headroom than its warming limit, but the next step may add as much again, so a center can see twice its limit within moments. Between steps, falls in demand can leave it with more headroom than that, where it was serving those visitors before.

## Correcting a region

`PUT /centers/C` with another `region` puts the center there at once. It keeps its capacity, its own evacuation, its visitors and its headroom, so nothing has to be confirmed or warmed up again. It joins an evacuation of the new region and leaves one of the old, which stays evacuated until an engineer ends that, even with no centers. There are two exceptions:
- If it has visitors whose class may not go to the new region, the call gets 409 `restricted_visitors`, and changes nothing. First add that region to the class, or evacuate the center.
- It loses the headroom of such a class at once, and all of its headroom if the new region is evacuated. That counts as leaving, and only the edges that held it get a new version.

## What's checked

It's proved that no step breaks a limit or a restriction, whatever its plan says, in the sense that's given below. That the plans are any good is only tested. So **it isn't proved that a step keeps the visitors of a healthy center, that an evacuation finishes, or that unserved visitors are served in the end.**

The proofs take the store's own code on trust. They take a confirmation, and an engineer's removal of an edge, at their word, and say nothing of an edge that breaks its promises. They count what an edge has at a center with all of its classes together.

### Proved of every change that's saved
- **Demand.** In each split, assigned and unserved traffic add up exactly to its demand. No split has both unserved visitors and headroom.
- **Restrictions.** In an edge's newest splits, no restricted class has visitors or headroom outside its regions. An edge that's still using older splits may send it elsewhere. This starts from an empty store, and relies on the run-time check that a center in use isn't removed.
- **Rises.** Only a step gives an edge more at a center, and only at one that isn't evacuated. That center's planned plus leaving traffic is then within its capacity, and both its rise and all that's arriving are within its warming limit.
- **Limits.** After a step, no center's planned load is over its capacity, nor its headroom over its warming limit. A center that lowers a limit can still be over it until its edges catch up.
- **Old splits.** An edge may be using any version from the one that it last confirmed. Even with all of its headroom, it sends a center no more than its planned plus leaving traffic. Switching to a later version adds no more than its arriving traffic, unless it fell silent and switches to one from before its rises were taken back. Arriving traffic is an upper bound, and can be many times what it could really add.
- **Versions.** An edge that's removed and added again starts above every version that it had. Its count of steps without a new confirmation rises by one at each step that finds it behind, up to 12, and only a new confirmation clears it.

### Proved of the whole program
- Only the stepper takes steps, and it pauses before each one. That there's one stepper, and that its pause lasts `STEP_SECONDS`, is only tested.
- Only the routes for a report and a confirmation count as hearing from an edge, and only the first changes its demand. Neither does so for any edge but the one in its path.

### Proved of single functions
That the routes give these functions what was sent, and reply with what was saved, is only tested.
- **Reports and restrictions.** An edge's splits have exactly the demand that it reported, and a restriction or a step doesn't change that. A report or a restriction leaves visitors unserved only if they fill all of their share, headroom included, at each center that they may still use. Neither leaves more headroom than is wanted, or any at a center that's evacuated or out of reach.
- **Versions.** A confirmation is new just when it's above the edge's last one, and reaches its first version. New splits raise the version by at most 1, though older builds skipped numbers. They leave the edge's planned plus leaving traffic at a center as it was, or raise it to just what they send.
- **Corrections.** A correction leaves every edge's visitors as they were. It's refused just when some of the center's visitors may not go to the new region, and then changes nothing. Otherwise the center has the new region, and keeps its capacity and its own evacuation. That a refusal also discards a warming limit sent in the same call is only tested.
- **Steps.** A step carries out its plan, if no center is over its capacity and the whole plan still fits the limits, the restrictions and the edges' reach. Each edge that isn't silent then gets no more than the plan gives it, and has unserved visitors only if it fills that. One that the plan leaves out keeps its visitors where they are. The step's last cut to visitors takes just what's still over a capacity, and a cut to headroom alone moves no visitor.
- **Sharing headroom.** A center with too little headroom to give shares all of it in proportion to what it's asked for, to within 1. How much it has to give, who asks it, and for how much, are only tested.

### Checked at run time
Before any change is saved, separate code checks the restrictions and the limits on a rise again. It also checks that an evacuated center has no headroom, and that a center or a class that's in use isn't removed. That it refuses no fair request or step is only tested.

### Only tested
The proofs would pass plans that served nobody, dropped every evacuated visitor or granted no headroom. So small fleets are run through random events, both with headroom and without, and judged by a model that shares no code with the planner. Edges lag and fall silent, and up to 16 calls arrive while a step is being planned. Those runs and written-out cases test the following.
- **Serving visitors.** Steps settle on serving the most traffic, and drop nobody who has somewhere to go. Every step has to keep the visitors of healthy centers, but other dropped visitors are looked for only in steps with no silent edge.
- **Delay.** No move worth the least gain is left, unless it takes a trade that NOTES.md rules out. A settled fleet stays put when no move is worth it.
- **Evacuations and waiting.** Evacuations finish while delays and demand keep changing, and while other edges confirm late or never. They, and then those who have waited longest, get their halves of each warming limit whenever calls arrive, with the traffic that has to make way for them. A wait survives a restart. A fall in demand comes off evacuated centers first.
- **Headroom.** It doesn't lower the number served or speed up a move, and a settled fleet lacks none that a center has room for. It's granted, used, moved and taken back as NOTES.md says.
- **Silent edges.** An edge is silent just when it should be, and the promises cover every switch that it can then make. Within the limits that NOTES.md gives, it loses no more than it has to, and holds no more than one of its versions sent. Edges give way in the right order when a center is over its capacity.
- **Corrections.** A corrected center keeps all the headroom that may stay, and counts in its new region and not its old one. Edges that lose none keep their versions and unconfirmed changes.
- **Previews.** Their first step and their final totals match real failures.
- **The server.** The tests cover the routes and who may call them, races, and crashes.

test/largest.py runs the largest fleet. Measured by hand, a step or a preview of it usually takes about a second, and has taken 2.4 s. An engineer's change has taken 1.6 s. A report that arrives just as a step is taken waits up to about 0.15 s. That rose to 0.7 s with every split spread over all 32 centers, and half of the traffic having to make way.
