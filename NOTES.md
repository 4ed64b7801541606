# Notes

## Rules that must always hold

### Limits
1. An edge's assigned and unserved traffic add up exactly to the demand that it last reported. No split has both unserved visitors and headroom.
2. Only a step raises a center's planned load, which includes headroom, and never by more than its warming limit. No step leaves a center above its capacity, or with more headroom than its warming limit.
3. Edges that keep README.md's promises never push a center past either limit, even if they're still using old splits. Nor do they push it past its capacity by using all of their headroom. But such a surge can come on top of a step's rise.
4. Traffic that's restricted to certain regions is never assigned or given headroom anywhere else, even during an evacuation.
5. Only the passing of `STEP_SECONDS` brings a step.

### Serving visitors
6. The splits settle on serving as many visitors as possible, with low delay. Unserved visitors for whom there's room that no silent edge holds are served in the end, however other edges' demand wavers, so long as edges confirm.
7. An evacuated center gets no more traffic, has no headroom, and empties without dropping visitors whom the other centers have room for. An evacuation finishes if they have room that no silent edge holds, and its own edges keep confirming, whatever other edges report or fail to confirm, and whenever their calls arrive.
8. Whatever happens to other centers, and whenever calls arrive, a step drops no visitor whose own center is within its capacity and isn't evacuated when the step is taken, unless their edge is silent.
9. Headroom never costs a visitor a place. Steps settle on serving as many as without it, and evacuations still finish, unless a silent edge holds the room.
10. While nobody is unserved, evacuated or on a detour, nothing moves unless it's worth the least gain.

### Calls
11. A split that an edge was given, and an evacuation or a correction of a region that was accepted, survive a crash.
12. Only an edge's own report or confirmation counts as hearing from it, and only its report changes its demand. An engineer may send either for it.
13. Correcting a center's region doesn't itself drop or move a visitor, and a correction that's refused changes nothing.

## Other rules

### Reports and restrictions
- Splits are rates and not fractions, and what an edge does with unserved visitors is up to it.
- A fall in demand comes off evacuated centers first, and then off the edge's slowest, at once.
- A center that's left out of an edge's delays is out of its reach, and loses that edge's traffic and headroom at once. A delay to an unknown center is ignored, even if that center is added later, so a misspelled name gets no error and can leave all of the edge's visitors unserved. Demand in an unknown class gets 422.
- A tighter restriction changes every split at once, but an edge only obeys it once it has fetched the new version. Its regions needn't have centers yet, so a misspelled one can drop all of the class's visitors, who then have to warm up again.
- A center's last capacity stands until it, or an engineer, reports another. If that's less than its load, the next step sheds the excess, even if it can't be placed yet. So to fail a center at once, report a capacity of 0.
- Removing an edge frees its capacity at once. It comes back, with nothing assigned, if it reports again.

### Who gets capacity
- When capacity is short, visitors who are settled come first, then those being evacuated, then those whose center has lost the capacity for them, and then new ones. The third group only has its rank in the step that sheds it, and after that counts as new. No class outranks another.
- Delay decides within each group, with one exception. While a center is warming up, some of its capacity would still be idle after the step. Those who have waited longest then get their half of its warming limit, and keep their place, though nearer visitors could have filled it later. Delay alone decides who gets capacity that one step uses up.
- At a center that's over its capacity, headroom goes before any visitor, apart from a silent edge's. The plan chooses whose visitors go: first those who have headroom elsewhere, and then by where else they can go and by delay. Any excess that the plan didn't know of comes off the edges that were heard from last.

### Who gets a warming limit
A step shares out each center's warming limit in three turns. Nobody who is being served is dropped for any of them.
1. Evacuated traffic that could move, and then any that has to make way for it, has first call on half of what the step may add to the center, rounded up. That's as of when the step is taken, whenever other edges' reports and confirmations arrive.
2. Of the unserved visitors for whom there's capacity, those who have waited longest, with any traffic that has to make way for them, have first call on half of what evacuations leave of the limit, rounded up, as far as the step may add that much. What they don't use of it goes to the next longest, and equal waits go by delay.
3. For the rest, unserved visitors come first, then those being evacuated, then traffic that has to make way for either, and then traffic that would only lower its delay.

- Visitors whose center has lost the capacity for them count as unserved. So if a center fails during another's evacuation, they come first for only half of each warming limit.
- A split has been waiting since it last had nobody unserved, counted in steps. That includes the step that shed its visitors, and goes on through a restart or a silence.
- A warming limit is for each step, and not for any period of that length. If an edge switches and confirms just before a step, and switches again just after it, the center gets twice its limit within moments. After a restart, the first step waits a whole interval.
- A lower warming limit, or an evacuation, stops further rises. An edge may still make those that it was given before.
- An edge that confirms its own old versions slowly can hold a warming limit for a long time without being silent. Evacuations and unserved visitors only get what it leaves, which may be nothing.

### Evacuations
- A center stays evacuated until both its own evacuation and its region's have ended. A center that's added to an evacuated region is evacuated too.
- Evacuated traffic that has nowhere to go becomes unserved at the next step, so that an evacuation really empties the center. A step that was already under way when the evacuation began doesn't count. Traffic that does have somewhere to go stays put until that center has warmed up.

### Moves that lower delay
- The least gain has to be exceeded, so a tie moves nothing even at 0. It never holds back unserved or evacuated visitors, or traffic that has to make way for them.
- Traffic may take a detour to a slower center while its own warms up, to make way for visitors who have no place, or so that two full centers can trade.
- Moves that depend on each other, such as a trade, are judged together, from where the traffic is to where it would end up. The detour isn't counted, so it can cost far more delay than the trade saves, and for many steps.
- Each step judges moves afresh. Traffic on a detour, or waiting for a nearer center to warm up, stays where it is unless moving on is worth the least gain. So a trade can end up saving less than it was judged to.
- A trade takes no detour while other traffic is bound to leave one of its centers, and waits for that move, however slow. One that has little spare capacity to work with takes many steps too.
- Nobody is dropped for a trade, so if two full centers' traffic has no detour, it stays at the far center, however slow. No other traffic is moved aside for it, and no second-best trade is sought.

### Headroom
- Unserved visitors use their own split's headroom at once, nearest center first, whatever left them unserved. Nobody else uses it, so it doesn't speed up a move. So a failed center's visitors can get capacity that way ahead of evacuated ones, who are then dropped in their place.
- A fall in demand stays as headroom, as far as that's wanted and the center isn't evacuated. Any headroom beyond what's wanted goes at once, slowest center first.
- A step grants headroom only from the warming limit that visitors leave over, and from capacity that they won't need. They need what they'd use once the steps have settled, and what they'd use at the next step if every edge confirmed and there were no headroom. Once it's granted, it holds that warming limit against visitors too, until the edge confirms it or falls silent.
- Headroom that's in capacity which visitors need is taken back, and they get it once the edge confirms. When only some of a center's has to go, every edge that isn't silent loses the same proportion of what it has there. None is taken back just to give others headroom.
- Each edge asks its nearest usable center for the headroom that it lacks in each class. A center with too little shares it in proportion to what they lack, to within 1, and they ask their next nearest for the rest. A center is usable if it's in reach, permitted and not evacuated, even if it's full, so it answers those who ask it first before those who were turned away elsewhere. After that, headroom moves, slowest first, to a center with room that's nearer by more than the least gain, and that room is shared in the same way. For headroom, equal delays always go by name.

### Versions
- An edge's first version is above every version that any edge has had, and its later ones count up from there. One step may use more than one.
- A confirmation is new only if it reaches a version of that edge's own which it hadn't yet confirmed. Any other, up to its newest version, only counts as hearing from it, and one above that gets 409.
- At each center, an edge holds its planned plus leaving traffic. That's the most that any one of its versions sent there, from the one that it confirmed, headroom included. It's never less, and it's more in just two cases. One is an older build's data, below. The other is that only 16 unconfirmed changes to an edge's load on a center are kept apart, and further ones are merged with the last of those. An edge that confirms part of a merged run holds the most that it sent from just before that run, until it has confirmed the whole run.

### Silent edges
- The 12 steps without a new confirmation don't include the step that issues a version. Only a new confirmation starts that count again, and neither a report nor a restart does. A silent edge's reports still take effect. Fetching splits doesn't count as being heard from, so an edge that only fetches falls silent.
- The step that makes an edge silent gives it nothing new, and frees its share of the warming limits by taking back the rises that it hadn't confirmed. At each center, it's left with the least that any of its versions sent there, from the one that it confirmed, so a move that it hadn't confirmed becomes unserved. The rises are taken back with all classes together, so it can lose a class that it confirmed, and keep one that it didn't. After more than 16 unconfirmed changes, it can lose all of its traffic.
- A silent edge holds its capacity until its silence ends or an engineer removes it, since whatever it loses counts as leaving. Its visitors stay even on an evacuated center, and it keeps its headroom even when other edges' visitors are dropped.
- It loses that headroom when the center is evacuated. Otherwise it's only cut when the center is over its capacity, or has more headroom than its warming limit, and then last of all the edges. Its headroom goes before its own visitors, and it may not obey until its silence ends.

### Correcting a region
- Only visitors in an edge's newest splits can get a correction refused, even if that edge is silent. Restricted traffic that's already leaving the center doesn't, and may reach it until its edge switches.
- After a refusal, restricted visitors go on using the misfiled center, and steps may send it more of them, until an engineer evacuates it or changes their class.

### Previews
- A preview is of a failure right now, and follows the least gain. Silent edges stay silent, and its first step is taken before anything more is confirmed. An evacuation ends with as many served, apart from the share that silent edges keep.
- It counts only visitors. Its `after_first_step` and `min_steps` allow for the headroom that's already granted, but only for visitors of the edge and class that hold it.
- Its `settled` takes those who still wait after the first step straight to their best centers, and counts trades that have no detour, which the steps never make. So it has the right numbers served and unserved, but its loads and delay may never be reached. The real steps may leave visitors at a center that isn't worth moving from, or spread them more widely and so serve them all long before `min_steps`. If capacity is short, they may also give more of it to those who have waited longest.

### Requests
- Reports and confirmations ignore an `idempotency-key` header. Any other write that repeats one within a day gets the first reply.
- Names are 1 to 40 lower-case letters, digits, hyphens or underscores. A rate is at most 1,000,000,000, a warming limit at least 1, and a delay at most 60,000 ms. A class names at most 32 regions. One edge, center or class over the largest fleet gets 409.

### Stored data
- `/healthz` gives 200 even when nothing can be saved. Writes then get 503 or 507, and no step is taken.
- After a backup is restored, edges can be offered versions older than theirs, which their first promise forbids them to use. Their confirmations get 409, and the status may not show them as silent.
- An older build's data opens, but going back to a build that saved less is refused. Older builds skipped version numbers and didn't save which, so among the versions that one left unconfirmed, every number counts as the edge's own. Taking a real confirmation for a false one could break rule 3. Falls that one saved are added up, even if it then undid them, until the edge confirms them or is removed.
