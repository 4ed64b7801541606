# Notes

## Open questions about the spec
- **When capacity is short, is there capacity for distant visitors who have waited longest?** Yes, if some would still be idle after the step. So while a center is warming up they get their half, and keep it, though nearer visitors could have filled it later. Otherwise nearer demand that kept coming and going could break rule 16. Delay still decides who gets capacity that one step uses up. The alternative is to let waiting decide that too.

## Rules that must always hold
1. An edge's assigned and unserved traffic add up exactly to the demand that it last reported.
2. No step raises a center's planned load, which includes headroom, beyond its capacity, or by more than its warming limit. Nothing but a step raises it at all, and no step leaves it above its capacity.
3. Edges that keep README.md's promises never push a center past either limit, even if they're still using old splits. Nor do they push it past its capacity by using all of their headroom. But such a surge can come on top of a step's rise.
4. Traffic that's restricted to certain regions is never assigned or given headroom anywhere else, even during an evacuation.
5. An evacuated center gets no more traffic, has no headroom, and it empties without dropping visitors whom the other centers have room for. An evacuation finishes if they have room that no silent edge holds, and its own edges keep confirming, whatever other edges report or fail to confirm, and whenever their calls arrive.
6. The splits settle on serving as many visitors as possible, with low delay.
7. A split that an edge was given, and an evacuation or a correction of a region that was accepted, survive a crash.
8. Whatever happens to other centers, and whenever calls arrive, a step drops no visitor whose own center is within its capacity and isn't evacuated when the step is taken, unless their edge is silent.
9. While nobody is unserved, evacuated or on a detour, nothing moves unless it's worth the least gain.
10. Only the passing of `STEP_SECONDS` brings a step.
11. Only an edge's own report or confirmation counts as hearing from it, and only its report changes its demand. An engineer may send either for it.
12. No split has both unserved visitors and headroom.
13. No step leaves a center with more headroom than its warming limit.
14. Headroom never costs a visitor a place. Steps settle on serving as many as without it, and evacuations still finish, unless a silent edge holds the room.
15. Correcting a center's region doesn't itself drop or move a visitor, and a correction that's refused changes nothing.
16. Unserved visitors for whom there's room that no silent edge holds are served in the end, however other edges' demand wavers, so long as edges confirm.

## Other rules
- When capacity is short, visitors who are settled come first, then those being evacuated, then those whose center has lost the capacity for them, and then new ones. Delay decides within each group, apart from the first call of those who have waited longest, and no class outranks another.
- Evacuated traffic that has nowhere to go becomes unserved at the next step, so that an evacuation really empties the center. A step that was already under way when the evacuation began doesn't count. Traffic that does have somewhere to go stays put until that center has warmed up.
- A rise in demand that headroom doesn't cover is unserved until a step places it. Splits are rates and not fractions, and what an edge does with unserved visitors is up to it.
- A warming limit is for each step, and not for any period of that length. If an edge switches and confirms just before a step, and switches again just after it, the center gets twice its limit within moments.
- While an evacuated center has traffic that could move, that traffic, and then any that has to make way for it, has first call on half of what a step may add to each center, rounded up. That's as of when the step is taken, whenever other edges' reports and confirmations arrive. Nobody who is being served is dropped for this.
- A split has been waiting since it last had nobody unserved, counted in steps. That includes the step that shed its visitors, and goes on through a restart or a silence.
- Of the unserved visitors for whom there's capacity, those who have waited longest, with any traffic that has to make way for them, have first call on half of what evacuations leave of each warming limit, rounded up, as far as the step may add that much. What they don't use of it goes to the next longest, and equal waits go by delay. Nobody who is being served is dropped for this.
- For the rest of a warming limit, and any of those halves that's left, unserved visitors come first, then those being evacuated, then traffic that has to make way for either, and then traffic that would only lower its delay.
- A move that only lowers delay has to save more than `LEAST_GAIN_MS` for each request moved, so a tie moves nothing even at 0. Moves that depend on each other, such as a trade, are judged together, from where the traffic is to where it would end up, whatever detour it takes. The setting never holds back unserved or evacuated visitors, or traffic that has to make way for them. Previews follow it too.
- Visitors whose center has lost the capacity for them count as unserved. So if a center fails during another's evacuation, they come first for only half of each warming limit.
- Each step judges moves afresh. Traffic on a detour, or waiting for a nearer center to warm up, stays where it is unless moving on is worth the least gain. So a trade can end up saving less than it was judged to.
- Traffic may use a slower center while its own warms up, to make way for visitors who have no place, or so that two full centers can trade.
- Nobody is dropped for a trade, so if two full centers' traffic has no detour, it stays at the far center, however slow. No other traffic is moved aside for it, and no second-best trade is sought.
- A center's report doesn't expire. Its last capacity stands until it, or an engineer, reports another.
- If a center reports less capacity than its load, the next step sheds the excess, even if it can't be placed yet. Headroom goes before any visitor. The plan chooses whose visitors: first those who have headroom elsewhere, and then by where else they can go and by delay. Any that the plan didn't know of comes off the edges that were heard from last. Silent edges give way last, and may not obey until their silence ends. So to fail a center at once, report a capacity of 0.
- A lower warming limit, or an evacuation, stops further rises. An edge may still make those that it was given before.
- An edge is silent after 12 steps without being heard from. It's also silent, however often it reports, once it has had a version to confirm for 12 steps without confirming anything new. The step that issues a version isn't one of the 12. Only a new confirmation starts that count again, and a restart doesn't. A silent edge's reports still take effect.
- A silent edge keeps its visitors' share of capacity until its silence ends or an engineer removes it, even on an evacuated center. That share is only cut if the center reports too little capacity for it. Whenever it's cut, its headroom goes before its own visitors. Fetching splits doesn't count as being heard from, so an edge that only fetches is never evacuated.
- At each center, an edge holds the most that any one of its versions sent there, from the one that it confirmed, headroom included. README.md says when it holds more. The step that makes an edge silent gives it nothing new.
- A silent edge keeps its headroom when other visitors need the capacity. It loses it when the center is evacuated and, last of all the edges, when the center has more headroom than its warming limit. What it loses counts as leaving, so it still holds the capacity.
- A silent edge's share of the warming limits is freed, by taking back the rises that it hadn't confirmed. At each center, it's left with the least that any of its versions sent there, from the one that it confirmed. So a move that it hadn't confirmed becomes unserved. It may be left with less after more than 16 unconfirmed changes.
- A fall in demand comes off evacuated centers first, and then off the edge's slowest, at once. It stays there as headroom, as far as that's wanted and the center isn't evacuated. So a center can have more headroom than its warming limit until the next step.
- An edge wants its class's percentage of its demand as headroom, rounded up. Any excess goes at once, slowest center first.
- Unserved visitors use their own split's headroom at once, nearest center first, whatever left them unserved. Nobody else uses it, so it doesn't speed up a move.
- A step grants headroom only from the warming limit that visitors leave over, and from capacity that they won't need. They need what they'd use once the steps have settled, and what they'd use at the next step if every edge confirmed and there were no headroom. Headroom that's in that capacity is taken back, and they get it once the edge confirms.
- When only some of a center's headroom has to go, every edge that isn't silent loses the same proportion of what it has there.
- Each edge asks its nearest usable center for the headroom that it lacks in each class. A center with too little shares it in proportion to what they lack, to within 1, and they ask their next nearest for the rest. A center is usable if it's in reach, permitted and not evacuated, even if it's full, so it answers those who ask it first before those who were turned away elsewhere. For headroom, equal delays always go by name.
- After that, headroom moves, slowest first, to a center with room that's nearer by more than the least gain. That room is shared in the same way. None is taken back just to give others headroom.
- A center that's left out of an edge's delays is out of its reach, and loses that edge's traffic and headroom at once. A delay to an unknown center is ignored, and demand in an unknown class gets 422.
- A tighter restriction changes every split at once, but an edge only obeys it once it has fetched the new version.
- A center stays evacuated until both its own evacuation and its region's have ended. A center that's added to an evacuated region is evacuated too.
- A center can't be corrected to a region that some of its visitors may not be sent to. That gets 409, and they go on using the misfiled center until an engineer evacuates it or changes their class.
- A corrected center loses the headroom that its new region rules out: all of it if that region is evacuated, and otherwise that of any class that may not go there. That counts as leaving, and only the edges that held it get a new version.
- Only visitors in an edge's newest splits can get a correction refused, even if that edge is silent. Restricted traffic that's already leaving the center doesn't, and may reach it until its edge switches.
- Removing an edge frees its capacity at once. It comes back, with nothing assigned, if it reports again.
- An edge's first version is above every version that any edge has had, and its later ones count up from there. One step may use more than one.
- A confirmation is new only if it reaches a version of that edge's own which it hadn't yet confirmed. Any other, up to its newest version, only counts as hearing from it, and one above that gets 409.
- Older builds skipped numbers, and didn't save which. Among the versions that one of them left unconfirmed, every number counts as the edge's own, since taking a real confirmation for a false one could break rule 3.
- A preview is of a failure right now. Silent edges stay silent, and its first step is taken before anything more is confirmed. An evacuation ends with as many served, apart from the share that silent edges keep.
- A preview's `settled` takes those who still wait after the first step straight to their best centers. So it has the right totals, but the real steps may spread them more widely, and so finish before `min_steps`. If capacity is short, they may also give more of it to those who have waited longest.
- A preview's totals and loads count only visitors. Its `after_first_step` and `min_steps` allow for the headroom that's already granted, but only for visitors of the edge and class that hold it.
- Reports and confirmations ignore an `idempotency-key` header. Any other write that repeats one within a day gets the first reply.
- After a restart, the first step waits a whole interval.
- Names are 1 to 40 lower-case letters, digits, hyphens or underscores. A rate is at most 1,000,000,000, a warming limit at least 1, and a delay at most 60,000 ms. A class names at most 32 regions, which needn't have centers yet. One edge, center or class over the largest fleet gets 409.
