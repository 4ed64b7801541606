# Reviews

## 2027-01-08, of 01f95b0

### What was tried
All of it was over HTTP, on the built program. These found nothing:
- 50 small random fleets, for 16,000 steps in all, with corrections, evacuations, restrictions, headroom, ties, the largest rates and kills. Edges confirmed promptly. Each step was checked against the limits and rule 8, and settled totals and previews against an independent maximum flow.
- Strangers and the wrong tokens, odd JSON and paths, a repeated idempotency key, and a second server on the same data.
- The largest fleet, with tied, ranked and random delays, and with splits spread over all 32 centers. A step or a preview took up to 2.4 s, and an engineer's change up to 1.6 s.

The bugs came from silent edges, and from calls made while a step is being planned.

### Bugs, worst first
Unless it says otherwise, capacities are 1,000, classes may go anywhere and have no headroom, and edges report and confirm between steps. Bugs 2 and 3 were seen with `STEP_SECONDS=2`, beside 250 other edges with 7 classes on 30 other centers. A step then takes about 0.6 s, and "during a step" means just over 2 s after `steps_taken` last rose.

1. **One small silent edge gets every visitor dropped from a healthy center.**
   - Input: Dublin's warming limit is 1,000, and Paris has 300 there. Before each of 15 steps, Rome reports a demand of 0 and then 100. It never confirms, so it falls silent. Dublin then reports a capacity of 700.
   - Right: Paris keeps its 300, by rule 8. No version ever gave Rome more than 100, so Dublin can't be getting more than 400.
   - Seen: Dublin has `planned` 300 and `leaving` 700. The next step leaves it with `planned` 0, and all 300 of Paris's visitors unserved.
2. **A step empties a center that's no longer evacuated.**
   - Input: Paris has 100 at Dublin, the only center in its reach. Evacuate Dublin's region, `ue`. During the next step, correct Dublin to `eu`. The status then shows `is_evacuated` false, `planned` 100, and that step not yet taken.
   - Right: Paris keeps its 100. By rule 8, a step drops nobody whose center is within its capacity and isn't evacuated, and the ticket has the center leave the evacuation at once.
   - Seen: the step leaves all 100 unserved, to be warmed up again. The same happens after `DELETE /regions/ue/evacuation`, and when Dublin reports a capacity of 0 and then, during the step, 1,000.
3. **Another edge's dip of one request stops an evacuation.**
   - Input: Paris has 1,000 at Dublin, whose capacity is 10,000, and can reach Ohio. New York, which was added before Paris, has 1,000 at Ohio, whose capacity is 100,000 and warming limit 30. Evacuate Dublin. During each step, New York reports 999 and then 1,000, and confirms both.
   - Right: at least 15 leave Dublin at each step. An evacuation has first call on half of a warming limit, and by rule 5 it finishes whatever other edges report.
   - Seen: all 1,000 are still at Dublin after 20 steps. Without the dip, 30 leave at every step.
4. **An edge that confirms versions it was never given holds up an evacuation, and isn't shown as silent.**
   - Input: Paris has 100 at Dublin, can reach Ohio, and has reported 200 times. New York joins on version 207, and version 208 gives it 30 at Ohio, whose warming limit is 30. Evacuate Dublin. Every ten steps, New York confirms the next of 1, 2, 3 and so on, as an edge that sent its own counter would.
   - Right: New York has confirmed none of its versions, so it's silent after 12 steps, and Dublin empties. Rule 5 holds whatever other edges fail to confirm.
   - Seen: each confirmation gets 204. After 60 steps, New York's `is_silent` is false, and Dublin still has all 100.
5. **A silent edge loses the class that it confirmed, and keeps the one that it didn't.**
   - Input: Paris has confirmed 100 of `web` at Dublin. It reports `{"web":100,"video":100}`, and a step assigns the `video` there too. It isn't heard from for 13 more steps.
   - Right: `web` keeps its 100, and `video` is unserved. README.md says that it "loses the rises that it hadn't confirmed".
   - Seen: its splits have all of `web` unserved, and 100 of `video` at Dublin. Only the total is right.
6. **An edge that has confirmed everything loses it all in the step that makes it silent.**
   - Input: Paris has confirmed 100 at Ohio, 90 ms away. Dublin is 10 ms away, with a warming limit of 100 and no capacity. Paris isn't heard from for 11 steps, and then Dublin reports 1,000.
   - Right: Paris keeps its 100 at Ohio. A silent edge keeps its share, and no splits that it could have fetched ever moved any.
   - Seen: the 12th step takes it straight from 100 at Ohio to 100 unserved. Dublin, where it never sent anything, has 100 `leaving` too.

### For the owner to decide
README.md or NOTES.md names each of these gaps. Each was seen, and could hurt a user.
- **Should a refused correction stop restricted traffic from growing there?** Ohio was misfiled under `eu`, with 30 of a class that's restricted to `eu`. Correcting it to `us` got 409 each time, while the steps raised that to 60, 90 and 100.
- **Should a silent edge's headroom outlast another edge's visitors?** Silent Rome had 100 visitors and 100 of headroom at Dublin, and Paris had 100 visitors. At a capacity of 200, all of Paris's were dropped, and Rome kept its headroom.
- **Should an edge that only fetches be evacuated?** Five steps into an evacuation, its splits still sent all 100 to that region, though another center had room.
- **Should a delay to a name that no center could have be refused?** A report with `Dublin` for `dublin` got 200, and left all 300 of the edge's visitors unserved at once.
- **Should a preview count a trade that the steps never make?** Two full centers each served an edge 200 ms away, and 5 ms from the other, with no detour. The steps left that alone. Yet a preview of losing a third, empty center had the mean delay settle from 200 ms to 5, with `min_steps` 0.
- **Is twice the warming limit in one interval safe?** With a limit of 100, a surge into headroom and the next step took a center from 100 visitors to 300.

## 2027-01-08, a second review, of 0cc6fb3
The code is the same, so the bugs and gaps above stand, and aren't repeated here.

### What was tried
All of it was over HTTP, on the built program. These found no bug:
- 600 small random fleets, for about 48,000 steps in all, with edges that confirm late, go quiet and come back, and with wavering demand, headroom, restrictions, failures and evacuations. Steps with no silent edge were checked for dropped visitors, and settled totals against an independent maximum flow. Every evacuation finished. 21 fleets hadn't settled after 110 calm steps, and were still warming up, or trading through a little spare capacity.
- Upgrades from three older builds, in the middle of an evacuation. Going back is refused.
- Each data file missing, emptied, cut short, partly zeroed or with a flipped bit, after a kill and after a clean stop. The server either refused to start or had lost nothing.
- A data folder reached through a link, one replaced while in use, and writes that fail for a while. Calls that couldn't be saved got 503 or 507, and steps resumed once writes worked.
- The largest fleet, with the longest names, lagging edges, and visitors and headroom spread over all 32 centers. Evacuations were accepted beside 32 previews at once, and beside 256 reports at once.

### Bugs, worst first
Unless it says otherwise, capacities are 1,000, classes may go anywhere and have no headroom, and edges report and confirm between steps. Paris is 10 ms from Dublin and 90 from Ohio. Boston and Denver reach only Ohio, at 10 ms. Nothing here needs a call during a step.

1. **While nearer edges' demand wavers, a failed center's visitors are never served, though another center is mostly idle.**
   - Input: Paris has 300 at Dublin. Boston has 100 and Denver 130 at Ohio, whose warming limit is 30. Dublin reports a capacity of 0. Before each step, Boston and Denver swap demands.
   - Right: Ohio warms up and takes Paris's 300. It has room for 770 more, rule 6 is to serve as many as possible, and the preview says that all are served, with `min_steps` 10. The owner called this same input a fault when it stopped an evacuation (the ticket in 1ad29a0).
   - Seen: after 60 steps, all 300 are unserved, and Ohio still has its 230.
   - Ordinary noise does it too. Ohio has a capacity of 100,000 and a limit of 300, and 40 edges 10 to 49 ms away, each with 1,000 give or take 3%. Paris has 10,000 when Dublin fails. After 100 steps, 9,970 are unserved, and Ohio is 40% full. With steady demand, all are served in 34 steps.
   - Headroom doesn't always cure it. At 20% it cures the first input, and leaves 1,778 of the 10,000 unserved after 100 steps. With noise of 5%, it leaves all 10,000.
   - It also happens with no failure. In the first input, give Dublin a capacity of 300, and have Paris add 100 of a class that only Dublin may serve. They're all unserved after 60 steps, where with steady demand they're served within five.
2. **New visitors take scarce capacity from a failed center's visitors.**
   - Input: Paris has 100 at Dublin. Ohio is empty, with a capacity of 100 and a warming limit of 10. Dublin reports a capacity of 0, and Boston first reports, with a demand of 100.
   - Right: Paris ends with all of Ohio. NOTES.md says that when capacity is short, those whose center has lost the capacity for them come before new ones. With a limit of 100, that's what happens.
   - Seen: it settles with 10 for Paris and 90 for Boston. The order holds only for the first step. If that's meant, NOTES.md should say so.

### For the owner to decide
README.md or NOTES.md allows each of these, except the last two, which they don't mention. Each was seen, and could hurt a user.
- **Should a silent edge lose traffic that every one of its versions had?** Paris had confirmed 1,000 at Dublin. Before each step it reported 980, 960, 940, 920, 900 and 1,000, without confirming. The step that made it silent left it 100, though no version had less than 900. NOTES.md says only that it "may be left with less".
- **Should an edge that's far behind hold a warming limit?** Boston was 30 versions behind when it was given all 30 of Ohio's limit, and confirmed its next real version every ten steps. After 100 steps it wasn't silent, and an evacuation of Dublin had moved nobody. When Boston wanted 5,000 and just confirmed ten steps late, evacuating 300 took 97 steps, where half of the limit would take 20.
- **Should headroom outrank an evacuated visitor?** Rome had 100 at Cork, and headroom that filled Ohio's capacity of 100. Dublin was evacuated as Cork failed. All 100 of Paris's visitors were dropped for good, and Rome's served. Without headroom it's the other way round.
- **Should unconfirmed headroom hold a warming limit against visitors?** Boston was granted 100 of headroom, all of Ohio's limit, and went quiet. Dublin then failed, and Paris's 100 were unserved for 11 steps. Without headroom they're served at the first.
- **Should a detour cost far more than its trade saves?** Two full centers traded 1,000 each to go from 20 ms to 14, with warming limits of 1,000 and 10. The first step sent 1,000 on a 200 ms detour, which they could leave only 10 at a time. The mean delay rose to 110 ms, and was above 20 for 95 steps.
- **Should a trade wait for an unrelated move?** A trade of 1,000 each, from 200 ms to 5, took 3 steps by a detour. It took 65 when 100 other visitors were leaving one of those centers for a center with a warming limit of 1.
- **Should a restriction to regions with no centers be refused while the class has visitors?** Sending `["ue"]` for `["eu"]` got 204, and dropped all 300 at once. Once it was put right, they had to warm up again.
- **Should a correction wait for restricted traffic that's still leaving?** Ohio was corrected from `eu` to `us` with 204, while Paris's confirmed splits still sent it 100 that are restricted to `eu`.
- **Should `min_steps` be a bound on serving everyone?** With Cork at 20 ms and a limit of 1, and Ohio at 21 ms and a limit of 500, a preview of losing Dublin's 1,000 gave 500. The real failure was over in 2 steps.
- **How should edges recover after a backup is restored?** Paris was on version 509, and was then offered version 3, which its first promise forbids it to use. Its confirmations got 409, and 15 steps later the status still didn't show it as silent.
- **Should `/healthz` fail when nothing can be saved?** It gave 200 while evacuations were refused and no step could be taken.
