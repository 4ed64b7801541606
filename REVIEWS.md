# Reviews

## 2027-01-08, of 01f95b0

### What was tried
All of it was over HTTP, on the built program. These found nothing:
- 50 small random fleets, for 16,000 steps in all, with corrections, evacuations, restrictions, headroom, ties, the largest rates and kills. Edges confirmed promptly. Each step was checked against the limits and rule 8, and settled totals and previews against an independent maximum flow.
- Strangers and the wrong tokens, odd JSON and paths, a repeated idempotency key, and a second server on the same data.
- The largest fleet, with tied, ranked and random delays, and with splits spread over all 32 centers. A step or a preview took up to 2.4 s, and an engineer's change up to 1.6 s.

The bugs came from silent edges, and from calls made while a step is being planned.

### Bugs, worst first
Unless it says otherwise, capacities are 1,000, classes may go anywhere and have no headroom, and edges report and confirm between steps. Bugs 2 and 3 were seen with `STEP_SECONDS=2`, beside 250 other edges with 7 classes on 30 other centers. A step then takes about 0.6 s, and "during a step" means just over 2 s after `steps_taken` last rose.

1. **One small silent edge gets every visitor dropped from a healthy center.**
   - Input: Dublin's warming limit is 1,000, and Paris has 300 there. Before each of 15 steps, Rome reports a demand of 0 and then 100. It never confirms, so it falls silent. Dublin then reports a capacity of 700.
   - Right: Paris keeps its 300, by rule 8. No version ever gave Rome more than 100, so Dublin can't be getting more than 400.
   - Seen: Dublin has `planned` 300 and `leaving` 700. The next step leaves it with `planned` 0, and all 300 of Paris's visitors unserved.
2. **A step empties a center that's no longer evacuated.**
   - Input: Paris has 100 at Dublin, the only center in its reach. Evacuate Dublin's region, `ue`. During the next step, correct Dublin to `eu`. The status then shows `is_evacuated` false, `planned` 100, and that step not yet taken.
   - Right: Paris keeps its 100. By rule 8, a step drops nobody whose center is within its capacity and isn't evacuated, and the ticket has the center leave the evacuation at once.
   - Seen: the step leaves all 100 unserved, to be warmed up again. The same happens after `DELETE /regions/ue/evacuation`, and when Dublin reports a capacity of 0 and then, during the step, 1,000.
3. **Another edge's dip of one request stops an evacuation.**
   - Input: Paris has 1,000 at Dublin, whose capacity is 10,000, and can reach Ohio. New York, which was added before Paris, has 1,000 at Ohio, whose capacity is 100,000 and warming limit 30. Evacuate Dublin. During each step, New York reports 999 and then 1,000, and confirms both.
   - Right: at least 15 leave Dublin at each step. An evacuation has first call on half of a warming limit, and by rule 5 it finishes whatever other edges report.
   - Seen: all 1,000 are still at Dublin after 20 steps. Without the dip, 30 leave at every step.
4. **An edge that confirms versions it was never given holds up an evacuation, and isn't shown as silent.**
   - Input: Paris has 100 at Dublin, can reach Ohio, and has reported 200 times. New York joins on version 207, and version 208 gives it 30 at Ohio, whose warming limit is 30. Evacuate Dublin. Every ten steps, New York confirms the next of 1, 2, 3 and so on, as an edge that sent its own counter would.
   - Right: New York has confirmed none of its versions, so it's silent after 12 steps, and Dublin empties. Rule 5 holds whatever other edges fail to confirm.
   - Seen: each confirmation gets 204. After 60 steps, New York's `is_silent` is false, and Dublin still has all 100.
5. **A silent edge loses the class that it confirmed, and keeps the one that it didn't.**
   - Input: Paris has confirmed 100 of `web` at Dublin. It reports `{"web":100,"video":100}`, and a step assigns the `video` there too. It isn't heard from for 13 more steps.
   - Right: `web` keeps its 100, and `video` is unserved. README.md says that it "loses the rises that it hadn't confirmed".
   - Seen: its splits have all of `web` unserved, and 100 of `video` at Dublin. Only the total is right.
6. **An edge that has confirmed everything loses it all in the step that makes it silent.**
   - Input: Paris has confirmed 100 at Ohio, 90 ms away. Dublin is 10 ms away, with a warming limit of 100 and no capacity. Paris isn't heard from for 11 steps, and then Dublin reports 1,000.
   - Right: Paris keeps its 100 at Ohio. A silent edge keeps its share, and no splits that it could have fetched ever moved any.
   - Seen: the 12th step takes it straight from 100 at Ohio to 100 unserved. Dublin, where it never sent anything, has 100 `leaving` too.

### For the owner to decide
README.md or NOTES.md names each of these gaps. Each was seen, and could hurt a user.
- **Should a refused correction stop restricted traffic from growing there?** Ohio was misfiled under `eu`, with 30 of a class that's restricted to `eu`. Correcting it to `us` got 409 each time, while the steps raised that to 60, 90 and 100.
- **Should a silent edge's headroom outlast another edge's visitors?** Silent Rome had 100 visitors and 100 of headroom at Dublin, and Paris had 100 visitors. At a capacity of 200, all of Paris's were dropped, and Rome kept its headroom.
- **Should an edge that only fetches be evacuated?** Five steps into an evacuation, its splits still sent all 100 to that region, though another center had room.
- **Should a delay to a name that no center could have be refused?** A report with `Dublin` for `dublin` got 200, and left all 300 of the edge's visitors unserved at once.
- **Should a preview count a trade that the steps never make?** Two full centers each served an edge 200 ms away, and 5 ms from the other, with no detour. The steps left that alone. Yet a preview of losing a third, empty center had the mean delay settle from 200 ms to 5, with `min_steps` 0.
- **Is twice the warming limit in one interval safe?** With a limit of 100, a surge into headroom and the next step took a center from 100 visitors to 300.
