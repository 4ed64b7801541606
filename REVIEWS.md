# Reviews
These are the findings that still stand. Those that have been fixed are in the history.

## 2027-01-08, of 01f95b0

### What was tried
All of it was over HTTP, on the built program. These found nothing:
- 50 small random fleets, for 16,000 steps in all, with corrections, evacuations, restrictions, headroom, ties, the largest rates and kills. Edges confirmed promptly. Each step was checked against the limits and rule 8, and settled totals and previews against an independent maximum flow.
- Strangers and the wrong tokens, odd JSON and paths, a repeated idempotency key, and a second server on the same data.
- The largest fleet, with tied, ranked and random delays, and with splits spread over all 32 centers. A step or a preview took up to 2.4 s, and an engineer's change up to 1.6 s.

### Bugs, worst first
Unless it says otherwise, capacities are 1,000, classes may go anywhere and have no headroom, and edges report and confirm between steps.

1. **A silent edge loses the class that it confirmed, and keeps the one that it didn't.**
   - Input: Paris has confirmed 100 of `web` at Dublin. It reports `{"web":100,"video":100}`, and a step assigns the `video` there too. It isn't heard from for 13 more steps.
   - Right: `web` keeps its 100, and `video` is unserved. README.md says that it "loses the rises that it hadn't confirmed".
   - Seen: its splits have all of `web` unserved, and 100 of `video` at Dublin. Only the total is right.

### For the owner to decide
README.md or NOTES.md names each of these gaps. Each was seen, and could hurt a user.
- **Should a refused correction stop restricted traffic from growing there?** Ohio was misfiled under `eu`, with 30 of a class that's restricted to `eu`. Correcting it to `us` got 409 each time, while the steps raised that to 60, 90 and 100.
- **Should a silent edge's headroom outlast another edge's visitors?** Silent Rome had 100 visitors and 100 of headroom at Dublin, and Paris had 100 visitors. At a capacity of 200, all of Paris's were dropped, and Rome kept its headroom.
- **Should an edge that only fetches be evacuated?** Five steps into an evacuation, its splits still sent all 100 to that region, though another center had room.
- **Should a delay to a name that no center could have be refused?** A report with `Dublin` for `dublin` got 200, and left all 300 of the edge's visitors unserved at once.
- **Should a preview count a trade that the steps never make?** Two full centers each served an edge 200 ms away, and 5 ms from the other, with no detour. The steps left that alone. Yet a preview of losing a third, empty center had the mean delay settle from 200 ms to 5, with `min_steps` 0.
- **Is twice the warming limit in one interval safe?** With a limit of 100, a surge into headroom and the next step took a center from 100 visitors to 300.

## 2027-01-08, a second review, of 0cc6fb3
The code was the same, so the findings above aren't repeated here.

### What was tried
All of it was over HTTP, on the built program. These found no bug:
- 600 small random fleets, for about 48,000 steps in all, with edges that confirm late, go quiet and come back, and with wavering demand, headroom, restrictions, failures and evacuations. Steps with no silent edge were checked for dropped visitors, and settled totals against an independent maximum flow. Every evacuation finished. 21 fleets hadn't settled after 110 calm steps, and were still warming up, or trading through a little spare capacity.
- Upgrades from three older builds, in the middle of an evacuation. Going back is refused.
- Each data file missing, emptied, cut short, partly zeroed or with a flipped bit, after a kill and after a clean stop. The server either refused to start or had lost nothing.
- A data folder reached through a link, one replaced while in use, and writes that fail for a while. Calls that couldn't be saved got 503 or 507, and steps resumed once writes worked.
- The largest fleet, with the longest names, lagging edges, and visitors and headroom spread over all 32 centers. Evacuations were accepted beside 32 previews at once, and beside 256 reports at once.

### Bugs, worst first
Unless it says otherwise, capacities are 1,000, classes may go anywhere and have no headroom, and edges report and confirm between steps. Paris is 10 ms from Dublin and 90 from Ohio. Boston reaches only Ohio, at 10 ms. Nothing here needs a call during a step.

1. **New visitors take scarce capacity from a failed center's visitors.**
   - Input: Paris has 100 at Dublin. Ohio is empty, with a capacity of 100 and a warming limit of 10. Dublin reports a capacity of 0, and Boston first reports, with a demand of 100.
   - Right: Paris ends with all of Ohio. NOTES.md says that when capacity is short, those whose center has lost the capacity for them come before new ones. With a limit of 100, that's what happens.
   - Seen: it settles with 10 for Paris and 90 for Boston. The order holds only for the first step. If that's meant, NOTES.md should say so.

### For the owner to decide
README.md or NOTES.md allows each of these, except the last two, which they don't mention. Each was seen, and could hurt a user.
- **Should a silent edge lose traffic that every one of its versions had?** Paris had confirmed 1,000 at Dublin. Before each step it reported 980, 960, 940, 920, 900 and 1,000, without confirming. The step that made it silent left it 100, though no version had less than 900. NOTES.md says only that it "may be left with less".
- **Should an edge that's far behind hold a warming limit?** Boston was 30 versions behind when it was given all 30 of Ohio's limit, and confirmed its next real version every ten steps. After 100 steps it wasn't silent, and an evacuation of Dublin had moved nobody. When Boston wanted 5,000 and just confirmed ten steps late, evacuating 300 took 97 steps, where half of the limit would take 20.
- **Should headroom outrank an evacuated visitor?** Rome had 100 at Cork, and headroom that filled Ohio's capacity of 100. Dublin was evacuated as Cork failed. All 100 of Paris's visitors were dropped for good, and Rome's served. Without headroom it's the other way round.
- **Should unconfirmed headroom hold a warming limit against visitors?** Boston was granted 100 of headroom, all of Ohio's limit, and went quiet. Dublin then failed, and Paris's 100 were unserved for 11 steps. Without headroom they're served at the first.
- **Should a detour cost far more than its trade saves?** Two full centers traded 1,000 each to go from 20 ms to 14, with warming limits of 1,000 and 10. The first step sent 1,000 on a 200 ms detour, which they could leave only 10 at a time. The mean delay rose to 110 ms, and was above 20 for 95 steps.
- **Should a trade wait for an unrelated move?** A trade of 1,000 each, from 200 ms to 5, took 3 steps by a detour. It took 65 when 100 other visitors were leaving one of those centers for a center with a warming limit of 1.
- **Should a restriction to regions with no centers be refused while the class has visitors?** Sending `["ue"]` for `["eu"]` got 204, and dropped all 300 at once. Once it was put right, they had to warm up again.
- **Should a correction wait for restricted traffic that's still leaving?** Ohio was corrected from `eu` to `us` with 204, while Paris's confirmed splits still sent it 100 that are restricted to `eu`.
- **Should `min_steps` be a bound on serving everyone?** With Cork at 20 ms and a limit of 1, and Ohio at 21 ms and a limit of 500, a preview of losing Dublin's 1,000 gave 500. The real failure was over in 2 steps.
- **How should edges recover after a backup is restored?** Paris was on version 509, and was then offered version 3, which its first promise forbids it to use. Its confirmations got 409, and 15 steps later the status still didn't show it as silent.
- **Should `/healthz` fail when nothing can be saved?** It gave 200 while evacuations were refused and no step could be taken.
