# Reviews

## 2027-01-07, at 7f7b973

**No bug was found.**

Tried on the built server:
- `start_kbps` at its edges and in odd forms, the largest settings, a change of exactly the threshold, odd names, and forged or mixed-up cursors.
- Strangers, another router, a revoked key, a removed operator, writes from another site, and retries before and after a kill.
- 16 callers posting samples and two operators changing links, through six kills. All 4,106 samples were saved once, the 399 resizes joined up and kept their limits, and each link's total was true.
- A restart with 20,000 intervals due on the same 16 links, which were all acted on in 4 s. A tunnel with 300,000 samples, whose page took 2 ms.
- A second server on the same data, which is refused, and a data file that's cut short. The server refuses an empty one. Otherwise it logs the cut and starts with what came before it.

A clock that's set back was tried only with `stet eval`, and the pages' script only with test/live_page.sh. No real browser was used, and the disk wasn't filled.

### For the owner to decide
Each of these was seen, follows the rules as they're written, and could hurt a user. Unless it says otherwise, a tunnel has a minimum of 1,000, a step of 500, a threshold of 10% and a run of 3.

1. **A mistyped `start_kbps` can't be corrected.** Start a tunnel at 100,000 in place of 10,000, on a link of 100,000. No other tunnel can join the link, a lower maximum gets 409, and the tunnel can't be deleted. Taking it off the link frees the room, but it keeps its size until an interval with a sample ends. A retired tunnel keeps its size for good in the same way.
2. **A threshold of 100% or more never lets a tunnel shrink.** One that starts at 80,000 with a threshold of 100% is still there after an interval whose only sample is 0. Thresholds up to 10,000% are accepted, and neither README.md nor NOTES.md warns of this.
3. **A `start_kbps` that's off the step is refused.** 42,200 gets 400, though the ticket takes any bandwidth. This is the open question in NOTES.md.
4. **A router that runs wild can fill the disk.** One key posted 300,000 samples in a minute, which left 200 MB of data and 38 MB of log.
5. **Each change of an interval's length puts off its end.** A tunnel whose length went between 2 s and 3 s every second had no interval end in 5 s.

The owner has already settled these as rules, and they still behave so:
- An old peak can take a link's new room. A tunnel held at 10,000 posted 90,000 once, and then 10,100 for five intervals. When its link was raised to 90,000, its next 10,100 took all of that, and a new tunnel got 409. It fell to 10,500 when the interval ended.
- An interval whose only sample is 0 takes a tunnel from 80,000 to 1,000.
- An idle tunnel's minimum can't be raised.
- A removed operator's router key still works. One moved a tunnel from 42,500 to 99,000.
- A retry counts twice if it has another router key, or no `Idempotency-Key`. One sample of 9,000 that was sent three times made an overflow.

## 2027-01-07, a second review, at 4385b21

**No bug was found.** This looked where the review above didn't.

Tried on the built server:
- Operators' odd names and passwords, the login form with a browser's headers, README.md's settings for a proxy, and repeats of a new key or operator.
- Tunnels named like routes or files, odd addresses for pages and their streams, and every "More" and "Older" link through 150 rows.
- 400 open streams on 16 links, shared by 2,000 tunnels with 1 s intervals. No sample took over 0.15 s, and another tunnel's intervals ended on time.
- Three SIGTERMs and a 35 s freeze while 12 callers posted and retried. All 7,587 samples were saved once.
- Data from two earlier builds, with a run and an interval under way, and going back to those builds with and without a link.
- 89,182 samples in 128 MB of memory. Then history files that were garbled, cut short or missing, and a data folder that was a link, or was removed or replaced while in use. Each fault gave an error, and never a wrong answer.

A full disk, a clock that jumps forward and back, and retries a day later were tried only in simulated scenes. No real browser or proxy was used.

### For the owner to decide
Each of these was seen, breaks no written rule, and could hurt a user. The settings are as above.

1. **`/healthz` says "ok" while nothing can be saved.** With a full disk, samples were refused, an interval stayed open an hour past its end, and nobody could log in or revoke a key. It caught up once there was room. With the data folder replaced, every sample got 503, and `/healthz` still gave 200.
2. **An admin can't be removed.** Starting with a new `ADMIN_NAME` adds a second admin, who gets 403 `outranked` for removing the first. A new `ADMIN_PASSWORD` is ignored. So whoever steals the admin's password and changes it can't be shut out.
3. **A mistyped `DATA` starts an empty server,** with only a warning in the log, and routers get 401. The log advises `DATA_THERE=1`, and says how to take a backup. README.md gives neither.
4. **Keys can be listed only by their router's name, and nothing lists routers.** An operator made a key for `fra2`, which had no tunnel to show its name, and was removed. The key worked once `fra2` was given a tunnel.
5. **A bad sample can't be withdrawn.** A router posted 10^12 for a tunnel at 10,000. Its key was revoked, and the tunnel was moved to another router, which posted 9,000. The interval still took it to its maximum of 100,000.
6. **One operator's settings can undo another's without warning.** One moved a tunnel to a new router. The other, who had read it earlier, changed its threshold, and so moved it back.
7. **A retry is told the reservation as it first was.** A sample was retried after a later one had taken the tunnel to 50,000, and its reply said 1,000. It has the header `x-already-done`, which README.md doesn't mention.
8. **A clock that jumps forward ends the open interval early.** A jump of two hours, 5 s into an hour's interval, took a tunnel from 80,000 to 2,000 on one sample. NOTES.md covers only a clock that's set back.

This one is already settled as a rule, and still behaves so:
- A rise can miss room that's freed a moment later. On a full link of 100,000, one tunnel at 10,000 peaked at 80,000, and another at 90,000 peaked at 10,000. Their intervals ended in that order, almost together. The first stayed at 10,000, with no record and no `held_by`, though the link then had 80,000 free.
