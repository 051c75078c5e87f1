# Reviews

## 2027-01-07, at 7f7b973

**No bug was found.**

Tried on the built server:
- `start_kbps` at its edges and in odd forms, the largest settings, a change of exactly the threshold, odd names, and forged or mixed-up cursors.
- Strangers, another router, a revoked key, a removed operator, writes from another site, and retries before and after a kill.
- 16 callers posting samples and two operators changing links, through six kills. All 4,106 samples were saved once, the 399 resizes joined up and kept their limits, and each link's total was true.
- A restart with 20,000 intervals due on the same 16 links, which were all acted on in 4 s. A tunnel with 300,000 samples, whose page took 2 ms.
- A second server on the same data, which is refused, and a data file that's cut short. The server refuses an empty one. Otherwise it logs the cut and starts with what came before it.

A clock that's set back was tried only with `stet eval`, and the pages' script only with test/live_page.sh. No real browser was used, and the disk wasn't filled.

### For the owner to decide
Each of these was seen, follows the rules as they're written, and could hurt a user. Unless it says otherwise, a tunnel has a minimum of 1,000, a step of 500, a threshold of 10% and a run of 3.

1. **A mistyped `start_kbps` can't be corrected.** Start a tunnel at 100,000 in place of 10,000, on a link of 100,000. No other tunnel can join the link, a lower maximum gets 409, and the tunnel can't be deleted. Taking it off the link frees the room, but it keeps its size until an interval with a sample ends. A retired tunnel keeps its size for good in the same way.
2. **A threshold of 100% or more never lets a tunnel shrink.** One that starts at 80,000 with a threshold of 100% is still there after an interval whose only sample is 0. Thresholds up to 10,000% are accepted, and neither README.md nor NOTES.md warns of this.
3. **A `start_kbps` that's off the step is refused.** 42,200 gets 400, though the ticket takes any bandwidth. This is the open question in NOTES.md.
4. **A router that runs wild can fill the disk.** One key posted 300,000 samples in a minute, which left 200 MB of data and 38 MB of log.
5. **Each change of an interval's length puts off its end.** A tunnel whose length went between 2 s and 3 s every second had no interval end in 5 s.

The owner has already settled these as rules, and they still behave so:
- An old peak can take a link's new room. A tunnel held at 10,000 posted 90,000 once, and then 10,100 for five intervals. When its link was raised to 90,000, its next 10,100 took all of that, and a new tunnel got 409. It fell to 10,500 when the interval ended.
- An interval whose only sample is 0 takes a tunnel from 80,000 to 1,000.
- An idle tunnel's minimum can't be raised.
- A removed operator's router key still works. One moved a tunnel from 42,500 to 99,000.
- A retry counts twice if it has another router key, or no `Idempotency-Key`. One sample of 9,000 that was sent three times made an overflow.
