# Notes

## Open questions about the spec
None.

## Rules that must always hold
1. A tunnel's reservation lies between its minimum and its maximum, and is a multiple of its step.
2. A tunnel is resized only when an interval ends past the threshold, or an overflow run reaches its length.
3. When either of those happens, the reservation follows the traffic. The tunnel wants the smallest allowed size that carries the highest sample, or else the largest allowed. A resize falls short of that only when another step wouldn't fit on one of its links, so never if it has none.
4. The overflow count resets at every resize, and at every sample that doesn't exceed the reservation.
5. Every resize is recorded once, with the old and new values, the time and the reason. Every sample that acts on a reservation is saved once. History is never rewritten.
6. Only a tunnel's own router can post its samples, and only operators can see its history or change its settings. Only operators can see or change links.
7. The reservations on a link never add up to more than its capacity, and its `reserved_kbps` is exactly their sum, through races and crashes.
8. A tunnel that's created with a `start_kbps` has that reservation until its first resize, through restarts too.
9. Whoever starts the server can shut out every earlier admin, and can find and revoke every router key, apart from the older ones that README.md describes.
10. `/healthz` doesn't go on saying "ok" while samples can't be saved.
11. A change of settings alters only the settings that it names.

## Other rules
- An overflow wants the size for the highest sample of its run, and the threshold doesn't apply to it. A run has no age limit, so that sample may be from before a long silence, or from a long spell at a maximum or on a full link.
- An overflow doesn't start a new interval. The interval ends on time, and all of its samples count, including those from before the overflow.
- The threshold is tested on the size that the limits and the links allow, so an interval never makes a change that's within it. A tunnel that's just under its maximum gets there by an overflow.
- An interval with no samples leaves the reservation alone. One sample is enough, so after an outage a single 0 can take a tunnel to its minimum.
- Settings that don't allow the current reservation are refused. So a maximum can't go below it, a minimum can't go above it, and a new step has to divide it.
- The threshold is a percentage of the current reservation. A difference of exactly the threshold isn't enough, and from a reservation of 0 any rise is.
- The minimum and maximum needn't be multiples of the step, but some multiple has to lie between them.
- A new tunnel starts at its `start_kbps`, or without one at its lowest allowed reservation, and that isn't a resize. The size that it started at is no floor, and isn't one of its settings.
- A `start_kbps` that's below the minimum, above the maximum or off the step gets 400, even if the request would also get 409. It's never rounded.
- Intervals are counted from when the tunnel was created. A sample belongs to the interval in which it arrives, by the server's clock, and one that arrives just as an interval ends belongs to the next.
- If the server's clock is set back, the open interval keeps its samples. It ends when the clock reaches its end again, unless a sample arrives first, and then it ends with that sample's interval.
- An interval never ends twice. If the clock is set back to before the last one ended, or before the tunnel was created or given its length, the next sample starts a full interval, and later ones follow on from it.
- A clock that jumps forward ends the open interval early.
- An overflow run carries on across an interval's end, unless that resizes the tunnel.
- A tunnel can't grow if it's at its highest allowed reservation, or if not one step fits on its links. An overflow then records nothing, its count keeps rising, and the next sample above the reservation tries again.
- An interval that ends while the server is down is acted on when it's back, and the resize has that later time.
- New settings keep the overflow count and the interval's samples so far. If the interval's length changes, it runs for the new length from then, and later intervals follow on from it. So each change of length puts off its end.
- Tunnels and links can't be deleted or renamed, and history is kept for good.
- An admin who removes themselves or a later admin gets 403. Starting with an `ADMIN_NAME` that an earlier start was given, or that an operator has now, adds nobody and changes no password.
- Each new admin's `role` is one higher than any other. Admins whom an older build added all have the role 1, and among them, which is earlier goes by the server's clock at the time.
- Every operator may manage every tunnel, link and router. A router's keys work until they're revoked, even if the operator who made them is removed, and so whoever kept one can still move reservations.
- Each of a router's keys has its own idempotency keys, so a sample that's retried with another key counts twice.
- There's no limit on how many samples a router may post, so one that runs wild can fill the disk.
- A router that posts for another's tunnel gets 404, as if there were no such tunnel.
- An open page says when it's out of date, and keeps trying. It waits up to 30 s for each refresh. If its connection dies silently, it catches up or says so within a minute.
- The server makes a small trial save every 5 s, even when it's idle. `/healthz` gives 503 if the last one failed or has hung for 15 s, and for 15 s after a sample's save fails. So damage that stops only some samples shows for 15 s after each. A request that's refused for its own fault never counts.
- After a failure or a start, `/healthz` gives 200 only once there's room for a save of 16 KB, which is more than any sample needs.

### Links
- A tunnel crosses up to 16 different links, in order, and its whole reservation counts on each. A `links` that's null, or that names an unknown link, gets 400 even if the request would also get 409.
- Creating a tunnel, changing its links or lowering a capacity is refused if it would overfill a link, and nothing in the request takes effect. Exactly full is allowed, and a tunnel needs no more room on a link that it keeps.
- A new tunnel needs room for the whole size that it starts at. That size is never cut to fit.
- A rise is cut to the largest multiple of the step that fits on all of the tunnel's links. An overflow takes any rise that fits. Shrinking frees room at once.
- Room goes to whichever resize is made first, and intervals that end together may be acted on in any order. None is taken from another tunnel, and new room resizes nothing by itself.
- An interval that ended before new settings arrived is judged on the tunnel's old links.
- A tunnel's tightest link is the one with the least free, or the first in its list on a tie. A cut resize names the one that was tightest just before it. Resizes from before there were links count as uncut.
- A tunnel is held by its tightest link while its overflow count is above 0 and its maximum allows another step, but that step doesn't fit.
- A sample doesn't get slower as more tunnels share its links.
