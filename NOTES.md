# Notes

## Rules that must always hold
1. A tunnel's reservation lies between its minimum and its maximum, and is a multiple of its step.
2. A tunnel is resized only when an interval ends past the threshold, or an overflow run reaches its length.
3. When either of those happens, the reservation follows the traffic. The tunnel wants the smallest allowed size that carries the highest sample, or else the largest allowed. A resize falls short of that only when another step wouldn't fit on one of its links.
4. The overflow count resets at every resize, and at every sample that doesn't exceed the reservation.
5. Every resize is recorded once, with the old and new values, the time and the reason. Every sample that acts on a reservation is saved once. History is never rewritten.
6. Only a tunnel's own router can post its samples, and only operators can see its history or change its settings. Only operators can see or change links.
7. The reservations on a link never add up to more than its capacity, and its `reserved_kbps` is exactly their sum, through races and crashes.
8. A tunnel that's created with a `start_kbps` has that reservation until its first resize, through restarts too.
9. Whoever starts the server can shut out every earlier admin, and can find and revoke every router key, apart from the older ones that README.md describes.
10. `/healthz` doesn't go on saying "ok" while samples can't be saved.
11. A change of settings alters only the settings that it names.

## Other rules

### Intervals
- Intervals are counted from when the tunnel was created. A sample belongs to the interval in which it arrives, by the server's clock, and one that arrives just as an interval ends belongs to the next.
- An interval with no samples leaves the reservation alone. One sample is enough, so after an outage a single 0 can take a tunnel to its minimum.
- The threshold is tested on the size that the limits and the links allow, so a tunnel that's just under its maximum gets there by an overflow. From a reservation of 0, any rise is past the threshold.
- An interval that ends while the server is down or can't save is acted on once it can, and the resize has that later time.
- A clock that jumps forward ends the open interval early.
- A clock that's set back never ends an interval twice. The open interval keeps its samples, and ends when the clock reaches its end again, or with the interval of a sample that arrives first. If the clock is now before the last interval's end, or before the tunnel was created or given its length, that sample starts a full interval, and later ones follow on from it.

### Overflows
- A run carries on across an interval's end, unless that resizes the tunnel. It has no age limit, so its highest sample may be from before a long silence, or from a long spell when the tunnel couldn't grow.
- An overflow doesn't start a new interval. The interval ends on time, and all of its samples count, including those from before the overflow.
- An overflow takes any rise that fits. If the maximum or a link leaves no room for a step, it records nothing, the count keeps rising, and the next sample above the reservation tries again. A tunnel is held by its tightest link while its count is above 0 and its maximum allows a step that doesn't fit.

### Tunnels and their settings
- A `start_kbps` is never rounded or cut to fit, so the tunnel's links need room for all of it.
- Settings that don't allow the current reservation are refused. So a maximum can't go below it, a minimum can't go above it, and a new step has to divide it.
- New settings keep the overflow count and the interval's samples so far, and an interval that ended before they arrived is judged on the old policy and links. A new length runs in full from the change, and later intervals follow on from it, so each change of length puts off the interval's end.
- A bad `start_kbps`, and a `links` that's null or names a link twice or one that's unknown, get 400 even if the request would also get 409.
- Tunnels and links can't be deleted or renamed, and history is kept for good. There's no limit on how many samples a router may post, so one that runs wild can fill the disk.

### Links
- A link may be exactly full, and a tunnel needs no more room on a link that it keeps. Nothing in a request that would overfill one takes effect.
- Room goes to whichever resize is made first, and intervals that end together may be acted on in any order. None is taken from another tunnel. Shrinking frees room at once, but new room resizes nothing by itself.
- A tunnel's tightest link is the one with the least free, or the first in its list on a tie. A cut resize names the one that was tightest just before it. Resizes from before there were links count as uncut.

### Accounts and keys
- Every operator may manage every tunnel, link and router.
- Each new admin's `role` is one higher than any other, and an admin who removes themselves or a later admin gets 403. Admins whom an older build added all have the role 1, and among them, which is earlier goes by the server's clock at the time.
- An `ADMIN_NAME` counts as used if an earlier start was given it, or an operator has it now. Starting with one changes no password.

### Pages and health
- An open page says when it's out of date, and keeps trying. It waits up to 30 s for each refresh. If its connection dies silently, it catches up or says so within a minute.
- The server makes a small trial save every 5 s, even when it's idle. `/healthz` gives 503 if the last one failed or has hung for 15 s, and for 15 s after a sample's save fails, so damage that stops only some samples shows for 15 s after each. A request that's refused for its own fault never counts. After a failure or a start, it gives 200 only once there's room for a save of 16 KB, which is more than any sample needs.
