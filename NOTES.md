# Notes

## Open questions about the spec
- **What does an overflow resize to?** The spec doesn't say. Here it's the highest sample of the run, rounded up to the step and kept within the limits. The threshold doesn't apply to it. A run has no age limit, so that sample may be from before a long silence, or from a long spell at a maximum that has since been raised. The alternative is to count only the run's last `overflow_samples` samples, and to have a silent interval end it.
- **Does an overflow start a new interval?** Here it doesn't. The interval ends on time, and all of its samples count, including those from before the overflow.
- **Is the threshold tested before or after the limits are applied?** Here it's after, so an interval never makes a change that's within the threshold. A tunnel that's just under its maximum gets there by an overflow.
- **What if an interval has no samples?** Here the reservation stays, since a silent router doesn't mean an idle tunnel. But one sample is enough. So if a router or the server is down for most of an interval, a single 0 can take a tunnel to its minimum. The alternative is to need a number of samples before shrinking.
- **What if new settings don't allow the current reservation?** Moving it would be a resize for a reason that the spec rules out, so the settings are refused. To bring a maximum below the reservation, an operator has to wait for the reservation to fall. An idle tunnel's minimum can't be raised at all, and a new step has to divide the reservation. The alternative is a third reason for a resize.
- **Should removing an operator revoke the router keys that they made?** Here it doesn't, since that would stop the samples. So someone who kept a key can still post samples, and move reservations, until it's revoked. The list of a router's keys says who made each.
- **Should a retry be recognized under a router's new key?** Here each key has its own idempotency keys, so a sample that's retried with another key counts twice, and can complete an overflow run early. The alternative is to let a new key name the one that it replaces.

## Rules that must always hold
1. A tunnel's reservation lies between its minimum and its maximum, and is a multiple of its step.
2. A tunnel is resized only when an interval ends past the threshold, or an overflow run reaches its length.
3. When either of those happens, the reservation follows the traffic: it becomes the smallest allowed one that carries the highest sample, or else the largest allowed.
4. The overflow count resets at every resize, and at every sample that doesn't exceed the reservation.
5. Every resize is recorded once, with the old and new values, the time and the reason. Every sample that acts on a reservation is saved once. History is never rewritten.
6. Only a tunnel's own router can post its samples, and only operators can see its history or change its settings.

## Other rules
- The threshold is a percentage of the current reservation. A difference of exactly the threshold isn't enough, and from a reservation of 0 any rise is.
- The minimum and maximum needn't be multiples of the step, but some multiple has to lie between them.
- A new tunnel starts at its lowest allowed reservation, and that isn't a resize.
- Intervals are counted from when the tunnel was created. A sample belongs to the interval in which it arrives, by the server's clock, and one that arrives just as an interval ends belongs to the next.
- If the server's clock is set back, the open interval keeps its samples. It ends when the clock reaches its end again, unless a sample arrives first, and then it ends with that sample's interval.
- An interval never ends twice. If the clock is set back to before the last one ended, or before the tunnel was created or given its length, the next sample starts a full interval, and later ones follow on from it.
- An overflow run carries on across an interval's end, unless that resizes the tunnel.
- A tunnel at its highest allowed reservation can't grow, so an overflow records nothing, and its count keeps rising.
- An interval that ends while the server is down is acted on when it's back, and the resize has that later time.
- New settings keep the overflow count and the interval's samples so far. If the interval's length changes, it runs for the new length from then, and later intervals follow on from it. So each change of length puts off its end.
- Tunnels can't be deleted or renamed, and history is kept for good.
- Every operator may manage every tunnel and router. A router's keys work until they're revoked, even if the operator who made them is removed.
- There's no limit on how many samples a router may post, so one that runs wild can fill the disk.
- A router that posts for another's tunnel gets 404, as if there were no such tunnel.
- An open page says when it's out of date, and keeps trying. It waits up to 30 s for each refresh. If its connection dies silently, it catches up or says so within a minute.
