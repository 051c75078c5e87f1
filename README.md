# Tunnel Auto-Bandwidth Console

An HTTP service that keeps each tunnel's bandwidth reservation in line with its traffic. Routers post samples. At the end of each interval, the reservation moves to the interval's highest sample, rounded up to the tunnel's step, if that's a change of more than the threshold. A run of samples above the reservation resizes it at once. Tunnels can share links, and a rise is cut to what its links have room for. Operators browse each tunnel's samples and resizes, and each link's tunnels, on pages that update live. NOTES.md has the finer rules.

## Running it

    stet build
    ADMIN_NAME=admin ADMIN_PASSWORD='a long password' tmp/main

It listens on `HOST` and `PORT` (127.0.0.1:8080), and keeps its data in `DATA` (data/). A start adds an admin if it's given an `ADMIN_NAME` that hasn't been used before. To serve other machines, put it behind a proxy that does TLS, and set `STET_BEHIND_PROXY=https` and `HOSTS` to its name.

**After the first start, always set `DATA_THERE=1`.** The server then exits with an error if `DATA` has no data. Without it, a mistyped `DATA` starts an empty server, and every router gets 401.

Log in, create a link and a tunnel on it, make a key for its router, and post three samples:

    curl 127.0.0.1:8080/api/login -c tmp/cookies --json '{"name": "admin", "password": "a long password"}'
    curl 127.0.0.1:8080/api/links -b tmp/cookies --json '{"name": "core", "capacity_kbps": 10000}'
    curl 127.0.0.1:8080/api/tunnels -b tmp/cookies --json '{"name": "ams-fra", "router": "ams1", "links": ["core"], "policy": {
      "min_kbps": 1000, "max_kbps": 100000, "step_kbps": 500,
      "threshold_percent": 10, "interval_seconds": 300, "overflow_samples": 3}}'
    KEY=$(curl -s 127.0.0.1:8080/api/routers/ams1/keys -b tmp/cookies --json '{}' | sed 's/.*"key":"\([^"]*\)".*/\1/')
    for kbps in 4200 5100 4800; do
      curl 127.0.0.1:8080/api/tunnels/ams-fra/samples -H "Authorization: Bearer $KEY" --json "{\"kbps\": $kbps}"
    done

The third reply is `{"number":3,"reserved_kbps":5500}`. Open http://127.0.0.1:8080 to see the history, and /links to see the links.

That tunnel started at its minimum. If you know what one already carries, give it a `start_kbps`:

    curl 127.0.0.1:8080/api/tunnels -b tmp/cookies --json '{"name": "ams-lon", "router": "ams1", "start_kbps": 80000, "policy": {
      "min_kbps": 1000, "max_kbps": 100000, "step_kbps": 500,
      "threshold_percent": 10, "interval_seconds": 300, "overflow_samples": 3}}'

It has 80,000 reserved at once, with no resize recorded, and can still shrink to 1,000.

Data from an older build opens as it is. But once this build has started on it, the older one refuses it, so take a backup first if you may go back.

## Backups

Stop the server with Ctrl-C or SIGTERM, and wait for it to exit, since a copy of a folder that's in use may not open. Then pack its data folder, with `DATA` set as it is for the server:

    (umask 077 && tar -czf backup.tar.gz -C "${DATA:-data}" .)

Start the server again, and move the file to another machine. Keep it private, since it has the hashes of passwords and keys.

To restore it, stop any server that's running, unpack it into a new folder, and start the server there:

    mkdir -m 700 restored && tar -xzf backup.tar.gz -C restored
    DATA=restored DATA_THERE=1 tmp/main

Everything is then as it was at the backup. That includes passwords and sessions, and any account that you've removed or key that you've revoked since, so do those again. Keys that were made since no longer work.

## Taking the service back

If an admin's account is stolen, or its password is lost, stop the server and start it with a new name and password, and its other settings as usual:

    DATA_THERE=1 ADMIN_NAME=boss ADMIN_PASSWORD='another long password' tmp/main

Log in as that admin, and list the accounts. An admin has a `role` of 1 or more.

    curl 127.0.0.1:8080/api/login -c tmp/cookies --json '{"name": "boss", "password": "another long password"}'
    curl 127.0.0.1:8080/api/operators -b tmp/cookies

If the login fails, the name has been used before, perhaps by the thief, so start again with another. Then remove the stolen account by its `id`, which ends its sessions at once:

    curl -X DELETE 127.0.0.1:8080/api/operators/$ID -b tmp/cookies

List the accounts again, and remove any that the thief may have added.

Routers' keys outlast whoever made them. So list the routers, look at when each one's keys were made and by whom, and revoke any that the thief may have:

    curl 127.0.0.1:8080/api/routers -b tmp/cookies
    curl 127.0.0.1:8080/api/routers/$ROUTER/keys -b tmp/cookies
    curl -X DELETE 127.0.0.1:8080/api/routers/$ROUTER/keys/$KEY_ID -b tmp/cookies

**A key from a build that had no `GET /api/routers` may be missing from that list.** If its router had no tunnel at the upgrade, it can't be found until a tunnel names that router, or the router is given another key. So look at a router's keys before you give it its first tunnel.

Last, check the tunnels' settings and the links' capacities.

## The API

| Route | Who | What it does |
|-|-|-|
| `POST /api/tunnels/:name/samples` | The tunnel's router | Takes `kbps`, and replies with the reservation. Send a new `Idempotency-Key` header with each sample. A retry that has the same one isn't counted twice, if it comes within a day and uses the same router key |
| `GET /healthz` | Anyone | Gives 200, or 503 while samples can't be saved |
| `POST /api/login` | Anyone | Takes `name` and `password`, and sets a cookie |
| `GET`, `POST /api/tunnels` | Operators | Lists the tunnels, or creates one from `name`, `router` and `policy`, and optionally `links` and `start_kbps` |
| `GET`, `PUT /api/tunnels/:name` | Operators | Shows a tunnel, or changes any of its `router`, its `links` and the fields of its `policy` |
| `GET /api/tunnels/:name/samples`, `/resizes` | Operators | Lists its history, newest first |
| `GET /api/tunnels/:name/events` | Operators | Sends a server-sent event, `changed`, when the tunnel or one of its links changes |
| `GET`, `POST /api/links` | Operators | Lists the links, or creates one from `name` and `capacity_kbps` |
| `GET`, `PUT /api/links/:name` | Operators | Shows a link with its `reserved_kbps` and `free_kbps`, or replaces its `capacity_kbps` |
| `GET /api/links/:name/events` | Operators | Sends `changed` when the link changes, or a tunnel on its page, or one of that tunnel's links. Takes the page's `from` |
| `GET /api/routers` | Operators | Lists each router that has a working key or a tunnel, with its `name` and `key_count` |
| `GET`, `POST /api/routers/:name/keys` | Operators | Lists a router's keys, or makes one, which is shown only once. Takes an optional `label`, and needs `password` ten minutes after logging in |
| `DELETE /api/routers/:name/keys/:id` | Operators | Revokes a key |
| `POST /api/password` | Operators | Takes `old_password` and `password` |
| `GET`, `POST /api/operators` | Admins | Lists the operators, or adds one from `name` and `password` |
| `DELETE /api/operators/:id` | Admins | Removes an operator, or an admin who was added before the caller, and ends their sessions |

`/healthz` gives 503 within 10 s of samples becoming impossible to save, as with a full disk or a replaced data folder, and 200 within 30 s of that ending. The log gives the cause. Operators who are logged in can still read meanwhile, so have it ring an alarm, and don't have a proxy or a supervisor take the server away for it.

A threshold of 100% or more never lets a tunnel shrink.

A retry gets its first reply again, with the header `x-already-done`, so the reservation in it may be old.

A router may have 100 working keys.

A `start_kbps` has to be a multiple of the tunnel's step, between its minimum and its maximum. Any other gets 400, with the `field` "start_kbps". If it's left out or null, the tunnel starts at the lowest such size. It isn't a setting, so `PUT` refuses it.

A `PUT` changes only the settings that it names, as in `{"policy": {"threshold_percent": 20}}`. The rest keep the values that they have when it's saved, and the result is accepted or refused as if it had been sent whole. A null or an unknown field gets 400.

A tunnel's `links` lists up to 16 links. A request that would overfill one gets 409, with the error `link_full` and the link's name in its message. A tunnel's `held_by` is the link that's keeping it from growing, or null. A resize's `wanted_kbps` is its size before any cut, and its `limited_by` is the link that cut it, or null.

Lists of tunnels, links, routers and history take `limit` (100, and at most 1,000) and `from`, which is the previous page's `next`. All numbers are whole. Bandwidth goes up to 10^12 kbit/s, a threshold to 10,000%, an interval to 366 days, and a run to 10^9 samples.

## What's proved, and what's tested

Proved, assuming that the store's library works as documented:
- A reservation is always within its tunnel's limits, and a multiple of its step. A new tunnel starts at its `start_kbps`, or without one at the lowest such size.
- An interval that has ended resizes the tunnel exactly when the change, after any cut, is past the threshold. A sample resizes it exactly when it completes an overflow run, and its maximum and its links leave room for a step. New settings never resize it.
- A resize wants the smallest allowed size that carries the highest sample of its interval or run, or else the largest allowed. A rise that doesn't fit is cut to the largest size that does, and its record has the wanted size and the tightest link. Any other resize gets what it wants.
- An overflow never shrinks a reservation, and an interval never shrinks one below its highest sample.
- A tunnel's tightest link is the one with the least free, or the first on a tie. It holds the tunnel exactly when the overflow count is above 0 and the maximum allows another step, but one of its links has no room for that.
- The overflow count resets at each resize and at each sample that doesn't exceed the reservation, and rises by one at any other sample.
- A sample's interval ends at the next time that's a whole number of intervals after the last one ended, the tunnel was created, or the length was changed. If the clock has been set back to before that, a full interval starts with the sample. This is for a clock within 9,000 years of 1970.
- A tunnel accepts every sample from its own router. Any other router gets the same refusal as for a tunnel that doesn't exist.
- Once its request has been read, a change to a tunnel or a link is refused only if:
  - a new tunnel's or link's name is taken, or the one to change doesn't exist
  - a tunnel's settings don't allow its `start_kbps`, or its current reservation
  - one of a tunnel's links is unknown, or is new to it and has no room for it
  - a link's new capacity is below what's reserved on it.
- The change that a sample's route saves adds the amount that was posted, to the tunnel that was named, for the router whose key was used.
- The change that creates a tunnel gives it the name and the `start_kbps` that were sent.
- A change of settings alters no tunnel but the one that was named. It gives that one the router and the links that were sent, and keeps those that were left out. It keeps the policy if none of it was sent.

Proved for every route and job, and also checked at every save:
- A new tunnel has no resizes and an overflow count of 0, and its intervals are counted from the time of its save.
- Nothing changes a saved reservation, its overflow count, or its interval's peak or end, but an interval that ends, a saved sample or new settings, each as described above.
- Each resize is recorded once, with its own sizes, reason and peak, and the time of its save. There are no other records.
- Each saved sample is counted by its tunnel and has acted on its reservation. It has the time of its save, and the size that it was compared with.
- History is never edited or removed.
- Once a router's name has been saved for its keys' sake, it's never removed.
- A link's total moves by just as much as its tunnels' reservations, and no rise, new tunnel, new path or new capacity takes it over its capacity. A tunnel is put only on links that exist, and a link is never removed.

Proved of the whole history, starting from an empty store. These aren't checked as the server runs, and don't cover data that an earlier build saved:
- Each link's total is exactly the sum of the reservations that cross it, and is within its capacity.
- A tunnel's samples and resizes are numbered from 1 with no gaps. Each resize starts from the size where the one before ended, and the last ends at the reservation.
- When an overflow is recorded, a full run of the latest saved samples were all above the old size. When an interval's resize is recorded, that interval has ended, and the change is past the threshold.
- A resize falls short of the wanted size only if one more step would have overfilled the link that it names.

The proofs cover the changes that routes and jobs ask the store to make. They don't cover signing in, reading a request, replying to it, a call that panics, or a save that fails.

Only tested:
- That a route reports success only once it has made its change, and adds no wrong refusals of its own.
- That the routes pass on a new tunnel's router, policy and links, and a link's name and capacity, as they were sent.
- That a change to part of a policy sets the fields that it names and keeps the others, even when changes race.
- That replies show what was saved, including the reservation that a router is told.
- That a job acts on each interval when it ends. The running server is compared with a slow model of the spec, over two tunnels, two links, starting sizes, changes of settings and power failures.
- That intervals end at least a full interval apart, in real time, however the clock is set back.
- That crashes, a failing disk, races and retries that have an `Idempotency-Key` lose or repeat no sample or resize, and that a router may post over 100,000 samples in a day.
- That a tunnel still has the size that it started at after a crash.
- That races and crashes leave each link's total true, that a refused request changes nothing, and that data from before there were links still opens.
- That a sample is about as fast among 5,000 tunnels on its links as it is alone.
- Who may use each route, which router a key belongs to, and that no reply tells a router of another's tunnel.
- That an admin can remove just the operators and the earlier admins, in older data too.
- That each new key's router is saved with it, and that the list of routers has just those with a key or a tunnel.
- That `/healthz` follows a full or failing disk and a replaced data folder, and ignores bad requests.
- That the steps under Backups work as shown.
- The pages and their event streams.
- That an open page keeps up, through failed requests, a connection that dies silently, a hidden tab and a restart. test/live_page.sh runs the page's script against the built server, with a stand-in for the browser. It needs Node.js as `nodejs` or `$NODEJS`, and is skipped without it.

Not tested: the pages and their script haven't been run in a real browser.
