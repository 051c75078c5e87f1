# Tunnel Auto-Bandwidth Console

This HTTP service is for the operators of a private network, who reserve bandwidth for each tunnel between their sites. Routers post samples of each tunnel's traffic, and the service makes its reservation follow that traffic without changing constantly. Operators browse each tunnel's samples and resizes on pages that update live.

## How a tunnel is resized

Time is divided into intervals. When one ends, the service rounds its highest sample up to the tunnel's step, and moves the reservation there if the change is past the threshold. Traffic that stays above the reservation doesn't have to wait for that. Enough such samples in a row make an *overflow*, which raises the reservation at once, to carry the highest of them.

Each tunnel has a *policy* with these six settings. Here and throughout the API, numbers are whole, and bandwidth is in kbit/s, up to 10^12.

| Setting | What it means | Range |
|-|-|-|
| `min_kbps`, `max_kbps` | The reservation always stays between these limits | 0 to 10^12 |
| `step_kbps` | The reservation is always a multiple of this, so some multiple has to lie between the limits | 1 to 10^12 |
| `interval_seconds` | This is how long each interval lasts | 1 s to 366 days |
| `threshold_percent` | An interval's end resizes the tunnel only if the change is more than this share of the current reservation. A threshold of 100% or more never lets a tunnel shrink | 0 to 10,000 |
| `overflow_samples` | This many samples in a row above the reservation make an overflow, whatever the threshold | 1 to 10^9 |

A tunnel may also cross up to 16 *links*, which it can share with other tunnels. Each link has a capacity, and the tunnel's whole reservation counts against it. A rise is cut to the largest multiple of the step that fits on all of the tunnel's links.

NOTES.md has the finer rules.

## Trying it

Build the server and start it. It listens on 127.0.0.1:8080, and keeps its data in data/.

    stet build
    ADMIN_NAME=admin ADMIN_PASSWORD='a long password' tmp/main

In another terminal in the same folder, log in, create a link and a tunnel on it, make a key for the tunnel's router, and post three samples:

    curl 127.0.0.1:8080/api/login -c tmp/cookies --json '{"name": "admin", "password": "a long password"}'
    curl 127.0.0.1:8080/api/links -b tmp/cookies --json '{"name": "core", "capacity_kbps": 10000}'
    curl 127.0.0.1:8080/api/tunnels -b tmp/cookies --json '{"name": "ams-fra", "router": "ams1", "links": ["core"], "policy": {
      "min_kbps": 1000, "max_kbps": 100000, "step_kbps": 500,
      "threshold_percent": 10, "interval_seconds": 300, "overflow_samples": 3}}'
    KEY=$(curl -s 127.0.0.1:8080/api/routers/ams1/keys -b tmp/cookies --json '{}' | sed 's/.*"key":"\([^"]*\)".*/\1/')
    for kbps in 4200 5100 4800; do
      curl 127.0.0.1:8080/api/tunnels/ams-fra/samples -H "Authorization: Bearer $KEY" --json "{\"kbps\": $kbps}"
    done

The tunnel starts at 1,000, so the three samples make an overflow. The highest is rounded up to the step, and the third reply is `{"number":3,"reserved_kbps":5500}`. Open http://127.0.0.1:8080 and log in to see the tunnel's history, and /links to see the links.

A new tunnel starts at the lowest size that its policy allows. If you know what it already carries, give it a `start_kbps`:

    curl 127.0.0.1:8080/api/tunnels -b tmp/cookies --json '{"name": "ams-lon", "router": "ams1", "start_kbps": 80000, "policy": {
      "min_kbps": 1000, "max_kbps": 100000, "step_kbps": 500,
      "threshold_percent": 10, "interval_seconds": 300, "overflow_samples": 3}}'

That tunnel has 80,000 reserved at once, with no resize recorded, and can still shrink to 1,000.

## The API

| Route | Who | What it does |
|-|-|-|
| `POST /api/tunnels/:name/samples` | The tunnel's router | Takes `kbps`, and replies with the sample's number and the reservation |
| `GET /healthz` | Anyone | Gives 200, or 503 while samples can't be saved |
| `POST /api/login` | Anyone | Takes `name` and `password`, and sets a cookie |
| `GET`, `POST /api/tunnels` | Operators | Lists the tunnels, or creates one from `name`, `router` and `policy`, and optionally `links` and `start_kbps` |
| `GET`, `PUT /api/tunnels/:name` | Operators | Shows a tunnel, or changes any of its `router`, its `links` and the fields of its `policy` |
| `GET /api/tunnels/:name/samples`, `/resizes` | Operators | Lists its history, newest first |
| `GET /api/tunnels/:name/events` | Operators | Sends a server-sent event, `changed`, when the tunnel or one of its links changes |
| `GET`, `POST /api/links` | Operators | Lists the links, or creates one from `name` and `capacity_kbps` |
| `GET`, `PUT /api/links/:name` | Operators | Shows a link with its `reserved_kbps` and `free_kbps`, or replaces its `capacity_kbps` |
| `GET /api/links/:name/events` | Operators | Sends `changed` when the link changes, or a tunnel on its page, or one of that tunnel's links. Takes the page's `from` |
| `GET /api/routers` | Operators | Lists each router that has a working key or a tunnel, with its `name` and `key_count` |
| `GET`, `POST /api/routers/:name/keys` | Operators | Lists a router's keys, or makes one, which is shown only once. Takes an optional `label`, and needs `password` ten minutes after logging in |
| `DELETE /api/routers/:name/keys/:id` | Operators | Revokes a key |
| `POST /api/password` | Operators | Takes `old_password` and `password` |
| `GET`, `POST /api/operators` | Admins | Lists the operators, or adds one from `name` and `password` |
| `DELETE /api/operators/:id` | Admins | Removes an operator, or an admin who was added before the caller, and ends their sessions |

**Samples.** Send a new `Idempotency-Key` header with each sample. A retry that has the same one isn't counted twice, if it comes within a day and uses the same router key. It gets its first reply again, with the header `x-already-done`, so the reservation in it may be old. A router that posts for another's tunnel gets 404, as if there were no such tunnel. A router may have 100 working keys.

**New tunnels.** A `start_kbps` has to be a multiple of the tunnel's step, between its minimum and its maximum. Any other number gets 400, with the `field` "start_kbps", and a null is the same as leaving it out. It isn't a setting, so `PUT` refuses it.

**Settings.** A `PUT` changes only the settings that it names, as in `{"policy": {"threshold_percent": 20}}`. The rest keep the values that they have when it's saved, and the result is accepted or refused as if it had been sent whole. A null or an unknown field gets 400.

**Links.** A request that would overfill a link gets 409, with the error `link_full` and the link's name in its message. A tunnel's `held_by` is the link that's keeping it from growing, or null. A resize's `wanted_kbps` is its size before any cut, and its `limited_by` is the link that cut it, or null.

**Lists.** The lists of tunnels, links, routers and history come in pages. They take a `limit`, which is 100 by default and at most 1,000, and `from`, which is the previous page's `next`.

## Running it in production

Set `HOST` and `PORT` to choose its address, and `DATA` to choose its data folder. To serve other machines, put it behind a proxy that does TLS, and set `STET_BEHIND_PROXY=https` and `HOSTS` to its name. A start adds an admin if it's given an `ADMIN_NAME` that hasn't been used before.

**After the first start, always set `DATA_THERE=1`.** The server then exits with an error if `DATA` has no data. Without it, a mistyped `DATA` starts an empty server, and every router gets 401.

`/healthz` gives 503 within 10 s of samples becoming impossible to save, as with a full disk or a replaced data folder, and 200 within 30 s of that ending. The log gives the cause. Operators who are logged in can still read meanwhile, so have it ring an alarm, and don't have a proxy or a supervisor take the server away for it.

Data from an older build opens as it is. But an older build may refuse data that this one has started on, so take a backup first if you may go back.

## Backups

Stop the server with Ctrl-C or SIGTERM, and wait for it to exit, since a copy of a folder that's in use may not open. Then pack its data folder, with `DATA` set as it is for the server:

    (umask 077 && tar -czf backup.tar.gz -C "${DATA:-data}" .)

Start the server again, and move the file to another machine. Keep it private, since it has the hashes of passwords and keys.

To restore it, stop any server that's running, unpack it into a new folder, and start the server there:

    mkdir -m 700 restored && tar -xzf backup.tar.gz -C restored
    DATA=restored DATA_THERE=1 tmp/main

Everything is then as it was at the backup. That includes passwords and sessions, and any account that you've removed or key that you've revoked since, so do those again. Keys that were made since no longer work.

## Taking the service back

If an admin's account is stolen, or its password is lost, stop the server and start it with a new name and password, and its other settings as usual:

    DATA_THERE=1 ADMIN_NAME=boss ADMIN_PASSWORD='another long password' tmp/main

Log in as that admin, and list the accounts. An admin has a `role` of 1 or more.

    curl 127.0.0.1:8080/api/login -c tmp/cookies --json '{"name": "boss", "password": "another long password"}'
    curl 127.0.0.1:8080/api/operators -b tmp/cookies

If the login fails, the name has been used before, perhaps by the thief, so start again with another. Then remove the stolen account by its `id`, which ends its sessions at once:

    curl -X DELETE 127.0.0.1:8080/api/operators/$ID -b tmp/cookies

List the accounts again, and remove any that the thief may have added.

Routers' keys outlast whoever made them. So list the routers, look at when each one's keys were made and by whom, and revoke any that the thief may have:

    curl 127.0.0.1:8080/api/routers -b tmp/cookies
    curl 127.0.0.1:8080/api/routers/$ROUTER/keys -b tmp/cookies
    curl -X DELETE 127.0.0.1:8080/api/routers/$ROUTER/keys/$KEY_ID -b tmp/cookies

**A key from a build that had no `GET /api/routers` may be missing from that list.** If its router had no tunnel at the upgrade, it can't be found until a tunnel names that router, or the router is given another key. So look at a router's keys before you give it its first tunnel.

Last, check the tunnels' settings and the links' capacities.

## What's proved, and what's tested

These are proved, assuming that the store's library works as documented and that saved rows read back unchanged:
- A reservation is always within its tunnel's limits, and is a multiple of its step. It starts at the `start_kbps` that was sent, if there was one.
- A tunnel is resized only by an interval that has ended past the threshold, or by a full overflow run. Once the server acts on either, it makes the resize, if the limits and the links leave room. The overflow count resets at each resize, and at each sample that doesn't exceed the reservation.
- A resize goes to the smallest allowed size that carries the highest sample, or else to the largest allowed. It falls short only if another step wouldn't fit on a link.
- Each resize is recorded once, with its sizes, its time and its reason. Each sample that acts on a reservation is saved once, and history is never edited or removed.
- A link is never overfilled, and its total is the sum of the reservations that cross it.
- A tunnel takes every sample from its own router, and none from any other.
- A change of settings alters only the tunnel that it names, and keeps a router, links or a whole policy that it leaves out.

The proofs cover the changes that routes and jobs ask the store to make. They don't cover signing in, reading a request, replying to it, a call that panics, or a save that fails. A proof that intervals fall due on schedule assumes a clock within 9,000 years of 1970. Those about a whole history or a link's sum start from an empty store, so they don't cover data that an earlier build saved. On any data, each save is also checked against the rules in src/state_rules.stet. `stet prove --list-claims` lists every claim.

These are only tested:
- The routes pass on the rest of what they were sent, reply with what was saved, and add no wrong refusals. A change to part of a policy keeps its other fields.
- Each interval is acted on when it ends, and a clock that's set back doesn't cut one short. The running server is compared with a slow model of the spec.
- Crashes, races, a failing disk and retries with an `Idempotency-Key` lose or repeat no sample or resize, and leave each link's total true.
- Only the right callers can use each route, a key acts only for its own router, and no reply tells a router of another's tunnel.
- A backup can be restored as shown above, a stolen admin can be shut out, and routers' keys can be found. Older data still opens, and `/healthz` follows the disk.
- A router can post over 100,000 samples in a day, and a sample is about as fast among 5,000 tunnels on its links as it is alone.
- The pages show what was saved, and an open page keeps up through lost connections and restarts.

The pages haven't been run in a real browser. test/live_page.sh runs their script with a stand-in for one, and is skipped unless Node.js is there as `nodejs` or `$NODEJS`.
