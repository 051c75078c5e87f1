#!/usr/bin/env python3
# Posts samples to the built server, for what a simulation can't show: real sockets, files and time,
# and a long history. SAMPLES sets how many samples it posts under load.
import os
import time
from concurrent.futures import ThreadPoolExecutor

from helpers import HOURLY, LARGEST_KBPS, Client, Server, add_key, add_tunnel, log_in

SAMPLES = int(os.environ.get("SAMPLES", 2000))
ROUTERS = 16
WIDE = {**HOURLY, "min_kbps": 0, "max_kbps": LARGEST_KBPS, "step_kbps": 100}


def check_live_resize(session, key):
    operator = Client(session)
    add_tunnel(operator, "live", {**WIDE, "interval_seconds": 1})
    events = Client(session).send("/api/tunnels/live/events")
    Client(key).json("/api/tunnels/live/samples", {"kbps": LARGEST_KBPS - 1})

    deadline = time.monotonic() + 60
    for line in events:
        assert time.monotonic() < deadline, "no event followed the resize"
        if line.startswith(b"event:") and b"<td>threshold</td>" in operator.send("/tunnels/live").read():
            assert operator.json("/api/tunnels/live")["reserved_kbps"] == LARGEST_KBPS
            return
    raise AssertionError("the stream ended")


def post_load(key):
    def post_share(first):
        router = Client(key)
        for n in range(first, SAMPLES, ROUTERS):
            router.json("/api/tunnels/busy/samples", {"kbps": n * 50})

    with ThreadPoolExecutor(ROUTERS) as pool:
        list(pool.map(post_share, range(ROUTERS)))


def check_history(operator):
    samples = operator.history("busy", "samples")
    assert sorted(sample["kbps"] for sample in samples) == [n * 50 for n in range(SAMPLES)]

    # Work the resizes out again from the samples, in the order in which they were saved.
    reserved, run, expected = 0, [], []
    for sample in samples:
        assert sample["reserved_kbps"] == reserved
        run = run + [sample["kbps"]] if sample["kbps"] > reserved else []
        if len(run) == 2:
            size = (max(run) + 99) // 100 * 100
            expected.append((reserved, size, sample["at"], "overflow"))
            reserved, run = size, []

    resizes = operator.history("busy", "resizes")
    assert expected and expected == [(r["old_kbps"], r["new_kbps"], r["at"], r["reason"]) for r in resizes]
    assert b"Older samples" in operator.send("/tunnels/busy").read()


# One router posts a sample a minute for each of 75 tunnels, with an Idempotency-Key as README.md says.
def check_hub_router(session, key):
    def post_day(name):
        add_tunnel(Client(session), name, {**WIDE, "interval_seconds": 300})
        router = Client(key)
        for minute in [*range(1, 24 * 60 + 1), 1]:  # The last is a retry.
            retry_key = {"idempotency-key": f"{name}-{minute}"}
            assert router.json(f"/api/tunnels/{name}/samples", {"kbps": minute}, retry_key)["number"] == minute

    names = [f"spoke-{n}" for n in range(75)]
    with ThreadPoolExecutor(len(names)) as pool:
        list(pool.map(post_day, names))


with Server() as server:
    session = log_in()
    key = add_key(Client(session))
    check_live_resize(session, key)

    add_tunnel(Client(session), "busy", {**WIDE, "interval_seconds": 366 * 86400, "overflow_samples": 2})
    post_load(key)
    server.kill()
    server.start()
    check_history(Client(session))
    check_hub_router(session, key)
    server.stop_cleanly()
