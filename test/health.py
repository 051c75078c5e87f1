#!/usr/bin/env python3
# Watches the built server's /healthz while its real files can't grow, and while its data folder is
# replaced.
import os
import resource
import shutil
import time

from helpers import HOURLY, LARGEST_KBPS, Client, Server, add_key, add_longest_path, add_tunnel, log_in, longest_name

NAME = longest_name()
TUNNEL = f"/api/tunnels/{NAME}"


def health():
    return Client({}).status("GET", "/healthz")


def await_health(status, seconds):
    deadline = time.monotonic() + seconds
    while health() != status:
        assert time.monotonic() < deadline, f"/healthz didn't give {status} within {seconds} s"
        time.sleep(0.2)
    time.sleep(0.3)  # Each core reuses its answer for 250 ms.


def limit_files(server, size):
    resource.prlimit(server.process.pid, resource.RLIMIT_FSIZE, (size, resource.RLIM_INFINITY))


# Each of its samples resizes it and its 16 links, and so takes as much room as a sample can.
def add_tunnel_with_largest_saves(operator):
    limits = {"min_kbps": LARGEST_KBPS // 2, "max_kbps": LARGEST_KBPS, "step_kbps": 1}
    policy = {**HOURLY, **limits, "overflow_samples": 1}
    add_tunnel(operator, NAME, policy, router=NAME, links=add_longest_path(operator, "link"))


def post_sample(session, key):
    kbps = Client(session).json(TUNNEL)["reserved_kbps"] + 1
    return Client(key).status("POST", f"{TUNNEL}/samples", {"kbps": kbps}, {"idempotency-key": str(kbps) * 10})


def check_reads(session):
    for path in [TUNNEL, f"{TUNNEL}/samples", f"{TUNNEL}/resizes", "/api/links", "/"]:
        assert Client(session).status("GET", path) == 200


# This leaves room for small saves, but not for another sample.
def check_full_files(server, session, key):
    limit_files(server, 1_000_000)
    assert next(status for _ in range(2000) if (status := post_sample(session, key)) != 201) == 507
    await_health(503, 10)

    until = time.monotonic() + 22
    while time.monotonic() < until:
        assert health() == 503
        check_reads(session)
        time.sleep(0.2)

    limit_files(server, resource.RLIM_INFINITY)
    await_health(200, 30)
    assert post_sample(session, key) == 201


def check_replaced_folder(session, key):
    os.rename("data", "moved")
    shutil.copytree("moved", "data")
    assert post_sample(session, key) == 503
    await_health(503, 10)
    check_reads(session)


with Server() as server:
    session = log_in()
    key = add_key(Client(session), NAME)
    add_tunnel_with_largest_saves(Client(session))
    assert health() == 200
    check_full_files(server, session, key)
    check_replaced_folder(session, key)
