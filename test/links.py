#!/usr/bin/env python3
# Runs the built server, for what a simulation can't show of links: older data, a race between real
# cores, the largest new tunnel, and crowded links. CROWD sets how many tunnels share them.
import os
import statistics
import time
from concurrent.futures import ThreadPoolExecutor

from helpers import (
    HOURLY, LARGEST_KBPS, Client, Server, add_key, add_links, add_longest_path, add_tunnel, log_in, longest_name,
    unpack,
)

CROWD = int(os.environ.get("CROWD", 5000))
EAGER = {**HOURLY, "max_kbps": LARGEST_KBPS, "overflow_samples": 1}


def add_tunnels(session, names, links):
    def add_share(first):
        operator = Client(session)
        for name in names[first::16]:
            add_tunnel(operator, name, EAGER, links=links)

    with ThreadPoolExecutor(16) as pool:
        list(pool.map(add_share, range(16)))
    return names


def check_old_tunnel(operator, router):
    def resizes():
        listed = operator.history("old", "resizes")
        return [(resize["new_kbps"], resize["wanted_kbps"], resize["limited_by"]) for resize in listed]

    old = operator.json("/api/tunnels/old")
    assert (old["reserved_kbps"], old["overflow_count"], old["links"], old["held_by"]) == (5500, 1, [], None)
    assert resizes() == [(2000, 2000, None), (5500, 5500, None)]

    links = add_links(operator, ["first"], 6000)
    operator.put("/api/tunnels/old", {"router": "r", "policy": EAGER, "links": links})
    assert operator.json("/api/links/first")["reserved_kbps"] == 5500
    router.json("/api/tunnels/old/samples", {"kbps": 9000})
    assert resizes()[2:] == [(6000, 9000, "first")]


def race(session, key):
    links = add_links(Client(session), ["core"], 60_000)
    names = add_tunnels(session, [f"racer-{n}" for n in range(50)], links)
    with ThreadPoolExecutor(len(names)) as pool:
        replies = pool.map(lambda name: Client(key).json(f"/api/tunnels/{name}/samples", {"kbps": 2000}), names)
        return {name: reply["reserved_kbps"] for name, reply in zip(names, replies)}


def check_race(operator, told):
    assert sorted(told.values()) == [1000] * 40 + [2000] * 10
    for name, kbps in told.items():
        tunnel = operator.json(f"/api/tunnels/{name}")
        assert (tunnel["reserved_kbps"], tunnel["held_by"]) == (kbps, "core" if kbps == 1000 else None)
    assert operator.json("/api/links/core")["reserved_kbps"] == 60_000
    assert operator.send("/links/core").read().count(b"held by this link") == 40


def add_tunnel_at_largest_size(operator):
    links = add_longest_path(operator, "largest")
    return add_tunnel(operator, longest_name(), EAGER, links=links, start_kbps=LARGEST_KBPS)


def check_it_fills_its_links(operator, created):
    name = created["name"]
    assert created["reserved_kbps"] == LARGEST_KBPS and operator.json(f"/api/tunnels/{name}") == created
    assert operator.history(name, "resizes") == []
    assert [operator.json(f"/api/links/{link}")["free_kbps"] for link in created["links"]] == [0] * 16


# One tunnel has 16 links to itself, and another shares its 16 with a crowd. Each sample resizes.
def check_crowd(session, key):
    operator, router = Client(session), Client(key)
    seconds = {"alone": [], "crowded": []}
    for name in seconds:
        links = add_longest_path(operator, name)
        add_tunnels(session, [name], links)
    add_tunnels(session, [longest_name(f"crowd-{n}-") for n in range(CROWD)], links)

    operator = Client(session)
    events = Client(session).send(f"/api/links/{links[0]}/events")
    for kbps in range(1500, 150_000, 500):
        for name, taken in seconds.items():
            began = time.perf_counter()
            assert router.json(f"/api/tunnels/{name}/samples", {"kbps": kbps})["reserved_kbps"] == kbps
            taken.append(time.perf_counter() - began)
    events.close()

    alone, crowded = (statistics.median(taken) for taken in seconds.values())
    print(f"a sample takes {alone * 1000:.2f} ms alone, and {crowded * 1000:.2f} ms among {CROWD} tunnels")
    assert crowded < 2 * alone

    receipt = router.json("/api/tunnels/crowded/samples", {"kbps": LARGEST_KBPS})
    assert receipt["reserved_kbps"] == LARGEST_KBPS - CROWD * 1000
    assert all(operator.json(f"/api/links/{link}")["free_kbps"] == 0 for link in links)
    assert sum(tunnel["links"] == links for tunnel in operator.all_items("/api/tunnels")) == CROWD + 1
    assert b"More tunnels" in operator.send(f"/links/{links[-1]}").read()


# The last build without links saved this, with one tunnel that it had resized twice.
unpack("data_before_links.tar.gz")
with Server() as server:
    session = log_in()
    key = add_key(Client(session))
    check_old_tunnel(Client(session), Client(key))

    told = race(session, key)
    check_race(Client(session), told)
    largest = add_tunnel_at_largest_size(Client(session))
    server.kill()
    server.start()
    check_race(Client(session), told)
    check_it_fills_its_links(Client(session), largest)
    check_crowd(session, key)
