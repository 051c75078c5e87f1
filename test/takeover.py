#!/usr/bin/env python3
# Takes the built server back from a thief, on data from a build that had no way to.
# ROUTERS sets how many routers the thief's keys are hidden among.
import os

from helpers import Client, Server, add_key, log_in, longest_name, unpack

ROUTERS = int(os.environ.get("ROUTERS", 2100))
THIEF = {"name": "admin", "password": "the thief's password"}


def check_admins(thief):
    deputy, boss = Client(log_in("deputy")), Client(log_in("boss"))
    path_of = {it["name"]: f"/api/operators/{it['id']}" for it in boss.json("/api/operators")["operators"]}
    for caller, name in [(thief, "deputy"), (thief, "boss"), (deputy, "boss"), (boss, "boss")]:
        assert caller.status("DELETE", path_of[name]) == 403

    assert deputy.status("DELETE", path_of["admin"]) == 204
    assert thief.status("GET", "/api/tunnels") == 401
    assert Client({}).status("POST", "/api/login", THIEF) == 401

    assert boss.status("DELETE", path_of["deputy"]) == 204
    assert deputy.status("GET", "/api/tunnels") == 401


def check_old_keys(boss):
    def routers():
        return [(it["name"], it["key_count"]) for it in boss.json("/api/routers")["items"]]

    def move(tunnel, router):
        boss.put(f"/api/tunnels/{tunnel}", {"router": router})

    assert routers() == [("r1", 2), ("r2", 0)]

    # Once a tunnel has named a router, its keys stay in the list until they're revoked.
    move("a", "fra2")
    assert routers() == [("fra2", 1), ("r1", 2), ("r2", 0)]
    move("a", "r2")
    assert routers() == [("fra2", 1), ("r1", 2), ("r2", 0)]

    for name, _ in routers():
        for key in boss.json(f"/api/routers/{name}/keys")["keys"]:
            assert boss.status("DELETE", f"/api/routers/{name}/keys/{key['id']}") == 204
    assert routers() == [("r2", 0)]


# These have the longest names, and the first has as many keys as a router may.
def check_many_routers(boss):
    names = [longest_name(f"{n:09}") for n in range(ROUTERS)]
    for name in names + names[:1] * 99:
        add_key(boss, name)
    listed = boss.all_items("/api/routers")
    assert [it["name"] for it in listed] == names + ["r2"]
    assert [it["key_count"] for it in listed] == [100] + [1] * (ROUTERS - 1) + [0]


# In this data, admin's password has been changed, and deputy was added at a later start. The tunnel
# a has the router r1, with two keys, and b has r2, with none. fra2 has a key and no tunnel.
unpack("data_before_takeover.tar.gz")
with Server() as server:
    session = log_in(**THIEF)
    server.kill()
    server.start(admin="boss")
    check_admins(Client(session))
    boss = Client(log_in("boss"))
    check_old_keys(boss)
    check_many_routers(boss)
