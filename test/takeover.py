#!/usr/bin/env python3
# Takes the built server back from a thief, on data from a build that had no way to.
from client import Client, log_in, start, unpack

THIEF = {"name": "admin", "password": "the thief's password"}


def check_admins(thief):
    deputy, boss = Client(log_in("deputy")), Client(log_in("boss"))
    path_of = {it["name"]: f"/api/operators/{it['id']}" for it in boss.json("/api/operators")["operators"]}
    for caller, name in [(thief, "deputy"), (thief, "boss"), (deputy, "boss"), (boss, "boss")]:
        assert caller.status("DELETE", path_of[name]) == 403

    assert deputy.status("DELETE", path_of["admin"]) == 204
    assert thief.status("GET", "/api/tunnels") == 401
    assert Client({}).status("POST", "/api/login", THIEF) == 401

    assert boss.status("DELETE", path_of["deputy"]) == 204
    assert deputy.status("GET", "/api/tunnels") == 401


# In this data, admin's password has been changed, and deputy was added at a later start. The tunnel
# a has the router r1, with two keys, and b has r2, with none. fra2 has a key and no tunnel.
unpack("data_before_takeover.tar.gz")
server = start()
try:
    session = log_in(**THIEF)
    server.kill()
    server.wait()
    server = start(admin="boss")
    check_admins(Client(session))
finally:
    server.kill()
