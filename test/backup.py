#!/usr/bin/env python3
# Backs the built server up and restores it, by the very commands that README.md shows.
import os
import shutil
import subprocess

from helpers import Client, Server, add_key, add_tunnel, log_in


def commands_in_readme():
    with open(os.path.join(os.path.dirname(__file__), "..", "README.md")) as readme:
        section = readme.read().partition("\n## Backups\n")[2].partition("\n## ")[0]
    commands = [line.strip() for line in section.splitlines() if line.startswith("    ")]
    assert commands, "README.md has no steps for a backup"
    return commands


def tunnel_and_history(operator):
    return [operator.json(f"/api/tunnels/t{part}") for part in ["", "/samples", "/resizes"]]


back_up, unpack_backup, start_restored = commands_in_readme()
os.mkdir("tmp")
os.symlink(os.environ["PROGRAM"], "tmp/main")

with Server() as server:
    operator = Client(log_in())
    add_tunnel(operator, "t")
    key = add_key(operator)
    for _ in range(3):
        Client(key).json("/api/tunnels/t/samples", {"kbps": 9000})
    saved = tunnel, samples, resizes = tunnel_and_history(operator)
    assert (tunnel["reserved_kbps"], len(samples["items"]), len(resizes["items"])) == (9000, 3, 1)

    server.stop_cleanly()
    subprocess.run(back_up, shell=True, check=True)
    shutil.rmtree("data")
    subprocess.run(unpack_backup, shell=True, check=True)

    server.launch(start_restored.replace("DATA=", "DATA=mistyped-"))
    assert server.process.wait(30) != 0 and server.process.stdout.read() == b""

    server.launch(start_restored)
    server.await_ready()
    assert tunnel_and_history(Client(log_in())) == saved
    assert Client(key).json("/api/tunnels/t/samples", {"kbps": 9000})["number"] == 4
