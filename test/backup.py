#!/usr/bin/env python3
# Backs the built server up and restores it, by the very commands that README.md shows.
import os
import shutil
import subprocess

from client import Client, log_in, start

POLICY = {
    "min_kbps": 1000,
    "max_kbps": 100_000,
    "step_kbps": 500,
    "threshold_percent": 10,
    "interval_seconds": 3600,
    "overflow_samples": 3,
}


def commands_in_readme():
    with open(os.path.join(os.path.dirname(__file__), "..", "README.md")) as readme:
        section = readme.read().partition("\n## Backups\n")[2].partition("\n## ")[0]
    commands = [line.strip() for line in section.splitlines() if line.startswith("    ")]
    assert commands, "README.md has no steps for a backup"
    return commands


def launch(command):
    with open("server.log", "a") as log:
        return subprocess.Popen(f"exec env {command}", shell=True, stdout=subprocess.PIPE, stderr=log)


def history(operator):
    return [operator.json(f"/api/tunnels/t{part}") for part in ["", "/samples", "/resizes"]]


back_up, unpack_backup, start_restored = commands_in_readme()
os.mkdir("tmp")
os.symlink(os.environ["PROGRAM"], "tmp/main")

server = start()
try:
    operator = Client(log_in())
    operator.json("/api/tunnels", {"name": "t", "router": "r1", "policy": POLICY})
    key = {"authorization": "Bearer " + operator.json("/api/routers/r1/keys", {})["key"]}
    for _ in range(3):
        Client(key).json("/api/tunnels/t/samples", {"kbps": 9000})
    saved = tunnel, samples, resizes = history(operator)
    assert (tunnel["reserved_kbps"], len(samples["items"]), len(resizes["items"])) == (9000, 3, 1)

    server.terminate()
    assert server.wait(30) == 0
    subprocess.run(back_up, shell=True, check=True)
    shutil.rmtree("data")
    subprocess.run(unpack_backup, shell=True, check=True)

    server = launch(start_restored.replace("DATA=", "DATA=mistyped-"))
    assert server.wait(30) != 0 and server.stdout.read() == b""

    server = launch(start_restored)
    assert server.stdout.readline().startswith(b"ready"), open("server.log").read()
    assert history(Client(log_in())) == saved
    assert Client(key).json("/api/tunnels/t/samples", {"kbps": 9000})["number"] == 4
finally:
    server.kill()
