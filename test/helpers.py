# What the Python scripts share: running the built server, calling it, and setting it up.
import http.client
import json
import os
import subprocess
import tarfile

PASSWORD = "a long password"
LARGEST_KBPS = 10**12
HOURLY = {
    "min_kbps": 1000,
    "max_kbps": 100_000,
    "step_kbps": 500,
    "threshold_percent": 10,
    "interval_seconds": 3600,
    "overflow_samples": 3,
}


# The built server, which runs for the length of a `with` block.
class Server:
    def __enter__(self):
        self.start()
        return self

    def __exit__(self, *_):
        self.kill()

    def start(self, admin="admin"):
        self.launch(f'ADMIN_NAME={admin} ADMIN_PASSWORD="{PASSWORD}" "$PROGRAM"')
        self.await_ready()

    # Takes a line for the shell, which has any settings and then the program.
    def launch(self, command):
        with open("server.log", "a") as log:
            self.process = subprocess.Popen(f"exec env {command}", shell=True, stdout=subprocess.PIPE, stderr=log)

    def await_ready(self):
        assert self.process.stdout.readline().startswith(b"ready"), open("server.log").read()

    def kill(self):
        self.process.kill()
        self.process.wait()

    def stop_cleanly(self):
        self.process.terminate()
        assert self.process.wait(30) == 0


class Client:
    def __init__(self, headers):
        self.headers = {"content-type": "application/json", **headers}
        self.connection = http.client.HTTPConnection("127.0.0.1", int(os.environ["PORT"]), timeout=60)

    def call(self, method, path, body=None, headers={}):
        text = None if body is None else json.dumps(body)
        self.connection.request(method, path, text, {**self.headers, **headers})
        return self.connection.getresponse()

    def status(self, method, path, body=None, headers={}):
        reply = self.call(method, path, body, headers)
        reply.read()
        return reply.status

    def send(self, path, body=None, headers={}, method="POST"):
        reply = self.call("GET" if body is None else method, path, body, headers)
        assert reply.status < 300, (path, reply.status, reply.read())
        return reply

    def json(self, path, body=None, headers={}):
        return json.load(self.send(path, body, headers))

    def put(self, path, body):
        return json.load(self.send(path, body, method="PUT"))

    # Every page of a list, in the order that the API gives.
    def all_items(self, path):
        items, cursor = [], ""
        while cursor is not None:
            page = self.json(f"{path}?limit=1000&from={cursor}")
            items += page["items"]
            cursor = page["next"]
        return items

    # A tunnel's "samples" or its "resizes", oldest first.
    def history(self, tunnel, kind):
        return self.all_items(f"/api/tunnels/{tunnel}/{kind}")[::-1]


def unpack(name):
    with tarfile.open(os.path.join(os.path.dirname(__file__), name)) as saved:
        saved.extractall()


# Returns the headers of a new session.
def log_in(name="admin", password=PASSWORD):
    reply = Client({}).send("/api/login", {"name": name, "password": password})
    return {"cookie": reply.getheader("set-cookie").split(";")[0]}


# Returns the headers of a new key for this router.
def add_key(operator, router="r"):
    return {"authorization": "Bearer " + operator.json(f"/api/routers/{router}/keys", {})["key"]}


def add_tunnel(operator, name, policy=HOURLY, router="r", **optional_fields):
    return operator.json("/api/tunnels", {"name": name, "router": router, "policy": policy, **optional_fields})


def add_links(operator, names, capacity_kbps):
    for name in names:
        operator.json("/api/links", {"name": name, "capacity_kbps": capacity_kbps})
    return names


def longest_name(prefix=""):
    return prefix.ljust(64, "x")


# Adds as many links as a tunnel may cross, with the longest names and the largest capacity.
def add_longest_path(operator, prefix):
    return add_links(operator, [longest_name(f"{prefix}-{n}-") for n in range(16)], LARGEST_KBPS)
