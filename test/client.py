# What the Python scripts share: starting the built server, and calling it.
import http.client
import json
import os
import subprocess
import tarfile


class Client:
    def __init__(self, headers):
        self.headers = {"content-type": "application/json", **headers}
        self.connection = http.client.HTTPConnection("127.0.0.1", int(os.environ["PORT"]), timeout=60)

    def call(self, method, path, body=None, headers={}):
        text = None if body is None else json.dumps(body)
        self.connection.request(method, path, text, {**self.headers, **headers})
        return self.connection.getresponse()

    def status(self, method, path, body=None, headers={}):
        reply = self.call(method, path, body, headers)
        reply.read()
        return reply.status

    def send(self, path, body=None, headers={}, method="POST"):
        reply = self.call("GET" if body is None else method, path, body, headers)
        assert reply.status < 300, (path, reply.status, reply.read())
        return reply

    def json(self, path, body=None, headers={}):
        return json.load(self.send(path, body, headers))

    def put(self, path, body):
        return json.load(self.send(path, body, method="PUT"))

    def oldest_first(self, path):
        items, cursor = [], ""
        while cursor is not None:
            page = self.json(f"{path}?limit=1000&from={cursor}")
            items += page["items"]
            cursor = page["next"]
        return items[::-1]


def unpack(name):
    with tarfile.open(os.path.join(os.path.dirname(__file__), name)) as saved:
        saved.extractall()


def start(admin="admin"):
    settings = {**os.environ, "ADMIN_NAME": admin, "ADMIN_PASSWORD": "a long password"}
    with open("server.log", "a") as log:
        server = subprocess.Popen([os.environ["PROGRAM"]], env=settings, stdout=subprocess.PIPE, stderr=log)
    assert server.stdout.readline().startswith(b"ready"), open("server.log").read()
    return server


def log_in(name="admin", password="a long password"):
    reply = Client({}).send("/api/login", {"name": name, "password": password})
    return {"cookie": reply.getheader("set-cookie").split(";")[0]}
