"""Starts the built server and calls it, for the scripts beside this file."""
import contextlib
import fcntl
import json
import os
import subprocess
import time
import urllib.error
import urllib.request

PORTS = [int(os.environ["PORT"]), int(os.environ["PORT"]) + 1]
OPERATOR = "the-operator-token-for-this-script"


def send(token, method, path, body=None, port=PORTS[0]):
    request = urllib.request.Request(
        f"http://127.0.0.1:{port}{path}",
        data=None if body is None else json.dumps(body, default=str).encode(),
        method=method,
        headers={"authorization": f"Bearer {token}", "content-type": "application/json"},
    )
    try:
        reply = urllib.request.urlopen(request, timeout=60)
    except urllib.error.HTTPError as refusal:
        reply = refusal
    return reply.status, json.loads(reply.read() or "null")


def expect(status, reply):
    assert reply[0] == status, reply
    return reply[1]


class Center:
    def __init__(self):
        center = expect(201, send(OPERATOR, "POST", "/centers", {"name": "A", "time_zone": "UTC"}))
        self.path = f"/centers/{center['id']}"
        director = expect(201, send(OPERATOR, "POST", self.path + "/directors", {"name": "Dana"}))
        self.token = director["token"]

    def send(self, method, path, body=None, port=PORTS[0]):
        return send(self.token, method, self.path + path, body, port)

    def add(self, path, **body):
        return expect(201, self.send("POST", path, {"name": "n" * 200, **body}))

    def timed(self, status, method, path, body=None, port=PORTS[0]):
        began = time.monotonic()
        reply = expect(status, self.send(method, path, body, port))
        print(f"{time.monotonic() - began:5.2f} s  {method} {path}")
        return reply


def wait_until_ready(port):
    for _ in range(300):
        try:
            return urllib.request.urlopen(f"http://127.0.0.1:{port}/healthz", timeout=5).close()
        except OSError:
            time.sleep(0.1)
    raise SystemExit("the server didn't start")


@contextlib.contextmanager
def running(ports):
    """Runs a copy of the server on each port, all on one database."""
    # Scripts are started side by side, but some time their calls. So they take turns here.
    turn = open(__file__)
    fcntl.flock(turn, fcntl.LOCK_EX)

    servers = []
    try:
        for port in ports:
            settings = {**os.environ, "PORT": str(port), "ADMIN_TOKEN": OPERATOR}
            with open(f"{port}.log", "w") as log:
                servers.append(subprocess.Popen([os.environ["PROGRAM"]], env=settings, stderr=log))
            wait_until_ready(port)
        yield
    finally:
        for server in servers:
            server.terminate()
            server.wait()
        turn.close()
