"""Starts the built server and calls it, for the scripts beside this file."""
import calendar
import contextlib
import fcntl
import functools
import json
import os
import subprocess
import time
import urllib.error
import urllib.request
from datetime import date, datetime, timedelta, timezone

PORTS = [int(os.environ["PORT"]), int(os.environ["PORT"]) + 1]
OPERATOR = "the-operator-token-for-this-script"
WEEK = ["monday", "tuesday", "wednesday", "thursday", "friday"]
TODAY = datetime.now(timezone.utc).date()


def send(token, method, path, body=None, port=PORTS[0]):
    request = urllib.request.Request(
        f"http://127.0.0.1:{port}{path}",
        data=None if body is None else json.dumps(body, default=str).encode(),
        method=method,
        headers={"authorization": f"Bearer {token}", "content-type": "application/json"},
    )
    try:
        reply = urllib.request.urlopen(request, timeout=60)
    except urllib.error.HTTPError as refusal:
        reply = refusal
    return reply.status, json.loads(reply.read() or "null")


def expect(status, reply):
    assert reply[0] == status, reply
    return reply[1]


class Center:
    def __init__(self):
        center = expect(201, send(OPERATOR, "POST", "/centers", {"name": "A", "time_zone": "UTC"}))
        self.path = f"/centers/{center['id']}"
        director = expect(201, send(OPERATOR, "POST", self.path + "/directors", {"name": "Dana"}))
        self.token = director["token"]

    def send(self, method, path, body=None, port=PORTS[0]):
        return send(self.token, method, self.path + path, body, port)

    def add(self, path, **body):
        return expect(201, self.send("POST", path, {"name": "n" * 200, **body}))

    def timed(self, status, method, path, body=None, port=PORTS[0]):
        began = time.monotonic()
        reply = expect(status, self.send(method, path, body, port))
        print(f"{time.monotonic() - began:5.2f} s  {method} {path}")
        return reply


@functools.cache
def months_after(born_on, months):
    born = date.fromisoformat(born_on)
    year, month = divmod(born.year * 12 + born.month - 1 + months, 12)
    return str(date(year, month + 1, min(born.day, calendar.monthrange(year, month + 1)[1])))


# Each room has its ages in months, and its places.
def four_ages(*places):
    return [(*ages, count) for ages, count in zip([(2, 18), (12, 30), (24, 48), (36, 66)], places)]


ELM = 2 * four_ages(9, 12, 15, 19)
FIR = four_ages(100, 100, 100, 100)
GUM = 9 * four_ages(5, 7, 10, 13) + [(48, 144, 180)]


def fill(center, layout):
    """Adds these rooms, each full of children of evenly spread ages, and returns those by room."""
    children = []
    for youngest, oldest, places in layout:
        room = center.add("/rooms", min_age_months=youngest, max_age_months=oldest, capacity=places)
        latest = date.fromisoformat(months_after(str(TODAY - timedelta(8)), -youngest))
        births = [latest - timedelta(at * (oldest - youngest) * 30 // places) for at in range(places)]
        children.append([
            center.add("/children", born_on=born_on, weekdays=WEEK, room_id=room["id"])
            for born_on in births
        ])
    return children


def ask_for_a_baby(center):
    """Returns the path of a new request."""
    born_on, wanted_from = TODAY - timedelta(69), TODAY + timedelta(23)
    request = center.add("/requests", born_on=born_on, weekdays=WEEK, wanted_from=wanted_from)
    return f"/requests/{request['id']}"


def open_day(days_from_now):
    day = TODAY + timedelta(days_from_now)
    return day + timedelta({5: 2, 6: 1}.get(day.weekday(), 0))


def calls_that_plan(layout):
    """Returns a full center that has a promise, and a call to each of its routes that plan."""
    center = Center()
    early_room = center.add("/rooms", min_age_months=0, max_age_months=12, capacity=1)
    promised = ask_for_a_baby(center)
    expect(201, center.send("POST", promised + "/offer"))
    expect(204, center.send("DELETE", f"/rooms/{early_room['id']}"))

    first_room, second_room, *_ = fill(center, layout)
    waiting = ask_for_a_baby(center)
    youngest, oldest = (f"/children/{first_room[at]['id']}" for at in [0, -1])
    on, room_id = open_day(51), second_room[0]["room_id"]
    return center, [
        ("GET", "/plan", None),
        ("GET", f"{youngest}/what-if?last_day={open_day(48)}", None),
        ("GET", f"{oldest}/what-if?move_on={on}&room_id={room_id}", None),
        ("GET", waiting + "/opening", None),
        ("GET", promised + "/opening", None),
        ("POST", waiting + "/offer", None),
        ("PATCH", promised + "/offer", {"starts_on": on}),
        ("PUT", oldest + "/agreed-move", {"on": on, "room_id": room_id}),
    ]


def check_answers_in_time(layout):
    """Each call that plans has to give its ordinary answer within 10 s."""
    center, calls = calls_that_plan(layout)
    for method, path, body in calls:
        began = time.monotonic()
        status, reply = center.send(method, path, body)
        took = time.monotonic() - began
        print(f"{took:5.2f} s  {method} {path}  {status}")

        can_be_refused = path != "/plan" and "last_day" not in path
        assert status in [200, 201] or (status == 409 and can_be_refused), reply
        assert took < 10, layout


def wait_until_ready(port):
    for _ in range(300):
        try:
            return urllib.request.urlopen(f"http://127.0.0.1:{port}/healthz", timeout=5).close()
        except OSError:
            time.sleep(0.1)
    raise SystemExit("the server didn't start")


@contextlib.contextmanager
def running(ports):
    """Runs a copy of the server on each port, all on one database."""
    # Scripts are started side by side, but some time their calls. So they take turns here.
    turn = open(__file__)
    fcntl.flock(turn, fcntl.LOCK_EX)

    servers = []
    try:
        for port in ports:
            settings = {**os.environ, "PORT": str(port), "ADMIN_TOKEN": OPERATOR}
            with open(f"{port}.log", "w") as log:
                servers.append(subprocess.Popen([os.environ["PROGRAM"]], env=settings, stderr=log))
            wait_until_ready(port)
        yield
    finally:
        for server in servers:
            server.terminate()
            server.wait()
        turn.close()
