#!/usr/bin/env python3
"""Has a large center plan on the built server, and checks that nobody else notices."""
import socket
import time
import urllib.request
from concurrent.futures import ThreadPoolExecutor

from full_centers import (
    FOUR_HUGE_ROOMS, SLOWEST, TWO_ROOMS_FOR_EACH_AGE, ask_for_a_baby, calls_that_plan, fill
)
from service import PORTS, Center, expect, running


def is_ready():
    urllib.request.urlopen(f"http://127.0.0.1:{PORTS[0]}/healthz", timeout=60).close()


def promptly(call):
    began = time.monotonic()
    call()
    took = time.monotonic() - began
    assert took < 1, f"{call.__name__} took {took:.1f} s"


def meanwhile(slow, *calls):
    """Makes these calls again and again, each on a new connection, until `slow` has returned."""
    with ThreadPoolExecutor(1) as pool:
        running_slow = pool.submit(slow)
        while not running_slow.done():
            for call in calls:
                promptly(call)
            time.sleep(0.02)
        return running_slow.result()


class Neighbor(Center):
    """A center with one room and one child, whose calls should always be quick."""

    def __init__(self):
        super().__init__()
        [[self.child]] = fill(self, [(2, 18, 1)])
        self.request = ask_for_a_baby(self)

    def read(self):
        expect(200, self.send("GET", "/rooms"))

    def rename(self):
        expect(200, self.send("PATCH", f"/children/{self.child['id']}", {"name": str(time.time())}))

    def plan(self):
        expect(200, self.send("GET", "/plan"))

    def offer(self):
        offer(self, self.request)


def offer(center, path):
    status, reply = center.send("POST", path + "/offer")
    assert status in [201, 409], reply
    if status == 201:
        expect(204, center.send("DELETE", path + "/offer"))


def with_writes_behind(center, count, planning):
    with ThreadPoolExecutor(count + 1) as pool:
        planned = pool.submit(planning)
        time.sleep(0.1)
        list(pool.map(ask_for_a_baby, count * [center]))
        planned.result()


def plan_at_once(center, calls):
    with ThreadPoolExecutor(len(calls)) as pool:
        for status, reply in pool.map(lambda call: center.send(*call), calls):
            assert status in [200, 201, 409], reply


def stall_a_write(center):
    """A write whose body never comes doesn't take the center's turn."""
    with socket.create_connection(("127.0.0.1", PORTS[0])) as stalled:
        stalled.sendall(
            f"POST {center.path}/rooms HTTP/1.1\r\nhost: 127.0.0.1\r\n"
            f"authorization: Bearer {center.token}\r\ncontent-length: 99\r\n\r\n".encode()
        )
        time.sleep(0.2)
        promptly(center.rename)


def one_kind_of_call_at_a_time(neighbor):
    ordinary, huge = Center(), Center()
    fill(ordinary, TWO_ROOMS_FOR_EACH_AGE)
    fill(huge, FOUR_HUGE_ROOMS)
    at_ordinary, at_huge = ask_for_a_baby(ordinary), ask_for_a_baby(huge)

    meanwhile(lambda: offer(ordinary, at_ordinary), is_ready)
    meanwhile(lambda: [offer(huge, at_huge) for _ in range(20)], neighbor.rename)
    # If each of these writes held a database connection, 13 would leave the neighbor none.
    meanwhile(lambda: with_writes_behind(huge, 13, lambda: offer(huge, at_huge)), neighbor.read)


def every_kind_of_call(neighbor):
    """Whichever route plans, and whatever is waiting behind it, each kind of call is as quick."""
    others = [is_ready, neighbor.read, neighbor.rename, neighbor.plan, neighbor.offer]
    large, calls = calls_that_plan(SLOWEST)
    for call in calls:
        meanwhile(lambda: with_writes_behind(large, 48, lambda: plan_at_once(large, [call])), *others)

    crowded, calls = calls_that_plan(TWO_ROOMS_FOR_EACH_AGE)
    meanwhile(lambda: plan_at_once(crowded, 3 * calls), *others)


with running(PORTS[:1]):
    neighbor = Neighbor()
    stall_a_write(neighbor)
    one_kind_of_call_at_a_time(neighbor)
    every_kind_of_call(neighbor)
