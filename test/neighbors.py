#!/usr/bin/env python3
"""Has a large center plan on the built server, and checks that nobody else notices."""
import socket
import time
import urllib.request
from concurrent.futures import ThreadPoolExecutor

from service import ELM, FIR, GUM, PORTS, Center, ask_for_a_baby, calls_that_plan, expect, fill, running


def is_ready():
    urllib.request.urlopen(f"http://127.0.0.1:{PORTS[0]}/healthz", timeout=60).close()


def promptly(call):
    began = time.monotonic()
    call()
    took = time.monotonic() - began
    assert took < 1, f"{call.__name__} took {took:.1f} s"


def meanwhile(slow, *calls):
    """Makes these calls again and again, each on a new connection, until `slow` has returned."""
    with ThreadPoolExecutor(1) as pool:
        running_slow = pool.submit(slow)
        while not running_slow.done():
            for call in calls:
                promptly(call)
            time.sleep(0.02)
        return running_slow.result()


class Ash(Center):
    def __init__(self):
        super().__init__()
        [[self.child]] = fill(self, [(2, 18, 1)])
        self.request = ask_for_a_baby(self)

    def read(self):
        expect(200, self.send("GET", "/rooms"))

    def rename(self):
        expect(200, self.send("PATCH", f"/children/{self.child['id']}", {"name": str(time.time())}))

    def plan(self):
        expect(200, self.send("GET", "/plan"))

    def offer(self):
        offer(self, self.request)


def offer(center, path):
    status, reply = center.send("POST", path + "/offer")
    assert status in [201, 409], reply
    if status == 201:
        expect(204, center.send("DELETE", path + "/offer"))


def with_writes_behind(center, count, planning):
    with ThreadPoolExecutor(count + 1) as pool:
        planned = pool.submit(planning)
        time.sleep(0.1)
        list(pool.map(ask_for_a_baby, count * [center]))
        planned.result()


def plan_at_once(center, calls):
    with ThreadPoolExecutor(len(calls)) as pool:
        for status, reply in pool.map(lambda call: center.send(*call), calls):
            assert status in [200, 201, 409], reply


def stall_a_write(center):
    """A write whose body never comes doesn't take the center's turn."""
    with socket.create_connection(("127.0.0.1", PORTS[0])) as stalled:
        stalled.sendall(
            f"POST {center.path}/rooms HTTP/1.1\r\nhost: 127.0.0.1\r\n"
            f"authorization: Bearer {center.token}\r\ncontent-length: 99\r\n\r\n".encode()
        )
        time.sleep(0.2)
        promptly(center.rename)


with running(PORTS[:1]):
    ash, elm, fir = Ash(), Center(), Center()
    stall_a_write(ash)
    fill(elm, ELM)
    fill(fir, FIR)
    at_elm, at_fir = ask_for_a_baby(elm), ask_for_a_baby(fir)

    meanwhile(lambda: offer(elm, at_elm), is_ready)
    meanwhile(lambda: [offer(fir, at_fir) for _ in range(20)], ash.rename)
    meanwhile(lambda: with_writes_behind(fir, 13, lambda: offer(fir, at_fir)), ash.read)

    # Whichever route plans, and whatever is waiting behind it, each kind of call is as quick.
    others = [is_ready, ash.read, ash.rename, ash.plan, ash.offer]
    large, calls = calls_that_plan(GUM)
    for call in calls:
        meanwhile(lambda: with_writes_behind(large, 48, lambda: plan_at_once(large, [call])), *others)

    crowded, calls = calls_that_plan(ELM)
    meanwhile(lambda: plan_at_once(crowded, 3 * calls), *others)
