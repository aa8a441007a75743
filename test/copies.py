#!/usr/bin/env python3
"""Runs two copies of the built server on one database, and races them."""
import itertools
from concurrent.futures import ThreadPoolExecutor

from dates import TODAY, WEEK
from full_centers import SLOWEST, ask_for_a_baby, fill
from service import PORTS, Center, expect, running


def race_for_the_last_places():
    center = Center()
    center.add("/rooms", min_age_months=0, max_age_months=12, capacity=3)
    requests = [
        center.add("/requests", born_on=TODAY, weekdays=WEEK, wanted_from=TODAY) for _ in range(12)
    ]

    def offer(request, port):
        return center.send("POST", f"/requests/{request['id']}/offer", port=port)

    with ThreadPoolExecutor(12) as pool:
        statuses = sorted(status for status, _ in pool.map(offer, requests, PORTS * 6))
    assert statuses == [201] * 3 + [409] * 9, statuses


def race_to_fill_a_room():
    center = Center()
    room = center.add("/rooms", min_age_months=0, max_age_months=12, capacity=3)
    child = {"name": "Ivy", "born_on": TODAY, "weekdays": WEEK, "room_id": room["id"]}
    with ThreadPoolExecutor(12) as pool:
        replies = pool.map(lambda port: center.send("POST", "/children", child, port), PORTS * 6)
    assert sorted(status for status, _ in replies) == [201] * 3 + [409] * 9


def offer_despite_another_copy():
    """Each rename would outdate the offer's plan, so they have to wait for it."""
    center = Center()
    [[child, *_], *_] = fill(center, SLOWEST)
    expect(200, center.send("PATCH", "", {"planning_months": 12}))
    with ThreadPoolExecutor(1) as pool:
        offer = pool.submit(center.timed, 201, "POST", ask_for_a_baby(center) + "/offer")
        for count in itertools.takewhile(lambda _: not offer.done(), itertools.count()):
            expect(200, center.send("PATCH", f"/children/{child['id']}", {"name": str(count)}, PORTS[1]))
        offer.result()


with running(PORTS):
    for _ in range(10):
        race_for_the_last_places()
        race_to_fill_a_room()
    offer_despite_another_copy()
