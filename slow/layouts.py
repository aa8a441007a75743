#!/usr/bin/env python3
"""Times each route that plans, in drawn centers that are full and as large as the limits allow.
It takes some minutes. After `stet build`, run it from the project's top:

    PROGRAM=tmp/main PORT=8080 PYTHONPATH=test kit/bin/with-database slow/layouts.py
"""
import random

from full_centers import four_ages
from service import PORTS, running
from slowest import check_answers_in_time


def with_after_school_room(rng):
    small_rooms = rng.randint(5, 9) * four_ages(*sorted(rng.randint(4, 13) for _ in range(4)))
    return small_rooms + [(rng.randint(40, 60), rng.randint(100, 216), 500)]


def few_large_rooms(rng):
    return four_ages(*(rng.randint(90, 130) for _ in range(4)))


def ladder(rng):
    step, width = rng.randint(1, 3), rng.randint(12, 40)
    return [(at * step, at * step + width, rng.randint(10, 12)) for at in range(40)]


def scattered(rng):
    ages = sorted(rng.randint(0, 50) for _ in range(40))
    return [(youngest, youngest + rng.randint(12, 60), rng.randint(10, 12)) for youngest in ages]


def within_limits(layout):
    """The last room gives up places, to leave room for a promise and an offer."""
    *others, (youngest, oldest, places) = layout
    return others + [(youngest, oldest, min(places, 498 - sum(room[2] for room in others)))]


with running(PORTS[:1]):
    for seed in range(5):
        for draw in [with_after_school_room, few_large_rooms, ladder, scattered]:
            print(draw.__name__, seed)
            check_answers_in_time(within_limits(draw(random.Random(seed))))
