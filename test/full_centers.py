"""Builds centers whose rooms are all full, and which are slow to plan.

A layout lists a center's rooms, each with its ages in months and its places."""
from datetime import date, timedelta

from dates import TODAY, WEEK, months_after, open_day_from
from service import Center, expect


def four_ages(*places):
    return [(*ages, count) for ages, count in zip([(2, 18), (12, 30), (24, 48), (36, 66)], places)]


# An ordinary center of 110 children, in which the search gives up.
TWO_ROOMS_FOR_EACH_AGE = 2 * four_ages(9, 12, 15, 19)
# Each choice is slow here, since the search looks at every child in a room.
FOUR_HUGE_ROOMS = four_ages(100, 100, 100, 100)
# The slowest that's known: 36 small rooms, and a large one for after school.
SLOWEST = 9 * four_ages(5, 7, 10, 13) + [(48, 144, 180)]

# These layouts were found to be slow with these very dates, counted from 2027-01-09. A search's time
# can turn on a few days, so each date keeps its distance from today.
YOUNGEST_JOINED = TODAY - timedelta(8)  # Each room's youngest child has just become old enough.
BABY_BORN = TODAY - timedelta(69)  # So has the baby, at a little over two months.
BABY_WANTED = TODAY + timedelta(23)  # That's soon, so nearly every day of the period is a candidate.
# It suits both a moved start and an agreed move, since it's after BABY_WANTED, and the oldest infant
# is old enough to move up.
MOVING_DAY = open_day_from(TODAY + timedelta(51))
# A last day that frees a crib just before MOVING_DAY, as a Friday does for a Monday.
LEAVING_DAY = open_day_from(TODAY + timedelta(48))


def fill(center, layout):
    """Adds these rooms, each full of children of evenly spread ages, and returns those by room."""
    children = []
    for youngest, oldest, places in layout:
        room = center.add("/rooms", min_age_months=youngest, max_age_months=oldest, capacity=places)
        latest = date.fromisoformat(months_after(str(YOUNGEST_JOINED), -youngest))
        births = [latest - timedelta(at * (oldest - youngest) * 30 // places) for at in range(places)]
        children.append([
            center.add("/children", born_on=born_on, weekdays=WEEK, room_id=room["id"])
            for born_on in births
        ])
    return children


def ask_for_a_baby(center):
    """Returns the path of a new request."""
    request = center.add("/requests", born_on=BABY_BORN, weekdays=WEEK, wanted_from=BABY_WANTED)
    return f"/requests/{request['id']}"


def calls_that_plan(layout):
    """Returns a full center that has a promise, and a call to each of its routes that plan."""
    center = Center()

    # The full center might make no offer, so the promise is made first, for a room that then goes.
    early_room = center.add("/rooms", min_age_months=0, max_age_months=12, capacity=1)
    promised = ask_for_a_baby(center)
    expect(201, center.send("POST", promised + "/offer"))
    expect(204, center.send("DELETE", f"/rooms/{early_room['id']}"))

    first_room, second_room, *_ = fill(center, layout)
    waiting = ask_for_a_baby(center)
    youngest, oldest = (f"/children/{first_room[at]['id']}" for at in [0, -1])
    room_id = second_room[0]["room_id"]
    return center, [
        ("GET", "/plan", None),
        ("GET", f"{youngest}/what-if?last_day={LEAVING_DAY}", None),
        ("GET", f"{oldest}/what-if?move_on={MOVING_DAY}&room_id={room_id}", None),
        ("GET", waiting + "/opening", None),
        ("GET", promised + "/opening", None),
        ("POST", waiting + "/offer", None),
        ("PATCH", promised + "/offer", {"starts_on": MOVING_DAY}),
        ("PUT", oldest + "/agreed-move", {"on": MOVING_DAY, "room_id": room_id}),
    ]
