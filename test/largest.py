#!/usr/bin/env python3
"""Takes the largest center that's allowed through each route that plans. It's slow to build, so the
scenes share it, and they're listed in order at the end."""
import contextlib
import random
from concurrent.futures import ThreadPoolExecutor
from datetime import date, timedelta

from dates import TODAY, WEEK, open_day_from
from plans import date_at_age, first_moves, replay, threatened_in
from service import PORTS, Center, expect, running

# Each room's ages in months, its places, and how many children it has.
ROOMS = 10 * [(2, 18, 9, 9), (12, 30, 11, 10), (24, 48, 14, 14), (36, 60, 17, 15)]


class LargestCenter(Center):
    """It has 40 rooms, and 500 children who are enrolled or promised, many of them part-time. A scene
    that changes a room or a child keeps `rooms` and `children` up to date, for `replay`."""

    def __init__(self):
        super().__init__()
        self.rng = random.Random(1)
        self.rooms, self.children = {}, {}
        for room in ROOMS:
            self.add_room_with_children(*room)
        *_, self.preschooler = self.children.values()

        while len(self.children) < 500:
            request = self.ask()
            self.timed(201, "POST", f"/requests/{request['id']}/offer")
            self.children[request["id"]] = request

        # The id and the path of the last promise, and the path of a request that has no offer.
        self.promised_id, self.promised = request["id"], f"/requests/{request['id']}"
        self.waiting = f"/requests/{self.ask()['id']}"

    def add_room_with_children(self, youngest, oldest, capacity, enrolled):
        room = self.add("/rooms", min_age_months=youngest, max_age_months=oldest, capacity=capacity)
        self.rooms[room["id"]] = room
        for _ in range(enrolled):
            born_on = TODAY - timedelta(self.rng.randint(youngest * 31, oldest * 30 - 10))
            child = self.add("/children", born_on=born_on, weekdays=self.weekdays(), room_id=room["id"])
            self.children[child["id"]] = child

    def weekdays(self):
        return WEEK if self.rng.random() < 0.6 else self.rng.sample(WEEK, self.rng.randint(2, 4))

    def ask(self):
        born_on = TODAY - timedelta(self.rng.randint(0, 120))
        return self.add("/requests", born_on=born_on, weekdays=self.weekdays(), wanted_from=TODAY)

    def checked_plan(self, path="/plan"):
        plan = self.timed(200, "GET", path)
        replay(plan, self.rooms, self.children)
        return plan

    def change_rooms(self, with_max_age, changes):
        for id, room in self.rooms.items():
            if room["max_age_months"] == with_max_age:
                self.rooms[id] = expect(200, self.send("PATCH", f"/rooms/{id}", changes))

    def correct_promise(self, correction):
        self.children[self.promised_id] = self.timed(200, "PATCH", self.promised, correction)


# While everyone fits

def refuse_one_child_too_many(center):
    center.timed(200, "GET", center.waiting + "/opening")
    assert center.timed(409, "POST", center.waiting + "/offer")["code"] == "too_many_children"


def show_the_plan_and_a_what_if(center):
    assert center.timed(200, "GET", center.promised + "/opening")["moves"]
    plan = center.checked_plan()
    assert plan["threatened_promises"] == plan["children_without_room"] == []

    id = center.preschooler["id"]
    what_if = center.checked_plan(f"/children/{id}/what-if?last_day=2999-12-31")
    assert id in [wait["child"]["id"] for wait in what_if["children_without_room"]]


# While one child waits

@contextlib.contextmanager
def preschooler_staying_too_long(center):
    path = f"/children/{center.preschooler['id']}"
    expect(200, center.send("PATCH", path, {"last_day": date_at_age(center.preschooler, 62)}))
    yield
    expect(200, center.send("PATCH", path, {"last_day": None}))


def offer_again_despite_the_wait(center):
    expect(204, center.send("DELETE", center.promised + "/offer"))
    waits = center.timed(200, "GET", "/plan")["children_without_room"]
    opening = center.timed(200, "GET", center.promised + "/opening")
    assert center.timed(201, "POST", center.promised + "/offer")["starts_on"] == opening["starts_on"]
    plan = center.checked_plan()
    assert waits and plan["children_without_room"] == waits and plan["threatened_promises"] == []


def move_the_start_of_a_late_baby(center):
    """The baby is born on the day that they were promised, and so is too young then."""
    promise = expect(200, center.send("GET", center.promised))
    center.correct_promise({"name": "m" * 200, "born_on": promise["starts_on"]})
    plan = center.checked_plan()
    [threat] = plan["threatened_promises"]
    assert threat["child"]["id"] == center.promised_id
    assert center.timed(409, "POST", center.waiting + "/offer")["code"] == "center_overfull"

    move_start(center, threat["could_start_on"], before=plan)
    back = center.timed(409, "PATCH", center.promised + "/offer", {"starts_on": promise["starts_on"]})
    assert back["code"] == "no_place"
    center.correct_promise({"born_on": promise["born_on"]})


def move_start(center, starts_on, before):
    """The plan afterward has to keep the promise, and list no trouble that's new."""
    moved = center.timed(200, "PATCH", center.promised + "/offer", {"starts_on": starts_on})
    assert (moved["status"], moved["starts_on"]) == ("offered", starts_on)

    plan = center.checked_plan()
    assert first_moves(plan)[center.promised_id]["date"] == starts_on
    assert threatened_in(plan) <= threatened_in(before) - {center.promised_id}
    for trouble in ["children_without_room", "threatened_moves"]:
        assert plan[trouble] == before[trouble]


# Agreed moves, which stay until the last scene

def offer_again(center):
    expect(204, center.send("DELETE", center.promised + "/offer"))
    center.timed(201, "POST", center.promised + "/offer")
    plan = center.checked_plan()
    assert plan["threatened_moves"] == plan["threatened_promises"] == []
    return plan


def agree_a_hundred_planned_moves(center):
    """Returns those moves."""
    moves = [move for move in first_moves(offer_again(center)).values() if move["from"] and move["to"]]
    for move in moves[-100:]:
        id, agreed = move["child"]["id"], {"on": move["date"], "room_id": move["to"]["id"]}
        center.children[id] = expect(200, center.send("PUT", f"/children/{id}/agreed-move", agreed))
    offer_again(center)
    return moves[-100:]


def hold_children_back(center, moves):
    """Tries to put each move off until the child outgrows their room. What-if has to agree."""
    for move in moves:
        id, room_id = move["child"]["id"], move["to"]["id"]
        max_age = center.rooms[move["from"]["id"]]["max_age_months"]
        on = open_day_from(date.fromisoformat(date_at_age(center.children[id], max_age)))
        what_if = center.send("GET", f"/children/{id}/what-if?move_on={on}&room_id={room_id}")
        reply = center.send("PUT", f"/children/{id}/agreed-move", {"on": on, "room_id": room_id})
        if what_if[0] == 200:
            center.children[id] = expect(200, reply)
            assert what_if[1] == center.timed(200, "GET", "/plan")
        else:
            assert reply == what_if and expect(409, reply)["code"] in ["no_place", "undecided"]

    plan = center.checked_plan()
    assert plan["threatened_moves"] == plan["children_without_room"] == []


# Too few places. Calls now take seconds, so some go to a second copy of the server.

def cut_the_oldest_rooms(center):
    """At its busiest the oldest group is then a few places short, which should strand only a few."""
    center.change_rooms(with_max_age=60, changes={"capacity": 15})
    assert 0 < len(center.checked_plan()["children_without_room"]) < 50


def strand_the_infants(center):
    """Leaves a gap between the first two age groups, and returns the plan. No baby can start before
    that gap, so an early start is refused meanwhile."""
    center.change_rooms(with_max_age=18, changes={"max_age_months": 3})
    promise = expect(200, center.send("GET", center.promised))
    soon = next(
        day for day in (TODAY + timedelta(count) for count in range(1, 15))
        if day.weekday() in map(WEEK.index, promise["weekdays"]) and str(day) != promise["starts_on"]
    )
    with ThreadPoolExecutor(1) as pool:
        moved = pool.submit(
            center.timed, 409, "PATCH", center.promised + "/offer", {"starts_on": soon}, PORTS[1]
        )
        plan = center.checked_plan()
        assert moved.result()["code"] in ["no_place", "undecided"]
    assert expect(200, center.send("GET", center.promised)) == promise
    assert plan["threatened_promises"] and plan["threatened_moves"] and plan["children_without_room"]
    return plan


def refuse_a_new_offer(center, plan):
    refusal = "center_overfull" if plan["is_exact"] else "undecided"
    with ThreadPoolExecutor(1) as pool:
        opening = pool.submit(center.timed, 409, "GET", center.waiting + "/opening", port=PORTS[1])
        assert center.timed(409, "POST", center.waiting + "/offer")["code"] == refusal
        assert opening.result()["code"] == refusal


def end_the_agreements(center, plan):
    """However far the search got, the waits are the same without them."""
    for id, child in center.children.items():
        if child.pop("agreed_move", None):
            expect(204, center.send("DELETE", f"/children/{id}/agreed-move"))
    assert center.timed(200, "GET", "/plan")["children_without_room"] == plan["children_without_room"]


def main():
    center = LargestCenter()
    refuse_one_child_too_many(center)
    show_the_plan_and_a_what_if(center)

    with preschooler_staying_too_long(center):
        offer_again_despite_the_wait(center)
        move_the_start_of_a_late_baby(center)

    agreed = agree_a_hundred_planned_moves(center)
    hold_children_back(center, agreed[-10:])

    cut_the_oldest_rooms(center)
    overfull = strand_the_infants(center)
    refuse_a_new_offer(center, overfull)
    end_the_agreements(center, overfull)


with running(PORTS):
    main()
