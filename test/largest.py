#!/usr/bin/env python3
"""Runs two copies of the built server on one database. It races them for the last places in a
room, and then takes the largest center that's allowed through each route that plans."""
import itertools
import random
from concurrent.futures import ThreadPoolExecutor
from datetime import date, datetime, timedelta, timezone

from dates import TODAY, WEEK, months_after
from full_centers import SLOWEST, ask_for_a_baby, fill
from service import PORTS, Center, expect, running


def race_for_the_last_places():
    center = Center()
    center.add("/rooms", min_age_months=0, max_age_months=12, capacity=3)
    requests = [
        center.add("/requests", born_on=TODAY, weekdays=WEEK, wanted_from=TODAY) for _ in range(12)
    ]

    def offer(request, port):
        return center.send("POST", f"/requests/{request['id']}/offer", port=port)

    with ThreadPoolExecutor(12) as pool:
        statuses = sorted(status for status, _ in pool.map(offer, requests, PORTS * 6))
    assert statuses == [201] * 3 + [409] * 9, statuses


def race_to_fill_a_room():
    center = Center()
    room = center.add("/rooms", min_age_months=0, max_age_months=12, capacity=3)
    child = {"name": "Ivy", "born_on": TODAY, "weekdays": WEEK, "room_id": room["id"]}
    with ThreadPoolExecutor(12) as pool:
        replies = pool.map(lambda port: center.send("POST", "/children", child, port), PORTS * 6)
    assert sorted(status for status, _ in replies) == [201] * 3 + [409] * 9


def offer_despite_another_copy():
    """Each rename would outdate the offer's plan, so they have to wait for it."""
    center = Center()
    [[child, *_], *_] = fill(center, SLOWEST)
    expect(200, center.send("PATCH", "", {"planning_months": 12}))
    with ThreadPoolExecutor(1) as pool:
        offer = pool.submit(center.timed, 201, "POST", ask_for_a_baby(center) + "/offer")
        for count in itertools.takewhile(lambda _: not offer.done(), itertools.count()):
            expect(200, center.send("PATCH", f"/children/{child['id']}", {"name": str(count)}, PORTS[1]))
        offer.result()


def date_at_age(child, months):
    return months_after(child["born_on"], months)


def first_moves(plan):
    return {move["child"]["id"]: move for move in reversed(plan["moves"])}


def check_agreed_moves(plan, children):
    """Each agreed move is its child's first, unless it's listed as threatened."""
    threatened, first = {move["child"]["id"] for move in plan["threatened_moves"]}, first_moves(plan)
    kept = [id for id, child in children.items() if child.get("agreed_move") and id not in threatened]
    for id in kept:
        move = first[id]
        assert children[id]["agreed_move"] == {"on": move["date"], "room_id": move["to"]["id"]}, move
        assert move["is_agreed"], move
    assert sum(move["is_agreed"] for move in plan["moves"]) == len(kept)


def agree_moves(center, rooms, children, path):
    """Agrees a hundred of the plan's own moves, remakes the offer at `path`, and holds some back."""
    def offer_again():
        expect(204, center.send("DELETE", path + "/offer"))
        center.timed(201, "POST", path + "/offer")
        plan = center.timed(200, "GET", "/plan")
        assert plan["threatened_moves"] == plan["threatened_promises"] == []
        replay(plan, rooms, children)
        return plan

    moves_up = [move for move in first_moves(offer_again()).values() if move["from"] and move["to"]]
    for move in moves_up[-100:]:
        id, agreed = move["child"]["id"], {"on": move["date"], "room_id": move["to"]["id"]}
        children[id] = expect(200, center.send("PUT", f"/children/{id}/agreed-move", agreed))
    offer_again()

    for move in moves_up[-10:]:
        id, room_id = move["child"]["id"], move["to"]["id"]
        on = date.fromisoformat(date_at_age(children[id], rooms[move["from"]["id"]]["max_age_months"]))
        on += timedelta({5: 2, 6: 1}.get(on.weekday(), 0))
        what_if = center.send("GET", f"/children/{id}/what-if?move_on={on}&room_id={room_id}")
        reply = center.send("PUT", f"/children/{id}/agreed-move", {"on": on, "room_id": room_id})
        if what_if[0] == 200:
            children[id] = expect(200, reply)
            assert what_if[1] == center.timed(200, "GET", "/plan")
        else:
            assert reply == what_if and expect(409, reply)["code"] in ["no_place", "undecided"]

    plan = center.timed(200, "GET", "/plan")
    assert plan["threatened_moves"] == plan["children_without_room"] == []
    replay(plan, rooms, children)


def move_start(center, id, starts_on, before):
    """Moves a promise. Returns the plan, which has to keep it and list no trouble that's new."""
    moved = center.timed(200, "PATCH", f"/requests/{id}/offer", {"starts_on": starts_on})
    assert (moved["status"], moved["starts_on"]) == ("offered", starts_on)

    plan = center.timed(200, "GET", "/plan")
    assert first_moves(plan)[id]["date"] == starts_on
    assert threatened_in(plan) <= threatened_in(before) - {id}
    for trouble in ["children_without_room", "threatened_moves"]:
        assert plan[trouble] == before[trouble]
    return plan


def threatened_in(plan):
    return {threat["child"]["id"] for threat in plan["threatened_promises"]}


def replay(plan, rooms, children):
    """Follows a plan's moves as a director would, and checks the rules on every open day."""
    places = {id: child["room_id"] for id, child in children.items() if "room_id" in child}
    moves = plan["moves"][::-1]
    check_agreed_moves(plan, children)
    first = datetime.now(timezone.utc).date()
    for count in range((date.fromisoformat(plan["planned_through"]) - first).days + 1):
        if (first + timedelta(count)).weekday() >= 5:
            continue

        day = str(first + timedelta(count))
        while moves and moves[-1]["date"] <= day:
            move = moves.pop()
            assert places.pop(move["child"]["id"], None) == (move["from"] or {}).get("id"), move
            if move["to"]:
                places[move["child"]["id"]] = move["to"]["id"]

        free = {id: dict.fromkeys(WEEK, room["capacity"]) for id, room in rooms.items()}
        waiting = {
            wait["child"]["id"]
            for wait in plan["children_without_room"]
            if wait["from"] <= day <= wait["through"]
        }
        for id, room_id in places.items():
            child, room = children[id], rooms[room_id]
            assert day >= date_at_age(child, room["min_age_months"]), (day, id)
            assert day < date_at_age(child, room["max_age_months"]) or id in waiting, (day, id)
            for weekday in child["weekdays"]:
                free[room_id][weekday] -= 1
                assert free[room_id][weekday] >= 0, (day, room_id)


def plan_the_largest_center():
    center, rng = Center(), random.Random(1)
    rooms, children = {}, {}

    def weekdays():
        return WEEK if rng.random() < 0.6 else rng.sample(WEEK, rng.randint(2, 4))

    for youngest, oldest, capacity, enrolled in 10 * [
        (2, 18, 9, 9), (12, 30, 11, 10), (24, 48, 14, 14), (36, 60, 17, 15)
    ]:
        room = center.add("/rooms", min_age_months=youngest, max_age_months=oldest, capacity=capacity)
        rooms[room["id"]] = room
        for _ in range(enrolled):
            born_on = TODAY - timedelta(rng.randint(youngest * 31, oldest * 30 - 10))
            child = center.add("/children", born_on=born_on, weekdays=weekdays(), room_id=room["id"])
            children[child["id"]] = child

    def ask():
        born_on = TODAY - timedelta(rng.randint(0, 120))
        return center.add("/requests", born_on=born_on, weekdays=weekdays(), wanted_from=TODAY)

    while len(children) < 500:
        request = ask()
        center.timed(201, "POST", f"/requests/{request['id']}/offer")
        children[request["id"]] = request

    one_more = ask()["id"]
    center.timed(200, "GET", f"/requests/{one_more}/opening")
    assert center.timed(409, "POST", f"/requests/{one_more}/offer")["code"] == "too_many_children"
    assert center.timed(200, "GET", f"/requests/{request['id']}/opening")["moves"]

    plan = center.timed(200, "GET", "/plan")
    assert plan["threatened_promises"] == plan["children_without_room"] == []
    replay(plan, rooms, children)
    what_if = center.timed(200, "GET", f"/children/{child['id']}/what-if?last_day=2999-12-31")
    assert child["id"] in [wait["child"]["id"] for wait in what_if["children_without_room"]]
    replay(what_if, rooms, children)

    # That child does stay a summer too long, which doesn't stop the 500th from being offered again.
    path, stayer = f"/requests/{request['id']}", f"/children/{child['id']}"
    expect(204, center.send("DELETE", path + "/offer"))
    expect(200, center.send("PATCH", stayer, {"last_day": date_at_age(child, 62)}))
    waits = center.timed(200, "GET", "/plan")["children_without_room"]
    opening = center.timed(200, "GET", path + "/opening")
    assert center.timed(201, "POST", path + "/offer")["starts_on"] == opening["starts_on"]
    plan = center.timed(200, "GET", "/plan")
    assert waits and plan["children_without_room"] == waits and plan["threatened_promises"] == []
    replay(plan, rooms, children)

    # Their birth date is corrected to the day that they were promised, when they're too young.
    correction = {"name": "m" * 200, "born_on": opening["starts_on"]}
    children[request["id"]] = center.timed(200, "PATCH", path, correction)
    plan = center.timed(200, "GET", "/plan")
    assert [threat["child"]["id"] for threat in plan["threatened_promises"]] == [request["id"]]
    replay(plan, rooms, children)
    assert center.timed(409, "POST", f"/requests/{one_more}/offer")["code"] == "center_overfull"

    # So they're moved to the date that the plan gives, and can't be moved back.
    plan = move_start(center, request["id"], plan["threatened_promises"][0]["could_start_on"], plan)
    replay(plan, rooms, children)
    back = center.timed(409, "PATCH", path + "/offer", {"starts_on": opening["starts_on"]})
    assert back["code"] == "no_place"
    children[request["id"]] = expect(200, center.send("PATCH", path, {"born_on": request["born_on"]}))
    expect(200, center.send("PATCH", stayer, {"last_day": None}))

    agree_moves(center, rooms, children, path)

    # At its busiest the oldest group is now a few places short, which should strand only a few.
    for id, room in rooms.items():
        if room["max_age_months"] == 60:
            rooms[id] = expect(200, center.send("PATCH", f"/rooms/{id}", {"capacity": 15}))
    plan = center.timed(200, "GET", "/plan")
    assert 0 < len(plan["children_without_room"]) < 50
    replay(plan, rooms, children)

    # With a gap between the first two age groups, most infants are stranded.
    for id, room in rooms.items():
        if room["max_age_months"] == 18:
            rooms[id] = expect(200, center.send("PATCH", f"/rooms/{id}", {"max_age_months": 3}))

    # No baby can start before that gap, so this move is refused while the other copy plans.
    promised = expect(200, center.send("GET", path))
    soon = next(
        day for day in (TODAY + timedelta(count) for count in range(1, 15))
        if day.weekday() in map(WEEK.index, promised["weekdays"]) and str(day) != promised["starts_on"]
    )
    with ThreadPoolExecutor(1) as pool:
        moved = pool.submit(center.timed, 409, "PATCH", path + "/offer", {"starts_on": soon}, PORTS[1])
        plan = center.timed(200, "GET", "/plan")
        assert moved.result()["code"] in ["no_place", "undecided"]
    assert expect(200, center.send("GET", path)) == promised
    assert plan["threatened_promises"] and plan["children_without_room"]
    replay(plan, rooms, children)
    refusal = "center_overfull" if plan["is_exact"] else "undecided"
    with ThreadPoolExecutor(1) as pool:  # Each takes seconds, so each goes to its own copy.
        opening = pool.submit(center.timed, 409, "GET", f"/requests/{one_more}/opening", port=PORTS[1])
        assert center.timed(409, "POST", f"/requests/{one_more}/offer")["code"] == refusal
        assert opening.result()["code"] == refusal

    # However far the search got, the waits are the same without the agreements.
    assert plan["threatened_moves"]
    for id, child in children.items():
        if child.get("agreed_move"):
            expect(204, center.send("DELETE", f"/children/{id}/agreed-move"))
    assert center.timed(200, "GET", "/plan")["children_without_room"] == plan["children_without_room"]


with running(PORTS):
    for _ in range(10):
        race_for_the_last_places()
        race_to_fill_a_room()
    offer_despite_another_copy()
    plan_the_largest_center()
