"""Reads and checks the plans that the server shows. Rooms and children are given by their ids."""
from datetime import date, datetime, timedelta, timezone

from dates import WEEK, months_after


def date_at_age(child, months):
    return months_after(child["born_on"], months)


def first_moves(plan):
    return {move["child"]["id"]: move for move in reversed(plan["moves"])}


def check_agreed_moves(plan, children):
    """Each agreed move is its child's first, unless it's listed as threatened."""
    threatened, first = {move["child"]["id"] for move in plan["threatened_moves"]}, first_moves(plan)
    kept = [id for id, child in children.items() if child.get("agreed_move") and id not in threatened]
    for id in kept:
        move = first[id]
        assert children[id]["agreed_move"] == {"on": move["date"], "room_id": move["to"]["id"]}, move
        assert move["is_agreed"], move
    assert sum(move["is_agreed"] for move in plan["moves"]) == len(kept)


def threatened_in(plan):
    return {threat["child"]["id"] for threat in plan["threatened_promises"]}


def replay(plan, rooms, children):
    """Follows a plan's moves as a director would, and checks the rules on every open day."""
    places = {id: child["room_id"] for id, child in children.items() if "room_id" in child}
    moves = plan["moves"][::-1]
    check_agreed_moves(plan, children)
    first = datetime.now(timezone.utc).date()
    for count in range((date.fromisoformat(plan["planned_through"]) - first).days + 1):
        if (first + timedelta(count)).weekday() >= 5:
            continue

        day = str(first + timedelta(count))
        while moves and moves[-1]["date"] <= day:
            move = moves.pop()
            assert places.pop(move["child"]["id"], None) == (move["from"] or {}).get("id"), move
            if move["to"]:
                places[move["child"]["id"]] = move["to"]["id"]

        free = {id: dict.fromkeys(WEEK, room["capacity"]) for id, room in rooms.items()}
        waiting = {
            wait["child"]["id"]
            for wait in plan["children_without_room"]
            if wait["from"] <= day <= wait["through"]
        }
        for id, room_id in places.items():
            child, room = children[id], rooms[room_id]
            assert day >= date_at_age(child, room["min_age_months"]), (day, id)
            assert day < date_at_age(child, room["max_age_months"]) or id in waiting, (day, id)
            for weekday in child["weekdays"]:
                free[room_id][weekday] -= 1
                assert free[room_id][weekday] >= 0, (day, room_id)
