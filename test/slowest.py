#!/usr/bin/env python3
"""Times each route that plans, in the slowest center that's known."""
import time

from full_centers import SLOWEST, calls_that_plan
from service import PORTS, running


def check_answers_in_time(layout):
    """Each call that plans has to give its ordinary answer within 10 s."""
    center, calls = calls_that_plan(layout)
    for method, path, body in calls:
        began = time.monotonic()
        status, reply = center.send(method, path, body)
        took = time.monotonic() - began
        print(f"{took:5.2f} s  {method} {path}  {status}")

        can_be_refused = path != "/plan" and "last_day" not in path
        assert status in [200, 201] or (status == 409 and can_be_refused), reply
        assert took < 10, layout


if __name__ == "__main__":  # slow/layouts.py imports the check.
    with running(PORTS[:1]):
        check_answers_in_time(SLOWEST)
