#!/usr/bin/env python3
"""Times each route that plans, in the slowest center that's known."""
from service import GUM, PORTS, check_answers_in_time, running

with running(PORTS[:1]):
    check_answers_in_time(GUM)
