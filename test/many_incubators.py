#!/usr/bin/env python3
"""Asks the built server for a plan and a flight, in a lab with five million ways to move a tray.
TRAYS=10000 gives 500 incubators, and takes longer to fill."""
import os

from lab_server import call, day, post, running_server, timed_plan

TRAYS = int(os.environ.get("TRAYS", 2000))
INCUBATORS = 5_000_000 // TRAYS


def check():
    for number in range(INCUBATORS):
        celsius = (180 + number % 121) / 10
        post("/incubators", name=f"Incubator {number}", capacity=25, celsius=celsius)
    for number in range(TRAYS):
        post("/batches", eggs=200, incubator_id=number % INCUBATORS + 1, day=day(-(number % 37)))

    # The second experiment wants more than are due in time, so it needs moves.
    ages = {"min_age": 0, "max_age": 2}
    post("/trays/1/emergences", count=200)
    post("/experiments", title="Today", day=day(0), moths=10, ages=ages)
    post("/experiments", title="Large", day=day(20), moths=TRAYS * 10, ages=ages)

    for spread in [0, 50]:
        call("PATCH", "/colony", {"growth": {"spread_degree_days": spread}})
        plan = timed_plan()
        assert plan["experiments"][1]["from_moves"] > 0 and plan["experiments"][1]["short"] == 0
        post("/trays/1/flights", experiment_id=1, count=10, emerged_on=day(0))


with running_server():
    check()
