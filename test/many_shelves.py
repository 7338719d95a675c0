#!/usr/bin/env python3
"""Asks the built server for a plan and a flight, in a lab with five million ways to move a tray.
TRAYS=10000 gives 500 shelves, and takes longer to fill."""
import datetime
import http.client
import json
import os
import subprocess
import time

TOKEN = "the-token-for-this-script"
TRAYS = int(os.environ.get("TRAYS", 2000))
SHELVES = 5_000_000 // TRAYS

# The server's zone is one where it's now about noon, so that its day can't change during the run.
hours_east = 12 - datetime.datetime.now(datetime.timezone.utc).hour
today = datetime.datetime.now(datetime.timezone(datetime.timedelta(hours=hours_east))).date()
connection = http.client.HTTPConnection("127.0.0.1", int(os.environ["PORT"]))


def day(offset):
    return str(today + datetime.timedelta(offset))


def call(method, path, **body):
    headers = {"authorization": f"Bearer {TOKEN}", "content-type": "application/json"}
    connection.request(method, path, json.dumps(body) if body else None, headers)
    reply = connection.getresponse()
    text = reply.read()
    assert reply.status in (200, 201), (method, path, reply.status, text)
    return json.loads(text)


def wait_for_server():
    for _ in range(600):
        try:
            return call("GET", "/colony")
        except OSError:
            connection.close()
            time.sleep(0.1)
    raise SystemExit("the server didn't start")


def check():
    for number in range(SHELVES):
        celsius = (180 + number % 121) / 10
        call("POST", "/incubators", name=f"Shelf {number}", capacity=25, celsius=celsius)
    for number in range(TRAYS):
        call("POST", "/batches", eggs=200, incubator_id=number % SHELVES + 1, day=day(-(number % 37)))

    # The second experiment wants more than are due in time, so it needs moves.
    ages = {"min_age": 0, "max_age": 2}
    call("POST", "/trays/1/emergences", count=200)
    call("POST", "/experiments", title="Today", day=day(0), moths=10, ages=ages)
    call("POST", "/experiments", title="Large", day=day(20), moths=TRAYS * 10, ages=ages)

    for spread in [0, 50]:
        call("PATCH", "/colony", growth={"spread_degree_days": spread})
        began = time.monotonic()
        plan = call("GET", "/plan")
        print(f"a plan with {len(plan['moves'])} moves took {time.monotonic() - began:.2f} s")
        assert plan["experiments"][1]["from_moves"] > 0 and plan["experiments"][1]["short"] == 0
        call("POST", "/trays/1/flights", experiment_id=1, count=10, emerged_on=day(0))


settings = dict(os.environ, ADMIN_TOKEN=TOKEN, TZ=f"LAB{-hours_east}")
with open("server.log", "w") as log:
    server = subprocess.Popen([os.environ["PROGRAM"]], env=settings, stderr=log)
try:
    wait_for_server()
    check()
finally:
    server.terminate()
    server.wait()
