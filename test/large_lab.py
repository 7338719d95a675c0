#!/usr/bin/env python3
"""Fills the built server with a large lab, and then with the most extreme values that it accepts,
and checks each plan against the rules. It does so with no spread, and then with one."""
import collections
import datetime
import os
import random
import time

from lab_server import call, day, post, running_server, timed_plan, today

INCUBATORS, BATCHES, EXPERIMENTS = 40, int(os.environ.get("BATCHES", 1000)), 1000

rng = random.Random(1)
booked = {}


def book(offset, moths, min_age, max_age):
    ages = {"min_age": min_age, "max_age": max_age}
    experiment = post("/experiments", title="Flight", day=day(offset), moths=moths, ages=ages)
    booked[experiment["id"]] = experiment


def fill():
    """Returns how many insects are in each tray."""
    for number in range(1, INCUBATORS + 1):
        celsius = 16 + number % 17
        post("/incubators", name=f"Incubator {number}", capacity=BATCHES // 20, celsius=celsius)
        for offset in range(-40, 0, 2):
            reading = celsius + rng.randint(-9, 9) / 10
            post(f"/incubators/{number}/temperatures", day=day(offset), celsius=reading)

    insects = {}
    for _ in range(BATCHES):
        incubator, days_old = rng.randint(1, INCUBATORS), rng.randint(0, 45)
        tray = post("/batches", eggs=200, incubator_id=incubator, day=day(-days_old))["trays"][0]
        insects[tray["id"]] = 200
        if days_old > 40:
            post(f"/trays/{tray['id']}/emergences", count=100, day=day(-rng.randint(0, 3)))

    return insects


def book_experiments():
    for _ in range(EXPERIMENTS):
        min_age = rng.randint(0, 5)
        book(rng.randint(0, 60), rng.randint(10, BATCHES // 4), min_age, min_age + rng.randint(0, 4))


def days_between(first, last):
    return (datetime.date.fromisoformat(last) - datetime.date.fromisoformat(first)).days


def check_ages(plan):
    for experiment in plan["experiments"]:
        ages = booked[experiment["id"]]["ages"]
        for share in experiment["trays"]:
            age = days_between(share["emerge_on"], experiment["day"])
            assert ages["min_age"] <= age <= ages["max_age"], experiment

    ages = call("GET", "/colony")["breeder_ages"]
    for week in plan["breeders"]:
        first_day = max(week["week_of"], plan["today"])
        for share in week["trays"]:
            assert days_between(share["emerge_on"], first_day) <= ages["max_age"], week
            assert days_between(share["emerge_on"], week["week_of"]) + 6 >= ages["min_age"], week


def check_lists_agree(plan):
    """What each demand says of its trays, moves and eggs is in the lists that a keeper works from."""
    assert sorted(experiment["id"] for experiment in plan["experiments"]) == sorted(booked)

    moved, started = collections.Counter(), collections.Counter()
    for move in plan["moves"]:
        for helped in move["helps"]:
            moved[helped.get("experiment_id") or helped["breeders_of"]] += helped["moths"]
    for demand in plan["breeders"] + plan["experiments"]:
        assert demand["assigned"] == sum(share["moths"] for share in demand["trays"]), demand
        assert demand["from_moves"] == moved[demand.get("id") or demand["week_of"]], demand
        if "start" in demand:
            started[demand["start"]["day"]] += demand["start"]["eggs"]

    listed = {due["day"]: due["eggs"] for week in plan["eggs_to_start"] for due in week["days"]}
    for start_on, eggs in started.items():
        is_far_off = days_between(plan["eggs_to_start"][-1]["week_of"], start_on) >= 7
        assert is_far_off or listed[start_on] >= eggs, start_on


def check_breeders_come_first(plan, unbooked):
    for week, alone in zip(plan["breeders"], unbooked["breeders"], strict=True):
        assert week["assigned"] == alone["assigned"] and week["short"] <= alone["short"], week


def check_plan(insects):
    plan = timed_plan()
    taken, arriving = collections.Counter(), collections.Counter()
    for demand in plan["breeders"] + plan["experiments"]:
        covered = demand["assigned"] + demand["from_moves"] + demand["short"]
        assert covered == demand["to_set_aside"] or "start" in demand, demand
        for share in demand["trays"]:
            taken[share["tray_id"]] += share["moths"]
    for move in plan["moves"]:
        assert 18 <= move["to_celsius"] <= 30, move
        taken[move["tray_id"]] += move["count"]
        arriving[move["to_incubator_id"]] += 1

    check_ages(plan)
    check_lists_agree(plan)
    assert all(count <= insects[tray] for tray, count in taken.items())
    for incubator in plan["incubators"]:
        assert arriving[incubator["incubator_id"]] <= max(incubator["capacity"] - incubator["trays"], 0), incubator
    return plan


def check_days(plan):
    """No day of a tray is assigned more moths than the tray's estimate shows."""
    assigned, batches = collections.Counter(), {}
    for demand in plan["breeders"] + plan["experiments"]:
        for share in demand["trays"]:
            if share["is_forecast"]:
                assigned[share["tray_id"], share["emerge_on"]] += share["moths"]
                batches[share["tray_id"]] = share["batch_id"]

    for tray_id in rng.sample(sorted(batches), 20):
        trays = call("GET", f"/batches/{batches[tray_id]}")["trays"]
        estimate = next(tray["estimate"] for tray in trays if tray["id"] == tray_id)
        shown = {due["day"]: due["moths"] for due in estimate["emergence"]}
        assert all(moths <= shown[on] for (tray, on), moths in assigned.items() if tray == tray_id)


def teach_timing(insects):
    """Adds old batches that emerged over a week, in the incubator that's at about 25 °C."""
    call("PATCH", "/colony", {"growth": {"spread_degree_days": 50}})
    for _ in range(BATCHES // 20):
        started = -rng.randint(60, 730)
        tray = post("/batches", eggs=160, incubator_id=9, day=day(started))["trays"][0]["id"]
        insects[tray] = 160
        for days_old, count in enumerate([10, 20, 30, 40, 30, 20, 10], start=41):
            post(f"/trays/{tray}/emergences", count=count, day=day(started + days_old))
    assert call("GET", "/timing")["adults"] == BATCHES // 20 * 160


def fly_as_planned(plan):
    """The plan never assigns moths that a flight is then refused."""
    for experiment in plan["experiments"]:
        for share in experiment["trays"]:
            if experiment["day"] == day(0) and not share["is_forecast"]:
                post(f"/trays/{share['tray_id']}/flights", experiment_id=experiment["id"],
                     count=share["moths"], emerged_on=share["emerge_on"])
                return
    raise SystemExit("no experiment has moths today")


def correct(batch_id, eggs):
    began = time.monotonic()
    batch = call("PATCH", f"/batches/{batch_id}", {"eggs": eggs})
    print(f"correcting a batch of {len(batch['trays'])} trays took {time.monotonic() - began:.2f} s")
    assert batch["eggs"] == eggs and batch == call("GET", f"/batches/{batch_id}"), batch
    return batch


def correct_and_take_back(insects, plan):
    """Corrects a batch that taught the timing to the largest count, and then to what it was."""
    last = call("GET", "/batches")["items"][0]
    tray = correct(last["id"], 1_000_000)["trays"][0]
    assert tray["developing"] == 1_000_000 - last["eggs"], tray
    check_plan({**insects, tray["id"]: 1_000_000})
    correct(last["id"], last["eggs"])
    assert call("GET", "/plan") == plan


def add_extremes(insects):
    for collected in ["0001-01-01", day(-700), day(0)]:
        tray = post("/batches", eggs=1_000_000, incubator_id=1, day=collected)["trays"][0]["id"]
        insects[tray] = 1_000_000
        post(f"/trays/{tray}/emergences", count=1000, day=collected)
        post(f"/trays/{tray}/deaths", count=900_000, stage="egg")
        for field, stage in [("larvae", "larva"), ("pupae", "pupa")]:
            batch = post("/batches", incubator_id=9, day=collected, **{field: 1_000_000})
            tray = batch["trays"][0]["id"]
            insects[tray] = batch[field]
            post(f"/trays/{tray}/emergences", count=1000, day=collected)
            post(f"/trays/{tray}/deaths", count=900_000, stage=stage)
            call("POST", f"/trays/{tray}/deaths", {"count": 1, "stage": "egg"}, status=[409])
    batch = post("/batches", eggs=1_000_000, incubator_id=10, day=day(-42))
    tray = batch["trays"][0]["id"]
    insects[tray] = 1_000_000
    post(f"/trays/{tray}/emergences", count=500_000)
    for count in range(499_999, 499_899, -1):
        tray = post(f"/trays/{tray}/splits", count=count)["new_tray_id"]
        insects[tray] = count
    call("PATCH", f"/batches/{batch['id']}", {"eggs": 999_998}, status=[409])
    for eggs in [999_999, 1_000_000]:
        assert correct(batch["id"], eggs)["trays"][0]["developing"] == eggs - 999_999
    call("POST", "/batches", {"eggs": 1, "incubator_id": 1, "day": "0000-01-01"}, status=[400])
    call("GET", "/experiments?from=0000-01-01", status=[400])

    for offset in [0, 400, (datetime.date.max - today).days]:
        book(offset, 100_000, 0, 365)
    call("PATCH", "/colony", {
        "guessed_survival": {"egg": 0.0001, "larva": 0.0001, "pupa": 0.0001, "adult_per_day": 0.0001},
        "growth": {"pupa_degree_days": 5145},
        "breeders_per_week": 100_000,
        "breeder_ages": {"min_age": 0, "max_age": 365},
        "margin_percent": 90,
    })


with running_server():
    insects = fill()
    unbooked = check_plan(insects)
    book_experiments()
    plan = check_plan(insects)
    check_breeders_come_first(plan, unbooked)
    assert plan["today"] == day(0) and plan["moves"]
    fly_as_planned(plan)
    teach_timing(insects)
    plan = check_plan(insects)
    check_days(plan)
    correct_and_take_back(insects, plan)
    fly_as_planned(plan)
    add_extremes(insects)
    check_plan(insects)
    call("PATCH", "/colony", {"growth": {"spread_degree_days": 5144.9}})
    check_plan(insects)
    call("GET", "/survival")
