#!/usr/bin/env python3
"""Runs the built program on a national campaign, and on one very crowded station."""

import csv
import datetime
import os
import random
import subprocess
import time

START = datetime.datetime(2027, 1, 1, 6)
DAYS = 28


def write(name, header, rows):
    with open(name, "w", newline="") as file:
        csv.writer(file).writerows([header.split(), *rows])


def run(*options):
    began = time.monotonic()
    command = [os.environ["PROGRAM"], "--opening", "2027-01-29", *options, ".", "log.csv"]
    printed = subprocess.run(command, check=True, stdout=subprocess.PIPE, text=True).stdout
    print(f"  {' '.join(options)}: {time.monotonic() - began:.1f} s")
    return printed


def check(station_count, order_count, spots, grace=0, blank=""):
    """Airs every spot once at its own rate, so a right pairing leaves nothing to dispute."""
    draw = random.Random(1)
    orders, log = [], []
    for station in range(station_count):
        taken = set()
        for order in range(order_count):
            first, last = sorted(draw.sample(range(DAYS), 2))
            opens, closes = sorted(draw.sample(range(25), 2))
            days = [(START + datetime.timedelta(days=day)).date() for day in (first, last)]
            rate = f"{draw.randrange(100, 9000)}.{draw.randrange(100):02}"
            hours = [f"{opens + 6}:00", f"{closes + 6}:00"]
            orders.append([station, order, *days, *hours, 30, "", spots, rate, 5000])
            while len(taken) < (order + 1) * spots:
                minute = draw.randint(first, last) * 1440 + draw.randrange(opens * 60, closes * 60)
                if grace and draw.random() < 0.3:
                    drift = draw.randrange(-grace, grace)
                    minute += (opens if drift < 0 else closes) * 60 + drift - minute % 1440
                if minute not in taken:
                    taken.add(minute)
                    at = START + datetime.timedelta(minutes=minute)
                    aired = [at.date(), at.time(), 30, "final"]
                    log.append([station, minute, *aired, rate, blank, blank])

    stations = [[station, "06:00", 1, grace] for station in range(station_count)]
    write("stations.csv", "station day_starts spacing_minutes grace_minutes", stations)
    write("trailers.csv", "trailer last_valid_day", [["final", "2027-01-29"]])
    write(
        "orders.csv",
        "station order first_day last_day from to seconds trailers spots rate audience",
        orders,
    )
    write("log.csv", "station airing date time seconds trailer billed replaces audience", log)

    print(f"{len(log)} airings, {station_count} station(s), {grace} minutes' grace, blank {blank!r}")
    sheet = run("--csv")
    rows = list(csv.DictReader(sheet.splitlines()))
    assert len(rows) == len(log)
    assert all(row["order"] and row["disputed"] == "0.00" for row in rows)

    # Every spot airs in the end, so none may be chased on the way.
    assert run("--as-of", "2027-01-21").endswith("Replacements to ask for\nNone.\n")


check(station_count=500, order_count=40, spots=5)
check(station_count=1, order_count=300, spots=10)
check(station_count=500, order_count=40, spots=5, grace=5)
check(station_count=1, order_count=300, spots=10, grace=5)
check(station_count=500, order_count=40, spots=5, blank="N/A")
