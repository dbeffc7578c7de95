#!/usr/bin/env python3
"""Compares the built program with mean value analysis, on floors with driving and benches.

As in reference.py, no weight is ever totaled. With benches the method is unstable in rounded
arithmetic, so this one runs in exact fractions.
"""
import os
import random
import subprocess
from collections import namedtuple
from decimal import Decimal
from fractions import Fraction

Station = namedtuple("Station", "service visits drive benches")
Row = namedtuple("Row", "fleet throughput wait driving being_served in_line")


def demand(station):
    return Fraction(station.service) * Fraction(station.visits)


def capacity(station):
    return 3600 * station.benches / demand(station)


def mean_value_analysis(working, drive, largest_fleet):
    """`chances` has the chance of each number of robots at each station."""
    chances = [[1] for _ in working]
    for fleet in range(1, largest_fleet + 1):
        # An arriving robot sees the floor as it would be with one robot fewer.
        arrivals = [
            [demand(station) * chance / min(ahead + 1, station.benches)
             for ahead, chance in enumerate(seen)]
            for station, seen in zip(working, chances)
        ]
        stays = sum((ahead + 1) * time for times in arrivals for ahead, time in enumerate(times))
        per_second = fleet / (drive + stays)
        chances = [[1 - per_second * sum(times)] + [per_second * time for time in times]
                   for times in arrivals]

        being_served = in_line = 0
        for station, seen in zip(working, chances):
            for robots, chance in enumerate(seen):
                being_served += chance * min(robots, station.benches)
                in_line += chance * max(robots - station.benches, 0)
        driving = fleet - being_served - in_line
        yield Row(fleet, 3600 * per_second, in_line / per_second, driving, being_served, in_line)


def figure(number):
    whole, thousandths = divmod(int(number * 1000), 1000)
    return f"{whole}.{thousandths:03}"


def waiting(number):
    return figure(round(number, 9))


def decimal(rng, most, places):
    return Decimal(rng.randint(1, most * 10**places)).scaleb(-places)


def draw_station(rng):
    return Station(
        service=rng.choice([0, 30, 90, decimal(rng, 300, 1)]),
        visits=rng.choice([0, 1, 1, decimal(rng, 3, 2)]),
        drive=rng.choice([0, 0, decimal(rng, 200, 1)]),
        benches=rng.choice([1, 2, 3, rng.randint(4, 20), 1000]),
    )


def draw_share(rng, reached):
    """`reached` is the part of the capacity that one of the fleets reaches."""
    shares = ["100", "100.001", "50", decimal(rng, 100, 2), figure(100 * reached)]
    return rng.choice([share for share in shares if Fraction(share) > 0])


def check(rng, station_count, largest_fleet, is_share=False):
    stations = [draw_station(rng) for _ in range(station_count)]
    working = [station for station in stations if demand(station) > 0]
    if not working:
        return None

    drive = sum(Fraction(station.drive) * Fraction(station.visits) for station in stations)
    rows = list(mean_value_analysis(working, drive, largest_fleet))
    busiest = min(working, key=capacity)
    limit = capacity(busiest)
    if is_share:
        percent = draw_share(rng, rng.choice(rows).throughput / limit)
        typed, target = f"{percent}%", limit * Fraction(percent) / 100
    else:
        typed = figure(rng.choice([limit, limit + 1, limit / 2, rng.choice(rows).throughput]))
        target = Fraction(typed)

    listing = "station,service_seconds,visits_per_order,drive_seconds,benches\n" + "".join(
        f"s{index},{','.join(map(str, station))}\n" for index, station in enumerate(stations)
    )
    command = [os.environ["PROGRAM"], "-", f"--target={typed}", f"--max-fleet={largest_fleet}"]
    run = subprocess.run(command, input=listing, capture_output=True, text=True)
    case = f"{command} on\n{listing}"

    if target > limit or (target == limit and (len(working) > 1 or drive > 0)):
        assert (run.returncode, run.stdout) == (3, ""), case
        blame = f'"s{stations.index(busiest)}", has a capacity of {figure(limit)} '
        assert blame in run.stderr, case
        assert ("never reach" in run.stderr) == (target == limit), case
        return run.returncode

    table, _, verdict = run.stdout.partition("\n\n")
    printed = [line.split() for line in table.splitlines()[1:]]
    assert len(printed) == len(rows), case
    for (fleet, throughput, *rest), row in zip(printed, rows):
        # A throughput may be too high by 4e of itself, so one within that of 40 may show 40.000.
        highest = row.throughput * (1 + Fraction(4 * (station_count + 3 * row.fleet), 2**64))
        assert throughput in {figure(row.throughput), figure(highest)}, case
        assert [fleet, *rest] == [str(row.fleet), waiting(row.wait), waiting(row.in_line)], case

    if is_share:
        restated, _, verdict = verdict.partition("\n")
        assert restated == (
            f"Target: {figure(target)} orders an hour. The busiest station, "
            f'"s{stations.index(busiest)}", has a capacity of {figure(limit)} orders an hour.'
        ), case

    chosen = next((row for row in rows if row.throughput >= target), None)
    if chosen is None:
        assert (run.returncode, verdict) == (1, ""), case
        return run.returncode

    recommendation, whereabouts = verdict.splitlines()
    assert run.returncode == 0, case
    assert recommendation.startswith(f"Recommended fleet: {chosen.fleet} robot"), case
    assert whereabouts == (
        f"Robots on average: {waiting(chosen.driving)} driving, "
        f"{waiting(chosen.being_served)} being served, {waiting(chosen.in_line)} in line."
    ), case
    return run.returncode


rng = random.Random(1)
for is_share in [False, True]:
    exit_codes = {check(rng, rng.randint(1, 7), rng.randint(1, 30), is_share) for _ in range(400)}
    assert exit_codes >= {0, 1, 3}
