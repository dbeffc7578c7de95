#!/usr/bin/env python3
"""Compares the built program with mean value analysis, on floors with driving and benches.

As in reference.py, no weight is ever totaled. With benches the method is unstable in rounded
arithmetic, so this one runs in exact fractions. The two share no arithmetic, so that one slip can't
be in both.
"""
import random
from collections import namedtuple
from decimal import Decimal
from fractions import Fraction

import sizer

Station = namedtuple("Station", "service visits drive benches")
Row = namedtuple("Row", "fleet throughput wait driving being_served in_line")

# `restated` is the lines that the program should print about the target, under the table.
Target = namedtuple("Target", "typed orders_per_hour restated")


def demand(station):
    return Fraction(station.service) * Fraction(station.visits)


def capacity(station):
    return 3600 * station.benches / demand(station)


def mean_value_analysis(working, drive, largest_fleet):
    """`chances` has the chance of each number of robots at each station."""
    chances = [[1] for _ in working]
    for fleet in range(1, largest_fleet + 1):
        # An arriving robot sees the floor as it would be with one robot fewer.
        arrivals = [
            [demand(station) * chance / min(ahead + 1, station.benches)
             for ahead, chance in enumerate(seen)]
            for station, seen in zip(working, chances)
        ]
        stays = sum((ahead + 1) * time for times in arrivals for ahead, time in enumerate(times))
        per_second = fleet / (drive + stays)
        chances = [[1 - per_second * sum(times)] + [per_second * time for time in times]
                   for times in arrivals]

        being_served = in_line = 0
        for station, seen in zip(working, chances):
            for robots, chance in enumerate(seen):
                being_served += chance * min(robots, station.benches)
                in_line += chance * max(robots - station.benches, 0)
        driving = fleet - being_served - in_line
        yield Row(fleet, 3600 * per_second, in_line / per_second, driving, being_served, in_line)


class Floor:
    """A list in which some station is working, with the exact figures for each fleet."""

    def __init__(self, stations, largest_fleet):
        working = [station for station in stations if demand(station) > 0]
        drive = sum(Fraction(station.drive) * Fraction(station.visits) for station in stations)
        busiest = min(working, key=capacity)
        self.stations = stations
        self.rows = list(mean_value_analysis(working, drive, largest_fleet))
        self.capacity = capacity(busiest)
        self.reaches_capacity = len(working) == 1 and drive == 0
        self.busiest_name = f"s{stations.index(busiest)}"

    def can_meet(self, rate):
        return rate < self.capacity or (rate == self.capacity and self.reaches_capacity)

    def bottleneck(self):
        return f'"{self.busiest_name}", has a capacity of {figure(self.capacity)} orders an hour'


def figure(number):
    whole, thousandths = divmod(int(number * 1000), 1000)
    return f"{whole}.{thousandths:03}"


def waiting(number):
    return figure(round(number, 9))


def decimal(rng, most, places):
    return Decimal(rng.randint(1, most * 10**places)).scaleb(-places)


def draw_station(rng):
    return Station(
        service=rng.choice([0, 30, 90, decimal(rng, 300, 1)]),
        visits=rng.choice([0, 1, 1, decimal(rng, 3, 2)]),
        drive=rng.choice([0, 0, decimal(rng, 200, 1)]),
        benches=rng.choice([1, 2, 3, rng.randint(4, 20), 1000]),
    )


def draw_floors(rng, tries):
    for _ in range(tries):
        station_count, largest_fleet = rng.randint(1, 7), rng.randint(1, 30)
        stations = [draw_station(rng) for _ in range(station_count)]
        if any(demand(station) > 0 for station in stations):
            yield Floor(stations, largest_fleet)


def draw_rate(rng, floor):
    reached = rng.choice(floor.rows).throughput
    typed = figure(rng.choice([floor.capacity, floor.capacity + 1, floor.capacity / 2, reached]))
    return Target(typed, Fraction(typed), restated=[])


def draw_share(rng, floor):
    reached = rng.choice(floor.rows).throughput / floor.capacity
    shares = ["100", "100.001", "50", decimal(rng, 100, 2), figure(100 * reached)]
    percent = rng.choice([share for share in shares if Fraction(share) > 0])
    rate = floor.capacity * Fraction(percent) / 100
    line = f"Target: {figure(rate)} orders an hour. The busiest station, {floor.bottleneck()}."
    return Target(f"{percent}%", rate, restated=[line])


def check_refusal(run, floor, target):
    assert (run.exit_code, run.stdout) == (3, ""), run
    assert floor.bottleneck() in run.stderr, run
    assert ("never reach" in run.stderr) == (target.orders_per_hour == floor.capacity), run


def check_table(run, floor):
    assert len(run.table()) == len(floor.rows), run
    for (fleet, throughput, *rest), row in zip(run.table(), floor.rows):
        # A throughput may be too high by 4e of itself, so one within that of 40 may show 40.000.
        highest = row.throughput * (1 + Fraction(4 * (len(floor.stations) + 3 * row.fleet), 2**64))
        assert throughput in {figure(row.throughput), figure(highest)}, run
        assert [fleet, *rest] == [str(row.fleet), waiting(row.wait), waiting(row.in_line)], run


def check_verdict(run, floor, target):
    chosen = next((row for row in floor.rows if row.throughput >= target.orders_per_hour), None)
    if chosen is None:
        assert (run.exit_code, run.closing_lines()) == (1, target.restated), run
        return

    *restated, recommendation, whereabouts = run.closing_lines()
    assert (run.exit_code, restated) == (0, target.restated), run
    assert recommendation.startswith(f"Recommended fleet: {chosen.fleet} robot"), run
    assert whereabouts == (
        f"Robots on average: {waiting(chosen.driving)} driving, "
        f"{waiting(chosen.being_served)} being served, {waiting(chosen.in_line)} in line."
    ), run


def check(floor, target):
    listing = sizer.listing(sizer.FLOOR_COLUMNS, floor.stations)
    run = sizer.run(listing, sizer.options(target.typed, len(floor.rows)))
    if floor.can_meet(target.orders_per_hour):
        check_table(run, floor)
        check_verdict(run, floor, target)
    else:
        check_refusal(run, floor, target)
    return run.exit_code


rng = random.Random(1)
for draw_target in [draw_rate, draw_share]:
    exit_codes = {check(floor, draw_target(rng, floor)) for floor in draw_floors(rng, 400)}
    assert exit_codes == {0, 1, 3}
