#!/usr/bin/env python3
"""Checks that the built program pays for a long number once, and not again for every station."""
import subprocess

import sizer
from sizer import COLUMNS, FLOOR_COLUMNS

DIGITS = "3" * 300_000
MANY = 100_000


def cpu_seconds(columns, stations, largest_fleet=1, target="0.001"):
    listing = sizer.listing(columns, stations)
    run = sizer.run(listing, sizer.options(target, largest_fleet), stdout=subprocess.DEVNULL)
    assert run.exit_code == 0, run
    return run.cpu_seconds


def check_adds_up(case, apart, together):
    assert together <= 10 * apart + 1, f"{case} took {together:.1f} s, and its parts {apart:.1f} s"


def check_among_stations(columns, numbers, other, position):
    long = numbers.replace("…", DIGITS).split(",")
    others = [other] * MANY
    apart = cpu_seconds(columns, [long]) + cpu_seconds(columns, others)
    together = cpu_seconds(columns, others[:position] + [long] + others[position:])
    check_adds_up(f"{numbers} at row {position:,}", apart, together)


# The long number is in either column, and its station is the busiest or the least busy.
for numbers in ["30.…,1", "30,1.…", "0.…,1", "1,0.…"]:
    for position in [0, MANY // 2, MANY]:
        check_among_stations(COLUMNS, numbers, (2, 2), position)

# A long number is part of an order's driving, which every station adds to.
for numbers in ["30,1,5.…,3", "30,1.…,5,3"]:
    for position in [0, MANY]:
        check_among_stations(FLOOR_COLUMNS, numbers, (2, 2, 0.25, 2), position)

# Nor is a long drive paid for again for every robot, even if it's tiny.
for drive in ["5." + DIGITS, "0." + "0" * len(DIGITS) + "1"]:
    long, short = [(30, 1, drive, 3)], [(30, 1, 5, 3)]
    apart = cpu_seconds(FLOOR_COLUMNS, long) + cpu_seconds(FLOOR_COLUMNS, short, MANY)
    check_adds_up(f"a drive of {drive[:5]}…", apart, cpu_seconds(FLOOR_COLUMNS, long, MANY))

# Nor is a long capacity that the target is a share of. It takes 99,999 robots to reach this one.
long, short = [("30." + DIGITS, 1)] * 2, [(30, 1)] * 2
apart = cpu_seconds(COLUMNS, long, 1, "50%") + cpu_seconds(COLUMNS, short, MANY, "99.999%")
check_adds_up("a share of a long capacity", apart, cpu_seconds(COLUMNS, long, MANY, "99.999%"))
