#!/usr/bin/env python3
"""Checks that the built program pays for a long number once, and not again for every station."""
import os
import resource
import subprocess

DIGITS = "3" * 300_000
MANY_STATIONS = [f"s{index},2,2" for index in range(100_000)]


def cpu_seconds(stations):
    listing = "\n".join(["station,service_seconds,visits_per_order", *stations])
    command = [os.environ["PROGRAM"], "-", "--target=0.001", "--max-fleet=1"]
    before = resource.getrusage(resource.RUSAGE_CHILDREN).ru_utime
    subprocess.run(command, input=listing, text=True, stdout=subprocess.DEVNULL, check=True)
    return resource.getrusage(resource.RUSAGE_CHILDREN).ru_utime - before


def check(numbers, position):
    long_station = "long," + numbers.replace("…", DIGITS)
    apart = cpu_seconds([long_station]) + cpu_seconds(MANY_STATIONS)
    together = cpu_seconds(MANY_STATIONS[:position] + [long_station] + MANY_STATIONS[position:])
    assert together <= 10 * apart + 1, (
        f"{numbers} at row {position:,} took {together:.1f} s, and its parts took {apart:.1f} s"
    )


# The long number is in either column, and its station is the busiest or the least busy.
for numbers in ["30.…,1", "30,1.…", "0.…,1", "1,0.…"]:
    for position in [0, len(MANY_STATIONS) // 2, len(MANY_STATIONS)]:
        check(numbers, position)
