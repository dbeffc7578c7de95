#!/usr/bin/env python3
"""Checks that the built program pays for a long number once, and not again for every station."""
import os
import resource
import subprocess

DIGITS = "3" * 300_000
HEADER = "station,service_seconds,visits_per_order"
FLOOR_HEADER = HEADER + ",drive_seconds,benches"
MANY_STATIONS = [f"s{index},2,2" for index in range(100_000)]


def cpu_seconds(stations, header, largest_fleet=1, target="0.001"):
    listing = "\n".join([header, *stations])
    command = [os.environ["PROGRAM"], "-", f"--target={target}", f"--max-fleet={largest_fleet}"]
    before = resource.getrusage(resource.RUSAGE_CHILDREN).ru_utime
    subprocess.run(command, input=listing, text=True, stdout=subprocess.DEVNULL, check=True)
    return resource.getrusage(resource.RUSAGE_CHILDREN).ru_utime - before


def check(numbers, position, header=HEADER, others=MANY_STATIONS):
    long_station = "long," + numbers.replace("…", DIGITS)
    apart = cpu_seconds([long_station], header) + cpu_seconds(others, header)
    together = cpu_seconds(others[:position] + [long_station] + others[position:], header)
    assert together <= 10 * apart + 1, (
        f"{numbers} at row {position:,} took {together:.1f} s, and its parts took {apart:.1f} s"
    )


# The long number is in either column, and its station is the busiest or the least busy.
for numbers in ["30.…,1", "30,1.…", "0.…,1", "1,0.…"]:
    for position in [0, len(MANY_STATIONS) // 2, len(MANY_STATIONS)]:
        check(numbers, position)

# A long number is part of an order's driving, which every station adds to.
for numbers in ["30,1,5.…,3", "30,1.…,5,3"]:
    for position in [0, len(MANY_STATIONS)]:
        check(numbers, position, FLOOR_HEADER, [f"{station},0.25,2" for station in MANY_STATIONS])

# Nor is a long drive paid for again for every robot, even if it's tiny.
for drive in ["5." + DIGITS, "0." + "0" * len(DIGITS) + "1"]:
    long, short = [f"long,30,1,{drive},3"], ["short,30,1,5,3"]
    apart = cpu_seconds(long, FLOOR_HEADER) + cpu_seconds(short, FLOOR_HEADER, 100_000)
    together = cpu_seconds(long, FLOOR_HEADER, 100_000)
    assert together <= 10 * apart + 1, f"it took {together:.1f} s, and its parts took {apart:.1f} s"

# Nor is a long capacity that the target is a share of. It takes 99,999 robots to reach this one.
long, short = ([f"{name},{service},1" for name in "ab"] for service in ["30." + DIGITS, "30"])
apart = cpu_seconds(long, HEADER, 1, "50%") + cpu_seconds(short, HEADER, 100_000, "99.999%")
together = cpu_seconds(long, HEADER, 100_000, "99.999%")
assert together <= 10 * apart + 1, f"it took {together:.1f} s, and its parts took {apart:.1f} s"
