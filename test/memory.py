#!/usr/bin/env python3
"""Checks that the built program's memory grows with the largest fleet plus the stations.

Each run is compared with a tiny one. The system reports no child as smaller than the Python that
started it, which is about 14 MB, so the runs are large enough for a mistake to show above that.
"""
import itertools
import os
import sys

import sizer

BYTES_PER_FLEET_SIZE = 16
BYTES_PER_STATION = 512
SLACK = 3 << 20  # Memory may be handed out in pages of 2 MB.


def peak_bytes(stations, largest_fleet, benches=None):
    """Doesn't use `sizer.run`, which would make this Python larger by the size of the list."""
    if benches:
        columns, station = sizer.FLOOR_COLUMNS, (14.4, 2, 7.5, benches)
    else:
        columns, station = sizer.COLUMNS, (14.4, 2)
    with open("stations.csv", "w") as listing:
        listing.writelines(sizer.lines_of(columns, itertools.repeat(station, stations)))

    command = sizer.command("stations.csv", sizer.options("0.0001", largest_fleet))
    discard_output = (os.POSIX_SPAWN_OPEN, 1, os.devnull, os.O_WRONLY, 0)
    child = os.posix_spawn(command[0], command, os.environ, file_actions=[discard_output])
    _, status, usage = os.wait4(child, 0)
    assert status == 0, f"{command} ended with status {status}"
    return usage.ru_maxrss * (1 if sys.platform == "darwin" else 1024)


def check(stations, largest_fleet, benches=None):
    growth = peak_bytes(stations, largest_fleet, benches) - peak_bytes(1, 1)
    limit = BYTES_PER_FLEET_SIZE * largest_fleet + BYTES_PER_STATION * stations + SLACK
    assert growth <= limit, (
        f"{stations:,} stations and {largest_fleet:,} robots took {growth:,} bytes, over {limit:,}"
    )


check(stations=1000, largest_fleet=20_000)  # Totals for each station would take 320 MB.
check(stations=2, largest_fleet=2_000_000)  # One more copy of the totals would take 32 MB.
check(stations=100_000, largest_fleet=1)

check(stations=2, largest_fleet=20_000, benches=1000)  # Totals for each bench would take 320 MB.
check(stations=2, largest_fleet=2_000_000, benches=3)
check(stations=100_000, largest_fleet=1, benches=1000)
