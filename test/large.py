#!/usr/bin/env python3
"""Runs large fleets through long lists whose figures follow from a formula."""
import sizer


def check_equal_stations():
    """Runs 200,000 robots through 1,001 equal stations, whose total has nearly 300,000 digits.

    With m equal stations, n robots reach n / (n + m - 1) of the capacity, which is 125 here.
    """
    run = sizer.run(sizer.listing(sizer.COLUMNS, [(14.4, 2)] * 1001), sizer.options(124, 200_000))
    assert (run.exit_code, run.stdout.count("\n")) == (0, 200_003), run
    assert run.stdout.endswith(
        "\n200000      124.378     5759971.200      199003.980\n"
        "\nRecommended fleet: 124,000 robots, for 124.000 orders an hour.\n"
    ), run.stdout[-200:]


def check_driving_and_benches():
    """Runs 100,000 robots through a hundred stations of ten benches each, with driving.

    The first station has a capacity of 125 orders an hour, and the others have twice that. So many
    robots keep its benches full, and an order is finished every 28.8 seconds. Then 100 robots are
    driving and 10 + 99 * 5 are being served, which leaves 99,395 in line.
    """
    stations = [(288, 1, 28.8, 10)] + [(72, 2, 14.4, 10)] * 99
    run = sizer.run(sizer.listing(sizer.FLOOR_COLUMNS, stations), sizer.options(124, 100_000))
    assert (run.exit_code, run.stdout.count("\n")) == (0, 100_004), run
    last_row = run.table()[-1]
    assert last_row == ["100000", "125.000", "2862576.000", "99395.000"], last_row
    assert run.cpu_seconds < 20, f"it took {run.cpu_seconds:.1f} s"


check_equal_stations()
check_driving_and_benches()
