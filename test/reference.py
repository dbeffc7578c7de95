#!/usr/bin/env python3
"""Compares the built program with mean value analysis in 60-digit decimals.

That method reaches the same figures without ever totaling a weight, so it shares neither the
recurrence nor the arithmetic.
"""
import random
from decimal import ROUND_DOWN, Decimal, getcontext

import sizer

getcontext().prec = 60


def mean_value_analysis(demands, largest_fleet):
    """Yields each fleet's orders an hour, wait for each order, and robots in line."""
    queues = [0] * len(demands)
    for fleet in range(1, largest_fleet + 1):
        stays = [demand * (1 + queue) for demand, queue in zip(demands, queues)]
        per_second = fleet / sum(stays)
        queues = [per_second * stay for stay in stays]
        wait = sum(stays) - sum(demands)
        yield per_second * 3600, wait, per_second * wait


def figure(number):
    return str(number.quantize(Decimal("1e-3"), ROUND_DOWN))


def printed_row(fleet, throughput, *waiting):
    """Only the noise of these 60 digits is taken from the throughput, so it's never rounded up."""
    return [str(fleet), figure(round(throughput, 40)), *(figure(round(w, 9)) for w in waiting)]


def check(rng, station_count, largest_fleet):
    stations = [
        (Decimal(rng.randint(1, 3000)) / 10, Decimal(rng.randint(1, 300)) / 100)
        for _ in range(station_count)
    ]
    demands = [seconds * visits for seconds, visits in stations]
    target = round(3600 / max(demands) * rng.randint(30, 110) / 100, 3)
    run = sizer.run(sizer.listing(sizer.COLUMNS, stations), sizer.options(target, largest_fleet))

    # Two stations or more are working, so the capacity itself is out of reach too.
    if target * max(demands) >= 3600:
        assert (run.exit_code, run.stdout) == (3, ""), run
        assert f'"s{demands.index(max(demands))}"' in run.stderr, run
        assert ("never reach" in run.stderr) == (target * max(demands) == 3600), run
        return run.exit_code

    rows = list(enumerate(mean_value_analysis(demands, largest_fleet), start=1))
    assert run.table() == [printed_row(fleet, *row) for fleet, row in rows], run

    enough = [fleet for fleet, (throughput, _, _) in rows if throughput >= target]
    if enough:
        assert run.exit_code == 0, run
        assert run.closing_lines()[0].startswith(f"Recommended fleet: {enough[0]:,} robot"), run
    else:
        assert (run.exit_code, run.closing_lines()) == (1, []), run
    return run.exit_code


rng = random.Random(1)
exit_codes = {check(rng, rng.randint(2, 12), rng.randint(1, 80)) for _ in range(200)}
assert exit_codes == {0, 1, 3}
check(rng, 300, 5000)
