#!/usr/bin/env python3
"""Compares the built program with mean value analysis in 60-digit decimals.

That method reaches the same figures without ever totaling a weight, so it shares neither the
recurrence nor the arithmetic.
"""
import os
import random
import subprocess
from decimal import ROUND_DOWN, Decimal, getcontext

getcontext().prec = 60


def mean_value_analysis(demands, largest_fleet):
    """Yields each fleet's orders an hour, wait for each order, and robots in line."""
    queues = [0] * len(demands)
    for fleet in range(1, largest_fleet + 1):
        stays = [demand * (1 + queue) for demand, queue in zip(demands, queues)]
        per_second = fleet / sum(stays)
        queues = [per_second * stay for stay in stays]
        wait = sum(stays) - sum(demands)
        yield per_second * 3600, wait, per_second * wait


def figure(number):
    return str(number.quantize(Decimal("1e-3"), ROUND_DOWN))


def printed_row(fleet, throughput, *waiting):
    """Only the noise of these 60 digits is taken from the throughput, so it's never rounded up."""
    return [str(fleet), figure(round(throughput, 40)), *(figure(round(w, 9)) for w in waiting)]


def check(rng, station_count, largest_fleet):
    stations = [
        (Decimal(rng.randint(1, 3000)) / 10, Decimal(rng.randint(1, 300)) / 100)
        for _ in range(station_count)
    ]
    demands = [seconds * visits for seconds, visits in stations]
    target = round(3600 / max(demands) * rng.randint(30, 110) / 100, 3)
    listing = "station,service_seconds,visits_per_order\n" + "".join(
        f"s{index},{seconds},{visits}\n" for index, (seconds, visits) in enumerate(stations)
    )
    command = [os.environ["PROGRAM"], "-", f"--target={target}", f"--max-fleet={largest_fleet}"]
    run = subprocess.run(command, input=listing, capture_output=True, text=True)
    case = f"{command} on\n{listing}"

    # Two stations or more are working, so the capacity itself is out of reach too.
    if target * max(demands) >= 3600:
        assert (run.returncode, run.stdout) == (3, ""), case
        assert f'"s{demands.index(max(demands))}"' in run.stderr, case
        assert ("never reach" in run.stderr) == (target * max(demands) == 3600), case
        return run.returncode

    rows = list(enumerate(mean_value_analysis(demands, largest_fleet), start=1))
    table, _, verdict = run.stdout.partition("\n\n")
    printed = [line.split() for line in table.splitlines()[1:]]
    assert printed == [printed_row(fleet, *row) for fleet, row in rows], case

    enough = [fleet for fleet, (throughput, _, _) in rows if throughput >= target]
    if enough:
        assert run.returncode == 0, case
        assert verdict.startswith(f"Recommended fleet: {enough[0]:,} robot"), case
    else:
        assert (run.returncode, verdict) == (1, ""), case
    return run.returncode


rng = random.Random(1)
exit_codes = {check(rng, rng.randint(2, 12), rng.randint(1, 80)) for _ in range(200)}
assert exit_codes == {0, 1, 3}
check(rng, 300, 5000)
