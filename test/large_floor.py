#!/usr/bin/env python3
"""Runs 100,000 robots through a hundred stations of ten benches each, with driving.

The first station has a capacity of 125 orders an hour, and the others have twice that. So many
robots keep its benches full, and an order is finished every 28.8 seconds. Then 100 robots are
driving and 10 + 99 * 5 are being served, which leaves 99,395 in line.
"""
import os
import resource
import subprocess

rows = ["s0,288,1,28.8,10", *(f"s{index},72,2,14.4,10" for index in range(1, 100))]
listing = "\n".join(["station,service_seconds,visits_per_order,drive_seconds,benches", *rows])
command = [os.environ["PROGRAM"], "-", "--target=124", "--max-fleet=100000"]
run = subprocess.run(command, input=listing, text=True, stdout=subprocess.PIPE, check=True)

lines = run.stdout.splitlines()
assert len(lines) == 100_004
assert lines[100_000].split() == ["100000", "125.000", "2862576.000", "99395.000"], lines[100_000]

seconds = resource.getrusage(resource.RUSAGE_CHILDREN).ru_utime
assert seconds < 20, f"it took {seconds:.1f} s"
