#!/usr/bin/env python3
"""Checks that the built program reports lost output: when it's cut short at any byte, when a pipe
has no reader, and when a device is full."""
import os
import resource

import sizer

TABLE_LOST = "fleet-sizer: the table is incomplete: "
OTHER_LOST = "fleet-sizer: output was lost: "

# Part of a table may have been read, so the columns that it ignores are still named.
FLOOR = f"""{sizer.FLOOR_COLUMNS},Note
storage,0,2,105,,
packing,120,1,30,4,
label,10,1,,,
"""
WARNING = 'fleet-sizer: ignored columns: "Note"\n'


def run_with_room(arguments, room):
    def limit_files():
        resource.setrlimit(resource.RLIMIT_FSIZE, (room, room))

    with open("out", "w") as out:
        run = sizer.run(FLOOR, arguments, out, before_start=limit_files)
    with open("out") as out:
        return run._replace(stdout=out.read())


def run_with_no_reader(arguments):
    reading, writing = os.pipe()
    os.close(reading)
    with open(writing, "w") as pipe:
        return sizer.run(FLOOR, arguments, pipe)


def check_is_reported(run, message, warning):
    first_line, _, rest = run.stderr.partition("\n")
    assert run.exit_code == 101 and first_line.startswith(message) and rest == warning, run


def check_cuts(arguments, exit_code, step=1):
    whole = sizer.run(FLOOR, arguments)
    assert whole.exit_code == exit_code, whole

    has_table = whole.stdout.startswith("robots")
    table_size = len(whole.stdout.split("\n\n")[0].rstrip("\n")) + 1 if has_table else 0
    warning = WARNING if has_table else ""
    for room in range(len(whole.stdout) - 1, -1, -step):
        run = run_with_room(arguments, room)
        assert run.stdout == whole.stdout[:room], (room, run)
        check_is_reported(run, TABLE_LOST if room < table_size else OTHER_LOST, warning)

    run = run_with_no_reader(arguments)
    check_is_reported(run, TABLE_LOST if has_table else OTHER_LOST, warning)

    run = run_with_room(arguments, len(whole.stdout))
    assert (run.exit_code, run.stdout, run.stderr) == (exit_code, whole.stdout, whole.stderr), run


def check_cut_target_line():
    """A limit of 1,024 bytes once cut this line with no word of it, as no fleet was recommended."""
    run = run_with_room(sizer.options("99.9%", 18), 1024)
    assert run.stdout.endswith("Target: 119.880 orders an hour. The"), run
    check_is_reported(run, OTHER_LOST, WARNING)


def check_full_device():
    two_stations = sizer.listing(sizer.COLUMNS, [(10, 2), (30, 1)])
    with open("/dev/full", "w") as full:
        check_is_reported(sizer.run(two_stations, sizer.options(100, 2), full), TABLE_LOST, "")
        check_is_reported(sizer.run(FLOOR, sizer.options(100, 50), full), TABLE_LOST, WARNING)


# These are all the ways that the output can end.
check_cuts(sizer.options("90%", 2), exit_code=1)
check_cuts(sizer.options(100, 2), exit_code=1)
check_cuts(sizer.options("10%", 2), exit_code=0)
check_cuts(sizer.options(15, 2), exit_code=0)
check_cuts(sizer.options("99.9%", 5000), exit_code=0, step=10_000)
check_cuts(["--help"], exit_code=0, step=100)

check_cut_target_line()
if os.access("/dev/full", os.W_OK):
    check_full_device()
