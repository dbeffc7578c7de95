#!/usr/bin/env python3
"""Cuts the built program's output short at every byte, for each way that the output can end."""
import os
import resource
import subprocess

FLOOR = """station,service_seconds,visits_per_order,drive_seconds,benches,Note
storage,0,2,105,,
packing,120,1,30,4,
label,10,1,,,
"""
WARNING = 'fleet-sizer: ignored columns: "Note"\n'


def run(arguments, stdout, **options):
    command = [os.environ["PROGRAM"], "-", *arguments.split()]
    return subprocess.run(
        command, input=FLOOR, text=True, stdout=stdout, stderr=subprocess.PIPE, **options
    )


def run_with_room(arguments, room):
    def limit_files():
        resource.setrlimit(resource.RLIMIT_FSIZE, (room, room))

    with open("out", "w") as out:
        result = run(arguments, out, preexec_fn=limit_files)
    with open("out") as out:
        return result, out.read()


def run_with_no_reader(arguments):
    reading, writing = os.pipe()
    os.close(reading)
    with open(writing, "w") as pipe:
        return run(arguments, pipe)


def check_is_reported(result, whole, case):
    assert result.returncode == 101, f"{case}: the exit code was {result.returncode}"
    message, *rest = result.stderr.splitlines(keepends=True)
    assert "output was lost" in message or "the table is incomplete" in message, (case, message)
    assert rest == ([WARNING] if whole.stdout.startswith("robots") else []), (case, rest)


def check(arguments, exit_code, step=1):
    whole = run(arguments, subprocess.PIPE)
    assert whole.returncode == exit_code, arguments

    size = len(whole.stdout)
    for room in range(size - 1, -1, -step):
        result, written = run_with_room(arguments, room)
        check_is_reported(result, whole, f"{arguments}, cut at {room} of {size} bytes")
        assert written == whole.stdout[:room], (arguments, room)

    check_is_reported(run_with_no_reader(arguments), whole, f"{arguments}, with no reader")

    result, written = run_with_room(arguments, size)
    assert (result.returncode, written, result.stderr) == (exit_code, whole.stdout, whole.stderr)


check("--target 90% --max-fleet 2", 1)
check("--target 100 --max-fleet 2", 1)
check("--target 10% --max-fleet 2", 0)
check("--target 15 --max-fleet 2", 0)
check("--target 99.9% --max-fleet 5000", 0, step=10_000)
check("--help", 0, step=100)
