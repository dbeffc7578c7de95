"""Builds lists of stations and runs the built program on them, for the scripts in this folder.

It knows nothing of what the answers should be, so that each script works those out for itself.
"""
import os
import resource
import subprocess
from collections import namedtuple

COLUMNS = "station,service_seconds,visits_per_order"
FLOOR_COLUMNS = COLUMNS + ",drive_seconds,benches"


class Run(namedtuple("Run", "command listing exit_code stdout stderr cpu_seconds")):
    def table(self):
        """Returns the cells of each row below the headings."""
        table, _, _ = self.stdout.partition("\n\n")
        return [line.split() for line in table.splitlines()[1:]]

    def closing_lines(self):
        _, _, closing = self.stdout.partition("\n\n")
        return closing.splitlines()

    def __repr__(self):
        return f"{self.command} exited with {self.exit_code} on\n{self.listing[:2000]}{self.stderr}"


def lines_of(columns, stations):
    """Yields a list's lines. A station is given as its cells after the name: s0, s1 and so on."""
    yield f"{columns}\n"
    for index, cells in enumerate(stations):
        yield f"s{index},{','.join(map(str, cells))}\n"


def listing(columns, stations):
    return "".join(lines_of(columns, stations))


def options(target, largest_fleet):
    return [f"--target={target}", f"--max-fleet={largest_fleet}"]


def command(file, arguments):
    return [os.environ["PROGRAM"], file, *arguments]


def run(listing, arguments, stdout=subprocess.PIPE, before_start=None):
    """Gives the list on standard input. `before_start` is called in the child."""
    seconds_before = children_seconds()
    ended = subprocess.run(
        command("-", arguments), input=listing, text=True,
        stdout=stdout, stderr=subprocess.PIPE, preexec_fn=before_start,
    )
    seconds = children_seconds() - seconds_before
    return Run(ended.args, listing, ended.returncode, ended.stdout, ended.stderr, seconds)


def children_seconds():
    return resource.getrusage(resource.RUSAGE_CHILDREN).ru_utime
