"""Runs the built program, and reads the grids that it prints."""
import os
import subprocess

PROGRAM = os.environ["PROGRAM"]


def run(arguments, **options):
    return subprocess.check_output([PROGRAM, *arguments.split()], **options)


def use_one_core():
    if hasattr(os, "sched_setaffinity"):
        os.sched_setaffinity(0, [min(os.sched_getaffinity(0))])


def cells_in(rows):
    return {(x, y): cell for y, row in enumerate(rows.splitlines()) for x, cell in enumerate(row.split())}
