#!/usr/bin/env python3
"""Reads back booklets of brought puzzles, of mixed sizes."""
from pathlib import Path

from booklet import check_against_text, check_booklet
from program import run, use_one_core


def puzzles(arguments):
    """Returns each puzzle of a run, as a heading and its rows."""
    return [part for part in run(f"{arguments} --text").decode().split("\n\n") if part.startswith("Puzzle")]


def set_and_check(parts, sizes):
    Path("mine.txt").write_text("\n\n".join(parts))
    svg = check_booklet("--from mine.txt", sizes)
    text = run("--from mine.txt --text")
    check_against_text(svg, text)
    assert run("--from -", input=text, preexec_fn=use_one_core) == svg
    return svg.count(b"<svg y=")


usual = puzzles("--seed 1 --grade easy --count 12")
large = puzzles("--seed 1 --grade easy --count 1 --width 30")
alone = set_and_check(usual, [(7, 7)] * 12)
assert set_and_check(usual[:5] + large + usual[5:], [(7, 7)] * 5 + [(30, 30)] + [(7, 7)] * 7) <= alone + 4

# The first three are made by hand, and hide no lake, no lake and two.
mixed = ["1", "3 . .", "3 . . . . 1 . . 1"] + puzzles("--seed 2 --count 1 --width 30 --height 1")
mixed += puzzles("--seed 3 --count 1 --width 2 --height 30") + puzzles("--seed 4 --count 1 --width 5")
set_and_check(mixed, [(1, 1), (3, 1), (9, 1)] + [(30, 1), (2, 30), (5, 5)] * 3)
