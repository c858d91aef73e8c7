#!/usr/bin/env python3
"""Reads back booklets of brought puzzles, and checks that a seed's booklet is as it always was."""
import hashlib
from pathlib import Path

from read_back import check_against_text, check_booklet, run, use_one_core


def puzzles(arguments):
    """Returns each puzzle of a run, as a heading and its rows."""
    return [part for part in run(f"{arguments} --text").decode().split("\n\n") if part.startswith("Puzzle")]


def set_and_check(parts, sizes):
    Path("mine.txt").write_text("\n\n".join(parts))
    svg = check_booklet("--from mine.txt", sizes)
    text = run("--from mine.txt --text")
    check_against_text(svg, text)
    assert run("--from -", input=text, preexec_fn=use_one_core) == svg
    return svg.count(b"<svg y=")


usual = puzzles("--seed 1 --grade easy --count 12")
large = puzzles("--seed 1 --grade easy --count 1 --width 30")
alone = set_and_check(usual, [(7, 7)] * 12)
assert set_and_check(usual[:5] + large + usual[5:], [(7, 7)] * 5 + [(30, 30)] + [(7, 7)] * 7) <= alone + 4

# The first three are made by hand, and hide no lake, no lake and two.
mixed = ["1", "3 . .", "3 . . . . 1 . . 1"] + puzzles("--seed 2 --count 1 --width 30 --height 1")
mixed += puzzles("--seed 3 --count 1 --width 2 --height 30") + puzzles("--seed 4 --count 1 --width 5")
set_and_check(mixed, [(1, 1), (3, 1), (9, 1)] + [(30, 1), (2, 30), (5, 5)] * 3)

# These come from before there was --from.
for arguments, digest in [
    ("--seed 6 --count 7", "9b36c7a714356b771006716c4c9c685a1ca57f4bc0f842df355777353f3550b2"),
    ("--seed 7 --count 5 --height 22 -g easy -g medium", "99b4234da9b878e3efd9a0b76eeb7d0672b5a0fb84836d0cd59947fd675f7ee6"),
]:
    assert hashlib.sha256(run(arguments)).hexdigest() == digest, arguments
