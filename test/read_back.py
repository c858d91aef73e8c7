#!/usr/bin/env python3
"""Reads back made booklets of several sizes."""
from booklet import check_against_text, check_booklet
from lakes import solutions
from program import run, use_one_core

# The search has to notice solutions that differ only in hidden lakes: 5, 2+3, 3+2 and 2+1+2.
assert len(list(solutions({(x, 0) for x in range(7)}, {(0, 0): 1, (6, 0): 1}))) == 4

usual = check_booklet("--seed 1", [(7, 7)] * 4 + [(9, 9)] * 4 + [(11, 11)] * 4)
run("--seed 1 --out again.svg")
with open("again.svg", "rb") as again:
    assert again.read() == usual

small = "--seed 2 --count 5 --width 7 --height 6"
booklet = check_booklet(small, [(7, 6)] * 15, search=True)
check_against_text(booklet, run(f"{small} --text"))
assert run(small, preexec_fn=use_one_core) == booklet

check_booklet("--seed 3 --count 2 --width 1 --height 30", [(1, 30)] * 6, search=True)
check_booklet("--seed 5 --count 35 --width 3", [(3, 3)] * 105, search=True)
