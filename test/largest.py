#!/usr/bin/env python3
"""Reads back the largest grids. They're slow to make, so this runs beside read_back.py."""
from booklet import check_booklet

check_booklet("--seed 4 --count 1 --width 30", [(30, 30)] * 3)
