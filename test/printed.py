#!/usr/bin/env python3
"""Prints a long booklet to PDF in Chromium, and checks where its text lands on each sheet."""
import re
import zlib
from pathlib import Path
from xml.etree import ElementTree

import chromium
from paper import ASCENT, DESCENT, SVG, Paper
from program import run

MM_PER_POINT = 25.4 / 72
TOLERANCE = 0.5  # In millimeters. A browser rounds a sheet's size to its pixels.


def printed_sheets(svg):
    """Yields each sheet's width and height in mm, and the PDF's commands that draw it."""
    Path("booklet.svg").write_bytes(svg)
    chromium.open_file("booklet.svg", "--no-pdf-header-footer", "--print-to-pdf=booklet.pdf")

    objects = dict(re.findall(rb"(\d+) 0 obj\n(.*?)\nendobj", Path("booklet.pdf").read_bytes(), re.S))
    for sheet in objects.values():
        if re.search(rb"/Type /Page\b", sheet):
            size = re.search(rb"/MediaBox \[0 0 (\S+) (\S+)\]", sheet).groups()
            contents = objects[re.search(rb"/Contents (\d+)", sheet)[1]]
            commands = zlib.decompress(re.search(rb"stream\n(.*)\nendstream", contents, re.S)[1])
            yield *(float(points) * MM_PER_POINT for points in size), commands.decode()


def printed_baselines(commands, height):
    """Yields how far down the sheet each piece of text is, in mm. Nothing is drawn at a slant."""
    scale, origin, saved = MM_PER_POINT, 0, []
    for command in commands.splitlines():
        match command.split():
            case ["q"]:
                saved.append((scale, origin))
            case ["Q"]:
                scale, origin = saved.pop()
            case [_, "0", "0", stretch, _, y, "cm"]:
                scale, origin = scale * float(stretch), origin + scale * float(y)
            case [*_, y, "Tm"]:
                yield height - (origin + scale * float(y))


def modeled_baselines(paper, page):
    """Yields the same for a page of the SVG, by paper.py's model."""
    own = set(page.iter())
    for mark in paper.marks:
        if mark.kind == "text" and mark.owner in own:
            baseline = mark.box.top + (mark.box.bottom - mark.box.top) * ASCENT / (ASCENT + DESCENT)
            yield baseline - paper.frames[page].top


chromium.skip_if_missing()

# These puzzles are quick to make, and each needs a page of its own.
svg = run("--seed 1 --grade easy --count 100 --width 2 --height 30")
root = ElementTree.fromstring(svg)
paper, pages = Paper(root), root.findall(SVG + "svg")
sheets = list(printed_sheets(svg))
assert len(sheets) == len(pages) > 150

for number, (page, (width, height, commands)) in enumerate(zip(pages, sheets), start=1):
    assert abs(width - 210) < TOLERANCE and abs(height - 297) < TOLERANCE, "the sheet isn't A4"
    printed, modeled = list(printed_baselines(commands, height)), list(modeled_baselines(paper, page))
    assert len(printed) == len(modeled), f"sheet {number} has lost or gained some text"
    slip = max(abs(a - b) for a, b in zip(printed, modeled))
    assert slip < TOLERANCE, f"sheet {number} is printed {slip:.1f} mm out of place"
