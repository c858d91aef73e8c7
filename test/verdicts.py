#!/usr/bin/env python3
"""Checks the built program's verdicts with lakes.py's search, and that it seldom gives up."""
import random
import re
import subprocess
from collections import Counter
from itertools import islice

from lakes import lake_at, solutions
from program import PROGRAM, cells_in, run

rng = random.Random(1)


def made(arguments):
    text = run(f"{arguments} --text").decode()
    return [cells_in(rows) for rows in re.findall(r"Puzzle \d+, \w+\n([\d. \n]+)", text)]


def grid(rows):
    return cells_in("\n".join(" ".join(row) for row in rows.split()))


def scattered(width, height, share, digits):
    return {
        (x, y): rng.choice(digits) if rng.random() < share else "."
        for y in range(height) for x in range(width)
    }


def clues_of(cells):
    return {square: int(cell) for square, cell in cells.items() if cell != "."}


def dropped(cells):
    return cells | {rng.choice(list(clues_of(cells))): "."}


def changed(cells):
    square = rng.choice(list(clues_of(cells)))
    return cells | {square: rng.choice("123456789".replace(cells[square], ""))}


def turns(cells):
    """Returns a puzzle turned and mirrored in all eight ways."""
    width, height = (side + 1 for side in max(cells))
    flips = [
        {(x, y): cells[columns[x], rows[y]] for y in range(height) for x in range(width)}
        for columns in [range(width), range(width)[::-1]] for rows in [range(height), range(height)[::-1]]
    ]
    return flips + [{(y, x): flip[x, y] for x in range(width) for y in range(height)} for flip in flips]


def solution_in(rows, cells):
    """Returns a printed solution's numbers, after checking its lakes and stars."""
    entries, clues = cells_in(rows), clues_of(cells)
    numbers = {square: int(entry.rstrip("*")) for square, entry in entries.items()}
    assert numbers.keys() == cells.keys() and clues.items() <= numbers.items()
    for lake in {lake_at(numbers, square) for square in numbers}:
        mark = "*" if lake.isdisjoint(clues) else ""
        assert all(entries[square] == f"{len(lake)}{mark}" for square in lake)
    return numbers


def judged(puzzles):
    """Returns each puzzle's verdict, and the solutions that come with it."""
    text = "".join(
        "Puzzle" + "".join(("\n" if x == 0 else " ") + cell for (x, _), cell in cells.items()) + "\n"
        for cells in puzzles
    )
    command = [PROGRAM, "--check", "--from", "-"]
    outcome = subprocess.run(command, input=text, capture_output=True, text=True, timeout=120)
    reports = re.findall(r"-:\d+: (.*)\n([^-]*)", outcome.stdout)
    assert outcome.returncode == (not all(verdict.endswith("hidden") for verdict, _ in reports))

    verdicts = []
    for cells, (verdict, rest) in zip(puzzles, reports, strict=True):
        shown = [solution_in(rows, cells) for rows in rest.split("or\n") if rows]
        assert len(shown) == {"more than one solution": 2, "too hard": 1}.get(verdict, 0)
        assert len(shown) < 2 or list(shown[0].values()) < list(shown[1].values())
        verdicts.append((verdict, shown))
    return verdicts


def check_by_search(puzzles):
    seen = Counter()
    for cells, (verdict, shown) in zip(puzzles, judged(puzzles)):
        seen[re.sub(r", .*", "", verdict)] += 1
        if len(shown) == 2:
            continue
        found = list(islice(solutions(set(cells), clues_of(cells)), 2))
        assert verdict != "undecided" and len(found) == (verdict != "no solution"), cells
        assert shown in ([], found)
    print(seen)
    assert len(seen) == 6, "some verdict never came up"


small = made("--seed 1 --count 40 --width 5")
check_by_search([spoil(cells) for cells in small for spoil in [dropped, changed] * 3])

# At most one in twenty is undecided, for each grade's usual size and each kind of slip.
# Turning a puzzle doesn't change its verdict.
for grade in ["easy", "medium", "hard"]:
    usual = made(f"--seed 2 --count 10 --grade {grade}")
    for spoil in [dropped, changed]:
        verdicts = [verdict for verdict, _ in judged([spoil(cells) for cells in usual * 10])]
        assert verdicts.count("undecided") * 20 <= len(verdicts)
    for cells in usual:
        (verdict,) = {verdict for verdict, _ in judged(turns(cells))}
        assert verdict.startswith(grade), cells

# Small grids have no limit on the work. These are the slowest that hill climbing found: their clues
# need 26 squares or more, which the search only learns by trying.
slowest = [".8..3 ..... ..6.. ..... ....9", ".7..4 ..... ..9.. ..... ..6..", "....3 6...3 ..... ..9.. ....8"]
assert judged([grid(rows) for rows in slowest]) == [("no solution", [])] * 3

# The largest grids end in good time, with next to no clues too, and the same way on each run.
largest = [scattered(30, 30, share, digits) for share in [0, 0.02, 0.1, 0.2] for digits in ["123456789", "6789", "9"]]
verdicts = judged(largest)
print(Counter(verdict for verdict, _ in verdicts))
assert verdicts[0][0] == "more than one solution" and verdicts == judged(largest)

# A made puzzle that has been turned, so that both the solver and the search give up on it.
turned = grid("""
    .....6.51...1.4.1.1.412.1.5..9 .6135..6..13.4.1....7.2.551... 883..2..17.22..2....8.....992.
    .....2..67....553..87...1..999 .88...5..87.2.5551.87.2441.4.9 85...18.5..714.7....7171.42.1.
    .8.85.2....4.....81.3...1..... 6..5..9.355996.7.9....65.51..3 .88.1.1...2.9.....7..1.6.53.93
    ...8929....1499.6...76.6.463.. ...1....33.9.1.79.1..515.4.99. 1645.2219.99...7..5.8...47....
    .4.5....99994.9.66..8857..6..6 .555344.3..2..1..6.3...8...69. 1......233.2..3466......78...3
    .22.3488.2.7.7..6.131..5....3. ....22.3.2551..44.77.73.1.81.1 .13....3..8..5.....3..77....8.
    3....1.31..1.87221.231.3.3.3.. .49..9992.3.3.263..2..1....5.1 1995..19....8.....1.16.1.1.228
    ...7..5..1855...64.445..4.5.8. ...7.7174.755.1.6...4...4491.. 12...17....7...1.3..3.1..3..8.
    ...2.7.444..712...2.13.....1.. 43.37..585...7122..1.6.143...8 .2.2..77..8...4..66.65..4.41.9
    ...66...788.81.4.3335...85...3 ...6.22......881....2...7...5. 36....7.23.31.8.8.81.5.8.8..1.
""")
assert judged(turns(turned)) == [("hard, 45 hidden", [])] * 8
