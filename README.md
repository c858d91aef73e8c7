# Lakes of the Right Size

Makes a booklet of graded region puzzles (Fillomino). Each number gives the area of its lake, equal lakes never share a side, and some lakes have no clue at all. The keys show those hidden lakes in gold.

    stet build                                        # writes tmp/main
    tmp/main --out lakes.svg                          # four puzzles of each grade, in a few seconds
    tmp/main --grade hard --count 2 --width 14 --height 9 --seed 7 > hard.svg
    tmp/main --text --grade easy --count 1            # for a terminal, with a * on hidden lakes

The booklet is one SVG with a cover, the puzzles and the keys. Open it in a browser, and print it on A4 (tried in Chromium). Each page shows the seed, which with the same options makes the same booklet. A side can be up to 30 squares, and a hard 30×30 takes about 15 seconds.

| Grade | Usual size | The reasoning that it needs |
|-|-|-|
| easy | 7×7 | A lake has only one way to grow, or only one number fits a gap of one or two squares. |
| medium | 9×9 | A lake would run out of room without some square, or only one number fits a larger gap. |
| hard | 11×11 | Suppose a number, and follow up to eight forced moves to a contradiction. |

It exits with 1 if the grid is too small for the grade or the file can't be saved, and with 2 for a wrong option.

## How sure it is

**Proved:** no puzzle has a second solution, even with extra lakes of any size that contain no clue. Each step of the solver is proved to keep every solution, and a `Puzzle` (src/puzzle.stet) is only made from clues that it has finished. The proof rests on the rules as src/rules.stet words them, and on src/grid.stet for which squares touch.

**Checked as each puzzle is made:**
- Its solution keeps the clues, every square is in a lake whose area equals its number, and equal lakes never share a side. This check is proved to let nothing else through.
- The solver finishes it at its grade and at no easier one, and it has a hidden lake. These two checks are only tested.

**Only tested:**
- That the maker finds a puzzle at all, and that a seed repeats.
- That the rules mean what the spec says. Small grids are compared with a model that tries every set of walls.
- That the pages show the right clues, numbers, shores and gold lakes. test/read_back.py reads them out of the SVG, and solves the smaller puzzles with a search of its own.
