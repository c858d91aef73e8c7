# Notes

## Open questions about the spec
- It doesn't say how large a lake may be. The maker draws lakes of 1 to 9 squares, so that every number is one digit. Readers aren't told that and don't need it: the solution is the only one even among lakes of any size.
- It doesn't say what the grades are. There are three, by the kind of reasoning that a puzzle needs.
- SVG has no pages. The booklet is one file, with A4 pages one below the other. Chromium prints 600 pages in about 20 seconds, but its time grows with the square of their number. Should a long booklet be split into files?
- It doesn't say how many puzzles a booklet may have, so `--count` has no upper limit. A 7×7 puzzle takes about 25 KB of memory, and a count in the millions can use it all up. Should there be a limit, above which the count is refused?
- It doesn't say that a booklet's puzzles have to differ. They're made independently, so on a small grid one may come up twice: in about one booklet in eight at 3×3 with the usual count, and one in ten at 4×4 with `--count 100`. Should repeats be drawn again? A grid with too few different puzzles would then have to be refused.
- It doesn't say how many lakes may be hidden. The limit below rules out the only hard puzzles of four squares in a row, which hide two, so that size is refused. Should tiny grids be let off it?

## Rules that must always hold
1. Every square belongs to a lake whose area equals its number.
2. Lakes of equal area never share a side.
3. A puzzle has exactly one solution, even allowing for extra lakes that contain no printed clue.
4. A key shows the solution of its puzzle, and highlights just the lakes that have no clue.
5. A grade is honest: its reasoning finishes the puzzle, and that of an easier grade doesn't.
6. The same seed and options make the same booklet.

## Other rules
- Every puzzle hides at least one lake, and at most one for each 20 squares, rounded up. Larger ones are preferred, and an easy puzzle's have one or two squares. Every other lake keeps a clue.
- The forced moves that follow a hard puzzle's supposition need only easy or medium reasoning, and never a second supposition.
- A puzzle's page doesn't say how many lakes are hidden.
- Grades come easiest first, in whatever order they were asked for, and `--count` is for each grade.
- A side is at most 30 squares, since smaller squares than that gives (6 mm) are too small to write in.
- If 1,000 attempts find no puzzle of a grade, nothing is printed or saved. That has only been seen on grids where none keeps these rules, all of four squares or fewer: easy on two squares, medium on one to four, and hard on a single row or column of one, three or four.
- A page is A4 to the nearest pixel (794×1123, or 210.1×297.1 mm), and is printed in the same place on each sheet, however long the booklet is.
- `--out` replaces a file that's already there.
- Neither the cover's map nor its example is the solution of one of the booklet's puzzles. The example is always the same 4×4 puzzle, unless that rules it out.
