# Notes

## Open questions about the spec
None.

## Rules that must always hold
1. Every square belongs to a lake whose area equals its number, and lakes of equal area never share a side.
2. A puzzle has exactly one solution, even allowing for extra lakes that contain no printed clue.
3. A key shows the solution of its puzzle, and highlights just the lakes that have no clue.
4. A grade is honest: its reasoning finishes the puzzle, and that of an easier grade doesn't.
5. Whatever a file says, a booklet has only puzzles that keep rules 1 to 4.
6. A verdict is never false, allowing for clueless lakes of any size. Unless it's `undecided`, its kind and its grade are the same however the puzzle is turned or mirrored.
7. The same seed and options make the same booklet, and so do the same brought puzzles.
8. A booklet's text, read back, gives the same puzzles, grades and keys, whatever its title.
9. A title never changes which puzzles a booklet has, or their order, grades or keys. Whatever it is, the SVG opens in a browser, and shows it as words and never as markup.

## Other rules

### Made puzzles
- A made puzzle's lakes have 1 to 9 squares, so that every number is one digit.
- It hides at least one lake, and at most one for each 20 squares, rounded up. Larger ones are preferred, and an easy puzzle's have one or two squares. A brought puzzle may hide any number, or none.
- A forced move fills one square. A made hard puzzle only needs the chains of them that the quick solver finds, while a brought one may need any.
- Puzzles are made independently, so on a small grid one may come up twice.
- Grades come easiest first, in whatever order they were asked for. `--count` is for each grade, and has no upper limit. A 7×7 puzzle takes about 25 KB of memory.
- If 1,000 attempts find no puzzle of a grade, nothing is printed or saved. That has only been seen on grids where none keeps these rules: easy on two squares, medium on one to four, and hard on a single row or column of one, three or four.

### Pages
- A page is A4 to the nearest pixel (794×1123, or 210.1×297.1 mm), and is printed in the same place on each sheet. A puzzle's squares are at least 6 mm wide, which is why a side has at most 30.
- A booklet is one file, however long. Chromium prints 600 pages in about 20 seconds, but its time grows with the square of their number. `--out` replaces a file that's already there, even one that `--from` names.
- Puzzles of mixed sizes share pages, in their order. Shallow puzzles over 20 squares wide get a page each, even where two would fit.
- A puzzle's page doesn't say how many lakes are hidden.
- Neither the cover's map nor its example is the solution of one of the booklet's puzzles. Unless that rules them out, the example is always the same 4×4 puzzle, and a booklet of brought puzzles has the map of seed 0. If brought puzzles rule out ten examples in a row, theirs is 5×5.

### Reading files
- A heading starts in a line's first column. A line of only spaces and tabs is empty, and an empty line after a `Key` heading makes the next grid a puzzle. Headings and keys needn't be UTF-8, and a byte order mark is ignored.
- A grid with no `.` can't be told from a key, so one that's joined directly under a key is skipped without a word.
- A file is a whole booklet if its first line is followed by one empty line and a `Puzzle 1,` heading that isn't itself a title, and it has a `Key 1` line. A title that's read isn't kept for the new booklet.
- Every file is read before any puzzle is judged, and only the first mistake is reported. A grid that's too tall is reported at its 31st row.
- Standard input can be read once, so a second `--from -` has no puzzle.

### Verdicts
- The search gives up after 30 million units of work, which take about a second. Looking at a square costs 20 + n² + n³/20 units, where n is its number or 0, and a guess costs one for each square of the grid.
- The full solver gives up after 30 million units of its own, which take about two seconds: 2 for each square that a move may affect, n² more for a lake of n, and 40 more for a square of a gap.
- The quick solver has no limit, and has taken up to two seconds on a 30×30. On 25 squares or fewer, where nothing has a limit, the slowest search and the slowest full solve that have been found each took under a second.
- When unfit puzzles stop a booklet, their verdicts on standard error are just as `--check` prints them, with their solutions. Warnings about the same solution come first.
- A solution that's turned or mirrored doesn't count as the same one.

### Titles
- `--title` takes the next argument, even one that starts with a dash.
- Only plain spaces (U+0020) are dropped from a title's ends, so a tab there is refused. The control characters are Unicode's (Cc), and its line and paragraph separators.
- Joiners and direction marks are allowed. So a right-to-left override (U+202E) in a title reverses the seed in the footers.
- Spaces in a row are kept on the cover and in the footers, though a browser's tab shows them as one. U+FFFE and U+FFFF, which XML forbids, become U+FFFD in the SVG.
- A title, or a footer that might reach the page number, gets smaller type unless it would fit in the widest likely font. For a title that's DejaVu Serif, in which about 23 ordinary letters fit. Emoji, and scripts other than Latin, Greek, Cyrillic and the East Asian ones, are allowed 1.3 times the type's size for each character. A Greek capital with a breathing or a grave accent is allowed 0.36 more than a plain one.
- A long run of a few rare letters, such as `ῄ` (U+1FC4), can pass the cover's margin.
