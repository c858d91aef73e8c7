# Notes

## Open questions about the spec
None.

## Rules that must always hold
1. Every square belongs to a lake whose area equals its number.
2. Lakes of equal area never share a side.
3. A puzzle has exactly one solution, even allowing for extra lakes that contain no printed clue.
4. A key shows the solution of its puzzle, and highlights just the lakes that have no clue.
5. A grade is honest: its reasoning finishes the puzzle, and that of an easier grade doesn't.
6. The same seed and options make the same booklet, and so do the same brought puzzles.
7. A verdict is never false, allowing for clueless lakes of any size.
8. Whatever a file says, a booklet has only puzzles that keep rules 1 to 5.
9. A booklet's text, read back, gives the same puzzles, grades and keys, whatever its title.
10. A title never changes which puzzles a booklet has, or their order, grades or keys.
11. Whatever the title, the SVG opens in a browser, and shows it as words and never as markup.
12. Unless it's `undecided`, a puzzle gets the same kind of verdict and the same grade however it's turned or mirrored.

## Other rules
- A made puzzle's lakes have 1 to 9 squares, so that every number is one digit. Readers aren't told that and don't need it.
- Every made puzzle hides at least one lake, and at most one for each 20 squares, rounded up, even on a tiny grid. Larger ones are preferred, and an easy puzzle's have one or two squares. Every other lake keeps a clue. A brought puzzle may hide any number, or none.
- `--count` has no upper limit. A 7×7 puzzle takes about 25 KB of memory.
- Puzzles are made independently, so on a small grid one may come up twice.
- A forced move fills one square. A made hard puzzle only needs the chains of them that the quick solver finds, while a brought one may need any.
- A puzzle's page doesn't say how many lakes are hidden.
- Grades come easiest first, in whatever order they were asked for, and `--count` is for each grade.
- A side is at most 30 squares, since smaller squares than that gives (6 mm) are too small to write in.
- If 1,000 attempts find no puzzle of a grade, nothing is printed or saved. That has only been seen on grids where none keeps these rules, all of four squares or fewer: easy on two squares, medium on one to four, and hard on a single row or column of one, three or four.
- A page is A4 to the nearest pixel (794×1123, or 210.1×297.1 mm), and is printed in the same place on each sheet, however long the booklet is.
- A booklet is one file, however long. Chromium prints 600 pages in about 20 seconds, but its time grows with the square of their number.
- `--out` replaces a file that's already there, even one that `--from` names.
- Neither the cover's map nor its example is the solution of one of the booklet's puzzles. The example is always the same 4×4 puzzle, unless that rules it out.
- Booklets of brought puzzles have the map of seed 0, unless that's ruled out in the same way. If they rule out ten examples in a row, theirs is 5×5.
- A heading starts in a line's first column. A line of only spaces and tabs is blank, and a blank line after a `Key` heading makes the next grid a puzzle. Headings and keys needn't be UTF-8, and a byte order mark is ignored.
- A grid with no `.` square can't be told from a key, so directly under one it's skipped without a word.
- Every file is read before any puzzle is judged, and only the first mistake is reported. A grid that's too tall is reported at its 31st row.
- Standard input can be read once, so a second `--from -` has no puzzle.
- When unfit puzzles stop a booklet, their verdicts on standard error are just as `--check` prints them, with their solutions. Warnings about the same solution come first.
- A solution that's turned or mirrored doesn't count as the same one.
- Brought puzzles of mixed sizes stay in their order, on as few pages as that allows.
- A title may look like a row of squares. A file is a whole booklet if its first line is followed by one blank line and a `Puzzle 1,` heading that isn't itself a title, and it has a `Key 1` line. A title that's read isn't kept for the new booklet.
- Only plain spaces (U+0020) are dropped from a title's ends, so a tab there is refused. The control characters are Unicode's (Cc), and its line and paragraph separators. Joiners and direction marks are allowed.
- `--title` takes the next argument, even one that starts with a dash.
- Spaces in a row are kept on the cover and in the footers, though a browser's tab shows them as one. U+FFFE and U+FFFF, which XML forbids, become U+FFFD in the SVG.
- The browser chooses the font, so a title fits if it would in the widest likely one, DejaVu Serif. That's about 23 ordinary letters. Emoji, and scripts other than Latin, Greek, Cyrillic and the East Asian ones, are allowed 1.3 times the type's size for each character. A Greek capital with a breathing or a grave accent is allowed 0.36 more than a plain one.
- A footer that might reach the page number gets smaller type too.
