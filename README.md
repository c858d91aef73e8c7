# Lakes of the Right Size

This program makes booklets of Fillomino puzzles for you to print, with a key to each. The reader writes a number in every square, so as to divide the grid into lakes. A lake is a group of squares joined side to side, and each of them shows the lake's area. Lakes of equal area never share a side, and some lakes have no clue at all. Every puzzle has exactly one solution.

Here is a small puzzle, with a `.` for each blank square, and its key. No clue gave away the lake of two, so the key marks it with stars. A printed key shows such hidden lakes in gold.

    Puzzle 1, easy        Key 1
    .  5  4  4            2* 5  4  4
    .  .  .  4            2* 5  4  4
    1  .  .  5            1  5  5  5

## Making a booklet

Run these in the project's folder. The first builds the program as tmp/main, and the second makes four puzzles of each grade in a few seconds.

    stet build
    tmp/main --out tmp/lakes.svg

The booklet is one SVG with a cover, the puzzles and the keys. Open it in a browser, and print it on A4. Each page shows the seed, which with the same options makes the same booklet again.

You can choose the grade, the number of puzzles, their size and the seed. Without `--out`, the booklet goes to standard output, and `--text` writes it as plain text. The second of these commands prints the puzzle above.

    tmp/main --grade hard --count 2 --width 14 --height 9 --seed 7 > tmp/hard.svg
    tmp/main --text --grade easy --count 1 --width 4 --height 3 --seed 3

A side can be up to 30 squares, and a hard 30×30 takes about 15 seconds. `tmp/main --help` lists every option.

The program exits with 1 if the grid is too small for the grade or the file can't be saved, with 2 for a wrong option, and with 102 if `--count` is so large that memory runs out.

## The grades

| Grade | Usual size | The reasoning that it needs |
|-|-|-|
| easy | 7×7 | A lake has only one way to grow, or only one number fits a gap of one or two squares. |
| medium | 9×9 | A lake would run out of room without some square, or only one number fits a gap of up to nine squares. |
| hard | 11×11 | Suppose a number, and follow up to eight forced moves to a contradiction. |

In full, the hard grade takes the ways that one lake can grow, or the numbers that fit one square of a gap of up to nine. If all but one fail, it writes that one. A supposition fails if up to eight easy or medium moves, anywhere and in any order, leave a lake without room, or such a square without a number.

## A title of your own

    tmp/main --title 'Puzzles for June' --out tmp/june.svg

`--title TEXT` takes the place of "Lakes of the Right Size" on the cover, in the footers, on the browser's tab and in the first line of `--text`. Any seed still follows it. It works with `--from` and `--out`, and never changes the puzzles. A long title gets smaller type, so that it stays on one line and 15 mm from the cover's edges. The browser picks the font, so a title's width is only estimated. Some scripts, such as Arabic and Hebrew, come out smaller than they need, and a few very wide signs, such as `‱` and `⸻`, can leave the page.

Spaces at either end are dropped, and what's left has to be 1 to 40 Unicode code points, which are shown as typed. The program exits with 2, and prints and saves nothing, if the title is empty, too long or not UTF-8, if it has a control character such as a tab or a line break, or with `--check`.

## Puzzles that you bring

You can also check puzzles from files, and set them as a booklet. These commands save a run as text, write one puzzle by hand, print a verdict on each puzzle, and then put them all in one booklet.

    tmp/main --text --count 1 --seed 5 --out tmp/run.txt
    printf '3 . . . . 1\n' > tmp/mine.txt
    tmp/main --check --from tmp/run.txt --from tmp/mine.txt
    tmp/main --from tmp/run.txt --from tmp/mine.txt --out tmp/best.svg

### The form of a file

`--from FILE` reads puzzles as `--text` writes them, and `-` is standard input. A square is `.` or a digit from 1 to 9, set apart by spaces or tabs. An empty line ends a grid, and so does a heading, which starts with `Lakes`, `Puzzle` or `Key`. A grid directly under `Key` is skipped, and grades and keys are worked out afresh. Keys have no blank squares, so a `.` square there is a bad row. When you join files, put an empty line between them.

A line is skipped as a title, anywhere in a file, if all of these hold:
- It starts the file or follows an empty line.
- One or more empty lines follow it, and then a `Puzzle` heading.
- It has no `.` that stands alone as a square does.

A whole booklet's first line is its title, whatever it says, so long as `Puzzle 1` still follows it and `Key 1` is still there.

### Verdicts

`--check` prints `FILE:LINE: VERDICT` for each puzzle:

| Verdict | What it means |
|-|-|
| `medium, 2 hidden` | It's fit. This is the easiest grade that finishes it, and its number of hidden lakes. |
| `no solution` | There's none, even with clueless lakes of any size. |
| `more than one solution` | Two of them follow, with `or` between. A clue is needed where they differ. |
| `too hard` | It has one solution, which follows, but the hard grade's reasoning doesn't finish it. |
| `undecided` | The program gave up before it could tell. |

Unless it's `undecided`, a puzzle gets the same kind of verdict and the same grade however it's turned or mirrored.

The slowest verdicts that have been seen took a few seconds. A quick solver tries the grades first. If it gets stuck, a search looks for solutions, and unless that finds two, or shows that there are none, a full solver tries every supposition. The search and the full solver each give up after a fixed amount of work, which is the same on every machine, and which NOTES.md describes. Neither gives up on a grid of 25 squares or fewer.

### A booklet of your puzzles

Without `--check`, the puzzles become a booklet with no seed, easiest grade first and otherwise in the order read. Sizes may be mixed. If any puzzle is unfit, there's no booklet, and the verdicts on those go to standard error.

If a fit puzzle has the same width, height and solution as an earlier fit one, `FILE:LINE: same solution as FILE:LINE` goes to standard error, naming the earliest. That's so with `--check` too. The puzzle stays in, and the exit code doesn't change. Runs with the same seed and size often share solutions, so give each its own seed.

With or without `--check`, the program exits with 1 if a puzzle is unfit, and with 2 if a file can't be read, has a bad row or has no puzzle. `--from` doesn't go with `--grade`, `--count`, `--width`, `--height` or `--seed`, and `--check` doesn't go with `--text`, `--out` or `--title`.

## How sure it is

`stet prove` checks the proofs, and `stet test --scripts` runs the tests. The proofs rest on the rules as src/rules.stet words them. They don't show that the program finishes. They also stop short of input and output: reading options and files, drawing the pages and writing the text are only tested.

### What is proved

- No puzzle has a second solution, even with extra lakes of any size that contain no clue.
- The verdicts `no solution`, `more than one solution` and `too hard` are never wrong about the solutions, and a puzzle that's called fit has exactly one. That too allows for clueless lakes of any size. The count in `2 hidden` is only tested.
- A grid of 25 squares or fewer is never `undecided`.
- Two squares are neighbors just when they share a side.
- The lakes that are picked for a key to highlight are just those that have no clue.
- The program's reasoning finishes a puzzle at its grade, and gets stuck at each easier one. A puzzle is only `too hard` if the full solver ran to its end, and got stuck. The quick solver follows a supposition for at most eight moves. It's only tested that the full solver keeps to eight too, and that both reason as the table of grades says.
- A made booklet has a puzzle for each grade and size on its list, in that order. Working out that list from the options is only tested.
- Sorting brought puzzles puts the easiest first, and loses or adds none. That every fit puzzle gets that far, that those of one grade keep their order, and that an unfit one stops the booklet are only tested.
- The places for puzzles and keys are at least 15 mm from a page's edges and don't overlap, and each has room above it for a caption. That every puzzle and key gets a place of its own is only tested, and so is the cover's layout.
- Putting a title on a booklet changes neither its seed nor its puzzles, with their order, grades and solutions. That the title has no say in making them is only tested.
- A title or a footer gets the largest type, up to the usual size, at which an estimate of its width fits the room that it's given. That it really fits isn't proved, and the estimate can be too low or too high.

### What is checked on every run

The program throws away what fails one of these checks, and is proved to let none of it through:
- A solution keeps the clues, every square is in a lake whose area equals its number, and equal lakes never share a side. That goes for those in a verdict too, and its two solutions differ.
- A made puzzle has the grade that was asked for, and a hidden lake.
- The lakes that the cover draws, in its map and its example, aren't the solution of one of the puzzles.

### What is only tested

- The rules mean what the spec says. Small grids are compared with src/rules_model.tests, a model that tries every set of walls.
- The grades are those of the table. src/grade_model.tests is a model of someone who reasons by it. Easy and medium reasoning have to fill in just what the model does, and it checks each forced move of a made puzzle's suppositions. On grids of up to 25 squares it tries every chain of eight moves, and a verdict's grade, or `too hard`, has to be the model's.
- Turning or mirroring a puzzle doesn't change its grade, and a true clue never makes it harder.
- The maker finds a puzzle, and keeps to the limits in NOTES.md on the number and size of hidden lakes.
- A seed makes the same booklet each time, also on one core, and a booklet's puzzles are independent of each other. test/seeds.py holds two booklets to what they've always been.
- The options, the rules for a title, the warning about the same solution, the plain text and saving all work as this page says.
- A booklet's text reads back as the same puzzles, grades and keys, whatever its title, and puzzles can be picked from it. No row with a blank square is skipped without a word, unless it's a whole booklet's title.
- The search ends in good time, and seldom gives up. test/verdicts.py drops or changes a clue in made puzzles of the usual sizes, and allows one in twenty to be undecided. In a trial of 2,400, none was. It also checks verdicts on 5×5 grids with a search of its own.
- Puzzles of mixed sizes share pages, so that a 30×30 among twelve 7×7s adds at most four.
- The pages show the right clues, numbers, shores and gold lakes, and nothing is covered, cut off or too small. test/read_back.py reads them out of the SVG, and solves the smaller puzzles with a search of its own. test/largest.py reads back 30×30 grids, and test/brought.py reads back mixed sizes. They use no browser: test/paper.py works out what ends up on top, and estimates how wide a line of text is.
- A title is shown as words and never as markup, and keeps clear of the cover's margins and the page numbers, apart from the rare letters and signs that this page and NOTES.md mention. test/titles.py measures about 700 titles in Chromium, in the usual fonts and in DejaVu. Most are in Latin, modern Greek and Cyrillic letters, or Greek capitals with marks. Georgia and East Asian fonts haven't been measured, since they weren't at hand.
- Each page is printed in place on a sheet of its own. test/printed.py prints 151 pages in Chromium. No other browser has been tried, and no real printer.

The two scripts that use Chromium are skipped if it isn't installed.
