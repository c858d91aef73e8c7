# Reviews

## 2027-01-09, of 118b3e0

Three bugs, all in how `--title` is set. I found none in the puzzles, grades, keys or verdicts.

**Tried:**
- Each grade on 76 grid shapes, up to 30 squares long, read back with `--from`, and the limits on hidden lakes.
- `--check` on about 1,600 grids: spoiled 30×30s, lattices of clues, blank grids and sparse small ones. The slowest took 0.7 s.
- Files that were joined, cut short, given twice, linked or piped, or had odd line ends or encodings. Saves through a link, onto the input and to a full disk. A failed save kept the old file.
- A 30×30 at each place among twelve 7×7s, and booklets of up to 30,000 puzzles.
- Titles that look like options, headings or rows, and bad UTF-8. About 2,100 titles measured in Chromium, which sets the cover in Liberation Serif here. Georgia wasn't at hand.

### Bugs
1. **Greek capitals with breathing marks take a title into the margin, or off the page.**
   - Input: `--title 'ἪἪἪἪἪἪἪἪἪἪἪἪἪἪ'` (14 of U+1F2A), or 30 of `Ἵ` (U+1F3D), which is narrower than `W`.
   - Right: at least 15 mm from the edges, as README.md and the ticket say. NOTES.md excepts only signs over 1.3 times the type's size, and these are 1.1 and 0.6.
   - Seen: the first is 214 mm wide and the second 245 mm, on a 210 mm page, so both ends are cut off. Some 55 such letters pass the margin when repeated. Real words did so only in DejaVu Serif, which NOTES.md says is allowed for: `Ἕλληνες Ἥρωες, Ἰούνιος 2027` is 13.3 mm from the edges, and `Ὦ Ἥλιε, Ὦ Ἥρα, Ὦ Ἕλληνες` 9.6 mm.
2. **Titles that fit easily are shrunk, to as little as 40%.**
   - Input: `--title 'ألغاز البحيرات لشهر يونيو'`, `--title 'חידות לחודש יוני'` or `--title 'Our Family 👨‍👩‍👧‍👦'`.
   - Right: size 150, since the ticket says "A title that fits keeps today's size". At 150 they'd take at most 158, 103 and 108 mm of the 180, even in DejaVu.
   - Seen: sizes 60, 95 and 118. The Arabic title is 62 mm wide, and not much taller than the rules below it (44). Armenian and Georgian titles that fit got 75. NOTES.md gives the allowance behind this, but the ticket doesn't allow it.
3. **A title can make every footer show the seed backwards.** It takes a rare character.
   - Input: `--seed 12345 --title $'June \u202eabc'`, with a right-to-left override, which is accepted.
   - Right: `, seed 12345` follows the title. README.md says that each page shows the seed that makes the booklet again.
   - Seen: the footer reads `June 54321 dees ,cba`.

### For the owner to decide
These follow the tickets or NOTES.md, but could hurt a user. Below, run.txt is any booklet that `--text` wrote.
- **Should joining files lose a puzzle without warning?** In `cat run.txt mine.txt | tmp/main --from -`, if mine.txt starts with a grid, that grid counts as part of run.txt's last key. It's left out, and the exit code is 0. `--check` skips it too. So it does a grid directly under a heading such as `Key West special`.
- **Should a one-row puzzle on the first line be skipped without warning?** This is NOTES.md's open question. Replace run.txt's title line by `2 . 2`, which has no solution: `--check` says nothing of it, and exits with 0.
- **Should a titled booklet be harder to reuse than an untitled one?** With `--title June`, its text exits with 2 once its keys are removed, or when it follows a blank line or another file's puzzles. The message speaks of squares, and not of the title. With `--title 1`, the title silently becomes a 1×1 puzzle.
- **Should "fits" mean in the widest font?** `Happy Birthday, Grandma!` gets size 128, though at 150 it would take 164 of the 180 mm in the font that Chromium used. In DejaVu Serif it wouldn't fit.
- **May very wide characters leave the page?** NOTES.md says that they can reach the margin. Twelve of `⟹` come within 6 mm of the edges, and twelve of `‱` or thirty of the Inuktitut letter `ᙱ` are cut off.

## 2027-01-09, second review, of 22a6757

Two more bugs, of which the first is a false verdict. The code hasn't changed since the review above, so its bugs and questions are still open. Below, a `/` separates a grid's rows.

**Tried:**
- About 2,900 made puzzles, turned and mirrored in all eight ways, and about 100,000 with one true clue added. No easy or medium puzzle got a harder grade.
- `too hard` verdicts on small grids, against a model of README.md's table of grades that I wrote for this review.
- Hill climbing for a slow search on eight shapes of 24 or 25 squares, which have no limit on the work. The slowest took 0.3 s. Also 30×30s that were turned or had holes, and long blank channels. The slowest of those took 1.1 s.
- 1,500 puzzles of each grade on each of 18 tiny shapes. The maker failed only where NOTES.md says that it does.
- Extreme and neighboring seeds, one seed with different grades, huge counts, malformed options, odd file names, and saving to a pipe or a device.
- The pages by eye in Chromium, for the usual booklet and for 1×6, 1×30, 30×1, 12×11 and 30×30 grids.

### Bugs
1. **A puzzle that the hard grade's reasoning finishes can be called `too hard`, and is then refused.** Turning a hard puzzle over, or giving it one more true clue, can be enough.
   - Input: `printf '1 . . .\n. 4 . 1\n4 4 . .\n\n4 4 . .\n. 4 . 1\n1 . . .\n' | tmp/main --check --from -`. The second grid is the first with its rows in reverse order. Or take `. 1 3 . / 2 . . 5 / . . . . / 1 5 . .`, and add its solution's 5 in row 4, column 3.
   - Right: `hard, 1 hidden` for all four. README.md says that `too hard` means that the hard grade's reasoning doesn't finish the puzzle, and gives that reasoning as "Suppose a number, and follow up to eight forced moves to a contradiction". In the second grid, row 2, column 1 has to be 4. Supposing 1, 2, 3 or 5 in row 1, column 3 then fails within four forced moves, which leaves 6, and the rest is forced.
   - Seen: the first of each pair is `hard, 1 hidden`, and the second is `too hard`. Without `--check`, that stops the booklet, with exit code 1.
   - How often: of the 60 hard 11×11s of `--seed 1 --count 60`, 8 are `too hard` in some orientation, and 4 with some added clue. Of 175 `too hard` verdicts on made 4×4s and 5×5s with a clue dropped, the table's reasoning finishes 112.
   - Note: the claim about `too hard` speaks of the program's solver, and not of the table, so it still holds. The ticket for `--check` wanted that reasoning "unchanged from today", and made booklets the same byte for byte, so the owner may prefer to change what README.md promises.
2. **Wide, shallow puzzles get a page each, though two would fit at the same size.** It only wastes paper.
   - Input: save `--text --seed 1 --count 1 --grade easy --height 3` with `--width 21` and with `--width 22`, and give both files to `--from`.
   - Right: one page for the two puzzles. NOTES.md says that brought puzzles of mixed sizes go on as few pages as their order allows.
   - Seen: two pages, each with one strip about 25 mm tall. Their keys share a page, at exactly the same size. Made booklets do it too: twelve 20×3s take 6 pages, and twelve 21×3s take 12.

### For the owner to decide
- **Should runs with the same seed share solutions?** Run `--text --seed 5 --count 1 --width 9` with `--grade easy` and with `--grade hard`. The clues differ, but the solution is the same in every square. With `--seed 2027 --count 40`, that goes for 10 to 16 of the 40, for each pair of grades. An editor who uses an issue's number as the seed, and joins such runs with `--from`, gets a booklet in which an easy puzzle gives away a hard one, with no warning. README.md promises independence only within a booklet that's made in one run.
