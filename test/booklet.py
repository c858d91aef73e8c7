"""Reads a booklet's SVG as a reader would see it, and checks it against the spec."""
import re
from itertools import combinations, islice, product
from xml.etree import ElementTree

from lakes import lake_at, solutions
from paper import PIXEL, SVG, Paper, contrast
from program import cells_in, run

GOLD = "#f7bd45"
UNIT = 100
TITLE = "Lakes of the Right Size"
MARGIN = 5  # Printers leave about this many millimeters blank.


def figures(root, word):
    """Returns the pictures whose captions are `word 1`, `word 2` and so on."""
    found = []
    for page in root.findall(SVG + "svg"):
        for caption, picture in zip(page, page[1:]):
            if caption.text == f"{word} {len(found) + 1}":
                found.append(picture)
    return found


def square_at(x, y):
    return int(x) // UNIT, int(y) // UNIT


def numbers_in(picture):
    return {square_at(t.get("x"), t.get("y")): int(t.text) for t in picture.iter(SVG + "text")}


def strokes(picture, attribute):
    """Returns the square at which each stroke of a path starts, and its direction."""
    path = picture.find(f"{SVG}path[{attribute}]").get("d")
    return {(square_at(x, y), way) for x, y, way in re.findall(r"M(\d+) (\d+)([hv])", path)}


def check_key(clues, key, width, height):
    """Returns the squares of the hidden lakes, and the sides that are shores."""
    numbers = numbers_in(key)
    assert set(numbers) == {(x, y) for x in range(width) for y in range(height)}
    assert clues.items() <= numbers.items()

    lakes = {lake_at(numbers, square) for square in numbers}
    assert all(numbers[square] == len(lake) for lake in lakes for square in lake)

    hidden = {square for lake in lakes if lake.isdisjoint(clues) for square in lake}
    assert hidden == {square for square, _ in strokes(key, f"@fill='{GOLD}'")}

    shores = {
        ((x, y), way)
        for (x, y), number in numbers.items()
        for other, way in [((x, y - 1), "h"), ((x - 1, y), "v")]
        if numbers.get(other, number) != number
    }
    assert strokes(key, "@stroke-linecap") == shores
    return hidden, shores


def check_what_shows(paper, picture, clues, numbers, gold, shores):
    """Looks at what ends up on top, in each square of a picture and on the sides between them."""
    frame = paper.frames[picture]
    width, height = (int(length) // UNIT for length in picture.get("viewBox").split()[2:])
    side = (frame.right - frame.left) / width
    assert side >= (4 if shores is not None else 6) - 1e-6, "the squares are too small"

    def top(x, y):
        return paper.at(frame.left + x * side, frame.top + y * side)[0]

    for x, y in product(range(width), range(height)):
        ground, middle = top(x + 0.15, y + 0.15), top(x + 0.5, y + 0.5)
        assert ground.kind == "fill" and ground == top(x + 0.85, y + 0.85)
        if (x, y) in gold:
            assert ground.color == GOLD, f"no gold shows at {x, y}"
        else:
            assert contrast(ground.color, "white") < 1.2 and contrast(ground.color, GOLD) > 1.4

        if (x, y) in numbers:
            assert (middle.kind, middle.text) == ("text", str(numbers[x, y]))
            assert (middle.weight == "bold") == ((x, y) in clues)
            assert 0.4 <= (middle.box.bottom - middle.box.top) / side <= 0.8
            assert contrast(middle.color, ground.color) >= 3
        else:
            assert middle == ground

        for way, line, is_edge in [("h", top(x + 0.5, y), y == 0), ("v", top(x, y + 0.5), x == 0)]:
            is_heavy = is_edge or ((x, y), way) in (shores or ())
            assert line.kind == "line" and (line.weight > side / 20) == is_heavy
            assert contrast(line.color, "white") >= (4.5 if is_heavy else 2)


def check_puzzle(paper, puzzle, key, width, height, search, is_made=True):
    clues, answer = numbers_in(puzzle), numbers_in(key)
    hidden, shores = check_key(clues, key, width, height)
    assert hidden or not is_made
    assert puzzle.get("viewBox") == key.get("viewBox") == f"0 0 {width * UNIT} {height * UNIT}"
    check_what_shows(paper, puzzle, clues, clues, gold=set(), shores=None)
    check_what_shows(paper, key, clues, answer, hidden, shores)
    if search:
        assert list(islice(solutions(set(answer), clues), 2)) == [answer]


def check_pages(paper, root, footer):
    """Each page fills the A4 sheet that it's printed on, and nothing on it is on top of anything else."""
    pages = root.findall(SVG + "svg")
    first, last = paper.sheet(0), paper.sheet(len(pages) - 1)
    assert abs(first.right - 210) < PIXEL / 2 and abs(first.bottom - 297) < PIXEL / 2
    assert paper.frames[root] == first.around([last]), "the pages don't end where the sheets do"
    for index, page in enumerate(pages):
        sheet = paper.sheet(index)
        assert paper.frames[page] == sheet, f"page {index + 1} is out of place"

        own = set(page.iter())
        ground, *marks = (mark for mark in paper.marks if mark.owner in own)
        assert (ground.box, ground.color) == (sheet, "white")
        assert [mark.text for mark in marks[-2:]] == [footer, str(index + 1)]

        boxes = {}
        for mark in marks:
            boxes[mark.owner] = mark.box.around([boxes.get(mark.owner, mark.box)])
            assert mark.owner in paper.frames or contrast(mark.color, "white") >= 4.5, mark
        assert all(sheet.grown(-MARGIN).holds(box) for box in boxes.values())
        for a, b in combinations(boxes.values(), 2):
            assert not a.meets(b), f"{a} and {b} overlap on page {index + 1}"


def check_booklet(arguments, sizes, search=False):
    print(arguments)
    svg = run(arguments)
    root = ElementTree.fromstring(svg)
    paper = Paper(root)
    seed = re.search(r"--seed (\S+)", arguments)
    check_pages(paper, root, f"{TITLE}, seed {seed[1]}" if seed else TITLE)

    puzzles, keys = figures(root, "Puzzle"), figures(root, "Key")
    assert len(puzzles) == len(keys) == len(sizes)
    for puzzle, key, size in zip(puzzles, keys, sizes):
        check_puzzle(paper, puzzle, key, *size, search, is_made=bool(seed))

    _map, example, example_key = root.find(SVG + "svg").findall(SVG + "svg")
    check_puzzle(paper, example, example_key, 4, 4, search=True)
    return svg


def check_against_text(svg, text):
    """Each puzzle and key is as --text prints it, and a puzzle is under the heading of its grade."""
    printed = re.findall(r"Puzzle \d+, (\w+)\n([\d. \n]+)", text.decode())
    root = ElementTree.fromstring(svg)
    headings = {picture: page.findtext(SVG + "text") for page in root for picture in page}
    for puzzle, (grade, rows) in zip(figures(root, "Puzzle"), printed, strict=True):
        assert headings[puzzle] == grade.title()
        clues = {square: int(cell) for square, cell in cells_in(rows).items() if cell != "."}
        assert numbers_in(puzzle) == clues

    printed = re.findall(r"Key \d+\n([\d* \n]+)", text.decode())
    for key, rows in zip(figures(root, "Key"), printed, strict=True):
        gold = {square for square, _ in strokes(key, f"@fill='{GOLD}'")}
        assert cells_in(rows) == {
            square: f"{number}*" if square in gold else str(number)
            for square, number in numbers_in(key).items()
        }
