"""Paints an SVG onto paper, to tell where each mark lands and which is on top. Lengths are in mm.

It knows only what the booklet uses, and refuses the rest, since that might hide or move a mark.
"""
import math
import re
from collections import defaultdict, namedtuple

SVG = "{http://www.w3.org/2000/svg}"
INHERITED = {
    "fill", "stroke", "stroke-width", "stroke-linecap",
    "font-family", "font-size", "font-weight", "text-anchor",
}
PLACING = {"x", "y", "width", "height", "viewBox", "preserveAspectRatio", "overflow", "d"}

PIXEL = 25.4 / 96

# A letter's box is a guess, in parts of the font's size. It's wide for Helvetica and Georgia.
LETTER_WIDTH, ASCENT, DESCENT = 0.56, 0.75, 0.2

# `kind` is "fill", "line" or "text". `owner` is the picture that it's in, or else its own element.
Mark = namedtuple("Mark", "kind box color weight text owner")


class Box(namedtuple("Box", "left top right bottom")):
    def grown(self, by):
        return Box(self.left - by, self.top - by, self.right + by, self.bottom + by)

    def holds(self, other):
        return self.around([other]) == self

    def meets(self, other):
        return (self.left < other.right and other.left < self.right
                and self.top < other.bottom and other.top < self.bottom)

    def around(self, others):
        lefts, tops, rights, bottoms = zip(self, *others)
        return Box(min(lefts), min(tops), max(rights), max(bottoms))


class View(namedtuple("View", "x y across down")):
    """Says where an element's own origin and units are on the paper."""

    def point(self, x, y):
        return self.x + x * self.across, self.y + y * self.down

    def box(self, x, y, width=0, height=0):
        edges = *self.point(x, y), *self.point(x + width, y + height)
        return Box(*(round(edge, 6) for edge in edges))


def length(text):
    """Returns a length in the units of the view that it's in. The outermost view's are pixels."""
    return float(text[:-2]) / PIXEL if text.endswith("mm") else float(text.removesuffix("px"))


def number(element, name):
    return length(element.get(name, "0"))


def shapes(element):
    """Yields the kind, x, y, width and height of each part of a rect or a path."""
    if element.tag == SVG + "rect":
        x, y, width, height = (number(element, name) for name in ["x", "y", "width", "height"])
        yield "fill", x, y, width, height
        yield from [("line", x, y + down, width, 0) for down in (0, height)]
        yield from [("line", x + across, y, 0, height) for across in (0, width)]
        return
    for part in element.get("d").split("M")[1:]:
        found = re.fullmatch(r"(\d+) (\d+)(?:h(\d+))?(?:v(\d+))?(h-\3z)?", part)
        x, y, width, height = (int(digits or 0) for digits in found.groups()[:4])
        assert bool(found[5]) == bool(width and height), part
        yield "fill" if found[5] else "line", x, y, width, height


class Paper:
    def __init__(self, root):
        self.view = View(0, 0, PIXEL, PIXEL)
        self.marks, self.frames, self.nearby = [], {}, defaultdict(list)
        self.paint(root, self.view, {"fill": "black", "stroke": "none"}, [])
        for mark in self.marks:
            left, top, right, bottom = (int(edge // 10) for edge in mark.box)
            for x in range(left, right + 1):
                for y in range(top, bottom + 1):
                    self.nearby[x, y].append(mark)

    def sheet(self, index):
        """Returns the part of the picture that a browser prints on one sheet."""
        width, height = self.sheet_pixels
        return self.view.box(0, index * height, width, height)

    def at(self, x, y):
        """Returns the marks that cover a point, with the one that shows first."""
        marks = self.nearby[int(x // 10), int(y // 10)]
        return [mark for mark in reversed(marks) if mark.box.meets(Box(x, y, x, y))]

    def paint(self, element, view, style, parents):
        assert set(element.attrib) <= INHERITED | PLACING, element.attrib
        style = style | {name: value for name, value in element.items() if name in INHERITED}
        tag = element.tag.removeprefix(SVG)
        x, y = number(element, "x"), number(element, "y")
        if tag == "svg":
            width, height = number(element, "width"), number(element, "height")
            self.frames[element] = view.box(x, y, width, height)
            *origin, across, down = map(float, element.get("viewBox", f"0 0 {width} {height}").split())
            is_stretched = element.get("preserveAspectRatio") == "none"
            assert origin == [0, 0] and (is_stretched or math.isclose(across * height, down * width))
            view = View(*view.point(x, y), view.across * width / across, view.down * height / down)
            assert math.isclose(view.across, view.down, rel_tol=1e-4), "the squares aren't square"
            parents = parents + [element]
        elif tag == "text":
            size = float(style["font-size"])
            width = len(element.text) * size * LETTER_WIDTH
            x -= width * {"start": 0, "middle": 0.5, "end": 1}[style.get("text-anchor", "start")]
            box = view.box(x, y - size * ASCENT, width, size * (ASCENT + DESCENT))
            self.add("text", box, style["fill"], style.get("font-weight"), element, parents)
        elif tag in ("rect", "path"):
            for kind, *shape in shapes(element):
                weight = float(style.get("stroke-width", 1)) * view.across if kind == "line" else 0
                color = style["stroke" if kind == "line" else "fill"]
                self.add(kind, view.box(*shape).grown(weight / 2), color, weight, element, parents)
        elif tag == "style":
            # Chromium rounds a sheet's size up to whole pixels.
            size = re.fullmatch(r"@page { size: (\S+) (\S+); margin: 0 }", element.text).groups()
            self.sheet_pixels = [math.ceil(length(side)) for side in size]
        else:
            assert tag in ("g", "title"), tag
        for child in element:
            self.paint(child, view, style, parents)

    def add(self, kind, box, color, weight, element, parents):
        if color == "none":
            return
        for parent in parents:
            is_whole = parent.get("overflow") == "visible" or self.frames[parent].holds(box)
            assert is_whole, f"{box} is cut off"

        # The parents are the booklet, a page, and perhaps a picture.
        owner = parents[2] if len(parents) > 2 else element
        self.marks.append(Mark(kind, box, color, weight, element.text, owner))


def contrast(a, b):
    """Returns the ratio of two colors' brightness, as WCAG defines it. It's 1 if they're alike in gray."""
    def brightness(color):
        levels = [byte / 255 for byte in bytes.fromhex(color.replace("white", "#ffffff")[1:])]
        red, green, blue = (c / 12.92 if c <= 0.04045 else ((c + 0.055) / 1.055) ** 2.4 for c in levels)
        return 0.2126 * red + 0.7152 * green + 0.0722 * blue + 0.05

    darker, lighter = sorted([brightness(a), brightness(b)])
    return lighter / darker
