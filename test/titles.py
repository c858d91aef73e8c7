#!/usr/bin/env python3
"""Opens titled booklets in Chromium, and measures their titles and footers in real fonts."""
import html
import json
import re
import subprocess
import unicodedata
from pathlib import Path

import chromium
from program import PROGRAM

# Each booklet is measured in its own fonts, and in the wide ones that a browser may fall back on.
# Lengths are in tenths of a millimeter.
MEASURE = """
const report = [];
for (const source of booklets) {
  const picture = new DOMParser().parseFromString(source, "image/svg+xml");
  const tags = [...new Set([...picture.querySelectorAll("*")].map(element => element.localName))];
  const tab = picture.title, root = document.body.appendChild(picture.documentElement);
  const title = root.querySelector("text[font-family]");
  const [footer, number] = [...root.lastElementChild.children].slice(-2);
  const measure = element => {
    const box = element.getBBox();
    return {
      text: element.textContent, shown: element.getNumberOfChars(),
      size: +element.getAttribute("font-size"), left: box.x, right: box.x + box.width,
    };
  };
  for (const [serif, sans] of [["", ""], ["DejaVu Serif", "DejaVu Sans"]]) {
    title.style.fontFamily = serif;
    root.style.fontFamily = sans;
    report.push({tags, tab, title: measure(title), footer: measure(footer), number: measure(number)});
  }
  root.remove();
}
document.body.textContent = JSON.stringify(report);
"""
SEED = -2**63  # The longest.


def booklet(title):
    arguments = ["-g", "easy", "-n", "1", "--width", "3", "--seed", str(SEED), "--title", title]
    return subprocess.check_output([PROGRAM, *arguments]).decode()


def measure(titles):
    """Returns each title twice, with what the browser made of it in each pair of fonts."""
    booklets = json.dumps([booklet(title) for title in titles]).replace("<", "\\u003c")
    Path("titles.html").write_text(f"<!doctype html><body><script>const booklets = {booklets};{MEASURE}</script>")
    page = chromium.open_file("titles.html", "--dump-dom")
    report = json.loads(html.unescape(re.search("<body>(.*)</body>", page, re.S)[1]))
    return zip([title for title in titles for _ in range(2)], report, strict=True)


chromium.skip_if_missing()

fitting = ["1", "Lakes of the Right Size", "Puzzles for June", "Åland, Öland, Småland", "Озёра для Маши", "No.   7", "Ἥρα"]
markup = ['Lakes & <Ponds>, "Vol. 2"', "</title></text><script>x()</script>", "<!-- ]]> &amp; &#60; '", "\uffff"]
long = ["Lakes of Åland, Öland and Småland, no. 7", "W" + " " * 38 + "W", "W" * 12, "A\u030a" * 20]
long += ["\u1f2a" * 14, "Ὦ Ἥλιε, Ὦ Ἥρα, Ὦ Ἕλληνες"]
long += [pair * count for pair in ["f’", "Ra", "O-", "“V", "jW", "Wď"] for count in (8, 20)]
blocks = [(0x21, 0x7F), (0xA1, 0x180), (0x391, 0x3A2), (0x3A3, 0x3CF), (0x400, 0x460)]
letters = [chr(code) for block in blocks for code in range(*block)] + list("ΈΉΊΎƠỚệǣ–—’“…€湖🎂")

# Every Greek capital that has marks, typed as one character and as several.
greek = [chr(code) for code in [*range(0x386, 0x3AC), *range(0x1F00, 0x2000)] if chr(code).istitle()]
marked = [letter for letter in greek if unicodedata.decomposition(letter)]
long += [unicodedata.normalize("NFD", letter) * 10 for letter in marked]
letters += marked

for title, seen in measure(fitting + markup + [letter * 40 for letter in letters] + long):
    cover, footer, number = seen["title"], seen["footer"], seen["number"]
    words = title.replace("\uffff", "\ufffd")
    assert set(seen["tags"]) == {"svg", "title", "style", "rect", "path", "g", "text"}, seen
    assert seen["tab"] == re.sub(" +", " ", words), seen
    assert (cover["text"], footer["text"]) == (words, f"{words}, seed {SEED}"), seen
    assert all(line["shown"] == len(line["text"].encode("utf-16-le")) // 2 for line in [cover, footer]), seen

    assert 150 <= cover["left"] and cover["right"] <= 2100 - 150, seen
    assert abs((cover["left"] + cover["right"]) / 2 - 1050) < 10, seen
    assert cover["size"] == 150 if title in fitting else 34 <= cover["size"] <= 150, seen
    assert footer["right"] + 30 <= number["left"] and footer["size"] >= 24, seen
