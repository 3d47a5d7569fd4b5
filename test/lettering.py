#!/usr/bin/env python3
"""Measures the built program's text in Liberation Sans, whose letters are as wide as Arial's."""
import csv
import functools
import io
import os
import random
import shutil
import struct
import subprocess
import sys
import unicodedata
from pathlib import Path
from xml.etree import ElementTree

SVG = "{http://www.w3.org/2000/svg}"
VALLEY = (Path(__file__).parent.parent / "examples/valley.csv").read_text()
PLOT_LEFT, PLOT_RIGHT, STRIP_LEFT = 72, 972, 648


def font_file(style):
    """Returns the file's bytes, or skips this script if the font isn't installed."""
    command = ["fc-list", "-f", "%{file}\n", f"Liberation Sans:style={style}"]
    paths = subprocess.check_output(command, text=True).splitlines() if shutil.which("fc-list") else []
    if not paths:
        Path(os.environ["SKIP_FILE"]).write_text("Liberation Sans isn't installed")
        sys.exit(0)
    return Path(paths[0]).read_bytes()


@functools.cache
def metrics(style):
    """Returns each character's width and each pair's kerning, as shares of the font's size."""
    data = font_file(style)

    def read(layout, at):
        return struct.unpack_from(">" + layout, data, at)

    def word(at):
        return read("H", at)[0]

    tables = dict(read("4s4xI", 12 + 16 * i) for i in range(word(4)))
    em, last_measured = word(tables[b"head"] + 18), word(tables[b"hhea"] + 34) - 1

    # The Windows Unicode map has four columns, with a row for each run of characters.
    maps = dict(read("II", tables[b"cmap"] + 4 + 8 * i) for i in range(word(tables[b"cmap"] + 2)))
    start = tables[b"cmap"] + maps[0x30001]
    column, glyphs = word(start + 6), {}
    for row in range(start + 16, start + 16 + column, 2):
        last, first, delta, jump = word(row - 2), *(word(row + i * column) for i in (1, 2, 3))
        for code in range(first, min(last + 1, 0xFFFF)):
            glyphs[chr(code)] = word(row + 3 * column + jump + 2 * (code - first)) if jump else (code + delta) % 65536

    widths = {c: word(tables[b"hmtx"] + 4 * min(glyph, last_measured)) / em for c, glyph in glyphs.items() if glyph}
    characters = {glyph: c for c, glyph in reversed(glyphs.items())}
    pairs = (read("HHh", tables[b"kern"] + 18 + 6 * i) for i in range(word(tables[b"kern"] + 10)))
    return widths, {characters[a] + characters[b]: k / em for a, b, k in pairs if a in characters and b in characters}


def width_of(words, style):
    """Counts only the kerning that widens, since a viewer may leave it all out."""
    widths, kerning = metrics(style)
    words = unicodedata.normalize("NFC", words)
    return sum(widths[c] for c in words) + sum(max(kerning.get(a + b, 0), 0) for a, b in zip(words, words[1:]))


def lines_in(element, inherited):
    """Yields each line's words, and where it begins and ends."""
    has = inherited | element.attrib
    if element.tag == SVG + "text":
        style = f"{has.get('font-weight', '')} {has.get('font-style', '')}".strip().title() or "Regular"
        width = width_of(element.text, style) * float(has["font-size"])
        left = float(has["x"]) - width * {"start": 0, "middle": 0.5, "end": 1}[has["text-anchor"]]
        yield element.text, left, left + width
    for child in element:
        yield from lines_in(child, has)


def check(readings):
    """No entry or note runs past the plot's edge or into the distance strip, and no label leaves the plot."""
    done = subprocess.run([os.environ["PROGRAM"]], input=readings, encoding="utf-8", capture_output=True, check=True)
    page = ElementTree.fromstring(done.stdout)
    for layer in ["strays", "ledger", "key", "labels"]:
        for words, left, right in lines_in(page.find(f"*[@id='{layer}']"), page.attrib):
            if layer != "ledger":
                assert PLOT_LEFT <= left and right <= PLOT_RIGHT, (layer, words, left, right)
            elif left < STRIP_LEFT:  # The others are the strip's own headings.
                assert right < STRIP_LEFT, (layer, words, right)


def valley_with(names):
    """Gives each name to a fragment and to a workshop that the key lists, and the first few to strays."""
    rows = list(csv.reader(VALLEY.splitlines()))
    for stray, name in zip(rows[1:4], names):
        stray[:2] = f"{stray[0]} {name}", "Red Quarry"
    for number, name in enumerate(names):
        rows += [[f"{number} {name}", "", *rows[-2][2:]], [f"S{number}", f"{number} {name}", *rows[-2][2:]]]
    text = io.StringIO()
    csv.writer(text).writerows(rows)
    return text.getvalue()


check(
    VALLEY.replace("RQ-08,Red Quarry", "ДОНЦЕ ГОРШКА 08,River Bend")
    .replace("River Bend", "ГОНЧАРНАЯ МАСТЕРСКАЯ ШУМШУ НИЖНИЙ ЖИЛОЙ ДВОР")
    .replace("Red Quarry", "МОСКОВСКАЯ ГОНЧАРНАЯ СЛОБОДА ЮЖНЫЙ ГОРН 12")
)

# Whole lines of each letter or sign that the font has, and of each pair that kerning widens.
signs = [c for c in metrics("Regular")[0] if c.isprintable() and "HEBREW" not in unicodedata.name(c)]
pairs = {pair for style in ["Regular", "Bold"] for pair, kerning in metrics(style)[1].items() if kerning > 0}
assert len(signs) > 600 and len(pairs) > 20, "the font was misread"
runs = [part * 300 for part in signs + sorted(pairs)]
check(valley_with(runs))
check(valley_with([unicodedata.normalize("NFD", run) for run in runs]))

# Words of each alphabet, in capitals and not.
rng = random.Random(1)
for alphabet in ["LATIN", "GREEK", "CYRILLIC"]:
    for case in ["CAPITAL", "SMALL"]:
        letters = [c for c in signs if unicodedata.name(c).startswith(f"{alphabet} {case}")]
        words = ["".join(rng.choices(letters, k=rng.randint(1, 12))) for _ in range(500)]
        check(valley_with([" ".join(rng.sample(words, count)) for count in range(40, 0, -1)]))
