#!/usr/bin/env python3
# Lays out the tables that $PROGRAM prints by Unicode's rules for direction, as FriBidi has them.
import ctypes
import ctypes.util
import json
import os
import random
import re
import subprocess
import sys
import unicodedata
from pathlib import Path

HERE = Path(__file__).parent
MARKS = "\u061c\u200e\u200f\u202a\u202b\u202c\u202d\u202e\u2066\u2067\u2068\u2069"
FRIBIDI_PAR_ON = 0x40  # The line's own text decides its direction.
FRIBIDI_MASK_RTL = 1

library = ctypes.util.find_library("fribidi")
if library is None:
    Path(os.environ["SKIP_FILE"]).write_text("FriBidi isn't installed")
    sys.exit(0)
fribidi = ctypes.CDLL(library)


def shown_order(line):
    """Numbers the characters that aren't marks, and lists them as they're shown from the left."""
    codes = (ctypes.c_uint32 * len(line))(*map(ord, line))
    direction = ctypes.c_uint32(FRIBIDI_PAR_ON)
    order = (ctypes.c_int * len(line))()
    assert fribidi.fribidi_log2vis(codes, len(line), ctypes.byref(direction), None, None, order, None)
    assert not direction.value & FRIBIDI_MASK_RTL, f"{line!a} starts from the right"
    kept = [at for at, char in enumerate(line) if char not in MARKS]
    numbers = {at: number for number, at in enumerate(kept)}
    return [numbers[at] for at in order if at in numbers]


def width(text):
    spacing = [char for char in text if unicodedata.category(char) not in ("Mn", "Me", "Cf")]
    return sum(2 if unicodedata.east_asian_width(char) in "WF" else 1 for char in spacing)


def check_table(lines, rows):
    """Each cell has to be shown within its own column, with nothing added to it but marks."""
    widths = [max(map(width, column)) for column in zip(*rows)]
    assert len(lines) == len(rows)
    for line, row in zip(lines, rows):
        order, plain = shown_order(line), ""
        for column, cell in enumerate(row):
            padding = " " * (widths[column] - width(cell))
            before, after = ("", padding) if column == 0 else ("  " + padding, "")
            start = len(plain + before)
            span = range(start, start + len(cell))
            assert all(order[at] in span for at in span), f"column {column} moves in {line!a}"
            plain += before + cell + after
        assert "".join(char for char in line if char not in MARKS) == plain, ascii(line)


def tables(report):
    parts = report.rstrip("\n").split("\n\n")
    return [parts[at].split("\n")[1:] for at in (1, 3)]


def check_example(new_names):
    """Runs the example with some names changed. Its numbers have to stay as they were."""
    site = json.loads((HERE / "../examples/village.json").read_text())
    for entry in site["fields"] + site["plans"]:
        entry["name"] = new_names.get(entry["name"], entry["name"])
    Path("site.json").write_text(json.dumps(site))
    report = subprocess.check_output([os.environ["PROGRAM"], "site.json", "maps.html"]).decode()

    for lines, usual in zip(tables(report), tables((HERE / "expected/village.txt").read_text())):
        # Each column after the first ends where its heading does.
        headings = list(re.finditer(r"\S+( \S+)*", usual[0]))
        edges = [0, headings[1].start()] + [heading.end() for heading in headings[1:]]
        rows = [[line[a:b].strip() for a, b in zip(edges, edges[1:])] for line in usual]
        check_table(lines, [[new_names.get(cell, cell) for cell in row] for row in rows])


fields = {"Amina's millet": "أمينة", "Issa's millet": "عيسى"}
plan = {"North wall": "السور الشمالي"}
for new_names in ({}, fields, plan, fields | plan):
    check_example(new_names)

# Pieces of names, with every class of character that the rules have and that a name may hold.
PIECES = [
    *["Wall", "ɓ", "ⴰⵏ", "田"],  # Latin, Tifinagh and Han.
    *["سور", "\u05e9\u05d3", "\u07d2\u07de", "\U0001e900\U0001e923"],  # Arabic, Hebrew, N'Ko, Adlam.
    *["\ufb50", "\ufeb3", "\U00010900"],  # Arabic's presentation forms, and Phoenician.
    *["12", "\u0661\u0662", "\u06f1", "\u07c1", "\U00010d31", "\U0001e951"],  # Digits.
    *["\u0640", "\u061f", "\u061b", "\U0001ec71"],  # These run from the right, but have no script.
    *["(", ")", "[", "]", "-", "+", "%", ".", ",", "!", " "],
    *["\u0301", "\u064e", "\u200c", "\u200d"],  # Accents and joiners.
]
draw = random.Random(1)


def draw_name():
    while True:
        name = "".join(draw.choices(PIECES, k=draw.randint(1, 4)))
        if letters(name):
            return name


def letters(name):
    return "".join(char for char in name if width(char) > 0 and char != " ")


usual_names = [*fields, "North wall", "Field's edge", "Great wall", "Close hook", "Long slant"]
for _ in range(60):
    names = {}  # By their letters, since names that read the same are refused.
    while len(names) < len(usual_names):
        name = draw_name()
        names[letters(name)] = name
    check_example(dict(zip(usual_names, names.values())))
