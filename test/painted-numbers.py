#!/usr/bin/env python3
"""Reads the numbers that the built page paints on its canvas, which a page test can't see.

The figures were worked out by hand from field 1. Poppy cuts off the north-west corner at a price of
20, Cornflower cuts off all but a strip of the rest at 19, and the strip is sold last, at 18.
"""
import sys

from built_page import report_for

INKS = {"#c43428": "P", "#2c58b2": "C", "#ffffff": "half"}

# Each square of the field, with P before a number in Poppy's color, and C for Cornflower's.
CORNER = """
.   P40 .   .   .   .   .
C20 .   .   .   .   .   .
P40 .   .   .   .   .   .
"""
PATCHWORK = """
.   P40 C18 P18 P19 C38 C38
C20 .   .   P19 P19 P19 P19
P40 P19 .   .   C38 P19 C38
C38 C38 .   .   P19 C38 P19
P19 .   .   C38 C38 C38 C38
.   C38 P19 C38 C38 P19 P19
"""


def read(frame):
    """Each number as (row, column, ink and text). All that's north of the field is row -1."""
    numbers = []
    for it in frame:
        row, column = int((it["y"] - 204) // 100), int((it["x"] - 50) // 100)
        numbers.append((max(row, -1), column, INKS[it["color"]] + it["text"]))
    return sorted(numbers)


def on_map(squares):
    return [
        (row, column, text)
        for row, line in enumerate(squares.strip().splitlines())
        for column, text in enumerate(line.split())
        if text != "."
    ]


# Each half is numbered near its middle.
half_1, half_2 = (1, 0, "half1"), (3, 3, "half2")
expected = {
    "choice": [half_1, half_2],
    "preview": on_map(CORNER) + [half_2],
    "sale": on_map(CORNER) + [(-1, 0, "P+80"), (-1, 6, "C+20")],
    "end": on_map(PATCHWORK),
}

frames = report_for(__file__)
for moment, numbers in expected.items():
    painted = read(frames[moment])
    if painted != sorted(numbers):
        sys.exit(f"at the {moment}, expected\n{sorted(numbers)}\nbut it painted\n{painted}")

# After east, east, the hint's line loops through these posts. Each step has its number at its
# middle, on a tag of its farmer's color. The number's baseline is 8 below that middle.
LOOP = [(2, 3), (3, 4), (4, 4), (5, 4), (4, 3), (4, 4), (3, 3), (4, 3), (5, 2)]
tags = [
    (f"{'PC'[i % 2]}{i + 1}", 50 + 50 * (a[0] + b[0]), 204 + 50 * (a[1] + b[1]) + 8)
    for i, (a, b) in enumerate(zip(LOOP, LOOP[1:]))
]
painted = [
    (INKS[it["ground"]] + it["text"], round(it["x"]), round(it["y"])) for it in frames["hint"]
]
if painted != tags:
    sys.exit(f"for the hint, expected\n{tags}\nbut it painted\n{painted}")
