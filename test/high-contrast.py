#!/usr/bin/env python3
"""Checks that the farmers' tokens show with forced colors, which a page test can't turn on."""
import sys

from built_page import report_for

# Without its color, the token for a sale that nobody cut would pass for Poppy's.
SHAPES = {"poppy": "round", "cornflower": "square", "nobody": "hidden"}
COUNTS = {"a choice": 10, "the computer's choice": 10, "an ending": 5, "New game": 2}
WORDS = {
    "scores": [("round", "Poppy"), ("square", "Cornflower")],
    "card 1": [("round", "+600"), ("square", "+300"), ("round", "1"), ("square", "1")],
}


def luminance(color):
    linear = [it / 3294 if it <= 10 else ((it / 255 + 0.055) / 1.055) ** 2.4 for it in color[:3]]
    return 0.2126 * linear[0] + 0.7152 * linear[1] + 0.0722 * linear[2]


def seen(token):
    """A token only counts if it has the contrast of 3 to 1 that WCAG asks of a symbol."""
    darker, lighter = sorted(luminance(token[part]) + 0.05 for part in ["fill", "backdrop"])
    shows = token["fill"][3] == 255 and lighter >= 3 * darker
    return token["shape"] if shows else "hidden", token["beside"]


faults = []
for theme, flags in [("light", []), ("dark", ["--force-dark-mode"])]:
    report = report_for(__file__, "--force-high-contrast", *flags)
    if not report["is_forced"] or report["is_dark"] != (theme == "dark"):
        sys.exit(f"Chromium didn't turn on {theme} high contrast")
    for place, tokens in report["tokens"].items():
        found = [seen(token) for token in tokens]
        expected = WORDS.get(place) or [(SHAPES[it["owner"]], it["beside"]) for it in tokens]
        if found != expected:
            faults.append(f"{theme}, {place}: found {found}, and not {expected}")
        if place in COUNTS and len(tokens) != COUNTS[place]:
            faults.append(f"{theme}, {place}: found {len(tokens)} tokens, and not {COUNTS[place]}")

if faults:
    sys.exit("\n".join(faults))
