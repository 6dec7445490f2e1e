#!/usr/bin/env python3
"""Checks that the picture comes back after the browser has wiped its canvases.

A browser does that when its GPU is reset, as after a driver's crash. With reduced motion, every
frame of one position is the same, so they can be compared exactly.
"""
import sys

from built_page import report_for

changed = report_for(__file__, "--force-prefers-reduced-motion")
if changed:
    sys.exit("\n".join(f"the picture was wrong after {it}" for it in changed))
