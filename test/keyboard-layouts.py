#!/usr/bin/env python3
"""Tries the shortcuts on other keyboards, since a page test can't say where a key is."""
import sys

from built_page import report_for

faults = report_for(__file__)
if faults:
    sys.exit("\n".join(faults))
