#!/usr/bin/env python3
"""Drives the built server with the longest tracks, and as many bridges as they can have."""
import math

from harness import SQUARE, fix, inspect, run, totals

# With a repeat width, a track may have one more fix than this.
FIXES = 249_999
GAPS = FIXES // 3 - 1


def surveys(spot, accuracy, limits=""):
    """Returns the survey's totals without bridges and with them. Every third fix has a pause."""
    track = "".join(fix(10 * k + 400 * (k // 3), *spot(k), accuracy) for k in range(FIXES))
    plain, bridged = (
        totals(inspect(f"{SQUARE}{limits}{bridge}{track}end\n"))[3] for bridge in ("", "limit bridge 200\n")
    )
    assert (plain["skipped"], plain["gaps"]) == (0, GAPS) and "bridged" not in plain, plain
    assert (bridged["skipped"], bridged["gaps"], bridged["bridged"]) == (0, 0, GAPS), bridged
    return plain, bridged


def check_one_road():
    """To and fro along 2,500 m of road, which crosses the permit's edge, in steps of 5 m."""

    def spot(k):
        return 5 * abs(k % 1000 - 500) - 700, 0

    plain, bridged = surveys(spot, 1)
    assert (plain["meters"], bridged["meters"]) == (5 * (FIXES - 1 - GAPS), 5 * (FIXES - 1)), (plain, bridged)
    _, once = surveys(spot, 1, "limit repeat 20\n")
    assert (once["meters"], once["repeated"]) == (2510, bridged["meters"] - 2510), once


def check_long_stand():
    """No two fixes are the same, and all are within their 5 m of one spot."""
    _, bridged = surveys(lambda k: (4 * math.cos(k) - 500, 4 * math.sin(k)), 5)
    assert bridged["meters"] <= 10, bridged


run(check_one_road, check_long_stand)
