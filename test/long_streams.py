#!/usr/bin/env python3
"""Drives the built server with the longest streams, and road that's only deep in their bends."""
import math

from harness import SQUARE, fix, inspect, point, run, totals

POINTS = 499_996


def verdicts(width, branches, stops, accuracy):
    course = " / ".join(" ".join(point(*corner) for corner in branch) for branch in branches)
    track = "".join(fix(300 * k, *stop, accuracy) for k, stop in enumerate(stops))
    return totals(inspect(f"{SQUARE}stream S {width} {course}\n{track}end\n"))[1]


def check_two_arms():
    """The road runs between them for 98 km, and each has a point every 40 cm."""
    arms = [[(0.4 * k, north) for k in range(POINTS // 2)] for north in (26, -26)]
    stops = [(1000 * k, 0) for k in range(1, 100)]
    assert verdicts(30, arms, stops, 5) == {"allowed": 0, "uncertain": 0, "violation": 98_000}


def check_oxbow():
    """Every point of it is about a width from the road. The second leaves an island, 2 m across."""
    turns = [math.tau * k / (POINTS - 1) for k in range(POINTS)]
    for radius, allowed, uncertain in ((999, 0, 0), (1001, 2, 10)):
        ring = [(5000 + radius * math.cos(a), radius * math.sin(a)) for a in turns]
        found = verdicts(1000, [ring], [(4990, 0), (5010, 0)], 5)
        assert found == {"allowed": allowed, "uncertain": uncertain, "violation": 20 - allowed - uncertain}, found


def check_narrow_branches():
    """The accuracy is far more than the width, but the branches' buffers overlap."""
    branches = [[(5 * k, -1000), (5 * k, 1000)] for k in range(20_000)]
    stops = [(1000 * k, 0) for k in range(100)]
    assert verdicts(3, branches, stops, 50) == {"allowed": 0, "uncertain": 47, "violation": 98_953}


run(check_two_arms, check_oxbow, check_narrow_branches)
