#!/usr/bin/env python3
"""Drives the built server with the largest maps of protected patches."""
import math

from harness import SQUARE, fix, inspect, point, run, totals


def patches(rings):
    outlines = (" ".join(point(*corner) for corner in ring) for ring in rings)
    return "".join(f"protected P{k} {outline}\n" for k, outline in enumerate(outlines))


def block(west, south, width, height, parts=1):
    """Its north and south sides each have so many edges."""
    easts = [west + width * k / parts for k in range(parts + 1)]
    return [(east, south) for east in easts] + [(east, south + height) for east in reversed(easts)]


def verdicts(zones, stops, accuracy):
    track = "".join(fix(3000 * k, *stop, accuracy) for k, stop in enumerate(stops))
    return totals(inspect(f"{SQUARE}{zones}limit pause 3600\nlimit accuracy 1000\n{track}end\n"))[1]


def check_adjoining_patches():
    """Nearly the most zones and points, with each of 150 legs near a third of them."""
    cells = [(20 * column + 7 * (row % 2), 20 * row) for column in range(223) for row in range(223)]
    for size in (20, 21):  # Bricks that adjoin, and then overlap.
        bricks = patches(block(*cell, size, size, parts=4) for cell in cells)
        stops = [(2200, 3000 * (k % 2)) for k in range(151)]
        assert verdicts(bricks, stops, 999.999) == {"allowed": 0, "uncertain": 150_000, "violation": 300_000}

    # These two share 120 km of edge, and hardly a corner on it.
    pair = patches([block(0, 0, 120_000, 900, parts=124_000), block(0, -900, 120_000, 900, parts=124_001)])
    stops = [(1000 * k, 0) for k in range(101)]
    assert verdicts(pair, stops, 5) == {"allowed": 0, "uncertain": 5, "violation": 99_995}


def check_tangled_patches():
    """Maps whose whole border would take far too long to trace."""
    rim = [(5000 * math.cos(math.pi * k / 49_999), 5000 * math.sin(math.pi * k / 49_999)) for k in range(50_000)]
    fan = patches([(0, 0), a, b] for a, b in zip(rim, rim[1:]))
    assert verdicts(fan, [(0, 0), (0, 300)], 5) == {"allowed": 0, "uncertain": 5, "violation": 295}

    piles = patches([block(0, 0, 900, 500), block(0, -500, 900, 500)] * 24_999)
    assert verdicts(piles, [(100, 0), (950, 0)], 5) == {"allowed": 50, "uncertain": 5, "violation": 795}

    # These strips leave 625 million holes, and the road is 1.5 m from two rows of them. So it's
    # uncertain beside each hole, and for a meter before and after.
    strips = [block(4 * k, 0, 3, 100_000) for k in range(24_999)]
    lattice = patches(strips + [[corner[::-1] for corner in strip] for strip in strips])
    stops = [(400, 401.5), (800, 401.5)]
    assert verdicts(lattice, stops, math.hypot(1.5, 1)) == {"allowed": 0, "uncertain": 300, "violation": 100}


run(check_adjoining_patches, check_tangled_patches)
