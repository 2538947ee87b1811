#!/usr/bin/env python3
"""Drives the built server with the longest tracks that a repeat width allows."""
import random

from harness import SQUARE, fix, inspect, run, totals

MOST = 250_000


def track(spot, seconds, accuracy):
    return "".join(fix(seconds * k, *spot(k), accuracy) for k in range(MOST))


def counted(fixes):
    """Yields the least and the greatest width, each with its counted and its repeated meters."""
    plain = totals(inspect(f"{SQUARE}{fixes}end\n"))[3]
    assert (plain["fixes"], plain["skipped"]) == (MOST, 0), plain
    for width in (1, 200):
        survey = totals(inspect(f"{SQUARE}limit repeat {width}\n{fixes}end\n"))[3]
        repeated = survey.pop("repeated")
        assert survey == {**plain, "meters": plain["meters"] - repeated}, (survey, plain)
        yield width, survey["meters"], repeated


def check_new_road():
    """Straight out of the permit, in steps of 3 mm and of 3 m."""
    for step in (0.002, 2):
        for _, _, repeated in counted(track(lambda k: (200 - step * k, step * k), 1, step / 4)):
            assert repeated == 0, (step, repeated)


def check_one_road():
    """500 passes along 2,500 m of road, which crosses the permit's edge."""
    steps = [abs(k - 500) for k in range(1000)]
    for width, meters, _ in counted(track(lambda k: (3 * steps[k % 1000] - 700, 4 * steps[k % 1000]), 5, 1)):
        assert abs(meters - (2500 + width / 2)) <= 1, (width, meters)


def check_camp():
    """The receiver strays far beyond its stated accuracy, in a square outside the permit."""
    draw = random.Random(1).uniform
    for side in (0.01, 40):
        for width, meters, _ in counted(track(lambda _: (draw(0, side) - 500, draw(0, side)), 20, side / 40)):
            # A square whose diagonal is within the width holds at most twice the width of road.
            squares = (int(side * 1.415 / width) + 1) ** 2
            assert 2 * width <= meters <= 2 * width * squares, (side, width, meters)


def check_too_many_fixes():
    """All of these are skipped."""
    report = inspect(f"{SQUARE}limit repeat 20\n" + fix(0, 0, 0, 500) * (MOST + 1) + "end\n")
    assert report == ["error line 250003: with a repeat width, a track may have at most 250000 fixes"]


run(check_new_road, check_one_road, check_camp, check_too_many_fixes)
