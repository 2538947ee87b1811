#!/usr/bin/env python3
"""Drives the built server over real sockets, with the largest map and a long track."""
import math
import socket
import time
from concurrent.futures import ThreadPoolExecutor

from harness import PORT, SQUARE, fix, inspect, point, run, totals


def largest_map():
    """A round permit of 50 km radius, with a stream every 2 m of easting to fill both limits.

    Only every 50th stream reaches the equator, and the rest stop 1 km north of it.
    """
    corners = 500_000 - 2 * 49_999
    turns = (math.tau * k / corners for k in range(corners))
    outline = " ".join(point(50_000 * math.cos(a), 50_000 * math.sin(a)) for a in turns)
    streams = (
        f"stream S{k} 20 {point(2 * k - 49_950, 2000)} {point(2 * k - 49_950, 1000 if k % 50 else -1000)}\n"
        for k in range(49_999)
    )
    return f"permit Round {outline}\n" + "".join(streams)


def check_largest():
    zones = largest_map()
    # Four passes along the equator, from 60 km west to 60 km east and back, a meter at a time.
    track = "".join(fix(s, abs(s % 240_000 - 120_000) - 60_000, 0, 0.5) for s in range(480_001))
    land, verdict, _, survey = totals(inspect(zones + track + "end\n"))
    # The three fixes at each turn are within 0.5 m of one spot, so its 2 m are a stand.
    assert survey == {"meters": 479_994, "fixes": 480_001, "skipped": 0, "gaps": 0}, survey
    assert land == {"permit": 240_000, "outside": 79_994, "buffer": 160_000, "protected": 0}, land
    assert verdict["allowed"] == 240_000, verdict

    too_many_zones = SQUARE * 50_001
    assert inspect(too_many_zones) == ["error line 50001: a map may have at most 50000 zones"]
    too_many_points = SQUARE + "stream S 1" + " 0,0" * 499_997 + "\n"
    assert inspect(too_many_points) == ["error line 2: a map may have at most 500000 points"]
    too_long = "#" * (16 * 2**20 + 1) + "\n"
    assert inspect(too_long) == ["error: a line is longer than 16777216 bytes"]


def check_touching_rings():
    """Outlines of nearly the most points, in which every edge has to be told from a crossing."""

    def permit(rings):
        text = " / ".join(" ".join(point(*corner) for corner in ring) for ring in rings)
        return inspect(f"permit A {text}\n" + fix(0, 5, 15, 1) + fix(60, 105, 15, 1) + "end\n")

    square = ((0, 0), (10, 0), (10, 10), (0, 10))
    origins = ((10 * column, 10 * row) for column in range(353) for row in range(353))
    tiles = [[(x + east, y + north) for east, north in square] for x, y in origins]
    assert totals(permit(tiles))[1] == {"allowed": 100, "uncertain": 0, "violation": 0}

    seam = [(k, 0.7 * k) for k in range(249_000)]
    parts = [seam + [(0, 200_000)], seam + [(250_000, 0)]]
    assert totals(permit(parts))[1] == {"allowed": 100, "uncertain": 0, "violation": 0}
    assert permit([parts[0], parts[0]]) == [
        "error line 1: the outline has the same ring twice, at 0.0000001,11.0000002"  # by its first corner
    ]


def check_unread_replies():
    """The report is far more than the sockets hold, and the client isn't reading it yet."""
    track = "".join(fix(10 * s, 20 if s % 2 else -20, 0, 5) for s in range(200_001))

    # With nine decimals, each leg is 13 micrometers short of 40 m.
    assert totals(inspect(SQUARE + track + "end\n"))[3]["meters"] == 7_999_997
    track = track.replace(",11.000179663", ",11.000179663056824").replace(",10.999820337", ",10.999820336943176")
    land, verdict, _, survey = totals(inspect(SQUARE + track + "end\n"))
    assert (land["permit"], verdict["violation"]) == (4_000_000, 3_000_000), (land, verdict)


def check_undelivered_replies():
    """The inspection is over, but the end of its report is still in the server's socket."""
    skips = SQUARE + fix(0, 0, 0, 500) * 6000
    report = inspect(skips + "oops\n" + fix(0, 0, 0, 500) * 1_000_000)
    assert len(report) == 6001 and report[-1] == "error line 6002: unknown command", report[-1]

    # Clients that leave without reading don't keep their places.
    for _ in range(300):
        with socket.create_connection(("127.0.0.1", PORT)) as client:
            client.sendall(f"{skips}end\n".encode())
            time.sleep(0.03)
    assert totals(inspect(skips + "end\n"))[3]["skipped"] == 6000


def check_long_replies():
    """Each leg crosses 1000 streams, so a few lines make megabytes of replies."""
    streams = "".join(f"stream S{k} 0.25 {point(k + 0.5, -9)} {point(k + 0.5, 9)}\n" for k in range(1000))
    track = "".join(fix(200 * s, 1000 * (s % 2), 0, 5) for s in range(51))
    report = inspect(SQUARE + streams + track + "end\n")
    assert totals(report)[3] == {"meters": 50_000, "fixes": 51, "skipped": 0, "gaps": 0}
    assert sum("land=buffer" in line for line in report) == 50_000


def check_long_stand():
    """Four days at one spot outside the permit, with no two fixes the same, and the ends 8 m apart."""
    turns = [*range(350_000), math.pi]
    track = "".join(fix(s, 4 * math.cos(a) - 500, 4 * math.sin(a), 5) for s, a in enumerate(turns))
    survey = totals(inspect(SQUARE + track + "end\n"))[3]
    assert survey == {"meters": 8, "fixes": 350_001, "skipped": 0, "gaps": 0}, survey


def check_dense_glitch():
    """A fix every millisecond, for all but the last of the minute that would make it road."""
    road = fix(0, 10, 0, 5) + fix(59, 30, 0, 5)
    glitch = "".join(
        fix(60 + ms // 1000, -5000, 0, 5).replace("Z", f".{ms % 1000:03}Z") for ms in range(60_000)
    )
    report = inspect(SQUARE + road + glitch + "end\n")
    assert report[:60_000] == [f"skip line={4 + k} reason=jump" for k in range(60_000)]
    assert totals(report)[3] == {"meters": 20, "fixes": 60_002, "skipped": 60_000, "gaps": 0}


def check_late_lines():
    """A line costs no more for all that came before it, whatever that was."""
    # Each of these is too long to share a batch, as if it had arrived by itself.
    comments = ("#" * 5000 + "\n") * 4000
    zones = SQUARE + "".join(f"stream S 1 {point(k, 0)} {point(k, 1)}\n" for k in range(49_999))
    stand = "".join(fix(s, 4 * math.cos(s), 4 * math.sin(s), 5) for s in range(50_000))
    histories = {
        "many points": SQUARE + "stream S 1 " + " ".join(point(k, 0) for k in range(200_000)) + "\n",
        "a long stand": SQUARE + stand,
        "a long walk": SQUARE + "".join(fix(s, s, 0, 5) for s in range(50_000)),
        "a track on many zones": zones + fix(0, 0, 0, 5),
        "many zones": zones,
    }

    def seconds(text):
        began = time.monotonic()
        totals(inspect(text + "end\n"))
        return time.monotonic() - began

    for name, history in histories.items():
        early, late = seconds(comments + history), seconds(history + comments)
        assert late < 3 * early + 2, (name, early, late)


def check_unfinished_track():
    report = inspect(SQUARE + fix(0, 10, 0, 5) + fix(10, 20, 0, 5))
    assert report == ["error: the input stopped before a whole `end` line"], report

    # Wherever it's cut off, even just before the last newline.
    whole = SQUARE + "stream S 9 -1,11 1,11\n" + fix(0, 10, 0, 5) + fix(10, 20, 0, 5) + "end\n"
    for size in range(1, len(whole)):
        report = inspect(whole[:size])
        assert report == ["error: the input stopped before a whole `end` line"], (size, report)
    assert totals(inspect(whole))[3]["meters"] == 10


def check_clients_at_once():
    def walk(meters):
        report = inspect(SQUARE + fix(0, 0, 0, 5) + fix(60, meters, 0, 5) + "end\n")
        return totals(report)[3]["meters"]

    with ThreadPoolExecutor(8) as pool:
        assert list(pool.map(walk, range(1, 101))) == list(range(1, 101))


run(
    check_unfinished_track,
    check_clients_at_once,
    check_largest,
    check_touching_rings,
    check_unread_replies,
    check_undelivered_replies,
    check_long_replies,
    check_long_stand,
    check_dense_glitch,
    check_late_lines,
)
