#!/usr/bin/env python3
"""Drives the built server with clients that read late. The gate doesn't run it, so from the top:

    stet build && PROGRAM=tmp/main PORT=9000 PYTHONPATH=test slow/late_readers.py
"""
import socket
import time

from harness import PORT, run, totals


def track(count):
    """A walk along the equator, in which the last three fixes of every thirty are poor."""
    lines = ["permit A -1,11 -1,14 1,14 1,11\n"]
    for k in range(count):
        when = time.strftime("%Y-%m-%dT%H:%M:%SZ", time.gmtime(1_800_000_000 + k))
        lines.append(f"fix {when} 0,{11 + k / 100_000:.5f} {5 if k % 30 < 27 else 150}\n")
    return "".join(lines)


def read_late(first, seconds, last=""):
    with socket.create_connection(("127.0.0.1", PORT), timeout=120) as client:
        client.sendall(first.encode())
        time.sleep(seconds)
        client.sendall(last.encode())
        return client.makefile(encoding="utf-8").read().splitlines()


def check_wait_before_end():
    report = read_late(track(90_000), 70, "end\n")
    assert len(report) == 15_003, len(report)
    assert totals(report)[3] == {"meters": 86_829, "fixes": 90_000, "skipped": 9000, "gaps": 2999}


run(check_wait_before_end)
