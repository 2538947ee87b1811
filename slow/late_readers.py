#!/usr/bin/env python3
"""Drives the built server with clients that read late. It takes 16 minutes. From the top:

    stet build && PROGRAM=tmp/main PORT=9000 PYTHONPATH=test slow/late_readers.py
"""
import socket
import time
from concurrent.futures import ThreadPoolExecutor

from harness import PORT, inspect, run, totals


def track(count):
    """A walk along the equator, in which the last three fixes of every thirty are poor."""
    lines = ["permit A -1,11 -1,14 1,14 1,11\n"]
    for k in range(count):
        when = time.strftime("%Y-%m-%dT%H:%M:%SZ", time.gmtime(1_800_000_000 + k))
        lines.append(f"fix {when} 0,{11 + k / 100_000:.5f} {5 if k % 30 < 27 else 150}\n")
    return "".join(lines)


def read_late(first, seconds, last="", shuts_down=False):
    with socket.create_connection(("127.0.0.1", PORT), timeout=120) as client:
        client.sendall(first.encode())
        if shuts_down:
            client.shutdown(socket.SHUT_WR)
        time.sleep(seconds)
        if last:
            client.sendall(last.encode())
        return client.makefile(encoding="utf-8").read().splitlines()


def check_wait_before_end():
    report = read_late(track(90_000), 70, "end\n")
    assert len(report) == 15_003, len(report)
    assert totals(report)[3] == {"meters": 86_829, "fixes": 90_000, "skipped": 9000, "gaps": 2999}


def check_longest_wait():
    """The reports fit in the client's buffer, in the server's, or in neither. The last is of 64 MiB."""
    tracks = [track(count) for count in (1000, 20_000, 90_000, 1_756_000)]
    assert 63 << 20 < len(tracks[-1]) < 64 << 20, len(tracks[-1])
    with ThreadPoolExecutor(12) as pool:

        def start_readers(text):
            return [
                pool.submit(read_late, text, 870, "end\n"),
                pool.submit(read_late, text + "end\n", 870),
                pool.submit(read_late, text + "end\n", 870, shuts_down=True),
            ]

        for text, readers in zip(tracks, [start_readers(text) for text in tracks]):
            whole = inspect(text + "end\n")
            totals(whole)
            assert all(reader.result() == whole for reader in readers), len(text)


run(check_wait_before_end, check_longest_wait)
