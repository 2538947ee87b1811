"""Starts the built server for a script's checks, and talks to it over real sockets."""
import os
import socket
import subprocess
import time

PORT = int(os.environ["PORT"])
SQUARE = "permit A -1,11 -1,12 1,12 1,11\n"


def point(east, north):
    """Meters from where the equator meets 11 degrees east."""
    return f"{north / 110574.276:.9f},{11 + east / 111319.491:.9f}"


def fix(second, east, north, accuracy):
    when = time.strftime("%Y-%m-%dT%H:%M:%SZ", time.gmtime(1_800_000_000 + second))
    return f"fix {when} {point(east, north)} {accuracy}\n"


def inspect(text):
    """Sends everything before it reads anything, as the simplest client would."""
    with socket.create_connection(("127.0.0.1", PORT), timeout=120) as client:
        client.sendall(text.encode())
        client.shutdown(socket.SHUT_WR)
        return client.makefile(encoding="utf-8").read().splitlines()


def fields(line):
    return dict(word.split("=") for word in line.split() if "=" in word)


def totals(report):
    """Returns the four lines of totals, after checking them against the stretches."""
    land, verdict, breach, survey = (
        {name: int(value) for name, value in fields(line).items()} for line in report[-4:]
    )
    stretches = [fields(line) for line in report if line.startswith("stretch ")]
    assert sum(int(stretch["meters"]) for stretch in stretches) == survey["meters"]
    repeats = [fields(line) for line in report if line.startswith("repeat ")]
    assert sum(int(repeat["meters"]) for repeat in repeats) == survey.get("repeated", 0)
    for key, table in (("land", land), ("verdict", verdict), ("breach", breach)):
        for name, meters in table.items():
            chosen = [s for s in stretches if s.get(key, "").split(":")[0] == name]
            assert sum(int(s["meters"]) for s in chosen) == meters, (key, name)
    return land, verdict, breach, survey


def run(*checks):
    command = [os.environ["PROGRAM"], "--listen", f"127.0.0.1:{PORT}"]
    server = subprocess.Popen(command, stdout=subprocess.PIPE)
    try:
        assert server.stdout.readline().startswith(b"listening on")
        for check in checks:
            began = time.monotonic()
            check()
            print(f"{check.__name__}: {time.monotonic() - began:.1f} s", flush=True)
        server.terminate()
        assert server.wait(10) == 0
    finally:
        server.kill()
