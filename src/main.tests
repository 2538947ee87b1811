// These tests run the real main on a simulated network and clock.
import tasks
import server/scenarios { checkpoint, send_sigterm, wait, write_bytes, write_bytes_until }

fn with_server(scenario: fn()) {
  scenarios.run(main, settings: ["--listen", "127.0.0.1:8090"], scenario)
}

// Sends text on the named connection, and returns what arrives within a second.
fn send(connection: Str, text: Str) -> Text {
  write_bytes(connection, text, 1s).bytes().utf8_lossy()
}

const permit = "permit A -0.01,11 -0.01,11.001 0.01,11.001 0.01,11\n"

test "stretches come as the track does, however its lines are split" with scenarios {
  with_server(() => {
    expect send("a", permit + "fix 2027-01-07T08:00:00Z 0,11 5\r\nfix 2027-01-07T08:0") == ""
    expect send("a", "2:00Z 0,11.002 5\n") == """
      stretch start=0 meters=111 entry=0.0000000,11.0000000 land=permit:A verdict=allowed
      stretch start=111 meters=5 entry=0.0000000,11.0010000 land=outside verdict=uncertain

      """

    reply = write_bytes("a", "end\n", 1s)
    expect reply.bytes() == """
      stretch start=116 meters=107 entry=0.0000000,11.0010449 land=outside verdict=violation breach=outside
      total land permit=111 outside=112 buffer=0 protected=0
      total verdict allowed=111 uncertain=5 violation=107
      total breach outside=107 buffer=0 protected=0
      total survey meters=223 fixes=2 skipped=0 gaps=0

      """
    expect reply.is_closed()
  })
}

test "with a repeat width, nothing comes until `end`, and then all of it does" with scenarios {
  with_server(() => {
    fixes = ["00:00Z 0,11 5", "01:00Z 0,11 500", "02:00Z 0,11.002 5", "04:00Z 0,11 5"]
    track = fixes.map(rest => "fix 2027-01-07T08:{rest}\n").join("")
    expect send("a", "{permit}limit repeat 20\n{track}break\n") == ""

    reply = write_bytes("a", each("end\n", "end\noops\n"), 1s)
    lines = reply.bytes().utf8_lossy().lines().map(line => "{line}")
    expect lines.size == 11 and lines[0] == "skip line=4 reason=inaccurate"
    expect lines[10] == "total survey meters=233 fixes=4 skipped=1 gaps=0 repeated=212"
    expect reply.is_closed()
  })
}

test "inspectors who send at once each get their own map" with scenarios {
  with_server(() => {
    replies = simulate(only: [], () => tasks.map_index(3, i => {
      _ = send("client-{i}", permit.replace(" A ", " P{i} "))
      send(
        "client-{i}",
        "fix 2027-01-07T08:00:00Z 0,11 5\nfix 2027-01-07T08:02:00Z 0,11.001 5\nend\n",
      )
    }))

    for i, reply in replies {
      expect reply.lines()[0]
        == "stretch start=0 meters=111 entry=0.0000000,11.0000000 land=permit:P{i} verdict=allowed"
    }
  })
}

test "a bad line closes the connection with no totals" with scenarios {
  with_server(() => {
    reply = write_bytes("a", "# A comment\nfax\nend\n", 1s)
    expect reply.bytes() == "error line 2: unknown command\n"
    expect reply.is_closed()
  })
}

test "a silent client is told why it's dropped" with scenarios {
  with_server(() => {
    expect send("a", "\n") == ""
    wait(15m)
    expect send("a", "") == "error: the connection was silent for too long\n"
  })
}

// So many fixes that are too poor to use. Each gets a reply of about 30 bytes.
fn poor_fixes(count: Int) -> Text { "fix 2027-01-07T08:00:00Z 0,11 500\n".repeat(count) }

// Sends the text, waits, and only then reads. Returns all that comes, up to the connection's end.
fn read_late(text: Str, pause: Duration, last_lines: Str) -> Text {
  first = write_bytes("a", text, 0s)
  wait(pause)
  rest = write_bytes_until("a", last_lines, 1m, reply => reply.contains("total survey"))
  concat([first.bytes(), rest.bytes()]).utf8_lossy()
}

test "a client may send a long track, and wait over a minute before it reads" with scenarios {
  with_server(() => {
    lines = read_late(permit + poor_fixes(9000), 70s, "end\n").lines()
    expect lines.size == 9004
    expect lines.last() == "total survey meters=0 fixes=9000 skipped=9000 gaps=0"
  })
}

type Fixes = Int where 0 <= it <= 9000
type Seconds = Int where 0 <= it < 900

test "replies may go unread for as long as a client may be silent" (fixes: Fixes, seconds: Seconds)
    with scenarios {
  limit = each("", "limit repeat 20\n")
  (before, after) = each(("", "end\n"), ("end\n", ""))
  pause = Duration.from_seconds(each(seconds, 899))
  with_server(() => {
    lines = read_late(permit + limit + poor_fixes(fixes) + before, pause, after).lines()
    expect lines.size == fixes + 4 and lines[fixes + 3].contains(" fixes={fixes} ")
  })
}

test "a client that leaves them unread for longer is dropped" with scenarios {
  with_server(() => {
    expect not read_late(permit + poor_fixes(9000) + "end\n", 16m, "").contains("total")
  })
}

test "a shutdown doesn't wait for an idle client" with scenarios {
  with_server(() => {
    expect send("a", "\n") == ""
    since = checkpoint()
    send_sigterm()
    expect since.exit_codes() == [0]
    expect checkpoint().at - since.at < 1000
    expect send("a", "") == "error: the server is shutting down\n"
  })
}
