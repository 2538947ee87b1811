// These tests run the real main on a simulated network and clock.
import server/scenarios { checkpoint, send_sigterm, wait, write_bytes }

fn with_server(scenario: fn()) {
  scenarios.run(main, settings: ["--listen", "127.0.0.1:8090"], scenario)
}

// Sends text on the named connection, and returns what arrives within a second.
fn send(connection: Str, text: Str) -> Text {
  write_bytes(connection, text, 1s).bytes().utf8_lossy()
}

test "a track is measured, however its lines are split" with scenarios {
  with_server(() => {
    expect send("a", "fix 2027-01-07T08:00:00Z 0,11 5\r\nfix 2027-01-07T08:0") == ""
    reply = write_bytes("a", "2:00Z 0,11.001 5\nend\n", 1s)
    expect reply.bytes() == "total surveyed=111\n"
    expect reply.is_closed()
  })
}

test "a bad line closes the connection with no totals" with scenarios {
  with_server(() => {
    reply = write_bytes("a", "# A comment\nfax\nend\n", 1s)
    expect reply.bytes() == "error line 2: unknown command\n"
    expect reply.is_closed()
  })
}

test "a silent client is told why it's dropped" with scenarios {
  with_server(() => {
    expect send("a", "\n") == ""
    wait(15m)
    expect send("a", "") == "error: the connection was silent for too long\n"
  })
}

test "a shutdown doesn't wait for an idle client" with scenarios {
  with_server(() => {
    expect send("a", "\n") == ""
    since = checkpoint()
    send_sigterm()
    expect since.exit_codes() == [0]
    expect checkpoint().at - since.at < 1000
    expect send("a", "") == "error: the server is shutting down\n"
  })
}
