// Handles one connection, which is one inspection.
import cores
import net
import tasks
import server/listener
import ./session

const max_line_size = 16 << 20

// How much a client may send ahead while it isn't reading its replies.
const max_unread_input = 64 << 20

// How long a client may be silent, or leave its replies unread.
const patience = 15m

pub const options: listener.Options = listener.Options {
  idle_timeout: patience,
  write_timeout: patience,
  shutdown_timeout: 4s,
  limits: tasks.Limits { cpu: :between_waits(60s), memory: session.max_memory },
  files_per_connection: 0,
  memory_per_connection: session.max_memory,
}

pub fn handle_connection(edit connection: listener.Connection) {
  inspect(edit connection)
  connection.flush()
  wait_for_delivery(connection.socket)
}

fn inspect(edit connection: listener.Connection) {
  var inspection = session.new(), lines = List<List<u8>>()
  while not inspection.is_over() {
    if lines.is_empty() and inspection.takes_lines() {
      connection.mark_idle()
      lines = read_lines(edit connection) catch :closed {
        return connection.send("error: the input stopped before a whole `end` line\n")
      }
    }

    // A large map takes a while, so other clients are served meanwhile.
    (next, replies) = cores.compute(() => {
      var draft = copy inspection
      text = draft.answer(lines)
      (draft, text)
    }) else fail listener.EndReason.aborted

    lines.remove_range(0, next.lines_read - inspection.lines_read)
    inspection = next
    connection.send_while_reading(replies, max_unread_input)
  }
}

// Waits for a line, and returns it with the next few if they have already arrived.
fn read_lines(edit connection: listener.Connection) -> List<List<u8>> {
  var lines: List<List<u8>> = [connection.read_line(max_line_size)]
  while lines.size < 256 and connection.buffered().first_items(4096).has('\n') {
    lines.push(connection.read_line(max_line_size))
  }

  lines
}

// Once a socket is closed, the system gives up on what's still in it after a few minutes. So this
// ends the replies, and keeps the socket open until the client's system has them all.
fn wait_for_delivery(socket: net.ConnId) {
  Net.shutdown(socket)
  var unsent = Net.unacked_bytes(socket), progress_at = Clock.monotonic(), pause = 1ms
  while unsent > 0 and Clock.monotonic() - progress_at < patience and not listener.is_draining() {
    // After an error, the client may have more to send before it reads.
    var ignored = List<u8>()
    ignored.reserve(1 << 16)
    if Net.peek(socket) is :broken or Net.read_some(socket, edit ignored, 1 << 16) is :broken {
      return
    }

    pause = if ignored.is_empty() { min(pause * 2, 250ms) } else { 100us }
    if tasks.sleep(pause) is not :woke { return }

    left = Net.unacked_bytes(socket)
    if replace(edit unsent, left) > left { progress_at = Clock.monotonic() }
  }
}

// The listener calls this whenever a connection ends, unless handle_connection returned normally.
pub fn send_goodbye(socket: net.Conn, reason: listener.EndReason) {
  why = match reason {
    :full => "the server is full"
    :draining => "the server is shutting down"
    :idle => "the connection was silent for too long"
    :too_long => "a line is longer than {max_line_size} bytes"
    :stopped(:cpu) => "the map and the track took too long to work out"
    :stopped(_) | :closed | :aborted => return
  }

  _ = Net.write(socket, "error: {why}\n")
}
