// Handles one connection, which is one inspection.
import cores
import net
import tasks
import server/listener
import ./session

const max_line_size = 16 << 20

// How much a client may send ahead while it isn't reading its replies.
const max_unread_input = 64 << 20

pub const options: listener.Options = listener.Options {
  idle_timeout: 15m,
  shutdown_timeout: 4s,
  limits: tasks.Limits { cpu: :between_waits(60s), memory: session.max_memory },
  files_per_connection: 0,
  memory_per_connection: session.max_memory,
}

pub fn handle_connection(edit connection: listener.Connection) {
  var inspection = session.new(), lines = List<List<u8>>()
  while not inspection.is_over {
    if lines.is_empty() and not inspection.is_replaying {
      connection.mark_idle()
      lines = read_lines(edit connection) catch :closed {
        return connection.send("error: the input stopped before a whole `end` line\n")
      }
    }

    // A large map takes a while, so other clients are served meanwhile.
    (next, replies) = cores.compute(() => {
      var draft = copy inspection
      text = draft.answer(lines)
      (draft, text)
    }) else fail listener.EndReason.aborted

    lines.remove_range(0, next.lines_read - inspection.lines_read)
    inspection = next
    connection.send_while_reading(replies, max_unread_input)
  }
}

// Waits for a line, and returns it with the next few if they have already arrived.
fn read_lines(edit connection: listener.Connection) -> List<List<u8>> {
  var lines: List<List<u8>> = [connection.read_line(max_line_size)]
  while lines.size < 256 and connection.buffered().first_items(4096).has('\n') {
    lines.push(connection.read_line(max_line_size))
  }

  lines
}

// The listener calls this whenever a connection ends, unless handle_connection returned normally.
pub fn send_goodbye(socket: net.Conn, reason: listener.EndReason) {
  why = match reason {
    :full => "the server is full"
    :draining => "the server is shutting down"
    :idle => "the connection was silent for too long"
    :too_long => "a line is longer than {max_line_size} bytes"
    :stopped(:cpu) => "the map and the track took too long to work out"
    :stopped(_) | :closed | :aborted => return
  }

  _ = Net.write(socket, "error: {why}\n")
}
