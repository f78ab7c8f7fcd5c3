// Handles one connection, whose first line is its schema, and whose other lines are commands.
import net
import tasks
import server/listener
import ./dataset { Dataset }
import ./schema
import ./session { Session, parse_command }

const max_schema_size = 256 << 10
const max_command_size = 256
const batch_size = 64 << 10  // Commands are looked for again after this many bytes of rows.

// Only the client can make a stream ready, so nothing else ever has to wake a connection.
const never_woken = tasks.Notify.new()

pub const options: listener.Options = listener.Options {
  shutdown_timeout: 4s,
  limits: tasks.Limits { cpu: :per_slice(10s), memory: 64 << 20 },
  files_per_connection: 0,
  memory_per_connection: 1 << 20,
}

pub fn handle_connection(edit connection: listener.Connection) {
  connection.mark_idle()
  line = connection.read_line(max_schema_size)
  dataset = Dataset(schema.parse(line)) catch e {
    return connection.send("error bad_schema {e.message}\n")
  }

  connection.send("ready\n")
  var session = Session(dataset), out = ""
  loop {
    connection.mark_idle()
    is_busy = session.has_rows_to_send()
    if connection.read_line_or(max_command_size, never_woken, () => is_busy) is some(text) {
      // The connection ends here, since the client may be speaking some other protocol.
      command = parse_command(text)
        else return connection.send("error bad_command expected open, credit or close\n")
      session.run(command, edit out)
    }

    session.write_rows(batch_size, edit out)
    connection.send(out)
    out.clear()
  }
}

// The listener calls this whenever a connection ends, unless handle_connection returned normally.
pub fn send_goodbye(socket: net.Conn, reason: listener.EndReason) {
  goodbye = match reason {
    :full => "error full the server has no room for this connection\n"
    :idle => "error idle nothing arrived for too long\n"
    :draining => "error shutting_down the server is stopping\n"
    :too_long => "error too_long the line is over the limit\n"
    :stopped(_) | :closed | :aborted => return
  }

  _ = Net.write(socket, goodbye)
}
