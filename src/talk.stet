// Handles one connection, whose first line is its schema.
import net
import tasks
import server/listener
import ./dataset { Dataset }
import ./schema

const max_schema_size = 256 << 10

pub const options: listener.Options = listener.Options {
  shutdown_timeout: 4s,
  limits: tasks.Limits { cpu: :per_slice(10s), memory: 64 << 20 },
  files_per_connection: 0,
  memory_per_connection: 1 << 20,
}

pub fn handle_connection(edit connection: listener.Connection) {
  connection.mark_idle()
  line = connection.read_line(max_schema_size)
  _ = Dataset(schema.parse(line)) catch e {
    return connection.send("error bad_schema {e.message}\n")
  }

  connection.send("ready\n")
}

// The listener calls this whenever a connection ends, unless handle_connection returned normally.
pub fn send_goodbye(socket: net.Conn, reason: listener.EndReason) {
  goodbye = match reason {
    :full => "error full the server has no room for this connection\n"
    :idle => "error idle nothing arrived for too long\n"
    :draining => "error shutting_down the server is stopping\n"
    :too_long => "error too_long the line is over the limit\n"
    :stopped(_) | :closed | :aborted => return
  }

  _ = Net.write(socket, goodbye)
}
