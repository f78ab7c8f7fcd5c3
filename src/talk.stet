// Handles one connection, whose first line is its schema, and whose other lines are commands.
import net
import tasks
import server/listener
import ./dataset { Dataset }
import ./memory
import ./peer { send_lines }
import ./schema
import ./session { Session, parse_command }

const max_schema_size = 256 << 10
const max_command_size = 256
const batch_size = 64 << 10  // Replies and rows take turns, of about this many bytes.

// A client that's sent rows may be slow to read them or to ask for more, as while it builds an
// index. Even one that reads steadily can seem to stop for minutes, since TCP reports progress in
// large steps.
const patience = 1h

const too_long_error = "error too_long the line is over the limit\n"
const bad_command_error = "error bad_command expected open, credit or close\n"

// Only the client can make a stream ready, so nothing else ever has to wake a connection.
const never_woken = tasks.Notify.new()

pub const options: listener.Options = listener.Options {
  idle_timeout: 60s,  // until the schema has arrived
  write_timeout: patience,
  shutdown_timeout: 4s,
  limits: tasks.Limits { cpu: :per_slice(10s), memory: 64 << 20 },
  files_per_connection: 0,
  memory_per_connection: memory.per_connection,
}

pub fn handle_connection(edit connection: listener.Connection) {
  connection.mark_idle()
  line = connection.read_line(max_schema_size)
  memory.reserve_for_schema(edit connection, line.size)
  dataset = Dataset(schema.parse(line)) catch e {
    return connection.send("error bad_schema {e.message}\n")
  }

  send_lines(edit connection, "ready\n")
  connection.idle_timeout = patience
  serve_session(edit connection, dataset)
  peer.finish_sending(connection.socket, patience)
}

// This takes the dataset, so that its memory is freed as soon as the last row is written.
fn serve_session(edit connection: listener.Connection, take dataset: Dataset) {
  var session = Session(dataset)
  serve_commands(edit connection, edit session) catch :closed {
    // A client that has only closed its sending side is still owed the rows that it has granted.
    while session.has_rows_to_send() {
      if not tasks.yield_now() { fail listener.EndReason.aborted }
      send_batch(edit connection, edit session, "")
      stop_at_shutdown()
    }
  }
}

// Alternates between the commands that have arrived and a batch of rows, so that neither can hold
// up the other.
fn serve_commands(edit connection: listener.Connection, edit session: Session) {
  loop {
    // Commands can also arrive while a batch is being sent.
    if not has_line(connection) {
      wait_for_commands(edit connection, session.has_rows_to_send())
    }

    var replies = ""
    while replies.size < batch_size and has_line(connection) {
      line = connection.read_line(max_command_size) catch :too_long {
        return send_lines(edit connection, replies + too_long_error)
      }

      if line.is_empty() { continue }

      // The connection ends here, since the client may be speaking some other protocol.
      command =
        parse_command(line) else return send_lines(edit connection, replies + bad_command_error)
      session.run(command, edit replies)
    }

    send_batch(edit connection, edit session, replies)
    stop_at_shutdown()
  }
}

// Returns whether `read_line` would end without waiting. A line may end in CR LF.
fn has_line(connection: listener.Connection) -> Bool {
  connection.buffered_size() > max_command_size + 1 or connection.buffered().has('\n')
}

// With rows to send, this only takes in what has already arrived.
fn wait_for_commands(edit connection: listener.Connection, has_rows_to_send: Bool) {
  connection.mark_idle()
  timeout = if has_rows_to_send { 0s } else { patience }
  event = connection.wait_for_more_input_or(never_woken, timeout, () => false)
  if event is :timed_out and not has_rows_to_send { fail listener.EndReason.idle }
}

// Sends the replies in `out`, and then rows.
fn send_batch(edit connection: listener.Connection, edit session: Session, take out: Text) {
  memory.reserve_for_rows(edit connection, session.max_row_size(), edit out)
  session.write_rows(out.size + batch_size, edit out)
  send_lines(edit connection, out)
}

// The listener only ends a connection that waits for input, which one with credit may never do.
fn stop_at_shutdown() {
  if listener.is_draining() { fail listener.EndReason.draining }
}

// The listener calls this whenever a connection ends, unless handle_connection returned normally.
pub fn send_goodbye(socket: net.Conn, reason: listener.EndReason) {
  goodbye = match reason {
    :full => "error full the server has no room for this connection\n"
    :idle => "error idle nothing arrived for too long\n"
    :draining => "error shutting_down the server is stopping\n"
    :too_long => too_long_error
    :stopped(_) | :closed | :aborted => return
  }

  _ = Net.write(socket, goodbye)
}
