// Sends to a client, and waits on one that may have closed its sending side and still be reading.
// The listener takes such a client to have gone, but only a reset shows that.
import net
import tasks
import server/listener

// Nothing wakes a task when its output is delivered, or for a reset that follows a close.
const check_interval = 100ms

// A client may send this many bytes of commands while it isn't reading.
const max_unread_commands = 4 << 20

// Sends whole lines, so that the connection can end cleanly after them, with a goodbye. This also
// ends any reservation of memory, and with it the shorter time that the client has to read.
pub fn send_lines(edit connection: listener.Connection, lines: Str) {
  connection.send_while_reading(lines, max_unread_commands)
  connection.mark_idle()
}

// Ends the output, and waits until the client's system has all of it, the client has gone, or it
// has read nothing for `patience`. Once a socket is closed, Linux drops the rest within minutes.
pub fn finish_sending(socket: net.Conn, patience: Duration) {
  Net.shutdown(socket)
  var undelivered = Net.unacked_bytes(socket), deadline = Clock.monotonic() + patience
  var pause = 1ms  // It starts short, so that a quick client's place is freed as quickly.
  while undelivered > 0 and Clock.monotonic() < deadline and not has_gone(socket) {
    discard_input(socket, pause)
    if listener.is_draining() or tasks.sleep(pause) is not :woke { return }
    pause = min(pause * 2, check_interval)

    left = Net.unacked_bytes(socket)
    if left < undelivered { deadline = Clock.monotonic() + patience }
    undelivered = left
  }
}

// After a bad command, a client may not read until it has sent all of the others.
fn discard_input(socket: net.Conn, timeout: Duration) {
  tasks.limit_waits(timeout, () => {
    var input = List<u8>()
    while Net.read(socket, edit input, 64 << 10) is :ok(_) { input.clear() }
  })
}

fn has_gone(socket: net.Conn) -> Bool { Net.peek(socket) is :broken }

pub fn wait_until_gone(socket: net.Conn) {
  while not has_gone(socket) and tasks.sleep(check_interval) is :woke {}
}
