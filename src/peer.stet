// Waits on a client that may have closed its sending side, and still be reading. The listener takes
// such a client to have gone, but only a reset shows that.
import net
import tasks
import server/listener

// Nothing wakes a task when its output is delivered, or for a reset that follows a close.
const check_interval = 100ms

// Ends the output, and waits until the client's system has all of it, the client has gone, or it
// has read nothing for `patience`. Once a socket is closed, Linux drops the rest within minutes.
pub fn finish_sending(socket: net.Conn, patience: Duration) {
  Net.shutdown(socket)
  var undelivered = Net.unacked_bytes(socket), deadline = Clock.monotonic() + patience
  var pause = 1ms  // It starts short, so that a quick client's place is freed as quickly.
  while undelivered > 0 and Clock.monotonic() < deadline and not has_gone(socket) {
    discard_input(socket, pause)
    if listener.is_draining() or tasks.sleep(pause) is not :woke { return }
    pause = min(pause * 2, check_interval)

    left = Net.unacked_bytes(socket)
    if left < undelivered { deadline = Clock.monotonic() + patience }
    undelivered = left
  }
}

// After a bad command, a client may not read until it has sent all of the others.
fn discard_input(socket: net.Conn, timeout: Duration) {
  tasks.limit_waits(timeout, () => {
    var input = List<u8>()
    while Net.read(socket, edit input, 64 << 10) is :ok(_) { input.clear() }
  })
}

fn has_gone(socket: net.Conn) -> Bool { Net.peek(socket) is :broken }

fn wait_until_gone(socket: net.Conn) {
  while not has_gone(socket) and tasks.sleep(check_interval) is :woke {}
}

// A socket whose other end is held here, and so never sends or closes. Each core needs its own.
pub type StandIn { socket: net.Conn, other_end: net.Conn }

pub fn StandIn.new() -> StandIn {
  match Sockets.pair() {
    :ok(socket, other_end) => StandIn { socket, other_end }
    :failed(why) => fail why
  }
}

// The connection's own `reserve_memory` gives up as soon as the client stops sending, so this gives
// it a stand-in to watch. Just calling it again would lose the client's place in line each time,
// and starve it for as long as others are waiting.
pub fn reserve_memory(edit connection: listener.Connection, stand_in: StandIn, bytes: Int) {
  claim connection.socket == old connection.socket

  socket = replace(edit connection.socket, stand_in.socket.id())
  tasks.cancel_when(() => connection.reserve_memory(bytes), () => wait_until_gone(socket)) catch e {
    connection.socket = socket
    fail e
  }

  connection.socket = socket
}
