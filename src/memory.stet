// Waits for the memory that a large schema or large rows need. If there's no room, the client is
// then told that the server is full, where running out would reset it.
import net
import tasks
import server/listener
import ./peer

// The listener sets this much aside for each connection, so work that fits in it never waits.
pub const per_connection = 1 << 20

// Patterns take the most, at about 45 bytes for each character.
const per_schema_byte = 64

// A text can take three times its size as it grows.
const per_row_byte = 3

// About 350 KB. Larger rows wait for memory, and while it's short, the listener gives their client
// only a few seconds to read them.
const max_small_row_size = per_connection / per_row_byte

expect max_small_row_size == 349_525

pub fn reserve_for_schema(edit connection: listener.Connection, schema_size: Size) {
  bytes = schema_size * per_schema_byte
  if bytes > per_connection { reserve(edit connection, bytes) }
}

// If the rows are large, this first sends `replies` and empties it, since only a write can show
// that the client has gone.
pub fn reserve_for_rows(
  edit connection: listener.Connection,
  max_row_size: Int,
  edit replies: Text,
) {
  if max_row_size <= max_small_row_size { return }
  peer.send_lines(edit connection, replies)
  replies.clear()
  reserve(edit connection, max_row_size * per_row_byte)
}

// Waits until the connection can use `bytes` in all.
//
// The connection's own `reserve_memory` gives up as soon as the client stops sending, so this gives
// it a stand-in to watch. Just calling it again would lose the client's place in line each time,
// and starve it for as long as others are waiting.
fn reserve(edit connection: listener.Connection, bytes: Int) {
  require bytes > per_connection
  claim connection.socket == old connection.socket

  extra = bytes - per_connection
  socket = replace(edit connection.socket, StandIn.socket())
  tasks.cancel_when(
    () => connection.reserve_memory(extra),
    () => peer.wait_until_gone(socket),
  ) catch e {
    connection.socket = socket
    fail e
  }

  connection.socket = socket
}

// A socket that never sends or closes. Each core needs its own, which main provides.
pub shared port StandIn = SocketPair { socket }

// The other end is only held, so that it stays open.
pub type SocketPair { near_end: net.Conn, other_end: net.Conn }

pub fn SocketPair.new() -> SocketPair {
  match Sockets.pair() {
    :ok(near_end, other_end) => SocketPair { near_end, other_end }
    :failed(why) => fail why
  }
}

pub fn SocketPair.socket(self) -> net.ConnId { @near_end.id() }
