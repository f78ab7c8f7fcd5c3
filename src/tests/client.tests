// Runs the real main on a simulated network and clock, and talks to it as a client would. There a
// wait takes no time, and a race can be repeated. A test that calls these needs `with scenarios`.
import net
import tasks
import server/scenarios { wait, write_bytes }
import ../main
import ./helpers { id, schema_of, table_of }

// Each has one table, t, whose only column is a serial named id.
pub const numbers = schema_of(table_of("t", 5, id))
pub const endless = schema_of(table_of("t", 1_000_000_000_000, id))

const shop_file: [u8] = embed "../../examples/shop.json"
const school_file: [u8] = embed "../../examples/school.json"

pub fn shop() -> Text { shop_file.utf8_lossy().replace("\n", "") }

pub fn school() -> Text { school_file.utf8_lossy().replace("\n", "") }

pub fn with_server(scenario: fn()) {
  scenarios.run(main.main, settings: ["--listen", "127.0.0.1:8090"], scenario)
}

// Sends text on the named connection, which stays open, and returns what arrives within a second.
pub fn send(connection: Str, text: Str) -> Text {
  write_bytes(connection, text, 1s).bytes().utf8_lossy()
}

// Sends text, and returns the reply, after which the server has to close the connection.
pub fn last_reply(connection: Str, text: Str) -> Text {
  reply = write_bytes(connection, text, 1s)
  expect reply.is_closed()
  reply.bytes().utf8_lossy()
}

// A client that reads only as far as it's told to, where `send` reads until the server pauses.
pub fn connect() -> net.Conn { net.connect("127.0.0.1", 8090) }

// Connects, and leaves the server waiting to send more rows than the socket can hold.
pub fn connect_without_reading() -> net.Conn {
  client = connect()
  client.add("{endless}\nopen x t\ncredit x 20000\n".bytes)
  wait(1s)
  client
}

// Sends text, and reads until `wanted` has arrived. It gives up after a megabyte of other rows.
pub fn arrives(client: net.Conn, text: Str, wanted: Str) -> Bool {
  client.add(text.bytes)
  var received = List<u8>()
  while received.size < 1 << 20 {
    received.extend(tasks.limit_waits(1s, () => client.next()) else return false)
    if received.contains(wanted) { return true }
  }

  false
}

// Returns none if the connection has ended, or nothing arrives.
pub fn read_once(client: net.Conn) -> List<u8>? {
  tasks.limit_waits(5s, () => client.next()) catch _ { none }
}

// Reads until the connection ends, cleanly or not.
pub fn read_to_end(client: net.Conn) -> Text {
  var received = List<u8>()
  while read_once(client) is some(chunk) { received.extend(chunk) }

  received.utf8_lossy()
}

pub fn rows_in(reply: Str) -> List<Text> {
  reply.lines().filter(line => line.starts_with("row ")).map(line => copy line)
}
