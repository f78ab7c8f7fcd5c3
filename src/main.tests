// These tests run the real main on a simulated network and clock, so a wait takes no time and a
// race can be repeated.
import server/scenarios { write_bytes }

with scenarios

fn with_server(scenario: fn()) {
  scenarios.run(main, settings: ["--listen", "127.0.0.1:8090"], scenario)
}

// Sends text on the named connection, which stays open, and returns what arrives within a second.
fn send(connection: Str, text: Str) -> Text {
  write_bytes(connection, text, 1s).bytes().utf8_lossy()
}

// Sends text, and returns the reply, after which the server has to close the connection.
fn last_reply(connection: Str, text: Str) -> Text {
  reply = write_bytes(connection, text, 1s)
  expect reply.is_closed()
  reply.bytes().utf8_lossy()
}

const numbers =
  `{"seed":1,"tables":[{"name":"t","rows":5,"columns":[{"name":"id","type":"serial"}]}]}`

test "a connection starts with a schema" {
  with_server(() => { expect send("a", "{numbers}\n") == "ready\n" })
}

test "a refused schema ends the connection" {
  with_server(() => {
    expect last_reply("a", `{"tables":[]}` + "\n") == "error bad_schema \"seed\": is needed\n"
    expect last_reply("b", " ".repeat(262_145) + "\n")
      == "error too_long the line is over the limit\n"
  })
}

test "streams send rows as they're granted credit" {
  with_server(() => {
    expect send("a", "{numbers}\nopen x t\nopen y t 4\n") == "ready\nopened x 5\nopened y 1\n"
    expect send("a", "credit y 3\n") == "row y 4 \{\"id\":5}\nend y\n"
    expect send("a", "credit x 2\n") == "row x 0 \{\"id\":1}\nrow x 1 \{\"id\":2}\n"
    expect send("a", "") == ""
  })
}

test "a line that isn't a command ends the connection" {
  with_server(() => {
    expect last_reply("a", "{numbers}\nopen x t\nshow x\ncredit x 1\n")
      == "ready\nopened x 5\nerror bad_command expected open, credit or close\n"
  })
}
