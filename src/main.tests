// The protocol's lines, as a client sees them. tests/ has the other subjects.
import net
import tasks
import server/scenarios { checkpoint, send_sigterm, wait, write_bytes }
import ./tests/client {
  arrives, connect, endless, last_reply, numbers, read_to_end, rows_in, school, send, shop,
  with_server,
}

with scenarios

test "a connection starts with a schema" {
  with_server(() => { expect send("a", "{numbers}\n") == "ready\n" })
}

test "a schema may have no tables, and can't be sent twice" {
  empty = `{"seed":1,"tables":[]}`
  with_server(() => {
    expect send("a", "{empty}\n") == "ready\n"
    expect send("a", "open s t\n") == "refused s no_such_table\n"
    expect last_reply("a", "{empty}\n") == "error bad_command expected open, credit or close\n"
  })
}

test "a refused schema ends the connection" {
  with_server(() => {
    expect last_reply("a", `{"tables":[]}` + "\n") == "error bad_schema \"seed\": is needed\n"
    expect last_reply("b", " ".repeat(262_145) + "\n")
      == "error too_long the line is over the limit\n"
  })
}

test "streams send rows as they're granted credit" {
  with_server(() => {
    expect send("a", "{numbers}\nopen x t\nopen y t 4\n") == "ready\nopened x 5\nopened y 1\n"
    expect send("a", "credit y 3\n") == "row y 4 \{\"id\":5}\nend y\n"
    expect send("a", "credit x 2\n") == "row x 0 \{\"id\":1}\nrow x 1 \{\"id\":2}\n"
    expect send("a", "") == ""
  })
}

test "a line that isn't a command ends the connection" {
  with_server(() => {
    expect last_reply("a", "{numbers}\nopen x t\nshow x\ncredit x 1\n")
      == "ready\nopened x 5\nerror bad_command expected open, credit or close\n"
  })
}

test "a stream with endless credit doesn't hold up commands or other streams" {
  with_server(() => {
    client = connect()
    expect arrives(client, "{endless}\nopen big t\ncredit big 1000000000000\n", "row big 0 ")
    expect arrives(client, "open x t 7 1\ncredit x 1\n", "row x 7 \{\"id\":8}\nend x\n")
    expect arrives(client, "close big\n", "closed big\n")
    expect tasks.limit_waits(1s, () => client.next()) fails _
  })
}

test "a client that stops reading doesn't hold up another" {
  with_server(() => {
    client = connect()
    expect arrives(client, "{endless}\nopen big t\ncredit big 1000000000000\n", "row big 0 ")
    expect send("b", "{numbers}\nopen x t 4\ncredit x 1\n").ends_with("end x\n")
    Net.close(client)
    expect send("b", "close x\n") == "closed x\n"
  })
}

test "rows keep coming while only part of a command has arrived" {
  with_server(() => {
    expect send("a", "{endless}\nopen x t 0 9000\ncredit x 9000\nclo").ends_with("end x\n")
    expect send("a", "se x\r\n") == "closed x\n"
  })
}

test "a command that's too long ends the connection, after the replies to those before it" {
  with_server(() => {
    expect last_reply("a", "{numbers}\nopen x t\n{"x".repeat(300)}{each("", "\n")}")
      == "ready\nopened x 5\nerror too_long the line is over the limit\n"
  })
}

test "a shutdown doesn't wait for a stalled stream" {
  with_server(() => {
    _ = send("a", "{numbers}\nopen x t\n")
    since = checkpoint()
    send_sigterm()
    expect since.exit_codes() == [0]
    expect checkpoint().at - since.at < 1000
    expect last_reply("a", "") == "error shutting_down the server is stopping\n"
  })
}

test "a command that arrives while the last rows are stuck in the socket is answered" {
  with_server(() => {
    client = connect()
    client.add("{endless}\nopen x t\ncredit x {each(3000, 4000, 5000, 6000, 7000)}\n".bytes)
    wait(1s)
    client.add("close x\n".bytes)
    wait(1s)
    expect arrives(client, "", "closed x\n")
  })
}

test "a client that closes its sending side still gets the rows that it granted" {
  with_server(() => {
    client = connect()
    client.add("{endless}\nopen x t 0 20000\ncredit x 20000\n".bytes)
    Net.shutdown(client)
    expect arrives(client, "", "row x 19999 \{\"id\":20000}\nend x\n")
    expect client.next() is none
  })
}

test "when a client closes its sending side, a last line with no line break is ignored" {
  with_server(() => {
    client = connect()
    expect arrives(client, "{numbers}\n", "ready\n")
    client.add("open s t\ncredit s 2\ncredit s 3".bytes)
    Net.shutdown(client)
    expect read_to_end(client) == "opened s 5\nrow s 0 \{\"id\":1}\nrow s 1 \{\"id\":2}\n"
    expect tasks.limit_waits(1s, () => client.next()) is none
  })
}

test "at a shutdown, a client that's reading gets whole rows in order, and then the reason" {
  with_server(() => {
    client = connect()
    client.add("{endless}\nopen x t\ncredit x 1000000000000\n".bytes)
    wait(1s)
    (received, _) = tasks.all(
      () => {
        wait(500ms)
        read_to_end(client)
      },
      () => send_sigterm(),
    )
    lines = received.lines()
    expect lines.size > 100 and received.ends_with("\nerror shutting_down the server is stopping\n")
    for row, line in lines[2..lines.size - 1] { expect line == "row x {row} \{\"id\":{row + 1}}" }
  })
}

test "a command can have 256 bytes, and no more" {
  ending = each("\n", "\r\n")
  with_server(() => {
    expect send("a", "{numbers}\n{"open x t".pad_end(256)}{ending}") == "ready\nopened x 5\n"
    expect last_reply("a", "close x".pad_end(257) + ending)
      == "error too_long the line is over the limit\n"
  })
}

// Users rely on getting the same rows from every release. If this fails, mend the code.
test "the example's rows never change" {
  (table, row, expected) = each(
    (
      "customers",
      0,
      `{"id":1,"name":"Kofi Baker","email":"priya.silva83473@example.org","born":"2004-05-23","subscribed":false}`,
    ),
    (
      "customers",
      9,
      `{"id":10,"name":"Farah Petrov","email":"chloe.smith31105@example.org","born":null,"subscribed":false}`,
    ),
    ("products", 5, `{"sku":"KG-5112","price":"113.12"}`),
    (
      "orders",
      2,
      `{"id":"cb9726d5-2a2c-407c-8c3d-220229f304b4","customer_id":359045,"placed":"2026-12-28T18:50:20Z","status":"shipped"}`,
    ),
    (
      "order_lines",
      5,
      `{"id":6,"order_id":"cb9726d5-2a2c-407c-8c3d-220229f304b4","sku":"GQ-0096","price":"1.95","quantity":2}`,
    ),
  )
  with_server(() => {
    expect send("a", "{shop()}\nopen x {table} {row} 1\ncredit x 1\n")
      == "ready\nopened x 1\nrow x {row} {expected}\nend x\n"
  })
}

// `simulate` runs this many times, with the server's tasks in different orders.
test "clients that read parts of a table at once get the rows that one reader would" {
  with_server(() => {
    whole = rows_in(send("whole", "{shop()}\nopen x order_lines 1000 30\ncredit x 30\n"))
    parts = simulate(only: [], () => tasks.map_index(3, i => {
      streams = "open stalled orders\nopen x order_lines {1000 + 10 * i} 10\n"
      rows_in(
        send("part-{i}", "{shop()}\n{streams}credit x 3\n") + send("part-{i}", "credit x 7\n")
      )
    }))

    expect whole.size == 30
    expect parts[0] + parts[1] + parts[2] == whole
  })
}

test "a stream can start among a parent's rows, while other clients read the rest" {
  with_server(() => {
    parts = simulate(only: [], () => tasks.map_index(3, i => {
      rows_in(send("part-{i}", "{school()}\nopen x lessons {11 + i} 1\ncredit x 1\n"))
    }))

    expect parts[0] + parts[1] + parts[2] == [
      `row x 11 {"course":"FWW-465","lesson_no":12,"day":"Thu","hour":15}`,
      `row x 12 {"course":"FWW-465","lesson_no":13,"day":"Thu","hour":14}`,
      `row x 13 {"course":"PIZ-473","lesson_no":1,"day":"Mon","hour":16}`,
    ]
  })
}

test "a list with too few combinations ends the connection, and says why" {
  with_server(() => {
    expect last_reply("a", school().replace(`"rows": 5000`, `"rows": 50001`) + "\n")
      == "error bad_schema enrolments (student_id, course): too few possible combinations: 50000 for 50001 rows\n"
  })
}

fn short_names(max_length: Int) -> Text {
  column = "\{\"name\":\"name\",\"type\":\"full_name\",\"max_length\":{max_length}}"
  "\{\"seed\":1,\"tables\":[\{\"name\":\"people\",\"rows\":78000,\"columns\":[{column}]}]}"
}

test "a stream of short names has the same rows, wherever it started" {
  with_server(() => {
    whole = rows_in(send("a", "{short_names(8)}\nopen x people\ncredit x 78000\n"))
    late = rows_in(send("b", "{short_names(8)}\nopen x people 77000\ncredit x 1000\n"))
    expect whole.size == 78_000 and late == whole[77_000..]
  })
}

test "a max_length that nothing fits ends the connection, and says why" {
  with_server(() => {
    expect last_reply("a", "{short_names(6)}\n")
      == "error bad_schema people.name: no value fits its max_length: the shortest has length 7\n"
  })
}

test "an empty line after the schema is ignored" {
  with_server(() => {
    rows = rows_in(send("plain", "{shop()}\nopen s orders 0 3\ncredit s 3\n"))
    expect rows.size == 3
    expect send("a", "{shop()}\n") == "ready\n"
    expect send("a", "\nopen s orders 0 3\n\r\ncredit s 3\n\n")
      == "opened s 3\n{rows.join("\n")}\nend s\n"
    expect send("a", "close s\n") == "closed s\n"
    expect last_reply("a", each("  \n", "\t\n", "\r\r\n"))
      == "error bad_command expected open, credit or close\n"
  })
}

test "an empty first line is a bad schema" {
  with_server(() => {
    expect last_reply("a", "{each("\n", "\r\n")}{numbers}\n").starts_with("error bad_schema ")
  })
}

type Gap = List<LineBreak> where it.size <= 3

table LineBreak | text: Str {
  lf            | "\n"
  crlf          | "\r\n"
}

type PieceSize = Int where 1 <= it <= 100

test "empty lines change no reply, wherever they are and however they arrive" (
  gaps: [Gap; 5],
  piece_size: PieceSize,
) {
  var text = ""
  for at, command in ["open x t 3\n", "close y\n", "credit x 1\r\n", "credit x 1\n", ""] {
    for line_break in gaps[at] { text.add(line_break.text) }
    text.add(command)
  }

  with_server(() => {
    var replies = send("a", "{numbers}\n")
    for piece in text.bytes.chunks(piece_size) { replies.add(send("a", piece.utf8_lossy())) }
    expect replies
      == "ready\nopened x 2\nrefused y not_open\nrow x 3 \{\"id\":4}\nrow x 4 \{\"id\":5}\nend x\n"
  })
}
