// The protocol's lines, as a client sees them. tests/ has the other subjects.
import tasks
import server/scenarios { checkpoint, send_sigterm, wait, write_bytes }
import ./tests/client { last_reply, numbers, rows_in, school, send, shop, with_server }

with scenarios

test "a connection starts with a schema" {
  with_server(() => { expect send("a", "{numbers}\n") == "ready\n" })
}

test "a schema may have no tables, and can't be sent twice" {
  empty = `{"seed":1,"tables":[]}`
  with_server(() => {
    expect send("a", "{empty}\n") == "ready\n"
    expect send("a", "open s t\n") == "refused s no_such_table\n"
    expect last_reply("a", "{empty}\n") == "error bad_command expected open, credit or close\n"
  })
}

test "a refused schema ends the connection" {
  with_server(() => {
    expect last_reply("a", `{"tables":[]}` + "\n") == "error bad_schema \"seed\": is needed\n"
    expect last_reply("b", " ".repeat(262_145) + "\n")
      == "error too_long the line is over the limit\n"
  })
}

test "streams send rows as they're granted credit" {
  with_server(() => {
    expect send("a", "{numbers}\nopen x t\nopen y t 4\n") == "ready\nopened x 5\nopened y 1\n"
    expect send("a", "credit y 3\n") == "row y 4 \{\"id\":5}\nend y\n"
    expect send("a", "credit x 2\n") == "row x 0 \{\"id\":1}\nrow x 1 \{\"id\":2}\n"
    expect send("a", "") == ""
  })
}

test "a line that isn't a command ends the connection" {
  with_server(() => {
    expect last_reply("a", "{numbers}\nopen x t\nshow x\ncredit x 1\n")
      == "ready\nopened x 5\nerror bad_command expected open, credit or close\n"
  })
}

test "a command that's too long ends the connection, after the replies to those before it" {
  with_server(() => {
    expect last_reply("a", "{numbers}\nopen x t\n{"x".repeat(300)}{each("", "\n")}")
      == "ready\nopened x 5\nerror too_long the line is over the limit\n"
  })
}

test "a command can have 256 bytes, and no more" {
  ending = each("\n", "\r\n")
  with_server(() => {
    expect send("a", "{numbers}\n{"open x t".pad_end(256)}{ending}") == "ready\nopened x 5\n"
    expect last_reply("a", "close x".pad_end(257) + ending)
      == "error too_long the line is over the limit\n"
  })
}

// Users rely on getting the same rows from every release. If this fails, mend the code.
test "the example's rows never change" {
  (table, row, expected) = each(
    (
      "customers",
      0,
      `{"id":1,"name":"Kofi Baker","email":"priya.silva83473@example.org","born":"2004-05-23","subscribed":false}`,
    ),
    (
      "customers",
      9,
      `{"id":10,"name":"Farah Petrov","email":"chloe.smith31105@example.org","born":null,"subscribed":false}`,
    ),
    ("products", 5, `{"sku":"KG-5112","price":"113.12"}`),
    (
      "orders",
      2,
      `{"id":"cb9726d5-2a2c-407c-8c3d-220229f304b4","customer_id":359045,"placed":"2026-12-28T18:50:20Z","status":"shipped"}`,
    ),
    (
      "order_lines",
      5,
      `{"id":6,"order_id":"cb9726d5-2a2c-407c-8c3d-220229f304b4","sku":"GQ-0096","price":"1.95","quantity":2}`,
    ),
  )
  with_server(() => {
    expect send("a", "{shop()}\nopen x {table} {row} 1\ncredit x 1\n")
      == "ready\nopened x 1\nrow x {row} {expected}\nend x\n"
  })
}

test "a list with too few combinations ends the connection, and says why" {
  with_server(() => {
    expect last_reply("a", school().replace(`"rows": 5000`, `"rows": 50001`) + "\n")
      == "error bad_schema enrolments (student_id, course): too few possible combinations: 50000 for 50001 rows\n"
  })
}

fn short_names(max_length: Int) -> Text {
  column = "\{\"name\":\"name\",\"type\":\"full_name\",\"max_length\":{max_length}}"
  "\{\"seed\":1,\"tables\":[\{\"name\":\"people\",\"rows\":78000,\"columns\":[{column}]}]}"
}

test "a stream of short names has the same rows, wherever it started" {
  with_server(() => {
    whole = rows_in(send("a", "{short_names(8)}\nopen x people\ncredit x 78000\n"))
    late = rows_in(send("b", "{short_names(8)}\nopen x people 77000\ncredit x 1000\n"))
    expect whole.size == 78_000 and late == whole[77_000..]
  })
}

test "a max_length that nothing fits ends the connection, and says why" {
  with_server(() => {
    expect last_reply("a", "{short_names(6)}\n")
      == "error bad_schema people.name: no value fits its max_length: the shortest has length 7\n"
  })
}

test "an empty line after the schema is ignored" {
  with_server(() => {
    rows = rows_in(send("plain", "{shop()}\nopen s orders 0 3\ncredit s 3\n"))
    expect rows.size == 3
    expect send("a", "{shop()}\n") == "ready\n"
    expect send("a", "\nopen s orders 0 3\n\r\ncredit s 3\n\n")
      == "opened s 3\n{rows.join("\n")}\nend s\n"
    expect send("a", "close s\n") == "closed s\n"
    expect last_reply("a", each("  \n", "\t\n", "\r\r\n"))
      == "error bad_command expected open, credit or close\n"
  })
}

test "an empty first line is a bad schema" {
  with_server(() => {
    expect last_reply("a", "{each("\n", "\r\n")}{numbers}\n").starts_with("error bad_schema ")
  })
}

type Gap = List<LineBreak> where it.size <= 3

table LineBreak | text: Str {
  lf            | "\n"
  crlf          | "\r\n"
}

type PieceSize = Int where 1 <= it <= 100

test "empty lines change no reply, wherever they are and however they arrive" (
  gaps: [Gap; 5],
  piece_size: PieceSize,
) {
  var text = ""
  for at, command in ["open x t 3\n", "close y\n", "credit x 1\r\n", "credit x 1\n", ""] {
    for line_break in gaps[at] { text.add(line_break.text) }
    text.add(command)
  }

  with_server(() => {
    var replies = send("a", "{numbers}\n")
    for piece in text.bytes.chunks(piece_size) { replies.add(send("a", piece.utf8_lossy())) }
    expect replies
      == "ready\nopened x 2\nrefused y not_open\nrow x 3 \{\"id\":4}\nrow x 4 \{\"id\":5}\nend x\n"
  })
}
