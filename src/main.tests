// The protocol's lines, as a client sees them. tests/ has the other subjects.
import server/scenarios
import ./tests/client { last_reply, numbers, rows_in, send, shop, with_server }

with scenarios

// The schema

test "a connection starts with a schema" {
  with_server(() => { expect send("a", "{numbers}\n") == "ready\n" })
}

test "a schema may have no tables, and can't be sent twice" {
  empty = `{"seed":1,"tables":[]}`
  with_server(() => {
    expect send("a", "{empty}\n") == "ready\n"
    expect send("a", "open s t\n") == "refused s no_such_table\n"
    expect last_reply("a", "{empty}\n") == "error bad_command expected open, credit or close\n"
  })
}

test "a refused schema ends the connection" {
  with_server(() => {
    expect last_reply("a", `{"tables":[]}` + "\n") == "error bad_schema \"seed\": is needed\n"
    expect last_reply("b", " ".repeat(262_145) + "\n")
      == "error too_long the line is over the limit\n"
  })
}

test "an empty first line is a bad schema" {
  with_server(() => {
    expect last_reply("a", "{each("\n", "\r\n")}{numbers}\n").starts_with("error bad_schema ")
  })
}

// Commands

test "streams send rows as they're granted credit" {
  with_server(() => {
    expect send("a", "{numbers}\nopen x t\nopen y t 4\n") == "ready\nopened x 5\nopened y 1\n"
    expect send("a", "credit y 3\n") == "row y 4 \{\"id\":5}\nend y\n"
    expect send("a", "credit x 2\n") == "row x 0 \{\"id\":1}\nrow x 1 \{\"id\":2}\n"
    expect send("a", "") == ""
  })
}

test "a line that isn't a command ends the connection" {
  with_server(() => {
    expect last_reply("a", "{numbers}\nopen x t\nshow x\ncredit x 1\n")
      == "ready\nopened x 5\nerror bad_command expected open, credit or close\n"
  })
}

test "a command can have 256 bytes, and no more" {
  ending = each("\n", "\r\n")
  with_server(() => {
    expect send("a", "{numbers}\n{"open x t".pad_end(256)}{ending}") == "ready\nopened x 5\n"
    expect last_reply("a", "close x".pad_end(257) + ending)
      == "error too_long the line is over the limit\n"
  })
}

test "a command that's too long ends the connection, after the replies to those before it" {
  with_server(() => {
    expect last_reply("a", "{numbers}\nopen x t\n{"x".repeat(300)}{each("", "\n")}")
      == "ready\nopened x 5\nerror too_long the line is over the limit\n"
  })
}

// Empty lines

test "an empty line after the schema is ignored" {
  with_server(() => {
    rows = rows_in(send("plain", "{shop()}\nopen s orders 0 3\ncredit s 3\n"))
    expect rows.size == 3
    expect send("a", "{shop()}\n") == "ready\n"
    expect send("a", "\nopen s orders 0 3\n\r\ncredit s 3\n\n")
      == "opened s 3\n{rows.join("\n")}\nend s\n"
    expect send("a", "close s\n") == "closed s\n"
    expect last_reply("a", each("  \n", "\t\n", "\r\r\n"))
      == "error bad_command expected open, credit or close\n"
  })
}

type Gap = List<LineBreak> where it.size <= 3

table LineBreak | text: Str {
  lf            | "\n"
  crlf          | "\r\n"
}

type PieceSize = Int where 1 <= it <= 100

test "empty lines change no reply, wherever they are and however they arrive" (
  gaps: [Gap; 5],
  piece_size: PieceSize,
) {
  var text = ""
  for at, command in ["open x t 3\n", "close y\n", "credit x 1\r\n", "credit x 1\n", ""] {
    for line_break in gaps[at] { text.add(line_break.text) }
    text.add(command)
  }

  with_server(() => {
    var replies = send("a", "{numbers}\n")
    for piece in text.bytes.chunks(piece_size) { replies.add(send("a", piece.utf8_lossy())) }
    expect replies
      == "ready\nopened x 2\nrefused y not_open\nrow x 3 \{\"id\":4}\nrow x 4 \{\"id\":5}\nend x\n"
  })
}
