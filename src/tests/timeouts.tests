// How long a client may take to send and to read, and how much it may send without reading.
import tasks
import server/scenarios { checkpoint, wait, write_bytes }
import ./client {
  arrives, connect, connect_without_reading, endless, last_reply, numbers, read_once, read_to_end,
  rows_in, send, with_server,
}

with scenarios

// Time to send

test "a client has a minute to send its schema" {
  with_server(() => {
    _ = send("a", each("", "\{"))
    wait(55s)
    expect not write_bytes("a", "", 1s).is_closed()
    wait(10s)
    expect last_reply("a", "") == "error idle nothing arrived for too long\n"
  })
}

test "a stalled stream can wait for up to an hour" {
  with_server(() => {
    _ = send("a", "{numbers}\nopen x t\n")
    wait(59m)
    expect send("a", "credit x 1\n") == "row x 0 \{\"id\":1}\n"
    wait(65m)
    expect last_reply("a", "") == "error idle nothing arrived for too long\n"
  })
}

test "a client has an hour to send the rest of a command" {
  with_server(() => {
    _ = send("a", "{numbers}\nopen x")
    wait(59m)
    expect not write_bytes("a", "", 1s).is_closed()
    wait(2m)
    expect last_reply("a", "") == "error idle nothing arrived for too long\n"
  })
}

test "an empty line keeps a connection from being idle for another hour" {
  line_break = each("\n", "\r\n")
  with_server(() => {
    _ = send("a", "{numbers}\n")
    for _ in 0..3 {
      wait(59m)
      expect send("a", line_break) == ""
    }

    wait(65m)
    expect last_reply("a", "") == "error idle nothing arrived for too long\n"
  })
}

test "a client that's reading isn't idle, though its last command is only partly sent" {
  with_server(() => {
    client = connect()
    client.add("{endless}\nopen x t\ncredit x 30000\nclo".bytes)
    for _ in 0..6 {
      _ = client.next()
      wait(30s)
    }

    expect arrives(client, "se x\n", "closed x\n")
  })
}

// Time to read

test "a client can leave its rows unread for up to an hour" {
  (pause, is_kept) = each((1h - 5s, true), (1h + 10s, false))
  with_server(() => {
    client = connect_without_reading()
    wait(pause)
    expect read_to_end(client).contains("row x 19999 ") == is_kept
  })
}

test "a client that takes two minutes over each read gets all of its rows" {
  with_server(() => {
    client = connect_without_reading()
    for _ in 0..3 {
      _ = client.next()
      wait(2m)
    }

    expect arrives(client, "", "row x 19999 ")
  })
}

// A client sends a few bytes of its commands, reads once, and then is busy with other work.
type Stride { bytes: Int where 1 <= it <= 40, busy_minutes: Int where 0 <= it <= 58 }
type Pace = List<Stride> where it.size <= 6

test "at any pace, a client that's never away for an hour gets just what it asked for" (
  pace: Pace,
) {
  rows = List.filled_by(6000, row => "row x {row} \{\"id\":{row + 1}}\n").join("")
  with_server(() => {
    client = connect()
    client.add("{endless}\n".bytes)
    var unsent: Str = "open x t\ncredit x 5000\ncredit x 999\ncredit x 1\n", received = ""
    for stride in pace {
      part = unsent.first_bytes(stride.bytes)
      client.add(if part.is_empty() { "credit x 0\n".bytes } else { part.bytes })
      unsent = unsent[part.size..]
      if read_once(client) is some(chunk) { received.add(chunk.utf8_lossy()) }
      wait(1m * stride.busy_minutes)
    }

    client.add(unsent.bytes)
    Net.shutdown(client)
    expect received + read_to_end(client) == "ready\nopened x 1000000000000\n{rows}"
  })
}

// Commands from a client that isn't reading

// Returns `size` bytes of commands that have no replies.
fn idle_commands(size: Size) -> Text { ("credit x 0".pad_end(255) + "\n").repeat(size / 256) }

test "a client that isn't reading can send 4 MiB of commands" {
  with_server(() => {
    client = connect_without_reading()
    tasks.limit_waits(10s, () => client.add(idle_commands(4 << 20).bytes))
    expect arrives(client, "", "row x 19999 ")
    expect arrives(client, "close x\n", "closed x\n")
  })
}

test "a backlog of commands is answered in order, over several batches" {
  names = List.filled_by(9000, i => "s{i}")
  with_server(() => {
    client = connect_without_reading()
    client.add(names.map(name => "close {name}\n").join("").bytes)
    Net.shutdown(client)
    reply = read_to_end(client)
    expect rows_in(reply).size == 20_000
    expect reply.lines().filter(line => line.starts_with("refused ")).join("\n")
      == names.map(name => "refused {name} not_open").join("\n")
  })
}

test "a client that sends more than 4 MiB is stuck for an hour, and then disconnected" {
  with_server(() => {
    since = checkpoint()
    client = connect_without_reading()

    // By default, the client's own write would give up after 30 seconds. With longer, it finishes
    // when the server ends the connection, and discards the rest of its input.
    tasks.idle_write_timeout(2h, () => client.add(idle_commands(5 << 20).bytes))
    expect 3_600_000 <= checkpoint().at - since.at < 3_610_000
    rest = read_to_end(client)
    expect not rest.contains("row x 19999 ") and not rest.contains("error")
    expect send("b", "{numbers}\n") == "ready\n"
  })
}
