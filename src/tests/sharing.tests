// Streams and clients that are served at the same time don't hold each other up, or change each
// other's rows.
import tasks
import server/scenarios { wait }
import ./client { arrives, connect, endless, numbers, rows_in, school, send, shop, with_server }

with scenarios

test "a stream with endless credit doesn't hold up commands or other streams" {
  with_server(() => {
    client = connect()
    expect arrives(client, "{endless}\nopen big t\ncredit big 1000000000000\n", "row big 0 ")
    expect arrives(client, "open x t 7 1\ncredit x 1\n", "row x 7 \{\"id\":8}\nend x\n")
    expect arrives(client, "close big\n", "closed big\n")
    expect tasks.limit_waits(1s, () => client.next()) fails _
  })
}

test "a client that stops reading doesn't hold up another" {
  with_server(() => {
    client = connect()
    expect arrives(client, "{endless}\nopen big t\ncredit big 1000000000000\n", "row big 0 ")
    expect send("b", "{numbers}\nopen x t 4\ncredit x 1\n").ends_with("end x\n")
    Net.close(client)
    expect send("b", "close x\n") == "closed x\n"
  })
}

test "rows keep coming while only part of a command has arrived" {
  with_server(() => {
    expect send("a", "{endless}\nopen x t 0 9000\ncredit x 9000\nclo").ends_with("end x\n")
    expect send("a", "se x\r\n") == "closed x\n"
  })
}

test "a command that arrives while the last rows are stuck in the socket is answered" {
  with_server(() => {
    client = connect()
    client.add("{endless}\nopen x t\ncredit x {each(3000, 4000, 5000, 6000, 7000)}\n".bytes)
    wait(1s)
    client.add("close x\n".bytes)
    wait(1s)
    expect arrives(client, "", "closed x\n")
  })
}

// `simulate` runs this many times, with the server's tasks in different orders.
test "clients that read parts of a table at once get the rows that one reader would" {
  with_server(() => {
    whole = rows_in(send("whole", "{shop()}\nopen x order_lines 1000 30\ncredit x 30\n"))
    parts = simulate(only: [], () => tasks.map_index(3, i => {
      streams = "open stalled orders\nopen x order_lines {1000 + 10 * i} 10\n"
      rows_in(
        send("part-{i}", "{shop()}\n{streams}credit x 3\n") + send("part-{i}", "credit x 7\n")
      )
    }))

    expect whole.size == 30
    expect parts[0] + parts[1] + parts[2] == whole
  })
}

test "a stream can start among a parent's rows, while other clients read the rest" {
  with_server(() => {
    parts = simulate(only: [], () => tasks.map_index(3, i => {
      rows_in(send("part-{i}", "{school()}\nopen x lessons {11 + i} 1\ncredit x 1\n"))
    }))

    expect parts[0] + parts[1] + parts[2] == [
      `row x 11 {"course":"FWW-465","lesson_no":12,"day":"Thu","hour":15}`,
      `row x 12 {"course":"FWW-465","lesson_no":13,"day":"Thu","hour":14}`,
      `row x 13 {"course":"PIZ-473","lesson_no":1,"day":"Mon","hour":16}`,
    ]
  })
}
