// What a client is still sent once it has closed its sending side, or the server is stopping.
import tasks
import server/scenarios { checkpoint, send_sigterm, wait }
import ./client { arrives, connect, endless, last_reply, numbers, read_to_end, send, with_server }

with scenarios

test "a client that closes its sending side still gets the rows that it granted" {
  with_server(() => {
    client = connect()
    client.add("{endless}\nopen x t 0 20000\ncredit x 20000\n".bytes)
    Net.shutdown(client)
    expect arrives(client, "", "row x 19999 \{\"id\":20000}\nend x\n")
    expect client.next() is none
  })
}

test "when a client closes its sending side, a last line with no line break is ignored" {
  with_server(() => {
    client = connect()
    expect arrives(client, "{numbers}\n", "ready\n")
    client.add("open s t\ncredit s 2\ncredit s 3".bytes)
    Net.shutdown(client)
    expect read_to_end(client) == "opened s 5\nrow s 0 \{\"id\":1}\nrow s 1 \{\"id\":2}\n"
    expect tasks.limit_waits(1s, () => client.next()) is none
  })
}

test "a shutdown doesn't wait for a stalled stream" {
  with_server(() => {
    _ = send("a", "{numbers}\nopen x t\n")
    since = checkpoint()
    send_sigterm()
    expect since.exit_codes() == [0]
    expect checkpoint().at - since.at < 1000
    expect last_reply("a", "") == "error shutting_down the server is stopping\n"
  })
}

test "at a shutdown, a client that's reading gets whole rows in order, and then the reason" {
  with_server(() => {
    client = connect()
    client.add("{endless}\nopen x t\ncredit x 1000000000000\n".bytes)
    wait(1s)
    (received, _) = tasks.all(
      () => {
        wait(500ms)
        read_to_end(client)
      },
      () => send_sigterm(),
    )
    lines = received.lines()
    expect lines.size > 100 and received.ends_with("\nerror shutting_down the server is stopping\n")
    for row, line in lines[2..lines.size - 1] { expect line == "row x {row} \{\"id\":{row + 1}}" }
  })
}
