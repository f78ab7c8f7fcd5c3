# Reviews

## 2027-01-06, at d05fed6
Two bugs, both for a client that closes its sending side. I found no wrong row, and nothing wrong with `max_length`.

### Bugs, worst first
**1. A client that closes its sending side, and pauses for six minutes, loses its last rows.**

Start `tmp/main --listen 127.0.0.1:7070` on Linux, and run:

    import socket, time
    c = socket.create_connection(("127.0.0.1", 7070))
    schema = open("examples/shop.json").read().replace("\n", "")
    c.sendall(f"{schema}\nopen s customers 0 2000\ncredit s 2000\n".encode())
    c.shutdown(socket.SHUT_WR)
    time.sleep(360)
    for line in c.makefile(): print(line, end="")

- The right answer is 2,000 rows and `end s`. NOTES.md says that such a client "still gets the rows that it has granted", and its rule 7 says that no timeout is shorter than an hour. The server wasn't stopping or short of memory.
- The client got 1,080 rows and then "Connection reset by peer", with no `end` or `error`. The server logged nothing.
- A pause of five minutes lost nothing, and nor did one of eight without the `shutdown`. A long stream can lose its end too: of 200,000 rows, a pause of 380 s after 196,000 gave 198,944. Pauses at the other places that I tried in that stream lost nothing.

**2. When memory is short, such a client gets `error full` at once, where others wait and are served.**

Start the server with `STET_MEMORY=128M`. Take a table `t` of 10 rows of about 1 MB: a serial, a pattern of 1,024 `?`, a reference to that serial, and 997 lookups of the pattern. Thirty clients at once each send it, read `ready`, send `open s t` and `credit s 10`, close their sending side, and read at full speed.

- The right answer is 10 rows and `end s` for each. README.md says that large rows "wait for up to half a minute" for memory, and NOTES.md that closing costs a client no rows. Without the close, all thirty finished in under 4 s, in each of four runs.
- In each of four runs, 11 to 13 of them got `error full` within a second.

### Gaps for the owner to decide
- An address with a tight limit repeats far more often, unless it's `unique`. Of 200,000, 19 were repeats with a roomy limit, and 4,563 with a limit of 24. Should README.md warn of that?
- `unique` compares exact text. A unique choice of `["a","A","a "]` gives all three, which a database that ignores case or trailing spaces would refuse.
- A blank line is a `bad_command`, which ends the connection and drops unspent credit. `open s orders`, `credit s 3` and a blank line, sent together, gave no rows.
- Two known gaps are still there. A client that sends `credit s 1` a million times before it reads gets stuck, though others are served. And one caller can take every connection: with 128 MB, its 65th got `error full`.

### What else I tried, on the built server
- **Lengths:** every kind of name and address at every limit, for whole values and an even spread. All 4,200,000 unique addresses of 24 characters, and one too many. The ticket's 200,000 customers. Tight limits were no slower.
- **Rules that meet:** 4,000 random schemas that mix limits, `unique`, nulls, references, lookups and drawn lists, against a separate checker. It agreed on which 2,594 to accept. Their rows kept the rules, and were the same from the middle of a table, in another order and without their roomy limits.
- **Odd input:** about 170 schemas and commands, with surrogates, escapes, repeated and misspelled options, 64-bit edges, leap seconds, offsets and lines at their limits.
- **Size:** rows of 6 MB, chains of 32, a drawn list of 1,000 columns, 1,001 streams and 4 MB of waiting commands.
- **Other callers and time:** twelve busy clients beside idle ones and newcomers, pauses of up to 700 s, a reader of five rows a second, and a shutdown, restart and resume. One newcomer waited 3.9 s beside the busy clients, which I couldn't repeat in over 8,000 tries.

I didn't wait out the one-hour timeouts, or run the gate.

## 2027-01-06, a second review, at e0d2850
I looked where the review above didn't. I found one new bug, which needs the server to be short of memory, and no wrong row. The code hasn't changed, so the two bugs above are still open.

### Bug
**3. When memory is short, a client with small rows can be cut off or turned away as if its rows were huge.**

Start `STET_MEMORY=128M tmp/main --listen 127.0.0.1:7070`, and run:

    import json, socket, time
    def connect(columns):
        c = socket.create_connection(("127.0.0.1", 7070))
        table = {"name": "t", "rows": 10000, "columns": columns}
        c.sendall(json.dumps({"seed": 1, "tables": [table]}, separators=(",", ":")).encode() + b"\n")
        assert c.recv(99) == b"ready\n"
        return c
    flags = [{"name": f"c{i}", "type": "boolean"} for i in range(400)]
    c = connect(flags + [{"name": "note", "type": "choice", "values": ["x" * 1024]}])
    large = [{"name": f"c{i}", "type": "pattern", "pattern": "x" * 1024} for i in range(244)]
    others = [connect(large) for _ in range(7)]  # These only use up memory.
    c.sendall(b"open s t\ncredit s 10000\n")
    time.sleep(15)
    for line in c.makefile():
        print(line[:12].strip())
        if line == "end s\n": break

- The right answer is 10,000 rows and `end s`. NOTES.md's rule 7 allows shorter timeouts when memory is short, but README.md says whose: a client "whose rows may be over about 350 KB", or that has megabytes of commands waiting. No row here can reach 7 KB.
- In each of four runs, the client got 21 whole rows and then "Connection reset by peer", with no `error`. With 300 booleans it got every row. So it did with 999 booleans and a note of 100 characters, though those rows are twice as long.
- Tables that are never opened do it too. A `t` of a million rows with only a serial was reset after 5,667, when its schema also had one table of 1,000 booleans and another with that note. Without the note's table, every row came.
- It can happen with no pause. Beside an unopened table with rows of 6 MB (the columns of `wide_schema` in test/memory.stet), that `t` gave no rows, and `error full` after 30 s. README.md says that only of "the largest schemas and rows", and this schema had been accepted.

Without the seven other clients, each of these got all of its rows.

### Gaps for the owner to decide
- A client that stops reading can delay another connection, though NOTES.md says that it stalls no other. With 128 MB, and 25 clients not reading their rows of 6 MB, another with the same schema waited 2.6 s for one small row.
- Two grouped references in a table move in step, though NOTES.md calls columns independent. With 100 and 10 parents, 1,000 rows had only 100 different pairs. It follows from "in order", but should README.md say so?
- A drawn list of two references to one table can pair a row with itself, as 48 of 5,000 rows did with 100 parents. A table of followers may forbid that, and no option prevents it.
- With 16 MB, a schema near the size limit waits 30 s and gets `error full`, even on an empty server. The message doesn't tell the client that trying again won't help.

### What else I tried, on the built server
- **The hour, on a real clock:** 58 or 59 minutes of silence, of a half-sent command or of not reading lost nothing, and 61 to 65 ended the connection as README.md says. Readers kept to 1 to 200 rows a second for up to 70 minutes, and then got all the rest. A schema sent over 200 s was accepted.
- **Spread:** each place of UUIDs and long patterns, pairs of columns, neighboring rows, nulls, 3,000 seeds, and drawn lists with 2 to over 2^61 combinations. I saw no bias that held across seeds. Also adding rows to a table, and the last rows of one of the largest size.
- **Commands:** 80 sessions of 1,500 random commands, eight at a time and cut at random bytes, against a separate model. They had reused names, CR LF and the largest credit.
- **Costly schemas:** 14 kinds of about 256 KiB, such as deep nesting, 26,000 lists and 9,000 columns, from up to 50 clients at once, with 16 to 128 MB or no limit.
- **Other callers:** 4,000 clients that left in mid-stream leaked no memory or places. With only 256 files, extra callers got `error full`. On one core, a flood of commands or rows delayed newcomers by about 10 ms at most.
- **Shutdown:** clients that kept granting credit, or had sent half a schema or command, all got whole lines and `error shutting_down`.

As the issue says, I didn't check what README.md calls proved. I didn't run the gate.
