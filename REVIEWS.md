# Reviews

## 2027-01-06, at d05fed6
Two bugs, both for a client that closes its sending side. I found no wrong row, and nothing wrong with `max_length`.

### Bugs, worst first
**1. A client that closes its sending side, and pauses for six minutes, loses its last rows.**

Start `tmp/main --listen 127.0.0.1:7070` on Linux, and run:

    import socket, time
    c = socket.create_connection(("127.0.0.1", 7070))
    schema = open("examples/shop.json").read().replace("\n", "")
    c.sendall(f"{schema}\nopen s customers 0 2000\ncredit s 2000\n".encode())
    c.shutdown(socket.SHUT_WR)
    time.sleep(360)
    for line in c.makefile(): print(line, end="")

- The right answer is 2,000 rows and `end s`. NOTES.md says that such a client "still gets the rows that it has granted", and its rule 7 says that no timeout is shorter than an hour. The server wasn't stopping or short of memory.
- The client got 1,080 rows and then "Connection reset by peer", with no `end` or `error`. The server logged nothing.
- A pause of five minutes lost nothing, and nor did one of eight without the `shutdown`. A long stream can lose its end too: of 200,000 rows, a pause of 380 s after 196,000 gave 198,944. Pauses at the other places that I tried in that stream lost nothing.

**2. When memory is short, such a client gets `error full` at once, where others wait and are served.**

Start the server with `STET_MEMORY=128M`. Take a table `t` of 10 rows of about 1 MB: a serial, a pattern of 1,024 `?`, a reference to that serial, and 997 lookups of the pattern. Thirty clients at once each send it, read `ready`, send `open s t` and `credit s 10`, close their sending side, and read at full speed.

- The right answer is 10 rows and `end s` for each. README.md says that large rows "wait for up to half a minute" for memory, and NOTES.md that closing costs a client no rows. Without the close, all thirty finished in under 4 s, in each of four runs.
- In each of four runs, 11 to 13 of them got `error full` within a second.

### Gaps for the owner to decide
- An address with a tight limit repeats far more often, unless it's `unique`. Of 200,000, 19 were repeats with a roomy limit, and 4,563 with a limit of 24. Should README.md warn of that?
- `unique` compares exact text. A unique choice of `["a","A","a "]` gives all three, which a database that ignores case or trailing spaces would refuse.
- A blank line is a `bad_command`, which ends the connection and drops unspent credit. `open s orders`, `credit s 3` and a blank line, sent together, gave no rows.
- Two known gaps are still there. A client that sends `credit s 1` a million times before it reads gets stuck, though others are served. And one caller can take every connection: with 128 MB, its 65th got `error full`.

### What else I tried, on the built server
- **Lengths:** every kind of name and address at every limit, for whole values and an even spread. All 4,200,000 unique addresses of 24 characters, and one too many. The ticket's 200,000 customers. Tight limits were no slower.
- **Rules that meet:** 4,000 random schemas that mix limits, `unique`, nulls, references, lookups and drawn lists, against a separate checker. It agreed on which 2,594 to accept. Their rows kept the rules, and were the same from the middle of a table, in another order and without their roomy limits.
- **Odd input:** about 170 schemas and commands, with surrogates, escapes, repeated and misspelled options, 64-bit edges, leap seconds, offsets and lines at their limits.
- **Size:** rows of 6 MB, chains of 32, a drawn list of 1,000 columns, 1,001 streams and 4 MB of waiting commands.
- **Other callers and time:** twelve busy clients beside idle ones and newcomers, pauses of up to 700 s, a reader of five rows a second, and a shutdown, restart and resume. One newcomer waited 3.9 s beside the busy clients, which I couldn't repeat in over 8,000 tries.

I didn't wait out the one-hour timeouts, or run the gate.
