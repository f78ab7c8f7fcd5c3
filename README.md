# Test Rows on Credit

This is a TCP server for filling a test database. It streams related tables of made-up records, such as customers, their orders and those orders' lines, whose keys and references all agree.

You send it a *schema*, which describes the tables and gives a seed. Then you open *streams*, each of which reads one table, starting at any row. The server sends a stream's rows only as you grant it *credit*, which is permission for that many more. It stores no rows. Each is worked out from its number, at about a million rows a second on one connection, and the same schema always gives the same rows.

The main rules about rows and credit are proved, and the handling of connections is only tested. [A later section](#whats-proved-and-whats-tested) says just which is which.

## Try it
You need two terminals, both in this folder. In the first, build the server and start it:

    stet build
    tmp/main --listen 127.0.0.1:7070

It runs until you press Ctrl-C. There's no sign-in, so listen only where you trust the callers.

[examples/shop.json](examples/shop.json) is a schema with a million customers, two million orders and five million order lines. Once the server says that it's listening, run these commands in the second terminal, in bash. They send the schema, open two streams partway through their tables, and grant each credit for one row.

    exec 3<>/dev/tcp/127.0.0.1/7070
    tr -d '\n' <examples/shop.json >&3
    printf '\nopen o orders 2\nopen l order_lines 5\ncredit o 1\ncredit l 1\n' >&3
    head -n 5 <&3

They print the server's replies, which end with an order and one of its lines:

    ready
    opened o 1999998
    opened l 4999995
    row o 2 {"id":"cb9726d5-2a2c-407c-8c3d-220229f304b4","customer_id":359045,"placed":"2026-12-28T18:50:20Z","status":"shipped"}
    row l 5 {"id":6,"order_id":"cb9726d5-2a2c-407c-8c3d-220229f304b4","sku":"GQ-0096","price":"1.95","quantity":2}

[test/sqlite.py](test/sqlite.py) has a whole client, which loads the shop and [the school](#keys-of-several-columns) into SQLite.

## The protocol
Both sides send lines of UTF-8. Your first line is the schema, and the server answers `ready`. The rest are commands, which you can send without waiting for replies. But keep reading as you send, since the server holds [at most 4 MiB](#limits) of commands from a client that isn't.

After the schema, an empty line gets no reply, but keeps the connection from being idle. It may end in LF or CR LF. Any other line that isn't a command is a `bad_command`, even one of only spaces.

| You send | The server sends | |
|-|-|-|
| `open STREAM TABLE [FIRST [COUNT]]` | `opened STREAM ROWS` | Opens a stream with no credit, under a name of your choice. Rows are numbered from 0. It stops after COUNT rows or at the table's end, and ROWS says how many that is. |
| `credit STREAM N` | `row STREAM NUMBER JSON` for each row, and `end STREAM` after the last | Permits N more rows. Credit adds up. |
| `close STREAM` | `closed STREAM` | Frees the name. None of the stream's rows follow the reply. |

Streams that have credit take turns, and one that has none is skipped. The server joins turns into a *batch* of about 64 KiB of rows, sends it, and then answers waiting commands before it starts the next. A row is never split, so long rows make a batch larger.

To resume after a lost connection, send the same schema, and open a stream at the next row's number.

You can close your sending side after your last command. You get the rows that you've granted, with the [usual time](#limits) to read them, and then the connection ends.

`refused STREAM REASON` means that a command did nothing. The reasons are `no_such_table`, `past_the_end`, `already_open`, `too_many_streams` and `not_open`.

`error REASON MESSAGE` ends the connection. The reasons are `bad_schema`, `bad_command`, `too_long`, `idle`, `full` and `shutting_down`.

## The schema
A schema is one line of JSON, `{"seed": 42, "tables": […]}`. A table has a `name`, a number of `rows`, its `columns` and perhaps [`unique_together`](#keys-of-several-columns). A column has a `name`, a `type` and that type's options.

| Type | Options | Values |
|-|-|-|
| `serial` | `start`, by default 1 | 1, 2, 3 and so on. It's always unique. |
| `integer` | `min`, `max` | Ranges include both ends. |
| `decimal` | `min`, `max`, as in `"0.99"` | Strings, with the same number of places |
| `boolean` | | |
| `date` | `min`, `max`, as in `"2026-01-31"` | |
| `timestamp` | `min`, `max`, as in `"2026-01-31T09:00:00Z"` | Whole seconds, in UTC |
| `choice` | `values`, a list of strings | Listing one twice makes it twice as likely. |
| `pattern` | `pattern`, as in `"??-####"` | `#` is a digit, `?` is a capital letter, and `\` makes the next character ordinary. |
| `uuid` | | Version 4 |
| `first_name`, `last_name`, `full_name` | | 64, 64 and 4,096 names |
| `email` | | 1.2 billion addresses, at example.com, .net and .org |
| `reference` | `table`, `column`, `grouped` | That column's value in some row. The column has to be unique and never null, or [part of a key](#references-to-a-key). With `"grouped": true`, the rows are shared evenly among the parents in order, so each parent gets some if there are at least as many rows as parents, and the reference has no `null_percent`. |
| `lookup` | `via`, `column` | That column of the row that this table's reference `via` points to, such as a product's price. |
| `ordinal` | `via` | 1, 2, 3 and so on, among the rows that this table's grouped reference `via` gives to each parent, such as an order's line numbers. It's null where that reference is, which leaves gaps. |

Any column but a lookup or an ordinal can also have these:
- `"unique": true` gives each row a different value. The schema is refused if there are fewer possible values than rows. It compares exact text, so case and trailing spaces count. On a reference, it makes the relationship one to one, and can't be combined with `grouped`.
- `"null_percent": 20` makes about that share of the rows null. On a grouped reference, the rows are shared out first and then made null, so a parent can be left with none. With 20%, 2,500 rows and 1,000 parents, about 24 are.

A column of text can also have a [`max_length`](#text-that-fits-a-column). Values repeat unless the column is `unique`, and more often with a tight `max_length`.

Two grouped references in one table move in step. Two references to one table may point to the same row.

## Keys of several columns
A table's `unique_together` has lists of two or more different columns, none of them a lookup. No two rows have the same values in all of a list's columns, unless one of those values is null. [examples/school.json](examples/school.json) has each kind:

| Table | `unique_together` | |
|-|-|-|
| `enrolments` | `[["student_id", "course"]]` | No student takes a course twice. |
| `lessons` | `[["course", "lesson_no"], ["course", "day", "hour"]]` | Each course numbers its lessons from 1, and has no two at the same time. |
| `marks` | | It refers to the key of `enrolments`, so each mark is for a course that its student takes. |

Its lessons, from row 11, are:

    row l 11 {"course":"FWW-465","lesson_no":12,"day":"Thu","hour":15}
    row l 12 {"course":"FWW-465","lesson_no":13,"day":"Thu","hour":14}
    row l 13 {"course":"PIZ-473","lesson_no":1,"day":"Mon","hour":16}

A list that has a unique column, or an ordinal and its `via`, holds already, and changes no values. Any other is a *drawn list*, which means that the server chooses its columns' values together, by drawing a different combination for each row. A drawn list has these rules:
- It can't have an ordinal or two grouped references, or share any column but a grouped reference with another drawn list.
- The table can't have more rows than the product of the columns' possible values, each counted as for `unique`. Nulls make no extra room. The school with 50,001 enrolments gets `error bad_schema enrolments (student_id, course): too few possible combinations: 50000 for 50001 rows`.
- A grouped reference keeps its values. The other columns get new ones, spread evenly and unrelated from one parent to the next, and lookups follow them. A choice's repeats carry no weight. Nulls stay in the same rows.
- Two of its references to one table may still point to the same row.
- The order of the lists, and of the names in them, changes no value. Nor does adding rows to the table, unless the list has a grouped reference or one to its own table.

Drawing takes longer: the shop's lines come at about half the speed with `["order_id", "sku"]`.

### References to a key
A reference may name any column of a list in which no column can be null. It points to one row, and lookups through it give the rest of that row's key:

    {"name": "student_id", "type": "reference", "table": "enrolments", "column": "student_id"},
    {"name": "course", "type": "lookup", "via": "student_id", "column": "course"}

Unless the column that it names is unique by itself, such a reference can't be `unique` or in a list.

## Text that fits a column
A `first_name`, `last_name`, `full_name`, `email`, `choice`, `pattern` or `uuid` can have a `max_length` of 1 or more. For a VARCHAR(12):

    {"name": "name", "type": "full_name", "max_length": 12}

The column then gives only those of its usual values that fit, which here are 3,216 of the 4,096 names. Nothing is cut short, and the rows come as fast as with no limit. Length is counted in Unicode code points, once the JSON is parsed. Any other type refuses the option, and a reference or a lookup just repeats what its column has.

| Type | Shortest | Longest |
|-|-|-|
| `first_name` | 3 | 7 |
| `last_name` | 3 | 9 |
| `full_name` | 7 | 17 |
| `email` | 24 | 34 |
| `uuid` | 36 | 36 |

- All the values that fit are equally likely, except that a choice that's listed twice is still twice as likely. A pattern's values all have the same length, so they all fit or none does.
- A limit that all of the column's values meet changes no row. A tighter one may give the column new values in any row, along with the other columns of its [drawn list](#keys-of-several-columns), if it's in one. Nulls stay in the same rows.
- Only the values that fit count for `unique` and for a drawn list.
- If none fits and the table has rows, the schema is refused. The shop's `name` with a limit of 6 gets `error bad_schema customers.name: no value fits its max_length: the shortest has length 7`.

## Limits
A name is 1 to 64 letters, digits, `_` or `-`. Numbers in columns, and counts of rows, have up to 18 digits. A schema can have 256 KiB, 1,000 tables, 1,000 columns in each, 1,024 bytes in a choice or a pattern, and chains of 32 references. A connection can have 1,000 open streams, and a command 256 bytes.

A connection ends if it's silent for a minute before its schema has arrived. After that, it ends if it's idle for an hour, or leaves a command half sent for that long. It also ends if the server has waited an hour for you to read, which TCP only reports in steps of up to about 360 KB. No `error` is sent then, and the last row may be cut off, so discard a line that has no line break.

While the server waits for you to read, it takes in up to 4 MiB of your commands, or less if it's short of memory. After that your writes block too. So a client that sends `credit s 1` a million times before it reads is stuck for that hour, and then disconnected. Read as you send, or grant the credit in one command.

The server takes at most one connection for each 2 MiB of its memory, which you can limit with `STET_MEMORY=2G`, and tells any more `error full`.

The largest schemas and rows need over 10 MB. If memory is short, they wait in line for it, whether or not you've closed your sending side, and get `error full` if the wait runs out. That usually takes half a minute, but it can take up to a minute while other clients are getting memory or sending large schemas. If the waiting clients themselves hold the memory that they need, some get `error full` after only a second, so that the rest can go on. These times are for each wait, and every batch of large rows may have to wait again. A server with very little memory never has room for them, however often you try.

A client that leaves while it waits for memory may keep its place, both in that line and among the connections, until that wait ends. Until the server writes to it, TCP can't tell it from one that has only closed its sending side.

When memory is short, a client that's being sent rows that may be over about 350 KB has only a few seconds to read them, and one that has megabytes of commands waiting may be disconnected too. A table's rows only count while one of its streams has credit and rows left, but then your whole connection may wait with them. Clients that leave large rows unread can then delay other clients' large rows and schemas.

## What's proved, and what's tested
In short, these are proved for every input:
- A schema is accepted if it's valid, and refused if it isn't.
- A row follows from the schema and its number. Apart from nulls, unique columns and keys never repeat, references point to rows that exist, and values keep to their ranges and lengths.
- A stream hands out its rows in order, and never more than its credit. One with no credit never keeps another from its turn.

These are only tested:
- Rows stay the same from one release to the next, and values look right and are evenly spread.
- Schemas and commands are parsed correctly.
- The connection delivers the rows, and deals with timeouts, shortages of memory and shutdowns as this page says.

`stet prove --thorough` checks the proofs, and `stet test --thorough --scripts` runs the tests. The rest of this section gives the detail.

### Proved, for every input
These hold for a schema, once its JSON has been parsed. Start from the claims of `Dataset.new`, in [src/dataset.stet](src/dataset.stet).
- It's accepted if it's valid, and refused if it isn't. [src/valid.stet](src/valid.stet) says what valid means: names aren't used twice, options make sense, references name a unique column or part of a key that's never null, lists keep to [their rules](#keys-of-several-columns), chains end within 32 steps, and each column and drawn list has enough possible values.
- A unique column or a drawn list is refused for having too few values just when it has fewer than its table has rows, null or not. The count is right for every type and every `max_length`, though it stops at 2^61, which is more than any table has rows.
- Checking it never panics. Nor does writing one of its rows.

These hold for the text of its rows. The first is claimed in [src/rows.stet](src/rows.stet), and each of the others is a theorem in [src/promises.stet](src/promises.stet).
- A row's text follows from the schema, the seed and the row's number. The compiler also checks that neither checking the schema nor writing the row uses a clock, a random source or other outside input.
- Two rows of a unique column are written differently, unless both are null. That holds for every type, and through any chain of unique references.
- Two rows are written differently in some column of each `unique_together` list, unless they have a null there. That holds whether the list is drawn or holds already.
- An ordinal is null where `null_percent` has made its reference null. Elsewhere it counts from 1 at the first row that's shared out to its parent.
- Unless it's null, an integer, a decimal, a date or a timestamp lies within its `min` and `max`, and a serial is its `start` plus the row's number.
- Unless it's null, a value in a column with a `max_length` has at most that many code points. That it's one of the column's usual values, and not cut short, is only tested.
- A reference that isn't null is written just as the column that it names is, in a row that exists.
- A grouped reference with no `null_percent` leaves no parent out, if there are at least as many rows as parents.
- A lookup repeats its column from the very row that its reference points to, which is the same row for all of that reference's lookups. It's null where `null_percent` has made that reference null.

These hold for a command, once it has been parsed, and for the streams. Their claims are in [src/session.stet](src/session.stet), [src/streams.stet](src/streams.stet) and [src/stream.stet](src/stream.stet).
- A valid command is carried out, and any other is refused and changes nothing. Which reason is given is only tested.
- `open` starts a stream with no credit, on the table and range that it named. `credit` reaches that stream and no other. After `close` the stream is gone, and the others keep their places.
- A stream never hands out more rows than it has been granted, or one that's outside its table. It hands them out in order, with none skipped or repeated.
- A turn writes just the rows that it takes, from its stream's table, under its stream's name, with `end` after the stream's last. It changes no other stream.
- When turns are joined into a batch, every row that they took is in its text. That the batch has nothing else, and keeps their order, is only tested.
- If any stream has credit and rows left, such a stream gets the next turn and sends at least one row, and every other such stream moves up the line.
- The size of row that a batch needs memory for is the largest among the tables whose streams have credit and rows left. No other table counts. The estimate of each table's size, and the wait for that memory, are only tested.

The proofs stop at the text that's handed to the connection, so they don't show that a row reaches you. They take the standard library's claims as given, and that memory, stack and time don't run out.

### Only tested
Tests check all of the following, and no proof covers them:
- That a seed gives the same rows in every release. [src/pinned/](src/pinned) has rows of every type and all 128 names, and digests cover about 1,300 rows for each of five more seeds. Others cover about 900 rows with ordinals and drawn lists, for each of two seeds, and about 400 with a `max_length`.
- That a boolean, a choice, a pattern, a UUID, a name or an address looks as its type says, that values are spread evenly, that grouped shares are even and in order, and that the share of nulls is about right.
- That drawn combinations look random, and that a list changes no value that it shouldn't: those of other columns, of a list that holds already, or after names are reordered or rows are added.
- That a `max_length` leaves just the usual values that fit, which is tried for every name at every limit, and for a sample of addresses. Also that they're equally likely, that nulls stay in their rows, that a limit which they all meet changes no row, and the shortest length that a refusal gives.
- That a row is one line of valid JSON, and a refusal is one line.
- Parsing schemas and commands, the limits on their sizes, and the wording of refusals. That includes reading a decimal's `min` and `max`, which the proofs of its range and its count rely on.
- The connection's loop, which carries commands to the streams and batches to the socket. That includes its timeouts, the 4 MiB limit, shutdowns, and that one client can't hold up another. It also includes ignoring empty lines, and that closing your sending side costs you no row. The hour-long waits are only tested on a simulated network, and [slow/long_pause.py](slow/long_pause.py) tries eight minutes on a real one.

Generated schemas and commands are also compared with plain models. The built server is tested against SQLite's own constraints, on the whole shop with keys on its lines, at the limits on size, and when it's short of memory or has too many connections.

## The source
| In src/ | What it does |
|-|-|
| main, talk, peer | Listens, and handles each connection's reads, writes and timeouts |
| memory | Waits for the memory that large schemas and rows need |
| session, streams, stream | Carries out commands, and keeps track of turns and credit |
| schema, name | Reads a schema |
| dataset, column, keys | Checks a schema's tables, columns and lists |
| rows, row_sizes | Writes a row, and estimates how long one can be |
| pick, groups, draw, shuffle, chance | Chooses a value's number from a row's number |
| values, template, people | Writes the value that has that number |
| fit, shortlist | Keeps only the values that fit a `max_length` |
| promises | States and proves the theorems about rows. It isn't built. |
| valid, column_rules, session_rules, length, words | Defines the terms that claims use. None of it is built. |
| proofs/ | Holds the lemmas, which aren't built either |

The top folder's proofs/found/ has saved searches, which only make proving faster.

## The tests
The tests in src/ need no real network, and `stet test` runs them.

| In src/ | Its subject |
|-|-|
| tests/schemas.tests | Malformed and damaged schemas |
| tests/columns.tests | Each type's values, `unique` and `null_percent` |
| tests/references.tests | References and lookups |
| tests/ordinals.tests | Ordinals |
| tests/lists.tests | `unique_together`, and references to a key |
| tests/max_length.tests | `max_length` |
| tests/row_sizes.tests | The estimate of a row's size |
| tests/model.tests | Generated schemas, compared with a plain model |
| pinned.tests, pinned/ | The rows that must never change, including the shop's |
| main.tests | The protocol's lines: the schema, commands and empty lines |
| tests/sharing.tests | Streams and clients that are served at the same time |
| tests/timeouts.tests | Timeouts, slow clients and the 4 MiB of commands |
| tests/closing.tests | Closing the sending side, and shutdowns |
| Any other .tests file beside the source | The module of the same name |
| tests/helpers.tests, tests/client.tests | Helpers that write schemas, and that talk to a simulated server |

The scripts in test/ need Python 3.10 or later, and run the built server on real sockets. Run them with `stet test --thorough --scripts`. Those on memory are sized for the build that `--thorough` makes, and two of them fail without that flag.

| Script | Its subject |
|-|-|
| test/sqlite.py | The examples, judged by SQLite's constraints |
| test/keyed_shop.py | The whole shop, with keys on its lines |
| test/limits.py | The largest inputs, and many clients and streams |
| test/closing.py | Delivering the last rows, and freeing a place, when a connection closes |
| test/memory_waiting.py | Waiting for memory, with or without closing the sending side |
| test/memory_small_rows.py | Clients with small rows, which a shortage mustn't affect |
| test/memory_used_up.py | Running out of memory or of connections |
| test/harness.py | Helpers that start the server, connect to it and write schemas |
| slow/long_pause.py | A pause of eight minutes. It's run by hand, as its first lines say. |
