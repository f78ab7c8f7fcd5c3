# Notes

## Open questions
- SPEC.md speaks of "unique fields". I took that to mean one column at a time, so a schema can't ask for a pair of columns to be unique together. In the example shop, 847 of the five million lines repeat a product in their order. Should a table be able to list columns that are unique together?
- "A stalled stream" is taken to be one that has no credit. A client that stops reading its socket stalls all the streams of that connection, as TCP must, but no other connection.
- With `null_percent`, a grouped reference can leave a parent with no rows. Sparing one row for each parent would change the rows that seeds already give, so README.md gives the limit.
- A unique column with nulls is refused unless it has a value for every row, so 100 rows of `first_name` are refused even if 90% are null. Accepting it would take a way to number just the rows that aren't null.
- A table that refers to itself may have circles, and with `grouped` every row points to itself. Should there be a reference that points only to earlier rows, to make a tree?
- A client that sends over 4 MiB of commands without reading is stuck until it's disconnected, an hour later. The alternative is to carry out credit while a write is waiting, which takes a second task for each connection.
- SPEC.md has no accounts, so anyone who can reach the port may use the server. It keeps no data, but one caller can take all of its connections or memory.

## Rules that must always hold
1. The same schema, seed and row number always give me the same row, in every release, wherever my stream started and whatever else is running.
2. Every reference points to a row that exists, and its lookups come from that same row.
3. A unique column never repeats a value. If it has too few possible values for its table, my schema is refused. A valid schema never is.
4. I'm never sent a row that I haven't granted credit for.
5. A stream gives me the rows that I asked for in order, with none skipped or sent twice.
6. A stalled stream never holds up another.
7. I can read and send at my own pace. Once my schema is accepted, no timeout is shorter than an hour, unless the server is short of memory or stopping.

## Other rules
- A column's values follow from the seed, its table's name, its own name and its options. Adding or reordering tables and columns changes no other column, and renaming changes the values.
- Adding rows to a table leaves its existing rows alone, apart from grouped references and their lookups. It changes the references that point to that table.
- Columns are independent of each other, apart from lookups. A customer's e-mail address doesn't match their name.
- Tables may be listed in any order, and a table may refer to itself. A reference may then point to its own row or to a later one, so load such a table with its foreign keys deferred.
- Nulls may repeat in a unique column.
- A table may have no rows. A reference to it is refused, unless its own table has none either.
- An unknown option in a schema is refused, so that a misspelled `unique` can't go unnoticed.
- A connection has one schema for its whole life.
- A stream stays open after its `end` until it's closed, and ignores further credit. One with no rows ends at once, without credit.
- `close` drops a stream's unspent credit, even if it was granted just before. To get every row, wait for `end`.
- A turn is about 8 KiB, or one row if that's longer, so a stream with very wide rows gets more of the connection.
- A client that closes its sending side still gets the rows that it has granted. A last line with no line break is ignored.
- At a shutdown, a client gets whole rows and then `error shutting_down`, even if it has credit left. It has about three seconds to read the batch that's being sent, and a slower one is cut off with no `error`.
