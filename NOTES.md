# Notes

## Open questions
- SPEC.md speaks of "unique fields". I took that to mean one column at a time, so a schema can't ask for a pair of columns to be unique together.
- "A stalled stream" is taken to be one that has no credit. A client that stops reading its socket stalls all the streams of that connection, as TCP must, but no other connection.
- With `null_percent`, a grouped reference can leave a parent with no rows. Sparing one row for each parent would change the rows that seeds already give, so README.md gives the limit.
- SPEC.md has no accounts, so anyone who can reach the port may use the server. It keeps no data, and connections share nothing.

## Rules that must always hold
1. The same schema, seed and row number always give me the same row, in every release, wherever my stream started and whatever else is running.
2. Every reference points to a row that exists, and its lookups come from that same row.
3. A unique column never repeats a value. If it has too few possible values for its table, my schema is refused. A valid schema never is.
4. I'm never sent a row that I haven't granted credit for.
5. A stream gives me the rows that I asked for in order, with none skipped or sent twice.
6. A stalled stream never holds up another.
7. I can read and send at my own pace. Once my schema is accepted, no timeout is shorter than an hour, unless the server is short of memory or stopping.

## Other rules
- A column's values follow from the seed, its table's name, its own name and its options. Adding or reordering tables and columns changes no other column, and renaming changes the values.
- Adding rows to a table leaves its existing rows alone, apart from grouped references and their lookups. It changes the references that point to that table.
- Columns are independent of each other, apart from lookups. A customer's e-mail address doesn't match their name.
- Tables may be listed in any order, and a table may refer to itself. A reference may then point to its own row or to a later one, so load such a table with its foreign keys deferred.
- A unique column needs a possible value for every row, even if some rows will be null. Nulls may repeat.
- A table may have no rows. A reference to it is refused, unless its own table has none either.
- An unknown option in a schema is refused, so that a misspelled `unique` can't go unnoticed.
- A connection has one schema for its whole life.
- A stream stays open after its `end` until it's closed, and ignores further credit. One with no rows ends at once, without credit.
- A client that closes its sending side still gets the rows that it has granted. A last line with no line break is ignored.
- At a shutdown, a client that's reading gets whole rows and then `error shutting_down`, even if it has credit left.
