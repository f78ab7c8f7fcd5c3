# Notes

## Rules that must always hold
1. The same schema, seed and row number always give me the same row, in every release, wherever my stream started and whatever else is running.
2. Every reference points to a row that exists, and its lookups come from that same row, so together they give that row's key.
3. A unique column never repeats a value, and columns that are unique together never repeat a combination, wherever my streams start. If there are too few values or combinations for the table, my schema is refused. A valid schema never is.
4. I'm never sent a row that I haven't granted credit for.
5. A stream gives me the rows that I asked for in order, with none skipped or sent twice.
6. A stalled stream never holds up another.
7. I can read and send at my own pace. Once my schema is accepted, no timeout is shorter than an hour, unless the server is short of memory or stopping.
8. No value is longer than its column's `max_length`, and each is a whole value of its type.
9. Closing my sending side never costs me a row that I'd have got without closing it.
10. How long I may pause, and whether my rows wait for memory, never depends on the size of rows in a table of mine for which I've granted no credit.

## Other rules
### Schemas and their rows
- A column's values follow only from the seed, its table's name, its own name and its options, so a customer's e-mail address doesn't match their name, and adding or reordering tables, columns or rows leaves them alone. These depend on more:
  - A reference depends on the column that it names, and on how many rows that table has. A grouped one also depends on how many its own table has.
  - A lookup or an ordinal depends on its `via`, and a lookup on the column that it repeats.
  - A column in a drawn list depends on the names of the list's other columns, on how many values those have, and on how its grouped reference shares out the rows.
- Tables may be listed in any order, and a table may refer to itself. A reference may then point to its own row or to a later one, and may make circles, so load such a table with its foreign keys deferred. With `grouped`, every row points to itself.
- A table may have no rows. A reference to it is refused, unless its own table has none either.
- Options are checked even if the table has no rows. An unknown one is refused, so that a misspelled `unique` can't go unnoticed, and so is a `max_length` of `null`.
- A column needs a value that fits even if it's all null. A `choice` with no values is refused for having too few, whatever its `max_length`.
- A drawn list's columns are spread as evenly as fair dice are, and not in exactly equal shares.
- A drawn list that's given twice, in any order, shares its columns with itself, and is refused. A list that holds already may be repeated.
- An ordinal can be null if its `via` can, so a list that has such an ordinal isn't a key that a reference may name.
- If an ordinal's `via` names only part of a key, two parents can look alike, and each has a child 1.

### Connections and their streams
- A connection has one schema for its whole life.
- A stalled stream is one that has no credit. A client that stops reading its socket holds up all the streams of that connection.
- A turn is about 8 KiB, or one row if that's longer, so a stream with very wide rows gets more of the connection.
- A stream stays open after its `end` until it's closed, and ignores further credit. One with no rows ends at once, without credit.
- `close` drops its stream's unspent credit, even if it was granted just before, so wait for `end` to get every row. A `bad_command`, or a command that's `too_long`, drops that of every stream, and the client has the usual hour to read what was sent, and the `error`.
- When a client closes its sending side, a last line with no line break is ignored.
- At a shutdown, a client gets whole rows and then `error shutting_down`, even if it has credit left. It has about three seconds to read the batch that's being sent, and a slower one is cut off with no `error`.
