# Notes

## Open questions
- A client that has gone away should free its place promptly, but TCP can't tell it from one that has only closed its sending side until something is written. If it leaves while it waits for memory, with no reply due or unread, rule 9 wins, and it keeps its place until that wait ends. Freeing it sooner would take a new kind of line to send. Is that wanted?

## Rules that must always hold
1. The same schema, seed and row number always give me the same row, in every release, wherever my stream started and whatever else is running.
2. Every reference points to a row that exists, and its lookups come from that same row, so together they give that row's key.
3. A unique column never repeats a value, and columns that are unique together never repeat a combination, wherever my streams start. If there are too few values or combinations for the table, my schema is refused. A valid schema never is.
4. I'm never sent a row that I haven't granted credit for.
5. A stream gives me the rows that I asked for in order, with none skipped or sent twice.
6. A stalled stream never holds up another.
7. I can read and send at my own pace. Once my schema is accepted, no timeout is shorter than an hour, unless the server is short of memory or stopping.
8. No value is longer than its column's `max_length`, and each is a whole value of its type.
9. Closing my sending side never costs me a row that I'd have got without closing it.
10. How long I may pause, and whether my rows wait for memory, never depends on the size of rows in a table of mine for which I've granted no credit.

## Other rules
- A column's values follow from the seed, its table's name, its own name and its options. Adding or reordering tables and columns changes no other column, and renaming changes the values. In a drawn list, they also follow from the names of its other columns, and from how many values those have.
- Adding rows to a table leaves its existing rows alone, apart from grouped references, their ordinals and their lookups. It changes the references that point to that table, directly or through others. A drawn list is drawn anew if it has a reference to that table, or is in that table and has a grouped reference.
- Columns are independent of each other, apart from lookups, ordinals, grouped references and drawn lists. A customer's e-mail address doesn't match their name.
- Tables may be listed in any order, and a table may refer to itself. A reference may then point to its own row or to a later one, and may make circles, so load such a table with its foreign keys deferred. With `grouped`, every row points to itself.
- Nulls may repeat in a unique column. It still needs a possible value for every row, so 100 rows of `first_name` are refused even if 90% are null.
- A column in which nothing fits is refused even if it's all null. A `choice` with no values has no shortest one, so it's refused for having too few, as it is with no limit.
- A `max_length` of `null` is refused, and so is one on a type that can't have it, even if the table has no rows.
- A drawn list's columns are spread as evenly as fair dice are, and not in exactly equal shares.
- A drawn list that's given twice, in any order, shares its columns with itself, and is refused. A list that holds already may be repeated.
- An ordinal can be null if its `via` can, so a list that has such an ordinal isn't a key that a reference may name.
- An ordinal counts the children of a parent row. If its `via` names only part of a key, two parents can look alike, and each has a child 1.
- A table may have no rows. A reference to it is refused, unless its own table has none either.
- An unknown option in a schema is refused, so that a misspelled `unique` can't go unnoticed.
- A stalled stream is one that has no credit. A client that stops reading its socket stalls all the streams of that connection. When memory is short, its unread large rows can also delay other clients' large rows and schemas.
- A connection has one schema for its whole life.
- A stream stays open after its `end` until it's closed, and ignores further credit. One with no rows ends at once, without credit.
- `close` drops a stream's unspent credit, even if it was granted just before. To get every row, wait for `end`.
- A turn is about 8 KiB, or one row if that's longer, so a stream with very wide rows gets more of the connection.
- When a client closes its sending side, a last line with no line break is ignored.
- After a `bad_command`, or a command that's `too_long`, unspent credit is dropped. The client has the usual hour to read what was sent, and the `error`.
- At a shutdown, a client gets whole rows and then `error shutting_down`, even if it has credit left. It has about three seconds to read the batch that's being sent, and a slower one is cut off with no `error`.
