# Notes

## Open questions
- SPEC.md speaks of "unique fields". I took that to mean one column at a time, so a schema can't ask for a pair of columns to be unique together.
- "A stalled stream" is taken to be one that has no credit. A client that stops reading its socket stalls all the streams of that connection, as TCP must, but no other connection.
- SPEC.md has no accounts, so anyone who can reach the port may use the server. It keeps no data, and connections share nothing.

## Rules that must always hold
1. The same schema, seed and row number always give me the same row, wherever my stream started and whatever else is running.
2. Every reference points to a row that exists.
3. A unique column never repeats a value. If it has too few possible values for its table, my schema is refused.
4. I'm never sent a row that I haven't granted credit for.
5. A stream gives me the rows that I asked for in order, with none skipped or sent twice.
6. A stalled stream never holds up another.
