// The terms that session.stet's claims are written in.
part of session

spec fn is_inside(dataset: Dataset, stream: Stream) -> Bool {
  stream.table < dataset.table_count() and stream.end <= dataset.row_count(stream.table)
}

// The command is valid, as README.md says it.
spec fn Session.allows(self, command: Command) -> Bool {
  is_open = @streams.line.any(stream => stream.name == command.stream)
  :open(table_name, first, _) = command.action else return is_open
  table = @dataset.find_table(table_name) else return false
  not is_open and @streams.line.size < 1000 and first <= @dataset.row_count(table)
}

// Whether this is `before` after the command, and `reply` is what the client is told.
spec fn Session.has_done(self, before: [Stream], command: Command, reply: [u8]) -> Bool {
  name = command.stream
  match command.action {
    :open(table_name, first, count) => {
      stream = @streams.line.last() else return false
      if not is_inside(@dataset, stream) { return false }
      rows = @dataset.row_count(stream.table)
      end = min(first + (count else rows), rows)
      identical(@streams.line, before + [stream])
        and stream.name == name
        and @dataset.table_name(stream.table) == table_name
        and (stream.first, stream.next, stream.allowed, stream.end) == (first, first, first, end)
        and reply
          == "opened {name} {end - first}\n" + if first == end { "end {name}\n" } else { "" }
    }
    :credit(credit) => reply.size == 0
      and @streams.line.size == before.size
      and every i, stream in @streams.line {
        if stream.name == name {
          stream.is_granted(before[i], credit)
        } else {
          identical(stream, before[i])
        }
      }
    :close => identical(@streams.line, before.filter(stream => stream.name != name))
      and reply == "closed {name}\n"
  }
}

spec fn is_refusal(reply: [u8], name: Name) -> Bool {
  any refusal: Refusal { reply == "refused {name} {refusal.name}\n" }
}

// Every row that a stream has moved past since `before` is in `text`.
spec fn Session.has_lost_no_rows(self, before: [Stream], text: [u8]) -> Bool {
  every earlier in before {
    every stream in @streams.line {
      if stream.name == earlier.name {
        stream.table == earlier.table and every row in earlier.next..stream.next {
          text.contains(row_line(@dataset, stream.name, stream.table, row))
        }
      }
    }
  }
}

spec fn row_line(dataset: Dataset, name: Name, table: Size, row: Int) -> [u8] {
  "row {name} {row} " + dataset.row_json(table, row) + "\n"
}

// The lines for a stream's rows, from its next one up to `stop`.
spec fn row_lines(dataset: Dataset, stream: Stream, stop: Int) -> [u8] {
  decreases stop - stream.next

  if stop <= stream.next { return [] }
  row = stop - 1
  line = row_line(dataset, stream.name, stream.table, row)
  ending = if stop == stream.end { "end {stream.name}\n" } else { "" }
  row_lines(dataset, stream, row) + line + ending
}
