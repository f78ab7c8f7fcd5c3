// The protocol after the schema: commands come in, and replies and rows go out. Nothing here waits.
part session_rules

import ./dataset { Dataset }
import ./name { Name }
import ./stream { Credit, Stream }
import ./streams { Refusal, Streams }

// A turn ends with the row that reaches this many bytes, so busy streams share the connection by
// bytes and not by rows. But a row is never split, so one with longer rows than this gets more.
const turn_size = 8 << 10

pub type Session { dataset: Dataset, streams: Streams, max_row_sizes: List<Int> }
  claim @max_row_sizes.size == @dataset.table_count() and @max_row_sizes == @dataset.max_row_sizes()
  claim every stream in @streams.line { is_inside(@dataset, stream) }

pub fn Session.new(take dataset: Dataset) -> Session {
  claim identical(result.dataset, old dataset) and result.streams.line.size == 0

  max_row_sizes = dataset.max_row_sizes()
  Session { dataset, streams: Streams(), max_row_sizes }
}

pub data Command { stream: Name, action: Action }
pub type Action = open(table: Text, first: Natural, count: Natural?) | credit(Credit) | close
type Natural = Int where 0 <= it

pub fn parse_command(line: [u8]) -> Command? {
  words = (try line.utf8()).words().list()
  action: Action = match words {
    ["open", _, table] => :open(table, 0, none)
    ["open", _, table, first] => :open(table, try parse_count(first), none)
    ["open", _, table, first, count] => :open(table, try parse_count(first), try parse_count(count))
    ["credit", _, credit] => :credit(try parse_count(credit))
    ["close", _] => :close
    else => return none
  }

  Command { stream: try Name.of(words[1]), action }
}

fn parse_count(word: Str) -> Natural? { Natural.of(try word.parse_digits(10)) }

// Carries out a command, and appends its reply. Credit has none, unless it's refused.
pub fn Session.run(edit self, command: Command, edit out: Text) {
  spec before = old @streams.line
  claim identical(@dataset, old @dataset)
  claim out.starts_with(old out)
  claim if (old self).allows(command) {
    @has_done(before, command, out[(old out).size..])
  } else {
    identical(@streams.line, before) and is_refusal(out[(old out).size..], command.stream)
  }

  name = command.stream
  {
    match command.action {
      :open(table, first, count) => @open(name, table, first, count, edit out)
      :credit(credit) => @streams.grant(name, credit)
      :close => {
        @streams.close(name)
        out.add("closed {name}\n")
      }
    }
  } catch refusal {
    out.add("refused {name} {refusal.name}\n")
  }
}

fn Session.open(
  edit self,
  name: Name,
  table_name: Str,
  first: Natural,
  count: Natural?,
  edit out: Text,
) fails Refusal {
  table = @dataset.find_table(table_name) else fail :no_such_table
  rows_left = @dataset.row_count(table) - first
  if rows_left < 0 { fail :past_the_end }

  size = min(count else rows_left, rows_left)
  @streams.open(Stream(name, table, first, first + size))
  out.add("opened {name} {size}\n")
  if size == 0 { out.add("end {name}\n") }
}

pub fn Session.has_rows_to_send(self) -> Bool {
  claim result == @streams.line.any(stream => stream.is_ready())

  @streams.any_ready()
}

// No row that `write_rows` would now write is longer than this.
pub fn Session.max_row_size(self) -> Int {
  claim every stream in @streams.line {
    if stream.is_ready() { @max_row_sizes[stream.table] <= result }
  }

  // A table counts only while one of its streams has credit and rows left.
  claim result == 0
    or any stream in @streams.line { stream.is_ready() and result == @max_row_sizes[stream.table] }

  var largest = 0
  for stream in @streams.line {
    if stream.is_ready() { largest = max(largest, @max_row_sizes[stream.table]) }
  }

  largest
}

// Appends rows until `out` has reached `size` bytes at the end of a turn, or no stream is ready.
pub fn Session.write_rows(edit self, size: Size, edit out: Text) {
  claim out.starts_with(old out)
  claim out.size >= size or not @has_rows_to_send()
  claim identical(@dataset, old @dataset)
  claim @has_lost_no_rows(old @streams.line, out)

  while out.size < size {
    if not @write_next_turn(edit out) { return }
  }
}

// The first stream that's ready sends at least one row, and goes to the back. The rest don't
// change.
fn Session.write_next_turn(edit self, edit out: Text) -> Bool {
  spec before = old @streams.line
  claim identical(@dataset, old @dataset)
  claim if before.find_where(stream => stream.is_ready()) is some(at) {
    result
      and @streams.line.last() is some(stream)
      and stream.has_sent_more(before[at])
      and identical(@streams.line, before.without(at) + [stream])
      and out == old out + row_lines(@dataset, before[at], stream.next)
      and every row in before[at].next..stream.next {
        out.contains(row_line(@dataset, stream.name, stream.table, row))
      }
  } else {
    not result and identical(@streams.line, before) and out == old out
  }

  @streams.give_turn(stream => write_turn(@dataset, edit stream, edit out))
}

fn write_turn(dataset: Dataset, edit stream: Stream, edit out: Text) {
  proved require is_inside(dataset, stream)
  claim if (old stream).is_ready() {
    stream.has_sent_more(old stream)
  } else {
    identical(stream, old stream)
  }

  claim out == old out + row_lines(dataset, old stream, stream.next)
  claim every row in (old stream).next..stream.next {
    out.contains(row_line(dataset, stream.name, stream.table, row))
  }

  start = out.size
  while out.size - start < turn_size and stream.take_row() is some(row) {
    invariant out == old out + row_lines(dataset, old stream, stream.next)

    out.add("row {stream.name} {row} ")
    dataset.write_row(stream.table, row, edit out)
    out.push('\n')

    // The stream stays open until the client closes it, since more credit may be on its way.
    if stream.is_finished() { out.add("end {stream.name}\n") }
  }
}
