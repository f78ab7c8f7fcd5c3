// The protocol after the schema: commands come in, and replies and rows go out. Nothing here waits.
import ./dataset { Dataset }
import ./name { Name }
import ./stream { Credit, Stream }
import ./streams { Refusal, Streams }

// A turn ends with the row that reaches this many bytes, so a table with wide rows gets no more of
// the connection than any other.
const turn_size = 8 << 10

pub type Session { dataset: Dataset, streams: Streams }

pub fn Session.new(take dataset: Dataset) -> Session { Session { dataset, streams: Streams() } }

pub data Command { stream: Name, action: Action }
pub type Action = open(table: Text, first: Int, count: Int?) | credit(Credit) | close

pub fn parse_command(line: [u8]) -> Command? {
  words = (try line.utf8()).words().list()
  action: Action = match words {
    ["open", _, table] => :open(table, 0, none)
    ["open", _, table, first] => :open(table, try parse_count(first), none)
    ["open", _, table, first, count] => :open(table, try parse_count(first), try parse_count(count))
    ["credit", _, credit] => :credit(try parse_count(credit))
    ["close", _] => :close
    else => return none
  }

  Command { stream: try Name.of(words[1]), action }
}

fn parse_count(word: Str) -> Credit? { Credit.of(try word.parse_digits(10)) }

// Carries out a command, and appends its reply. Credit has none, unless it's refused.
pub fn Session.run(edit self, command: Command, edit out: Text) {
  name = command.stream
  {
    match command.action {
      :open(table, first, count) => @open(name, table, first, count, edit out)
      :credit(credit) => @streams.grant(name, credit)
      :close => {
        @streams.close(name)
        out.add("closed {name}\n")
      }
    }
  } catch refusal {
    out.add("refused {name} {refusal.name}\n")
  }
}

fn Session.open(edit self, name: Name, table_name: Str, first: Int, count: Int?, edit out: Text)
    fails Refusal {
  table = @dataset.find_table(table_name) else fail :no_such_table
  rows_left = @dataset.row_count(table) - first
  if rows_left < 0 { fail :past_the_end }

  size = min(count else rows_left, rows_left)
  @streams.open(Stream(name, table, first, first + size))
  out.add("opened {name} {size}\n")
  if size == 0 { out.add("end {name}\n") }
}

pub fn Session.has_rows_to_send(self) -> Bool { @streams.any_ready() }

// Appends rows until `out` has reached `size` bytes at the end of a turn, or no stream is ready.
pub fn Session.write_rows(edit self, size: Size, edit out: Text) {
  while out.size < size {
    if not @streams.give_turn(stream => write_turn(@dataset, edit stream, edit out)) { return }
  }
}

fn write_turn(dataset: Dataset, edit stream: Stream, edit out: Text) {
  start = out.size
  while out.size - start < turn_size and stream.take_row() is some(row) {
    out.add("row {stream.name} {row} ")
    dataset.write_row(stream.table, row, edit out)
    out.push('\n')

    // The stream stays open until the client closes it, since more credit may be on its way.
    if stream.is_finished() { out.add("end {stream.name}\n") }
  }
}
