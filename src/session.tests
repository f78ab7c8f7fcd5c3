import ./schema

const tables = `
  {"seed":1,"tables":[
    {"name":"five","rows":5,"columns":[{"name":"id","type":"serial"}]},
    {"name":"none","rows":0,"columns":[{"name":"id","type":"serial"}]}]}
  `

fn started() -> Session { Session(Dataset(schema.parse(tables))) }

// Runs the commands, which are separated by commas, and returns all that would then be sent.
fn Session.answer(edit self, commands: Str) -> Text {
  var out = ""
  for line in commands.split(',') {
    @run(parse_command(line) else panic("bad command"), edit out)
  }

  @write_rows(1 << 20, edit out)
  out
}

test "rows follow credit, and the last one is followed by the end" {
  var session = started()
  expect session.answer("open a five 3") == "opened a 2\n"
  expect session.answer("credit a 1") == "row a 3 \{\"id\":4}\n"
  expect session.answer("credit a 9") == "row a 4 \{\"id\":5}\nend a\n"
  expect session.answer("credit a 9") == ""
  expect session.answer("close a") == "closed a\n"
}

test "a count stops a stream early, but can't take it past the table's end" {
  var session = started()
  expect session.answer("open a five 1 1, credit a 9") == "opened a 1\nrow a 1 \{\"id\":2}\nend a\n"
  expect session.answer("open b five 1 9223372036854775807") == "opened b 4\n"
}

test "a stream with no rows ends at once, without credit" {
  var session = started()
  expect session.answer("open a " + each("none", "five 5", "five 2 0")) == "opened a 0\nend a\n"
}

test "a refusal names the stream, and changes nothing" {
  var session = started()
  expect session.answer("open a six") == "refused a no_such_table\n"
  expect session.answer("open a five 6") == "refused a past_the_end\n"
  expect session.answer("credit a 1, close a") == "refused a not_open\nrefused a not_open\n"
  expect session.answer("open a five, open a five 4, credit a 1")
    == "opened a 5\nrefused a already_open\nrow a 0 \{\"id\":1}\n"
}

test "a malformed command isn't parsed" {
  expect parse_command(each("", "open a", "open a t 1 2 3", "open a t -1", "close a!", "OPEN a t"))
    is none
  expect parse_command("credit a " + each("", "-1", "+1", "1.5", "9223372036854775808")) is none
}

type StreamName = a | b | c
type Small = Int where 0 <= it <= 6

type Step =
  | open(StreamName, first: Small, count: Small)
  | credit(StreamName, Small)
  | close(StreamName)

// A plain model of a stream, written from README.md: the rows that it has left, and its credit.
type Owed { rows: List<Int>, credit: Int = 0 }

// Returns the command for a step, and the lines that should follow it.
fn model_step(edit owed: Map<StreamName, Owed>, step: Step) -> (Text, Text) {
  match step {
    :open(id, first, count) => {
      command = "open {id.name} five {first} {count}"
      if first > 5 { return (command, "refused {id.name} past_the_end\n") }
      if owed.has(id) { return (command, "refused {id.name} already_open\n") }
      rows = [0, 1, 2, 3, 4].filter(row => first <= row < first + count)
      owed[id] = Owed { rows }
      (
        command,
        "opened {id.name} {rows.size}\n{if rows.is_empty() { "end {id.name}\n" } else { "" }}",
      )
    }
    :credit(id, amount) => {
      command = "credit {id.name} {amount}"
      edit debt = owed.get(id) else return (command, "refused {id.name} not_open\n")
      debt.credit += amount
      var lines = ""
      while debt.credit > 0 and not debt.rows.is_empty() {
        row = debt.rows.remove(0)
        debt.credit -= 1
        lines.add("row {id.name} {row} \{\"id\":{row + 1}}\n")
        if debt.rows.is_empty() { lines.add("end {id.name}\n") }
      }

      (command, lines)
    }
    :close(id) => {
      was_open = owed.swap_remove(id) is not none
      (
        "close {id.name}",
        if was_open { "closed {id.name}\n" } else { "refused {id.name} not_open\n" },
      )
    }
  }
}

test "a session answers as the model does" (steps: List<Step>) {
  var session = started(), owed = Map<StreamName, Owed>()
  for step in steps {
    (command, expected) = model_step(edit owed, step)
    expect session.answer(command) == expected
    expect not session.has_rows_to_send()
  }
}

test "busy streams share the connection evenly, and lose no row between turns" {
  long =
    `{"seed":1,"tables":[{"name":"t","rows":1000000,"columns":[{"name":"id","type":"serial"}]}]}`
  var session = Session(Dataset(schema.parse(long)))
  out = session.answer("open a t, open stalled t, open b t, credit a 1000000, credit b 1000000")
  of_a = out.lines().filter(line => line.starts_with("row a "))
  of_b = out.lines().filter(line => line.starts_with("row b "))
  expect of_a.size > 10_000 and (of_a.size - of_b.size).abs() < 500
  for row, line in of_a { expect line == "row a {row} \{\"id\":{row + 1}}" }
}

test "any line is parsed or refused, without a panic" (line: List<u8>, words: List<Text>) {
  _ = parse_command(line)
  _ = parse_command("open " + words.join(" "))
}
