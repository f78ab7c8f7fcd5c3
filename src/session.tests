import ./schema

const tables = `
  {"seed":1,"tables":[
    {"name":"five","rows":5,"columns":[{"name":"id","type":"serial"}]},
    {"name":"none","rows":0,"columns":[{"name":"id","type":"serial"}]}]}
  `

fn started() -> Session { Session(Dataset(schema.parse(tables))) }

// Runs the commands, which are separated by commas, and returns all that would then be sent.
fn Session.answer(edit self, commands: Str) -> Text {
  var out = ""
  for line in commands.split(',') {
    @run(parse_command(line) else panic("bad command"), edit out)
  }

  @write_rows(1 << 20, edit out)
  out
}

test "rows follow credit, and the last one is followed by the end" {
  var session = started()
  expect session.answer("open a five 3") == "opened a 2\n"
  expect session.answer("credit a 1") == "row a 3 \{\"id\":4}\n"
  expect session.answer("credit a 9") == "row a 4 \{\"id\":5}\nend a\n"
  expect session.answer("credit a 9") == ""
  expect session.answer("close a") == "closed a\n"
}

test "a count stops a stream early, but can't take it past the table's end" {
  var session = started()
  expect session.answer("open a five 1 1, credit a 9") == "opened a 1\nrow a 1 \{\"id\":2}\nend a\n"
  expect session.answer("open b five 1 9223372036854775807") == "opened b 4\n"
}

test "a stream with no rows ends at once, without credit" {
  var session = started()
  expect session.answer("open a " + each("none", "five 5", "five 2 0")) == "opened a 0\nend a\n"
}

test "a refusal names the stream, and changes nothing" {
  var session = started()
  expect session.answer("open a six") == "refused a no_such_table\n"
  expect session.answer("open a five 6") == "refused a past_the_end\n"
  expect session.answer("credit a 1, close a") == "refused a not_open\nrefused a not_open\n"
  expect session.answer("open a five, open a five 4, credit a 1")
    == "opened a 5\nrefused a already_open\nrow a 0 \{\"id\":1}\n"
}

test "a malformed command isn't parsed" {
  expect parse_command(each("", "open a", "open a t 1 2 3", "open a t -1", "close a!", "OPEN a t"))
    is none
  expect parse_command("credit a " + each("", "-1", "+1", "1.5", "9223372036854775808")) is none
}
