// Reading a schema, and refusing one that's malformed.
import json
import ../dataset { Dataset }
import ../schema
import ./helpers { Built, Few, column_of, id, refusal, table_of }

const every_type: [u8] = embed "../pinned/tables.json"

test "a name can't be used twice" {
  expect refusal("{table_of("t", 1, id)},{table_of("t", 2, id)}") == "two tables are named t"
  expect refusal(table_of("t", 1, "{id},{id}")) == "two columns of t are named id"
}

test "a malformed schema is refused with the place and the reason" {
  expect refusal(table_of("a b", 1, id))
    == `"tables[0].name": must be 1 to 64 letters, digits, _ or -`
  expect refusal(table_of("t", -1, id)) == `"tables[0].rows": must be 0 to 999999999999999999`
  expect refusal(table_of("t", 1, "")) == `"tables[0].columns": must have 1 to 1000 items`
  expect refusal(table_of("t", 1, column_of("id", `"cereal"`)))
    .starts_with(`"tables[0].columns[0].type": must be `)
}

test "a misspelled option is refused, and can't put a line break in the message" {
  expect refusal(table_of("t", 1, column_of("id", `"serial","st\nart":5`)))
    == `"tables[0].columns[0]": line 1: the name at column 82 isn't allowed here. Did you mean start?`
}

test "an option may come before the type" {
  expect refusal(table_of("t", 3, `{"name":"c","unique":true,"type":"boolean"}`))
    == "t.c: too few possible values: 2 for 3 rows"
}

test "a damaged schema is refused in one line, or gives rows of one line" (
  at: u16,
  removed: Few,
  added: Text,
) {
  cut = Int(at) % (every_type.size - removed)
  line =
    concat([`{"seed":1,"tables":[`, every_type[..cut], added, every_type[cut + removed..], "]}"])
  dataset = Dataset(schema.parse(line)) catch e {
    expect not e.message.is_empty() and not e.message.has('\n') and not e.message.has('\r')
    return
  }

  built = Built { dataset }
  for t in 0..built.table_count() {
    rows = built.dataset.row_count(t)
    if rows == 0 { continue }
    row = built.row_text(t, rows - 1)
    expect not row.has('\n') and not row.has('\r')
    _ = json.parse(row)
  }
}
