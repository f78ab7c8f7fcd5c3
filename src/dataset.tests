import json
import ./tests/helpers {
  Built, Few, Letter, all_values, build, column_of, die, id, integer, lookup, null_percent,
  reference, refusal, table_of, type_refusal, unique,
}

test "a serial column counts up from its start" {
  dataset = build(table_of("t", 10, "{id},{column_of("n", `"serial","start":-3`)}"))
  expect dataset.row_text(0, 0) == `{"id":1,"n":-3}`
  expect dataset.row_text(0, 9) == `{"id":10,"n":6}`
}

test "a name can't be used twice" {
  expect refusal("{table_of("t", 1, id)},{table_of("t", 2, id)}") == "two tables are named t"
  expect refusal(table_of("t", 1, "{id},{id}")) == "two columns of t are named id"
}

test "a malformed schema is refused with the place and the reason" {
  expect refusal(table_of("a b", 1, id))
    == `"tables[0].name": must be 1 to 64 letters, digits, _ or -`
  expect refusal(table_of("t", -1, id)) == `"tables[0].rows": must be 0 to 999999999999999999`
  expect refusal(table_of("t", 1, "")) == `"tables[0].columns": must have 1 to 1000 items`
  expect refusal(table_of("t", 1, column_of("id", `"cereal"`)))
    .starts_with(`"tables[0].columns[0].type": must be `)
}

test "a misspelled option is refused, and can't put a line break in the message" {
  expect refusal(table_of("t", 1, column_of("id", `"serial","st\nart":5`)))
    == `"tables[0].columns[0]": line 1: the name at column 82 isn't allowed here. Did you mean start?`
}

test "an option may come before the type" {
  expect refusal(table_of("t", 3, `{"name":"c","unique":true,"type":"boolean"}`))
    == "t.c: too few possible values: 2 for 3 rows"
}

test "a serial column can't count past the largest number" {
  column = column_of("id", `"serial","start":999999999999999998`)
  expect build(table_of("t", 2, column)).row_text(0, 1) == `{"id":999999999999999999}`
  expect refusal(table_of("t", 3, column)) == "t.id: too few possible values: 2 for 3 rows"
}

test "an integer column spreads evenly over its range, including both ends" {
  rolls = build(table_of("t", 6000, die())).cells(0, "die")
  expect Set.of(rolls) == Set.of<Text>(["1", "2", "3", "4", "5", "6"])
  for side in 1..=6 { expect 900 < rolls.count(roll => roll == "{side}") < 1100 }
}

test "an empty range is refused" {
  expect refusal(table_of("t", 1, integer("n", 2, 1))) == "t.n: min can't be over max"
}

test "a column's values depend on the seed and its names, and not on what's around it" {
  rolls = build(table_of("t", 20, die())).cells(0, "die")
  larger = build("{table_of("u", 20, die())},{table_of("t", 30, "{id},{die()}")}")
  expect larger.cells(1, "die")[..20] == rolls
  expect larger.cells(0, "die") != rolls
  expect build(table_of("t", 20, die()), seed: 2).cells(0, "die") != rolls
}

test "a unique column can use up all of its values" {
  rolls = build(table_of("t", 6, die(unique))).cells(0, "die")
  expect rolls.sorted() == ["1", "2", "3", "4", "5", "6"]
}

test "a unique column with too few possible values is refused" {
  expect refusal(table_of("t", 7, die(unique))) == "t.die: too few possible values: 6 for 7 rows"
}

test "a unique column compares exact text, so case and trailing spaces count" {
  expect all_values(3, `"choice","values":["a","A","a "]`) == `"A" "a " "a"`
}

test "decimals keep their places and their sign" {
  expect all_values(4, `"decimal","min":"-0.02","max":"0.01"`) == `"-0.01" "-0.02" "0.00" "0.01"`
  expect all_values(2, `"decimal","min":"9.9","max":"10.0"`) == `"10.0" "9.9"`
  expect all_values(1, `"decimal","min":"-9.99999999999999999","max":"-9.99999999999999999"`)
    == `"-9.99999999999999999"`
}

test "a malformed decimal is refused" {
  bad = each("", "1", "1.", ".5", "1.-5", "+1.5", "1.5e3", "0.000000000000000001")
  expect type_refusal("\"decimal\",\"min\":\"{bad}\",\"max\":\"2.0\"")
    == `t.c: min and max must look like "-12.50", with up to 18 digits`
  expect type_refusal(`"decimal","min":"1.0","max":"2.00"`)
    == "t.c: min and max must have the same number of places"
}

test "there are two booleans" { expect all_values(2, `"boolean"`) == "false true" }

test "dates and times follow the calendar" {
  expect all_values(3, `"date","min":"2024-02-28","max":"2024-03-01"`)
    == `"2024-02-28" "2024-02-29" "2024-03-01"`
  expect all_values(2, `"timestamp","min":"1969-12-31T23:59:59Z","max":"1970-01-01T01:00:00+01:00"`)
    == `"1969-12-31T23:59:59Z" "1970-01-01T00:00:00Z"`
  expect type_refusal(`"timestamp","min":"2024-01-01T00:00:00.5Z","max":"2025-01-01T00:00:00Z"`)
    == "t.c: min and max must be whole seconds"
}

test "the first and last seconds of the calendar can be written" {
  moment = each(`"0000-01-01T00:00:00Z"`, `"9999-12-31T23:59:59Z"`)
  expect all_values(1, "\"timestamp\",\"min\":{moment},\"max\":{moment}") == moment
}

test "a choice that's listed twice is one possible value, and twice as likely" {
  expect all_values(2, `"choice","values":["a","b\n\"","\u0061"]`) == `"a" "b\n\""`
  column = column_of("c", `"choice","values":["a","b","a"]`)
  expect 1900 < build(table_of("t", 3000, column)).cells(0, "c").count(cell => cell == `"a"`) < 2100
  expect type_refusal(`"choice","values":[]`) == "t.c: too few possible values: 0 for 1 rows"
}

test "a pattern has as many values as its slots allow" {
  expect all_values(10, `"pattern","pattern":"A#"`)
    == `"A0" "A1" "A2" "A3" "A4" "A5" "A6" "A7" "A8" "A9"`
}

test "a table can have more rows than there are names, unless they have to be unique" {
  kind = each("first_name", "last_name")
  expect Set.of(all_values(64, "\"{kind}\"").words().list()).size == 64
  expect refusal(table_of("t", 65, column_of("c", "\"{kind}\""))) == ""
}

test "a share of a column can be null, and the rest keeps its values" {
  rolls = build(table_of("t", 4000, die())).cells(0, "die")
  some_null = build(table_of("t", 4000, die(null_percent(25)))).cells(0, "die")
  expect 900 < some_null.count(cell => cell == "null") < 1100
  expect Set.of(some_null).size == 7
  for row, cell in some_null { expect cell == "null" or cell == rolls[row] }
  expect build(table_of("t", 500, die(null_percent(100))))
    .cells(0, "die")
    .all(cell => cell == "null")
}

test "nulls make no room in a unique column" {
  expect refusal(table_of("t", 100, column_of("c", `"first_name"` + unique + null_percent(90))))
    == "t.c: too few possible values: 64 for 100 rows"
}

const every_type: [u8] = embed "pinned/tables.json"

test "a damaged schema is refused in one line, or gives rows of one line" (
  at: u16,
  removed: Few,
  added: Text,
) {
  cut = Int(at) % (every_type.size - removed)
  line =
    concat([`{"seed":1,"tables":[`, every_type[..cut], added, every_type[cut + removed..], "]}"])
  dataset = Dataset(schema.parse(line)) catch e {
    expect not e.message.is_empty() and not e.message.has('\n') and not e.message.has('\r')
    return
  }

  for t, table in dataset.tables {
    if table.rows == 0 { continue }
    row = Built { dataset }.row_text(t, table.rows - 1)
    expect not row.has('\n') and not row.has('\r')
    _ = json.parse(row)
  }
}

// A column whose cells all have one size, so that any row shows how long its table's can be.
type Steady { kind: SteadyKind, length: Int where 1 <= it <= 1024, is_all_null: Bool }
type SteadyKind = serial | pattern | escaped_choice | lookup(Letter)

fn Steady.json(self, name: Str, has_parent: Bool) -> Text {
  options = match @kind {
    :lookup(column) if has_parent => return lookup(name, "parent", column.name)
    :serial | :lookup(_) => `"serial"`
    :pattern => "\"pattern\",\"pattern\":\"{"?".repeat(@length)}\""
    :escaped_choice => "\"choice\",\"values\":[\"{`\u0001`.repeat(@length)}\"]"
  }

  column_of(name, options + all_null_if(@is_all_null))
}

fn all_null_if(is_so: Bool) -> Text {
  if is_so { null_percent(100) } else { "" }
}

// A client whose rows are taken to be large has to wait for memory, and has less time to read.
test "rows aren't taken to be larger than they can be, but for room for each number's digits" (
  chain: [([Steady; 4], Bool); 3],
) {
  var tables = List<Text>()
  for t, (steadies, has_null_parent) in chain {
    var columns: List<Text> = [id]
    if t > 0 {
      columns.push(reference("parent", "t{t - 1}", "id", all_null_if(has_null_parent)))
    }

    for letter in Letter.all { columns.push(steadies[Int(letter)].json(letter.name, t > 0)) }
    tables.push(table_of("t{t}", 1, columns.join(",")))
  }

  built = build(tables.join(","))
  for t, max_size in built.dataset.max_row_sizes() {
    expect max_size <= built.row_text(t, 0).size + 6 * 22
  }
}
