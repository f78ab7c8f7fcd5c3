// The values of each type that has its own, and the options `unique` and `null_percent`.
import ./helpers {
  all_values, build, column_of, die, id, integer, null_percent, refusal, table_of, type_refusal,
  unique,
}

test "a column's values depend on the seed and its names, and not on what's around it" {
  rolls = build(table_of("t", 20, die())).cells(0, "die")
  larger = build("{table_of("u", 20, die())},{table_of("t", 30, "{id},{die()}")}")
  expect larger.cells(1, "die")[..20] == rolls
  expect larger.cells(0, "die") != rolls
  expect build(table_of("t", 20, die()), seed: 2).cells(0, "die") != rolls
}

// Types

test "a serial column counts up from its start" {
  dataset = build(table_of("t", 10, "{id},{column_of("n", `"serial","start":-3`)}"))
  expect dataset.row_text(0, 0) == `{"id":1,"n":-3}`
  expect dataset.row_text(0, 9) == `{"id":10,"n":6}`
}

test "a serial column can't count past the largest number" {
  column = column_of("id", `"serial","start":999999999999999998`)
  expect build(table_of("t", 2, column)).row_text(0, 1) == `{"id":999999999999999999}`
  expect refusal(table_of("t", 3, column)) == "t.id: too few possible values: 2 for 3 rows"
}

test "an integer column spreads evenly over its range, including both ends" {
  rolls = build(table_of("t", 6000, die())).cells(0, "die")
  expect Set.of(rolls) == Set.of<Text>(["1", "2", "3", "4", "5", "6"])
  for side in 1..=6 { expect 900 < rolls.count(roll => roll == "{side}") < 1100 }
}

test "an empty range is refused" {
  expect refusal(table_of("t", 1, integer("n", 2, 1))) == "t.n: min can't be over max"
}

test "decimals keep their places and their sign" {
  expect all_values(4, `"decimal","min":"-0.02","max":"0.01"`) == `"-0.01" "-0.02" "0.00" "0.01"`
  expect all_values(2, `"decimal","min":"9.9","max":"10.0"`) == `"10.0" "9.9"`
  expect all_values(1, `"decimal","min":"-9.99999999999999999","max":"-9.99999999999999999"`)
    == `"-9.99999999999999999"`
}

test "a malformed decimal is refused" {
  bad = each("", "1", "1.", ".5", "1.-5", "+1.5", "1.5e3", "0.000000000000000001")
  expect type_refusal("\"decimal\",\"min\":\"{bad}\",\"max\":\"2.0\"")
    == `t.c: min and max must look like "-12.50", with up to 18 digits`
  expect type_refusal(`"decimal","min":"1.0","max":"2.00"`)
    == "t.c: min and max must have the same number of places"
}

test "there are two booleans" { expect all_values(2, `"boolean"`) == "false true" }

test "dates and times follow the calendar" {
  expect all_values(3, `"date","min":"2024-02-28","max":"2024-03-01"`)
    == `"2024-02-28" "2024-02-29" "2024-03-01"`
  expect all_values(2, `"timestamp","min":"1969-12-31T23:59:59Z","max":"1970-01-01T01:00:00+01:00"`)
    == `"1969-12-31T23:59:59Z" "1970-01-01T00:00:00Z"`
  expect type_refusal(`"timestamp","min":"2024-01-01T00:00:00.5Z","max":"2025-01-01T00:00:00Z"`)
    == "t.c: min and max must be whole seconds"
}

test "the first and last seconds of the calendar can be written" {
  moment = each(`"0000-01-01T00:00:00Z"`, `"9999-12-31T23:59:59Z"`)
  expect all_values(1, "\"timestamp\",\"min\":{moment},\"max\":{moment}") == moment
}

test "a choice that's listed twice is one possible value, and twice as likely" {
  expect all_values(2, `"choice","values":["a","b\n\"","\u0061"]`) == `"a" "b\n\""`
  column = column_of("c", `"choice","values":["a","b","a"]`)
  expect 1900 < build(table_of("t", 3000, column)).cells(0, "c").count(cell => cell == `"a"`) < 2100
  expect type_refusal(`"choice","values":[]`) == "t.c: too few possible values: 0 for 1 rows"
}

test "a pattern has as many values as its slots allow" {
  expect all_values(10, `"pattern","pattern":"A#"`)
    == `"A0" "A1" "A2" "A3" "A4" "A5" "A6" "A7" "A8" "A9"`
}

test "a table can have more rows than there are names, unless they have to be unique" {
  kind = each("first_name", "last_name")
  expect Set.of(all_values(64, "\"{kind}\"").words().list()).size == 64
  expect refusal(table_of("t", 65, column_of("c", "\"{kind}\""))) == ""
}

// Unique columns

test "a unique column can use up all of its values" {
  rolls = build(table_of("t", 6, die(unique))).cells(0, "die")
  expect rolls.sorted() == ["1", "2", "3", "4", "5", "6"]
}

test "a unique column with too few possible values is refused" {
  expect refusal(table_of("t", 7, die(unique))) == "t.die: too few possible values: 6 for 7 rows"
}

test "a unique column compares exact text, so case and trailing spaces count" {
  expect all_values(3, `"choice","values":["a","A","a "]`) == `"A" "a " "a"`
}

// Nulls

test "a share of a column can be null, and the rest keeps its values" {
  rolls = build(table_of("t", 4000, die())).cells(0, "die")
  some_null = build(table_of("t", 4000, die(null_percent(25)))).cells(0, "die")
  expect 900 < some_null.count(cell => cell == "null") < 1100
  expect Set.of(some_null).size == 7
  for row, cell in some_null { expect cell == "null" or cell == rolls[row] }
  expect build(table_of("t", 500, die(null_percent(100))))
    .cells(0, "die")
    .all(cell => cell == "null")
}

test "nulls make no room in a unique column" {
  expect refusal(table_of("t", 100, column_of("c", `"first_name"` + unique + null_percent(90))))
    == "t.c: too few possible values: 64 for 100 rows"
}
