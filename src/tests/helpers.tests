// Writes schemas as JSON, as a client would, and reads their rows. Several tables or columns are
// joined with commas.
import json
import ../dataset { Dataset }
import ../schema

pub fn schema_of(tables: Str, seed: Int = 1) -> Text { "\{\"seed\":{seed},\"tables\":[{tables}]}" }

// `lists` is the JSON of its `unique_together`, if it has that.
pub fn table_of(name: Str, rows: Int, columns: Str, lists: Str? = none) -> Text {
  options = if lists is some(given) { ",\"unique_together\":{given}" } else { "" }
  "\{\"name\":\"{name}\",\"rows\":{rows},\"columns\":[{columns}]{options}}"
}

// `type_and_options` is all that follows "type", as in `"integer","min":1,"max":6`.
pub fn column_of(name: Str, type_and_options: Str) -> Text {
  "\{\"name\":\"{name}\",\"type\":{type_and_options}}"
}

// Each option begins with its comma, so that it can be added to a type or to other options.
pub const unique = `,"unique":true`
pub const grouped = `,"grouped":true`

pub fn null_percent(percent: Int) -> Text { ",\"null_percent\":{percent}" }

pub fn limited(type_and_options: Str, max_length: Int) -> Text {
  "{type_and_options},\"max_length\":{max_length}"
}

pub fn integer(name: Str, min: Int, max: Int, options: Str = "") -> Text {
  column_of(name, "\"integer\",\"min\":{min},\"max\":{max}{options}")
}

pub fn reference(name: Str, table: Str, column: Str, options: Str = "") -> Text {
  column_of(name, "\"reference\",\"table\":\"{table}\",\"column\":\"{column}\"{options}")
}

pub fn lookup(name: Str, via: Str, column: Str, options: Str = "") -> Text {
  column_of(name, "\"lookup\",\"via\":\"{via}\",\"column\":\"{column}\"{options}")
}

pub fn ordinal(name: Str, via: Str, options: Str = "") -> Text {
  column_of(name, "\"ordinal\",\"via\":\"{via}\"{options}")
}

// These columns each have the name of their constant.
pub const id = column_of("id", `"serial"`)
pub const code = integer("code", 0, 999_999_999, unique)
pub const gift = column_of("gift", `"boolean"`)

pub fn die(options: Str = "") -> Text { integer("die", 1, 6, options) }

// The columns order_id and line_no, where the reference has these options.
pub fn numbered_lines(options: Str = grouped) -> Text {
  "{reference("order_id", "orders", "id", options)},{ordinal("line_no", "order_id")}"
}

// Four orders, and then a table of lines.
pub fn orders_and_lines(rows: Int, columns: Str, lists: Str) -> Text {
  "{table_of("orders", 4, id)},{table_of("lines", rows, columns, lists)}"
}

// Small values, for generated tests.
pub type Letter = a | b | c | d
pub type Few = Int where 0 <= it <= 12
pub type SomeRows = Int where 1 <= it <= 255

// A schema that has been accepted. It's wrapped so that other test files can see these methods.
pub data Built { dataset: Dataset }

pub fn build(tables: Str, seed: Int = 1) -> Built {
  Built { dataset: Dataset(schema.parse(schema_of(tables, seed))) }
}

pub fn Built.table_count(self) -> Size { @dataset.max_row_sizes().size }

pub fn Built.row_text(self, table: Size, row: schema.RowCount) -> Text {
  var out = ""
  @dataset.write_row(table, row, edit out)
  expect out.size <= @dataset.max_row_sizes()[table]
  out
}

pub fn Built.all_rows(self, table: Size) -> List<Text> {
  List.filled_by(@dataset.row_count(table), row => @row_text(table, row))
}

// Returns the JSON of one column's values, in every row of a table.
pub fn Built.cells(self, table: Size, column: Str) -> List<Text> {
  List.filled_by(
    @dataset.row_count(table),
    row => json.parse(@row_text(table, row)).at(column).json(),
  )
}

pub fn Built.pairs(self, table: Size, first: Str, second: Str) -> List<Text> {
  (firsts, seconds) = (@cells(table, first), @cells(table, second))
  List.filled_by(firsts.size, row => "{firsts[row]} {seconds[row]}")
}

// Checks that `copied` in the second table is `column` of the row that its "to" has the code of.
pub fn Built.expect_lookup(self, copied: Str, column: Str) {
  codes = @cells(0, "code")
  originals = @cells(0, column)
  expect @cells(1, copied)
    == @cells(1, "to").map(to => originals[codes.find(to) else panic("lost")])
}

// Returns the message that the tables are refused with, or "" if they're accepted.
pub fn refusal(tables: Str) -> Text {
  _ = build(tables) catch e { return e.message }
  ""
}

pub fn type_refusal(type_and_options: Str) -> Text {
  refusal(table_of("t", 1, column_of("c", type_and_options)))
}

// Returns every possible value of a type that has exactly `count` of them, sorted as text.
pub fn all_values(count: Int, type_and_options: Str) -> Text {
  column = column_of("c", type_and_options + unique)
  expect refusal(table_of("t", count + 1, column))
    == "t.c: too few possible values: {count} for {count + 1} rows"
  build(table_of("t", count, column)).cells(0, "c").sorted().join(" ")
}
