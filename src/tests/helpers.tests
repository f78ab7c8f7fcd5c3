// Builds schemas as JSON, as a client would. Several tables or columns are joined with commas.

pub fn schema_of(tables: Str, seed: Int = 1) -> Text { "\{\"seed\":{seed},\"tables\":[{tables}]}" }

// `lists` is the JSON of its `unique_together`, if it has that.
pub fn table_of(name: Str, rows: Int, columns: Str, lists: Str? = none) -> Text {
  options = if lists is some(given) { ",\"unique_together\":{given}" } else { "" }
  "\{\"name\":\"{name}\",\"rows\":{rows},\"columns\":[{columns}]{options}}"
}

// `type_and_options` is all that follows "type", as in `"integer","min":1,"max":6`.
pub fn column_of(name: Str, type_and_options: Str) -> Text {
  "\{\"name\":\"{name}\",\"type\":{type_and_options}}"
}

// Each option begins with its comma, so that it can be added to a type or to other options.
pub const unique = `,"unique":true`
pub const grouped = `,"grouped":true`

pub fn null_percent(percent: Int) -> Text { ",\"null_percent\":{percent}" }

pub fn limited(type_and_options: Str, max_length: Int) -> Text {
  "{type_and_options},\"max_length\":{max_length}"
}

pub fn integer(name: Str, min: Int, max: Int, options: Str = "") -> Text {
  column_of(name, "\"integer\",\"min\":{min},\"max\":{max}{options}")
}

pub fn reference(name: Str, table: Str, column: Str, options: Str = "") -> Text {
  column_of(name, "\"reference\",\"table\":\"{table}\",\"column\":\"{column}\"{options}")
}

pub fn lookup(name: Str, via: Str, column: Str, options: Str = "") -> Text {
  column_of(name, "\"lookup\",\"via\":\"{via}\",\"column\":\"{column}\"{options}")
}

pub fn ordinal(name: Str, via: Str, options: Str = "") -> Text {
  column_of(name, "\"ordinal\",\"via\":\"{via}\"{options}")
}

// These columns each have the name of their constant.
pub const id = column_of("id", `"serial"`)
pub const code = integer("code", 0, 999_999_999, unique)
pub const gift = column_of("gift", `"boolean"`)

pub fn die(options: Str = "") -> Text { integer("die", 1, 6, options) }

// The columns order_id and line_no, where the reference has these options.
pub fn numbered_lines(options: Str = grouped) -> Text {
  "{reference("order_id", "orders", "id", options)},{ordinal("line_no", "order_id")}"
}

// Four orders, and then a table of lines.
pub fn orders_and_lines(rows: Int, columns: Str, lists: Str) -> Text {
  "{table_of("orders", 4, id)},{table_of("lines", rows, columns, lists)}"
}
