// Ordinals, which number the rows that a grouped reference gives to each parent.
import ../schema
import ./helpers {
  SomeRows, build, code, grouped, id, lookup, null_percent, numbered_lines, ordinal, reference,
  refusal, table_of, unique,
}

test "an ordinal numbers each parent's rows from 1" {
  dataset = build("{table_of("orders", 4, id)},{table_of("lines", 10, numbered_lines())}")
  expect dataset.row_text(1, 7) == `{"order_id":3,"line_no":3}`
  expect dataset.cells(1, "order_id").join(" ") == "1 1 1 2 2 3 3 3 4 4"
  expect dataset.cells(1, "line_no").join(" ") == "1 2 3 1 2 1 2 3 1 2"
}

test "an ordinal counts the rows so far, however they're shared" (orders: SomeRows, lines: u8) {
  dataset = build("{table_of("orders", orders, id)},{table_of("lines", lines, numbered_lines())}")
  parents = dataset.cells(1, "order_id")
  for row, cell in dataset.cells(1, "line_no") {
    expect cell == "{parents[..row + 1].count(parent => parent == parents[row])}"
  }
}

test "an ordinal is exact in the largest tables" {
  (orders, last) = each(
    (1, `{"order_id":1,"line_no":999999999999999999}`),
    (2, `{"order_id":2,"line_no":499999999999999999}`),
    (schema.max_number, `{"order_id":999999999999999999,"line_no":1}`),
  )
  lines = table_of("lines", schema.max_number, numbered_lines())
  expect build("{table_of("orders", orders, id)},{lines}").row_text(1, schema.max_number - 1)
    == last
}

test "with a grouped reference to its own table, each row is its own first child" {
  columns = "{id},{reference("boss", "t", "id", grouped)},{ordinal("n", "boss")}"
  dataset = build(table_of("t", 5, columns))
  expect dataset.cells(0, "boss") == dataset.cells(0, "id")
  expect dataset.cells(0, "n").join(" ") == "1 1 1 1 1"
}

test "an ordinal starts again for each parent row, even where two parents look alike" {
  line_columns = "{reference("o", "orders", "id", grouped)},{ordinal("n", "o")}"
  parts = table_of("parts", 8, "{reference("o", "lines", "o", grouped)},{ordinal("k", "o")}")
  lines = table_of("lines", 4, line_columns, `[["o","n"]]`)
  dataset = build("{table_of("orders", 2, id)},{lines},{parts}")
  expect dataset.cells(2, "o").join(" ") == "1 1 1 1 2 2 2 2"
  expect dataset.cells(2, "k").join(" ") == "1 2 1 2 1 2 1 2"
}

test "an ordinal is null where its reference is, which leaves gaps" {
  orders = table_of("orders", 10, id)
  whole = build("{orders},{table_of("lines", 50, numbered_lines())}").cells(1, "line_no")
  gapped = build("{orders},{table_of("lines", 50, numbered_lines(grouped + null_percent(30)))}")
  parents = gapped.cells(1, "order_id")
  expect parents.has("null")
  for row, cell in gapped.cells(1, "line_no") {
    expect cell == if parents[row] == "null" { "null" } else { whole[row][..] }
  }
}

test "a lookup can repeat an ordinal" {
  lines = table_of("lines", 20, "{code},{numbered_lines()}")
  columns = "{reference("to", "lines", "code")},{lookup("line", "to", "line_no")}"
  dataset = build("{lines},{table_of("returns", 50, columns)},{table_of("orders", 6, id)}")
  dataset.expect_lookup("line", "line_no")
}

test "an ordinal needs a grouped reference, and can't be unique or have nulls" {
  (columns, message) = each(
    (numbered_lines(""), "orders.line_no: order_id isn't a grouped reference"),
    (ordinal("n", "id"), "orders.n: id isn't a grouped reference"),
    (ordinal("n", "n"), "orders.n: n isn't a grouped reference"),
    (ordinal("n", "x"), "orders.n: orders has no column named x"),
    (
      "{numbered_lines()},{ordinal("n", "order_id", unique)}",
      "orders.n: an ordinal can't be unique",
    ),
    (
      "{numbered_lines()},{ordinal("n", "order_id", null_percent(1))}",
      "orders.n: an ordinal can't have nulls of its own",
    ),
  )
  expect refusal(table_of("orders", 4, "{id},{columns}")) == message
}
