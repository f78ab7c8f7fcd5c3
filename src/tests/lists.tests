// Lists of columns that are unique together, and references to the keys that they make.
import json
import server/scenarios
import ../schema
import ./client { last_reply, school, with_server }
import ./helpers {
  build, code, column_of, die, gift, grouped, id, integer, lookup, null_percent, numbered_lines,
  orders_and_lines, reference, refusal, table_of, unique,
}

// Which lists are allowed, and which hold already

// Beside its id, each of 50 rows has a, b and c, which are from 1 to 10.
fn abc_table(lists: Str? = none) -> Text {
  table_of("t", 50, "{id},{["a", "b", "c"].map(name => integer(name, 1, 10)).join(",")}", lists)
}

test "a list needs two or more different columns, and can't share one that it draws" {
  (lists, message) = each(
    (`[["a","b"],["a","c"]]`, "t (a, c): a is in another drawn list"),
    (`[["a","b"],["b","a"]]`, "t (b, a): b is in another drawn list"),
    (`[[]]`, "t (): a list needs two or more columns"),
    (`[["a"]]`, "t (a): a list needs two or more columns"),
    (`[["a","a"]]`, "t (a, a): a is listed twice"),
    (`[["id","a","id"]]`, "t (id, a, id): id is listed twice"),
    (`[["a","nope"]]`, "t (a, nope): there's no column named nope"),
    (`[["a","b\n"]]`, `"tables[0].unique_together[0][1]": must be 1 to 64 letters, digits, _ or -`),
  )
  expect refusal(abc_table(lists)) == message
}

test "no list can have a lookup, and no drawn one an ordinal or two grouped references" {
  other = reference("other", "orders", "id", grouped)
  columns = "{id},{numbered_lines()},{other},{lookup("again", "other", "id")},{integer("n", 2, 1)}"
  (list, message) = each(
    (`["id","again"]`, "lines (id, again): again is a lookup"),
    (
      `["other","line_no"]`,
      "lines (other, line_no): the ordinal line_no needs order_id in its list",
    ),
    (
      `["other","order_id"]`,
      "lines (other, order_id): a drawn list can't have two grouped references",
    ),
    (`["other","n"]`, "lines.n: min can't be over max"),
  )
  expect refusal(orders_and_lines(1, columns, "[{list}]")) == message
}

test "a list that holds already changes no values, and nor does one that a column isn't in" {
  plain = build(abc_table())
  expect build(abc_table(each("[]", `[["a","id"]]`, `[["a","id"],["id","a"]]`))).all_rows(0)
    == plain.all_rows(0)
  drawn = build(abc_table(`[["a","b"]]`))
  expect Set.of(drawn.pairs(0, "a", "b")).size == 50
  expect build(abc_table(`[["a","b"],["a","id"]]`)).all_rows(0) == drawn.all_rows(0)
  expect drawn.cells(0, "c") == plain.cells(0, "c")

  columns = "{numbered_lines()},{gift}"
  expect build(orders_and_lines(50, columns, `[["gift","line_no","order_id"]]`)).all_rows(1)
    == build(orders_and_lines(50, columns, "[]")).all_rows(1)
}

// Drawn lists

fn enrolments(rows: Int, list: Str, more_columns: Str = "") -> Text {
  columns = "{reference("student", "students", "id")},{reference("course", "courses", "id")}"
  joined = table_of("enrolments", rows, "{columns}{more_columns}", "[{list}]")
  "{joined},{table_of("students", 3, id)},{table_of("courses", 4, id)}"
}

test "a join table has each pair once, and keeps its rows as it grows" (seed: Int) {
  dataset = build(enrolments(12, `["student","course"]`), seed)
  expect dataset.pairs(0, "student", "course").sorted().join(",")
    == "1 1,1 2,1 3,1 4,2 1,2 2,2 3,2 4,3 1,3 2,3 3,3 4"
  expect build(enrolments(12, `["course","student"]`), seed).all_rows(0) == dataset.all_rows(0)
  expect build(enrolments(7, `["student","course"]`), seed).all_rows(0) == dataset.all_rows(0)[..7]
  expect refusal(enrolments(13, `["student","course"]`))
    == "enrolments (student, course): too few possible combinations: 12 for 13 rows"
}

test "a list with too few combinations ends the connection, and says why" with scenarios {
  with_server(() => {
    expect last_reply("a", school().replace(`"rows": 5000`, `"rows": 50001`) + "\n")
      == "error bad_schema enrolments (student_id, course): too few possible combinations: 50000 for 50001 rows\n"
  })
}

test "a list with a grouped reference can use up each parent's combinations" (seed: Int) {
  columns = "{numbered_lines()},{gift}"
  dataset = build(orders_and_lines(8, columns, `[["order_id","gift"]]`), seed)
  expect dataset.cells(1, "order_id").join(" ") == "1 1 2 2 3 3 4 4"
  expect dataset.pairs(1, "order_id", "gift").sorted().join(",")
    == "1 false,1 true,2 false,2 true,3 false,3 true,4 false,4 true"
  expect refusal(orders_and_lines(9, columns, `[["order_id","gift"]]`))
    == "lines (order_id, gift): too few possible combinations: 8 for 9 rows"
}

test "lists can share a grouped reference, and the order of lists and columns changes nothing" {
  (order, a, b, c) = (numbered_lines(), integer("a", 1, 9), integer("b", 1, 3), integer("c", 1, 3))
  dataset =
    build(orders_and_lines(36, "{order},{a},{b},{c}", `[["order_id","a"],["order_id","b","c"]]`))
  turned =
    build(orders_and_lines(36, "{c},{b},{a},{order}", `[["c","b","order_id"],["a","order_id"]]`))
  for name in ["order_id", "a", "b", "c"] { expect turned.cells(1, name) == dataset.cells(1, name) }
  expect Set.of(dataset.pairs(1, "order_id", "a")).size == 36
  expect Set.of(dataset.pairs(1, "a", "b")).size > 15
}

test "two references to one table may point to the same row, even in a drawn list" {
  columns = "{reference("a", "p", "id")},{reference("b", "p", "id")}"
  dataset = build("{table_of("p", 2, id)},{table_of("t", 4, columns, `[["a","b"]]`)}")
  expect dataset.pairs(1, "a", "b").sorted().join(",") == "1 1,1 2,2 1,2 2"
}

test "a choice's repeats make no room in a drawn list, and carry no weight" {
  choice = column_of("c", `"choice","values":["a","a","b"]`)
  list = `["student","course","c"]`
  expect Set.of(build(enrolments(24, list, ",{choice}")).all_rows(0)).size == 24
  expect refusal(enrolments(25, list, ",{choice}"))
    == "enrolments (student, course, c): too few possible combinations: 24 for 25 rows"
  roomy = build(table_of("t", 3000, "{integer("n", 1, 1_000_000)},{choice}", `[["n","c"]]`))
  expect 1400 < roomy.cells(0, "c").count(cell => cell == `"a"`) < 1600
}

test "nulls stay in their rows, and make no room in a drawn list" {
  columns = "{die(null_percent(50))},{integer("n", 1, 10)}"
  plain = build(table_of("t", 60, columns)).cells(0, "die")
  drawn = build(table_of("t", 60, columns, `[["die","n"]]`)).cells(0, "die")
  expect drawn.map(cell => cell == "null") == plain.map(cell => cell == "null")
  expect refusal(table_of("t", 61, columns, `[["die","n"]]`))
    == "t (die, n): too few possible combinations: 60 for 61 rows"
}

test "a lookup follows a reference that's drawn" {
  parents = table_of("parent", 20, "{code},{column_of("who", `"full_name"`)}")
  columns = "{lookup("who", "to", "who")},{reference("to", "parent", "code")},{gift}"
  dataset = build("{parents},{table_of("child", 40, columns, `[["to","gift"]]`)}")
  dataset.expect_lookup("who", "who")
  expect Set.of(dataset.pairs(1, "to", "gift")).size == 40
}

test "no product is too large, and any row of it comes at once" {
  names = ["a", "b", "c"]
  columns = names.map(name => integer(name, 0, schema.max_number)).join(",")
  dataset = build(table_of("t", schema.max_number, columns, `[["a","b","c"]]`))
  first = each(0, 900_000_000_000_000_000)
  rows = List.filled_by(1000, i => json.parse(dataset.row_text(0, first + i)))
  for name in names {
    numbers = rows.map(row => row.at(name).json().to_int() else panic("it isn't a number"))
    expect Set.of(numbers.map(n => n / 100_000_000_000_000_000)).size == 10
  }
}

test "the largest table can exactly fill its product" {
  // 999,999,999 times 1,000,000,001 is the most rows that a table can have.
  fits = "{integer("a", 1, 999_999_999)},{integer("b", 1, 1_000_000_001)}"
  short = "{integer("a", 1, 2)},{integer("b", 1, 499_999_999_999_999_999)}"
  expect refusal(table_of("t", schema.max_number, fits, `[["a","b"]]`)) == ""
  expect refusal(table_of("t", schema.max_number, short, `[["a","b"]]`))
    == "t (a, b): too few possible combinations: 999999999999999998 for 999999999999999999 rows"
}

// References to a key

const line_key = `[["order_id","line_no"]]`

// The table returns refers to `named` in `lines`, and looks up `rest`.
fn with_returns(lines: Str, named: Str, rest: Str, options: Str = "", lists: Str = "[]") -> Text {
  columns = "{id},{reference(named, "lines", named, options)},{lookup(rest, named, rest)}"
  "{lines},{table_of("returns", 200, columns, lists)}"
}

test "a reference to part of a key, with a lookup of the rest, gives the key of a row" {
  (rows, list, rest) = each((10, line_key, "line_no"), (7, `[["order_id","gift"]]`, "gift"))
  lines = orders_and_lines(rows, "{numbered_lines()},{gift}", list)
  (named, looked_up) = each(("order_id", rest), (rest, "order_id"))
  dataset = build(with_returns(lines, named, looked_up, each("", grouped)))
  keys = Set.of(dataset.pairs(1, "order_id", rest))
  expect keys.size == rows and not keys.has("2 3")
  expect Set.of(dataset.pairs(2, "order_id", rest)) == keys
}

test "a reference to part of a key can't be unique or in a list" {
  lines = orders_and_lines(1000, numbered_lines(), line_key)
  (options, lists) = each((unique, "[]"), ("", `[["id","order_id"]]`))
  expect refusal(with_returns(lines, "order_id", "line_no", options, lists))
    == "returns.order_id: it refers to lines.order_id, which isn't unique by itself, so it can't be unique or in a list"
}

test "a reference can't name a column that's in no list, or only in lists that can have nulls" {
  nullable = grouped + null_percent(10)
  (options, lists, named, reason) = each(
    (grouped[..], "[]", "order_id", "isn't unique"),
    (nullable[..], line_key, "order_id", "can be null"),
    (nullable[..], line_key, "line_no", "is only in lists that can have nulls"),
    (nullable[..], `[["id","line_no"]]`, "line_no", "is only in lists that can have nulls"),
    (nullable[..], `[["id","gift","line_no"]]`, "gift", "is only in lists that can have nulls"),
  )
  lines = orders_and_lines(10, "{id},{numbered_lines(options)},{gift}", lists)
  columns = "{id},{reference(named, "lines", named)},{die()}"
  expect refusal("{lines},{table_of("returns", 200, columns, "[]")}")
    == "returns.{named}: it refers to lines.{named}, which {reason}"
}

test "one list without nulls is enough for a reference" {
  lists = `[["gift","die"],["gift","id"]]`
  lines = orders_and_lines(10, "{id},{gift},{die(null_percent(50))}", lists)
  expect refusal(with_returns(lines, "gift", "die")) == ""
}
