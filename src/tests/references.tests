// References, and the lookups that follow them. lists.tests has references to part of a key.
import ../schema
import ./helpers {
  SomeRows, build, code, column_of, die, grouped, id, lookup, null_percent, reference, refusal,
  table_of, unique,
}

// What a reference may name

test "every reference is the key of a row, whichever table comes first" (
  seed: Int,
  parents: SomeRows,
  children: u8,
) {
  child = table_of("child", children, reference("parent", "parent", "code"))
  dataset = build("{child},{table_of("parent", parents, code)}", seed)
  expect Set.of(dataset.cells(1, "code")).has_all(Set.of(dataset.cells(0, "parent")))
}

test "a unique reference pairs rows off, and can itself be referred to" {
  users = table_of("users", 50, code)
  admins = table_of("admins", 50, reference("user", "users", "code", unique))
  owners = table_of("owners", 50, reference("admin", "admins", "user", unique))
  dataset = build("{users},{admins},{owners}")
  expect dataset.cells(2, "admin").sorted() == dataset.cells(0, "code").sorted()
  expect dataset.cells(2, "admin") != dataset.cells(1, "user")
}

test "a table can refer to itself" {
  dataset = build(table_of("staff", 30, "{reference("boss", "staff", "code")},{code}"))
  expect Set.of(dataset.cells(0, "code")).has_all(Set.of(dataset.cells(0, "boss")))
}

test "a reference has to name a unique column" {
  expect refusal(table_of("t", 1, reference("p", "u", "id"))) == "t.p: there's no table named u"
  expect refusal(table_of("t", 1, reference("p", "t", "id"))) == "t.p: t has no column named id"
  expect refusal(table_of("t", 1, "{die()},{reference("p", "t", "die")}"))
    == "t.p: it refers to t.die, which isn't unique"
}

test "a reference to a column that can be null is refused" {
  columns = "{column_of("id", `"serial"` + null_percent(1))},{reference("to", "t", "id")}"
  expect refusal(table_of("t", 1, columns)) == "t.to: it refers to t.id, which can be null"
}

test "a reference with too few rows to point to is refused" {
  any_parent = reference("p", "parent", "id")
  own_parent = reference("p", "parent", "id", unique)
  expect refusal("{table_of("parent", 0, id)},{table_of("t", 0, any_parent)}") == ""
  expect refusal("{table_of("parent", 0, id)},{table_of("t", 1, any_parent)}")
    == "t.p: too few possible values: 0 for 1 rows"
  expect refusal("{table_of("parent", 2, id)},{table_of("t", 3, own_parent)}")
    == "t.p: too few possible values: 2 for 3 rows"
}

test "a chain can have 32 references" {
  var columns = column_of("c0", `"serial"`)
  for i in 1..=32 { columns.add(",{reference("c{i}", "t", "c{i - 1}", unique)}") }
  expect build(table_of("t", 3, columns)).cells(0, "c32").sorted() == ["1", "2", "3"]
  expect refusal(table_of("t", 3, "{columns},{reference("c33", "t", "c32")}")).starts_with("t.c33:")
}

test "references that never reach a value are refused" {
  circle = "{reference("a", "t", "b", unique)},{reference("b", "t", each("a", "b"), unique)}"
  expect refusal(table_of("t", 1, circle))
    == "t.a: its references go in a circle, or more than 32 deep"
}

// Grouped references

test "a grouped reference gives every parent a run of rows" {
  lines = table_of("lines", 10, reference("order", "orders", "id", grouped))
  dataset = build("{table_of("orders", 4, id)},{lines}")
  expect dataset.cells(1, "order").join(" ") == "1 1 1 2 2 3 3 3 4 4"
}

test "two grouped references move in step" {
  columns = "{reference("a", "a", "id", grouped)},{reference("b", "b", "id", grouped)}"
  dataset = build("{table_of("a", 4, id)},{table_of("b", 2, id)},{table_of("t", 8, columns)}")
  expect dataset.cells(2, "a").join(" ") == "1 1 2 2 3 3 4 4"
  expect dataset.cells(2, "b").join(" ") == "1 1 1 1 2 2 2 2"
}

test "a grouped reference is exact in the largest tables" {
  lines = table_of("lines", schema.max_number, reference("order", "orders", "id", grouped))
  dataset = build("{table_of("orders", schema.max_number - 1, id)},{lines}")
  expect dataset.row_text(1, schema.max_number - 1) == `{"order":999999999999999998}`
}

test "nulls take the place of a grouped reference's rows, so they can leave a parent with none" {
  orders = table_of("orders", 1000, id)
  whole = table_of("lines", 2500, reference("order", "orders", "id", grouped))
  gapped = table_of("lines", 2500, reference("order", "orders", "id", grouped + null_percent(20)))
  shared = build("{orders},{whole}").cells(1, "order")
  some_null = build("{orders},{gapped}").cells(1, "order")
  for row, cell in some_null { expect cell == "null" or cell == shared[row] }
  expect Set.of(shared).size == 1000
  expect 950 < Set.of(some_null.filter(cell => cell != "null")).size < 1000
}

test "a reference can't be both grouped and unique" {
  expect refusal(table_of("t", 1, "{id},{reference("p", "t", "id", grouped + unique)}"))
    == "t.p: it can't be both grouped and unique"
}

// Lookups

test "a lookup repeats a column of the row that its reference points to" (seed: Int) {
  options = each("", unique, grouped)
  parents = table_of("parent", 20, "{code},{column_of("who", `"full_name"`)}")
  columns = "{lookup("who", "to", "who")},{reference("to", "parent", "code", options)}"
  build("{parents},{table_of("child", 20, columns)}", seed).expect_lookup("who", "who")
}

test "a lookup can reach a grandparent" {
  orders = table_of("orders", 20, "{code},{reference("customer", "customers", "id")}")
  columns = "{reference("to", "orders", "code")},{lookup("customer", "to", "customer")}"
  dataset = build("{orders},{table_of("lines", 50, columns)},{table_of("customers", 9, id)}")
  dataset.expect_lookup("customer", "customer")
}

test "a lookup is null wherever its reference is" {
  columns = "{id},{reference("to", "t", "id", null_percent(50))},{lookup("again", "to", "id")}"
  dataset = build(table_of("t", 40, columns))
  expect dataset.cells(0, "to").has("null")
  expect dataset.cells(0, "again") == dataset.cells(0, "to")
  expect refusal(table_of("t", 1, "{columns},{lookup("c", "to", "id", null_percent(1))}"))
    == "t.c: a lookup can't have nulls of its own"
}

test "a lookup needs a reference, a column and an end, and can't be unique" {
  start = "{id},{reference("to", "t", "id")},"
  expect refusal(table_of("t", 1, start + lookup("c", "id", "id"))) == "t.c: id isn't a reference"
  expect refusal(table_of("t", 1, start + lookup("c", "to", "x"))) == "t.c: t has no column named x"
  expect refusal(table_of("t", 1, start + lookup("c", "to", "id", unique)))
    == "t.c: a lookup can't be unique"
  expect refusal(table_of("t", 1, start + lookup("c", "to", "c")))
    == "t.c: its references go in a circle, or more than 32 deep"
}
