// Text that has to fit a `max_length`.
import json
import server/scenarios
import ../dataset { Dataset }
import ../schema
import ./client { last_reply, rows_in, send, shop, with_server }
import ./helpers {
  Built, all_values, build, column_of, gift, grouped, id, limited, lookup, null_percent, reference,
  refusal, schema_of, table_of, type_refusal, unique,
}

const statuses = `"choice","values":["new","paid","paid","returned"]`

fn shop_with_names_of(max_length: Int) -> Built {
  var described = schema.parse(shop())
  name = described.find("customers", "name")
  described.tables[name.table].columns[name.column].max_length = max_length
  Built { dataset: Dataset(described) }
}

// Returns a table's only column, as it reads once its JSON is parsed.
fn texts_of(rows: Int, type_and_options: Str) -> List<Text> {
  build(table_of("t", rows, column_of("c", type_and_options)))
    .cells(0, "c")
    .map(cell => json.decode<Text>(cell))
}

fn nothing_fits(shortest: Int) -> Text {
  "t.c: no value fits its max_length: the shortest has length {shortest}"
}

test "a max_length is a whole number of 1 or more" {
  bad = each("0", "-1", "2.5", `"9"`, "null", "true")
  expect type_refusal("{each(statuses, `"full_name"`)},\"max_length\":{bad}")
    .starts_with(`"tables[0].columns[0].max_length": `)
}

test "a type that isn't text of its own can't have a max_length" {
  kind = each(
    `"serial"`,
    `"integer","min":1,"max":6`,
    `"decimal","min":"0.1","max":"0.9"`,
    `"boolean"`,
    `"date","min":"2026-01-01","max":"2026-01-31"`,
    `"timestamp","min":"2026-01-01T00:00:00Z","max":"2026-01-31T00:00:00Z"`,
    `"reference","table":"t","column":"id"`,
    `"lookup","via":"to","column":"id"`,
    `"ordinal","via":"to"`,
  )
  others = "{id},{reference("to", "t", "id", grouped)}"
  rows = each(0, 1)
  expect refusal(table_of("t", rows, "{others},{column_of("c", kind)}")) == ""
  expect refusal(table_of("t", rows, "{others},{column_of("c", limited(kind, 99))}"))
    == "t.c: its type can't have a max_length"
}

test "a length is counted in code points, once the JSON is parsed" {
  choice = `"choice","values":["été","a\"b","😀😀😀","four"]`
  expect Set.of(texts_of(100, limited(choice, 3))) == Set.of<Text>(["été", `a"b`, "😀😀😀"])

  // An accent that's written by itself counts, and a surrogate pair counts once.
  expect all_values(2, limited(`"choice","values":["e\u0301","\ud83d\ude00",""]`, 1)) == `"" "😀"`
}

test "a column in which nothing fits is refused with its shortest length, unless it has no rows" {
  options = limited(statuses, 2) + each("", unique, null_percent(100))
  columns = "{column_of("c", options)},{gift}"
  lists = each("[]", `[["c","gift"]]`)
  expect refusal(table_of("t", 1, columns, lists)) == nothing_fits(3)
  expect refusal(table_of("t", 0, columns, lists)) == ""
}

test "a choice gives only the values that fit, and one that's listed twice is twice as likely" {
  texts = texts_of(30_000, limited(statuses, 4))
  expect Set.of(texts) == Set.of<Text>(["new", "paid"])
  expect 9500 <= texts.count(text => text == "new") <= 10_500
  expect all_values(2, limited(statuses, 4)) == `"new" "paid"`
  expect texts_of(100, limited(statuses, each(8, Int.max_value()))) == texts_of(100, statuses)
}

test "a choice with no values has no shortest one" {
  expect type_refusal(limited(`"choice","values":[]`, 1))
    == "t.c: too few possible values: 0 for 1 rows"
}

test "a pattern or a UUID fits as it is, or not at all" {
  (kind, length) = each(
    (`"pattern","pattern":"??-####"`, 7),
    (`"pattern","pattern":"\\#\\\\é😀\"\u0001#"`, 7),
    (`"uuid"`, 36),
  )
  expect texts_of(100, limited(kind, length)) == texts_of(100, kind)
  expect type_refusal(limited(kind, length - 1)) == nothing_fits(length)
  expect texts_of(0, limited(kind, length - 1)).is_empty()
}

test "a pattern has to make sense, even if it doesn't fit and there are no rows" {
  expect refusal(table_of("t", 0, column_of("c", limited(`"pattern","pattern":"###\\"`, 1))))
    == `t.c: the pattern ends in a lone \`
}

test "a name that has to be short is one of the usual ones, and its nulls stay where they were" {
  (kind, names) = each((`"first_name"`, "Ada Kai Mei Sam Uma Wei Zoe"), (`"last_name"`, "Kim Lee"))
  expect Set.of(texts_of(1000, limited(kind, 3))).keys().sorted().join(" ") == names

  nullable = kind + null_percent(30)
  usual = build(table_of("t", 1000, column_of("c", nullable))).cells(0, "c")
  short = build(table_of("t", 1000, column_of("c", limited(nullable, 3)))).cells(0, "c")
  expect usual.has("null")
    and short.map(cell => cell == "null") == usual.map(cell => cell == "null")
}

test "the full names that fit are equally likely" {
  var counts = Map<Text, Int>()
  for name in texts_of(78_000, limited(`"full_name"`, 8)) { counts.increment(name) }
  expect counts.size == 78
  expect counts.all((name, count) => name.size <= 8 and 800 <= count <= 1200)
}

test "a unique name uses up just the usual names that fit, at every limit" {
  (kind, count, shortest, longest) =
    each((`"first_name"`, 64, 3, 7), (`"last_name"`, 64, 3, 9), (`"full_name"`, 4096, 7, 17))
  usual = texts_of(count, kind + unique).sorted()
  for max_length in shortest..=longest {
    fitting = usual.filter(name => name.char_count() <= max_length)
    expect all_values(fitting.size, limited(kind, max_length)) == fitting.map(json.quote).join(" ")
  }
}

test "a name or an address is refused below its shortest length, and unchanged at its longest" {
  (kind, shortest, longest) =
    each((`"first_name"`, 3, 7), (`"last_name"`, 3, 9), (`"full_name"`, 7, 17), (`"email"`, 24, 34))
  for too_short in [1, shortest - 1] {
    expect type_refusal(limited(kind, too_short)) == nothing_fits(shortest)
    expect texts_of(0, limited(kind, too_short)).is_empty()
  }

  options = kind + each("", unique)
  for roomy in [longest, longest + 1, Int.max_value()] {
    expect texts_of(64, limited(options, roomy)) == texts_of(64, options)
  }
}

test "the shortest addresses are whole, and at all three domains" {
  addresses = texts_of(10_000, limited(`"email"`, 24))
  expect addresses.all(address => address.size == 24)
  expect Set.of(addresses.map(address => copy address[12..]))
    == Set.of<Text>(["@example.com", "@example.net", "@example.org"])
}

test "an address has any usual name that fits, and five digits, at every limit" {
  max_length = each(24..=34)
  fitting = Set.of(
    texts_of(4096, `"full_name"` + unique)
      .map(name => name.lower_ascii().replace(" ", "."))
      .filter(name => "{name}12345@example.com".size <= max_length)
  )
  count = fitting.size * 100_000 * 3
  options = limited(`"email"`, max_length) + unique
  expect refusal(table_of("t", count + 1, column_of("c", options)))
    == "t.c: too few possible values: {count} for {count + 1} rows"
  for address in texts_of(300, options) {
    (name, rest) = (address[..address.size - 17], address.last_bytes(17))
    expect fitting.has(name) and rest[..5].bytes.all(byte => byte.is_digit())
    expect rest[5..] is "@example.com" | "@example.net" | "@example.org"
  }
}

test "a drawn list combines just the values that fit" (seed: Int) {
  columns = "{column_of("c", limited(`"last_name"`, 3))},{gift}"
  dataset = build(table_of("t", 4, columns, `[["c","gift"]]`), seed)
  expect dataset.pairs(0, "c", "gift").sorted().join(",")
    == `"Kim" false,"Kim" true,"Lee" false,"Lee" true`
  expect refusal(table_of("t", 5, columns, `[["c","gift"]]`))
    == "t (c, gift): too few possible combinations: 4 for 5 rows"
}

test "a limit that every value meets changes no row of a drawn list" {
  (kind, longest) = each((`"full_name"`, 17), (`"email"`, 34), (statuses, 8))
  usual = table_of("t", 6, "{column_of("c", kind)},{gift}", `[["c","gift"]]`)
  roomy = table_of("t", 6, "{column_of("c", limited(kind, longest))},{gift}", `[["c","gift"]]`)
  expect build(roomy).all_rows(0) == build(usual).all_rows(0)
}

test "a lookup repeats a name that fits" {
  people = table_of("people", 100, "{id},{column_of("c", limited(`"full_name"`, 9))}")
  visits = table_of("visits", 500, "{reference("to", "people", "id")},{lookup("who", "to", "c")}")
  dataset = build("{people},{visits}")
  names = dataset.cells(0, "c")
  expect names.all(cell => json.decode<Text>(cell).size <= 9)
  expect dataset.cells(1, "who")
    == dataset.cells(1, "to").map(to => names[(to.to_int() else panic("it isn't an id")) - 1])
}

test "the shop's customers can have names that fit, and keep their other columns" {
  usual = Built { dataset: Dataset(schema.parse(shop())) }
  (short, roomy) = (shop_with_names_of(12), shop_with_names_of(17))
  var names = Set<Text>()
  for row in 0..200_000 {
    (before, after) = (usual.row_text(0, row), short.row_text(0, row))
    name = json.parse(after).at("name").text()
    expect name.size <= 12 and after == before.replace(json.parse(before).at("name").text(), name)
    expect roomy.row_text(0, row) == before
    names.add(name)
  }

  expect names.size == 3216
}

fn short_names(max_length: Int) -> Text {
  schema_of(table_of("people", 78_000, column_of("name", limited(`"full_name"`, max_length))))
}

test "a stream of short names has the same rows, wherever it started" with scenarios {
  with_server(() => {
    whole = rows_in(send("a", "{short_names(8)}\nopen x people\ncredit x 78000\n"))
    late = rows_in(send("b", "{short_names(8)}\nopen x people 77000\ncredit x 1000\n"))
    expect whole.size == 78_000 and late == whole[77_000..]
  })
}

test "a max_length that nothing fits ends the connection, and says why" with scenarios {
  with_server(() => {
    expect last_reply("a", "{short_names(6)}\n")
      == "error bad_schema people.name: no value fits its max_length: the shortest has length 7\n"
  })
}
