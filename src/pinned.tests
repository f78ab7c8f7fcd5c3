// Users rely on getting the same rows from every release. If a test here fails, mend the code, and
// never the rows. They were read from the first release's server.
import codec
import sha256
import server/scenarios
import ./dataset { Dataset }
import ./schema
import ./tests/client { send, shop, with_server }
import ./tests/helpers { schema_of }

// These have every type, with and without each option that changes its values, and every name.
const tables: [u8] = embed "pinned/tables.json"

// Each line has a table, a row's number and the row.
const rows: [u8] = embed "pinned/rows.txt"

// These have ordinals, drawn lists and a reference to part of a key. Their rows were read from the
// first server that had those.
const keyed_tables: [u8] = embed "pinned/keys.json"

// These have a max_length that leaves values out. Their rows were read from the first server that
// had that option.
const narrow_tables: [u8] = embed "pinned/lengths.json"

fn with_seed(seed: Int, described: [u8] = tables) -> Dataset {
  Dataset(schema.parse(schema_of(described.utf8_lossy(), seed)))
}

test "the rows of a negative seed never change" {
  dataset = with_seed(-7)
  var out = ""
  for line in rows.utf8_lossy().lines() {
    words = line.words().list()
    table = dataset.find_table(words[0]) else panic("there's no such table")
    out.add("{words[0]} {words[1]} ")
    dataset.write_row(table, words[1].to_int() else panic("there's no row number"), edit out)
    out.push('\n')
  }

  expect out.lines().size == 82
  expect out == rows.utf8_lossy()
}

test "the first and last 200 rows of each table never change, even with the largest seeds" {
  (seed, digest) = each(
    (0, "a022c2ef34414c67036ce2bc03900543"),
    (42, "623176a8a34937675ee31a065facf65a"),
    (-42, "9f2c277744e49347d166c3e524fb6fa2"),
    (Int.max_value(), "3e520bff5d0c710acc26502648c98ac4"),
    (Int.min_value(), "ee1a0be5d864d92014b7297bf9960649"),
  )
  expect digest_of_ends(with_seed(seed), 5) == digest
}

test "the rows of ordinals and drawn lists never change" {
  (seed, digest) =
    each((0, "0eb3373ecd4af7423e26c055050ca33b"), (-42, "7032c68d9a77b4e2782ee36114e3304e"))
  expect digest_of_ends(with_seed(seed, keyed_tables), 3) == digest
}

test "the rows of a column with a max_length never change" {
  (seed, digest) =
    each((0, "393e95352b574304250a747b2aa15550"), (-42, "02dcbc9b8b6f7f4a3e2b823e73e0d879"))
  expect digest_of_ends(with_seed(seed, narrow_tables), 2) == digest
}

fn digest_of_ends(dataset: Dataset, table_count: Size) -> Text {
  var out = ""
  for table in 0..table_count {
    count = min(dataset.row_count(table), 200)
    for first in [0, dataset.row_count(table) - count] {
      for row in first..first + count {
        dataset.write_row(table, row, edit out)
        out.push('\n')
      }
    }
  }

  codec.hex(sha256.sha256(out)[..16])
}

test "the example's rows never change" with scenarios {
  (table, row, expected) = each(
    (
      "customers",
      0,
      `{"id":1,"name":"Kofi Baker","email":"priya.silva83473@example.org","born":"2004-05-23","subscribed":false}`,
    ),
    (
      "customers",
      9,
      `{"id":10,"name":"Farah Petrov","email":"chloe.smith31105@example.org","born":null,"subscribed":false}`,
    ),
    ("products", 5, `{"sku":"KG-5112","price":"113.12"}`),
    (
      "orders",
      2,
      `{"id":"cb9726d5-2a2c-407c-8c3d-220229f304b4","customer_id":359045,"placed":"2026-12-28T18:50:20Z","status":"shipped"}`,
    ),
    (
      "order_lines",
      5,
      `{"id":6,"order_id":"cb9726d5-2a2c-407c-8c3d-220229f304b4","sku":"GQ-0096","price":"1.95","quantity":2}`,
    ),
  )
  with_server(() => {
    expect send("a", "{shop()}\nopen x {table} {row} 1\ncredit x 1\n")
      == "ready\nopened x 1\nrow x {row} {expected}\nend x\n"
  })
}
