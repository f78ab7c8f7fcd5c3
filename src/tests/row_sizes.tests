// The estimate of a table's longest row isn't too high. That it isn't too low is checked for every
// row that a test reads, by `Built.row_text`.
import ./helpers { Letter, build, column_of, id, lookup, null_percent, reference, table_of }

// A column whose cells all have one size, so that any row shows how long its table's can be.
type Steady { kind: SteadyKind, length: Int where 1 <= it <= 1024, is_all_null: Bool }
type SteadyKind = serial | pattern | escaped_choice | lookup(Letter)

fn Steady.json(self, name: Str, has_parent: Bool) -> Text {
  options = match @kind {
    :lookup(column) if has_parent => return lookup(name, "parent", column.name)
    :serial | :lookup(_) => `"serial"`
    :pattern => "\"pattern\",\"pattern\":\"{"?".repeat(@length)}\""
    :escaped_choice => "\"choice\",\"values\":[\"{`\u0001`.repeat(@length)}\"]"
  }

  column_of(name, options + all_null_if(@is_all_null))
}

fn all_null_if(is_so: Bool) -> Text {
  if is_so { null_percent(100) } else { "" }
}

// A client whose rows are taken to be large has to wait for memory, and has less time to read.
test "rows aren't taken to be larger than they can be, but for room for each number's digits" (
  chain: [([Steady; 4], Bool); 3],
) {
  var tables = List<Text>()
  for t, (steadies, has_null_parent) in chain {
    var columns: List<Text> = [id]
    if t > 0 {
      columns.push(reference("parent", "t{t - 1}", "id", all_null_if(has_null_parent)))
    }

    for letter in Letter.all { columns.push(steadies[Int(letter)].json(letter.name, t > 0)) }
    tables.push(table_of("t{t}", 1, columns.join(",")))
  }

  built = build(tables.join(","))
  for t, max_size in built.dataset.max_row_sizes() {
    expect max_size <= built.row_text(t, 0).size + 6 * 22
  }
}
