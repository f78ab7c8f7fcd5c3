// Writes a Dataset's rows, and says for claims what their text is.
part of dataset

// Appends a row as a JSON object, with no line break in it.
pub fn Dataset.write_row(self, table: Size, row: RowCount, edit out: Text) uses nothing {
  require table < @tables.size, row < @tables[table].rows
  proved require table < @table_count() and row < @row_count(table)
  claim never panics except ["deep recursion"]
  claim out == old out + @row_json(table, row)

  out.push('{')
  for at, column in @tables[table].columns {
    if at > 0 { out.push(',') }
    out.add("\"{column.name}\":")
    @write_cell(Place { table, column: at }, row, edit out)
  }

  out.push('}')
}

// A reference is written by writing the cell that it points to, so the two can't disagree.
fn Dataset.write_cell(self, place: Place, row: Int, edit out: Text) {
  // Every reference points to a row that exists.
  proved require place.table < @tables.size and place.column < @tables[place.table].columns.size
  proved require 0 <= row < @tables[place.table].rows
  claim out == old out + @cell(place, row)

  proof cell_follows_parent(self, place, row)
  column = @column(place)
  if column.is_null(row) { return out.add("null") }
  picked = column.pick.at(row)
  match column.source {
    :values(values) => values.write(picked, edit out)
    // allow(may-not-terminate): Dataset.new refuses a chain that's longer than max_chain.
    :parent(parent) => @write_cell(parent, picked, edit out)
  }
}

// What `write_row` appends.
pub spec fn Dataset.row_json(self, table: Size, row: Int) -> [u8] {
  if table >= @tables.size { return [] }
  "\{" + @members(table, row, @tables[table].columns.size) + "}"
}

// The names and cells of a row's first `count` columns.
spec fn Dataset.members(self, table: Size, row: Int, count: Int) -> [u8] {
  if table >= @tables.size or not (0 < count <= @tables[table].columns.size) { return [] }
  place = Place { table, column: count - 1 }
  member = "\"" + @column(place).name + "\":" + @cell(place, row)
  @members(table, row, count - 1) + (if count > 1 { "," } else { "" }) + member
}

// The JSON of one column in one row.
pub spec fn Dataset.cell(self, place: Place, row: Int) -> [u8] {
  @cell_within(place, row, max_chain)
}

spec fn Dataset.cell_within(self, place: Place, row: Int, steps: Int) -> [u8] {
  decreases steps + 1

  if steps < 0 or not has_column(@tables, place) { return [] }
  column = @column(place)
  if not (0 <= row < column.pick.rows) { return [] }
  if column.is_null(row) { return "null" }
  match column.source {
    :values(own) => own.json(column.pick.at(row))
    :parent(parent) => @cell_within(parent, column.pick.at(row), steps - 1)
  }
}
