// A schema that has been checked, and the rows that it stands for. No row is stored: each is worked
// out from its number alone. promises.stet has the theorems about those rows.
part promises, proofs/dataset

import ./chance { Count }
import ./groups
import ./column { Column, Context }
import ./draw { DrawnList }
import ./keys { Listed }
import ./length
import ./name { Name }
import ./schema { BadSchema, Place, RowCount, Schema }
import ./pick
import ./valid
import ./values

// The most references that may be followed to work out one cell.
const max_chain = 32

pub type Dataset { tables: List<Table> }
  claim have_their_parents(@tables)
  claim has_no_circles(@tables)

// A column with a parent picks among exactly the rows of its parent's table.
spec fn have_their_parents(tables: [Table]) -> Bool {
  every table in tables {
    every column in table.columns {
      if column.source is :parent(place) {
        has_column(tables, place) and column.pick.size == tables[place.table].rows
      }
    }
  }
}

type Table { name: Name, rows: RowCount, columns: List<Column>, drawn: ProofOnly<List<DrawnList>> }
  claim every column in @columns { column.pick.rows == @rows }

  // A proof's list may be longer than a real one. This one isn't, so a Context can hold it.
  claim @drawn.size <= Size.max_items()

pub fn Dataset.new(described: Schema) -> Dataset uses nothing {
  claim never panics
  claim succeeds == valid.is_valid(described)
  claim if succeeds { result.is_as_described(described) }

  refuse_repeats("tables", described.tables.map(table => table.name))
  tables = tables_of(described)
  proof circles_are_the_schemas(tables, described)
  refuse_circles(tables)
  Dataset { tables }
}

fn tables_of(described: Schema) -> List<Table> {
  proved require described.tables.all_distinct(table => table.name)
  claim never panics
  claim succeeds == every table in described.tables {
    table.columns.all_distinct(column => column.name) and valid.is_valid_table(described, table)
  }

  claim if succeeds {
    result.size == described.tables.size
      and every t in 0..result.size { result[t].is_as_described(described, described.tables[t]) }
  }

  listed = described.tables.map(table => Listed(table))
  described.tables.map(table => Table(described, listed, table))
}

pub spec fn Dataset.is_as_described(self, described: Schema) -> Bool {
  described.has_distinct_names()
    and @tables.size == described.tables.size
    and every t in 0..@tables.size { @tables[t].is_as_described(described, described.tables[t]) }
}

fn Table.new(described: Schema, listed: [Listed], table: schema.Table) -> Table {
  proved require keys.are_listed(listed, described)
  proved require every other in described.tables {
    if other.name == table.name { identical(other, table) }
  }

  claim if succeeds { result.is_as_described(described, table) }
  claim succeeds
    == (table.columns.all_distinct(column => column.name)
      and valid.is_valid_table(described, table))

  refuse_repeats("columns of {table.name}", table.columns.map(column => column.name))
  drawn = keys.draw_lists(described, table)
  context = Context { described, table, drawn }
  proof drawn_digits_match(context)
  columns = columns_of(context, listed)
  Table { name: table.name, rows: table.rows, columns, drawn: proof_only(drawn) }
}

fn columns_of(context: Context, listed: [Listed]) -> List<Column> {
  proved require keys.are_listed(listed, context.described) and context.digits_match_columns()
  claim never panics
  claim succeeds == valid.has_valid_columns(context.described, context.table)
  claim if succeeds {
    result.size == context.table.columns.size and every c in 0..result.size {
      result[c].pick.rows == context.table.rows
        and result[c].is_as_described(context, context.table.columns[c])
    }
  }

  table = context.table
  in_lists = keys.names_in(table.unique_together)
  table.columns.map(column => {
    {
      keys.check_reference(context.described, listed, column, in_lists.has(column.name))
      Column(context, column)
    } catch e {
      fail BadSchema { message: "{table.name}.{column.name}: {e.message}" }
    }
  })
}

spec fn Table.is_as_described(self, described: Schema, table: schema.Table) -> Bool {
  @name == table.name
    and @rows == table.rows
    and @columns.size == table.columns.size
    and valid.is_valid_table(described, table)
    and keys.are_as_described(@drawn, described, table)
    and every c in 0..@columns.size {
      @columns[c].is_as_described(Context { described, table, drawn: @drawn }, table.columns[c])
    }
}

fn refuse_repeats(what: Str, names: [Name]) {
  claim succeeds == names.all_distinct(name => name)

  var seen = Set<Text>()
  for name in names {
    if not seen.add(name) { fail BadSchema { message: "two {what} are named {name}" } }
  }
}

fn refuse_circles(tables: [Table]) {
  proved require have_their_parents(tables)
  claim never panics
  claim succeeds == has_no_circles(tables)

  for t, table in tables {
    for c, column in table.columns {
      if not reaches_a_value(tables, Place { table: t, column: c }) {
        reason = "its references go in a circle, or more than {max_chain} deep"
        fail BadSchema { message: "{table.name}.{column.name}: {reason}" }
      }
    }
  }
}

fn reaches_a_value(tables: [Table], start: Place) -> Bool {
  proved require have_their_parents(tables) and has_column(tables, start)
  claim never panics
  claim result == ends_within(tables, start, max_chain)

  var place = start
  for followed in 0..max_chain + 1 {
    invariant ends_within(tables, start, max_chain)
      == ends_within(tables, place, max_chain - followed)

    :parent(parent) = tables[place.table].columns[place.column].source else return true
    place = parent
  }

  false
}

spec fn has_no_circles(tables: [Table]) -> Bool {
  every t in 0..tables.size {
    every c in 0..tables[t].columns.size {
      ends_within(tables, Place { table: t, column: c }, max_chain)
    }
  }
}

// Whether following at most `steps` references leads to a column with values of its own.
spec fn ends_within(tables: [Table], place: Place, steps: Int) -> Bool {
  decreases steps + 1

  if steps < 0 or not has_column(tables, place) { return false }
  :parent(parent) = tables[place.table].columns[place.column].source else return true
  ends_within(tables, parent, steps - 1)
}

spec fn has_column(tables: [Table], place: Place) -> Bool {
  place.table < tables.size and place.column < tables[place.table].columns.size
}

fn Dataset.column(self, place: Place) -> read Column { @tables[place.table].columns[place.column] }

pub fn Dataset.find_table(self, name: Str) -> Size? {
  claim if result is some(table) { table < @table_count() and @table_name(table) == name }
  claim if result is none {
    every table in 0..@table_count() { @table_name(table) != name }
  }

  @tables.find_where(table => table.name == name)
}

pub spec fn Dataset.table_count(self) -> Int { @tables.size }

pub spec fn Dataset.table_name(self, table: Int) -> [u8] {
  if 0 <= table < @tables.size { @tables[table].name } else { [] }
}

pub fn Dataset.row_count(self, table: Size) -> RowCount { @tables[table].rows }

// For each table, a size that no row's text is over. It takes each cell to be its column's longest.
pub fn Dataset.max_row_sizes(self) -> List<Int> {
  claim result.size == @table_count()

  // These are measured once, since thousands of lookups may share one long list of values.
  value_sizes = @tables.map(table => table.columns.map(column => {
    if column.source is :values(own) { own.max_size() } else { 0 }
  }))

  List.filled_by(@tables.size, table => {
    var size: Int = `{}`.size
    for at, column in @tables[table].columns {
      origin = @origin(Place { table, column: at })
      value_size = if origin is some(place) { value_sizes[place.table][place.column] } else { 0 }
      size += column.name.size + `"":,`.size + max(value_size, "null".size)
    }

    size
  })
}

// The column whose own values end up in the cells at `start`, or none if those are all null.
fn Dataset.origin(self, start: Place) -> Place? {
  var place = start
  while not @column(place).is_all_null() {
    :parent(parent) = @column(place).source else return place
    place = parent
  }

  none
}

// Appends a row as a JSON object, with no line break in it.
pub fn Dataset.write_row(self, table: Size, row: RowCount, edit out: Text) uses nothing {
  require table < @tables.size, row < @tables[table].rows
  proved require table < @table_count() and row < @row_count(table)
  claim never panics except ["deep recursion"]
  claim out == old out + @row_json(table, row)

  out.push('{')
  for at, column in @tables[table].columns {
    if at > 0 { out.push(',') }
    out.add("\"{column.name}\":")
    @write_cell(Place { table, column: at }, row, edit out)
  }

  out.push('}')
}

// A reference is written by writing the cell that it points to, so the two can't disagree.
fn Dataset.write_cell(self, place: Place, row: Int, edit out: Text) {
  // Every reference points to a row that exists.
  proved require place.table < @tables.size and place.column < @tables[place.table].columns.size
  proved require 0 <= row < @tables[place.table].rows
  claim out == old out + @cell(place, row)

  proof cell_follows_parent(self, place, row)
  column = @column(place)
  if column.is_null(row) { return out.add("null") }
  picked = column.pick.at(row)
  match column.source {
    :values(values) => values.write(picked, edit out)
    // allow(may-not-terminate): Dataset.new refuses a chain that's longer than max_chain.
    :parent(parent) => @write_cell(parent, picked, edit out)
  }
}

// What `write_row` appends.
pub spec fn Dataset.row_json(self, table: Size, row: Int) -> [u8] {
  if table >= @tables.size { return [] }
  "\{" + @members(table, row, @tables[table].columns.size) + "}"
}

// The names and cells of a row's first `count` columns.
spec fn Dataset.members(self, table: Size, row: Int, count: Int) -> [u8] {
  if table >= @tables.size or not (0 < count <= @tables[table].columns.size) { return [] }
  place = Place { table, column: count - 1 }
  member = "\"" + @column(place).name + "\":" + @cell(place, row)
  @members(table, row, count - 1) + (if count > 1 { "," } else { "" }) + member
}

// The JSON of one column in one row.
pub spec fn Dataset.cell(self, place: Place, row: Int) -> [u8] {
  @cell_within(place, row, max_chain)
}

spec fn Dataset.cell_within(self, place: Place, row: Int, steps: Int) -> [u8] {
  decreases steps + 1

  if steps < 0 or not has_column(@tables, place) { return [] }
  column = @column(place)
  if not (0 <= row < column.pick.rows) { return [] }
  if column.is_null(row) { return "null" }
  match column.source {
    :values(own) => own.json(column.pick.at(row))
    :parent(parent) => @cell_within(parent, column.pick.at(row), steps - 1)
  }
}
