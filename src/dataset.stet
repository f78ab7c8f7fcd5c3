// A schema that has been checked, and the rows that it stands for. No row is stored: each is worked
// out from its number alone.
import ./column { Column }
import ./name { Name }
import ./schema { BadSchema, Place, RowCount, Schema }

// The most references that may be followed to work out one cell.
const max_chain = 32

pub type Dataset { tables: List<Table> }
  // A column with a parent picks among exactly the rows of its parent's table.
  claim every table in @tables {
    every column in table.columns {
      if column.source is :parent(place) {
        place.table < @tables.size
          and place.column < @tables[place.table].columns.size
          and column.pick.size == @tables[place.table].rows
      }
    }
  }

type Table { name: Name, rows: RowCount, columns: List<Column> }
  claim every column in @columns { column.pick.rows == @rows }

pub fn Dataset.new(described: Schema) -> Dataset {
  claim if succeeds { result.tables.size == described.tables.size }
  claim if succeeds {
    every t in 0..result.tables.size {
      result.tables[t].is_as_described(described, described.tables[t])
    }
  }

  refuse_repeats("tables", described.tables.map(table => table.name))
  dataset = Dataset { tables: described.tables.map(table => Table(described, table)) }
  dataset.refuse_circles()
  dataset
}

fn Table.new(described: Schema, table: schema.Table) -> Table {
  claim if succeeds { result.is_as_described(described, table) }

  refuse_repeats("columns of {table.name}", table.columns.map(column => column.name))
  columns = table.columns.map(column => {
    Column(described, table, column) catch e {
      fail BadSchema { message: "{table.name}.{column.name}: {e.message}" }
    }
  })

  Table { name: table.name, rows: table.rows, columns }
}

spec fn Table.is_as_described(self, described: Schema, table: schema.Table) -> Bool {
  @name == table.name
    and @rows == table.rows
    and @columns.size == table.columns.size
    and every c in 0..@columns.size {
      @columns[c].is_as_described(described, table, table.columns[c])
    }
}

fn refuse_repeats(what: Str, names: [Name]) {
  var seen = Set<Text>()
  for name in names {
    if not seen.add(name) { fail BadSchema { message: "two {what} are named {name}" } }
  }
}

fn Dataset.refuse_circles(self) {
  for t, table in @tables {
    for c, column in table.columns {
      if not @reaches_a_value(Place { table: t, column: c }) {
        reason = "its references go in a circle, or more than {max_chain} deep"
        fail BadSchema { message: "{table.name}.{column.name}: {reason}" }
      }
    }
  }
}

fn Dataset.reaches_a_value(self, start: Place) -> Bool {
  var place = start
  for _ in 0..=max_chain {
    :parent(parent) = @tables[place.table].columns[place.column].source else return true
    place = parent
  }

  false
}

pub fn Dataset.find_table(self, name: Str) -> Size? {
  @tables.find_where(table => table.name == name)
}

pub fn Dataset.row_count(self, table: Size) -> RowCount { @tables[table].rows }

// Appends a row as a JSON object, with no line break in it.
pub fn Dataset.write_row(self, table: Size, row: RowCount, edit out: Text) uses nothing {
  require table < @tables.size, row < @tables[table].rows

  out.push('{')
  for at, column in @tables[table].columns {
    if at > 0 { out.push(',') }
    out.add("\"{column.name}\":")
    @write_cell(Place { table, column: at }, row, edit out)
  }

  out.push('}')
}

// A reference is written by writing the cell that it points to, so the two can't disagree.
fn Dataset.write_cell(self, place: Place, row: Int, edit out: Text) {
  // Every reference points to a row that exists.
  proved require place.table < @tables.size and place.column < @tables[place.table].columns.size
  proved require 0 <= row < @tables[place.table].rows

  column = @tables[place.table].columns[place.column]
  if column.is_null(row) { return out.add("null") }
  picked = column.pick.at(row)
  match column.source {
    :values(values) => values.write(picked, edit out)
    // allow(may-not-terminate): Dataset.new refuses a chain that's longer than max_chain.
    :parent(parent) => @write_cell(parent, picked, edit out)
  }
}
