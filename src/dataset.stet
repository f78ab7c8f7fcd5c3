// A schema that has been checked, and the rows that it stands for. No row is stored: each is worked
// out from its number alone.
import ./chance
import ./name { Name }
import ./pick { Order, Pick }
import ./schema { BadSchema, RowCount, Schema }
import ./values { Values }

pub type Dataset { tables: List<Table> }

type Table { name: Name, rows: RowCount, columns: List<Column> }
  claim every column in @columns { column.pick.rows == @rows }

type Column { name: Name, pick: Pick, values: Values }
  claim @pick.size == @values.count()

pub fn Dataset.new(described: Schema) -> Dataset {
  claim if succeeds { result.tables.size == described.tables.size }
  claim if succeeds {
    every t in 0..result.tables.size { is_as_described(result.tables[t], described.tables[t]) }
  }

  refuse_repeats("tables", described.tables.map(table => table.name))
  Dataset { tables: described.tables.map(table => build_table(described, table)) }
}

// The table has the rows that were asked for, and a column that's said to be unique is.
spec fn is_as_described(table: Table, described: schema.Table) -> Bool {
  table.name == described.name
    and table.rows == described.rows
    and table.columns.size == described.columns.size
    and every c in 0..table.columns.size {
      if described.columns[c].unique { table.columns[c].pick.is_unique() }
    }
}

fn refuse_repeats(what: Str, names: [Name]) {
  var seen = Set<Text>()
  for name in names {
    if not seen.add(name) { fail BadSchema { message: "two {what} are named {name}" } }
  }
}

fn build_table(described: Schema, table: schema.Table) -> Table {
  claim if succeeds { is_as_described(result, table) }

  refuse_repeats("columns of {table.name}", table.columns.map(column => column.name))
  columns = table.columns.map(column => {
    build_column(described, table, column) catch e {
      fail BadSchema { message: "{table.name}.{column.name}: {e.message}" }
    }
  })

  Table { name: table.name, rows: table.rows, columns }
}

fn build_column(described: Schema, table: schema.Table, column: schema.Column) -> Column {
  claim if succeeds and column.unique { result.pick.is_unique() }

  drawn: Order = if column.unique { :shuffled } else { :random }
  (values, order): (Values, Order) = match column.kind.value {
    :serial(serial) => (:integers(serial.start, schema.max_number), :in_order)
    :integer(range) => (:integers(range.min, range.max), drawn)
  }

  key = chance.column_key(described.seed, table.name, column.name)
  size = values.count()
  pick = Pick.of(order, table.rows, size, key)
    else fail BadSchema { message: "too few possible values: {size} for {table.rows} rows" }
  Column { name: column.name, pick, values }
}

pub fn Dataset.find_table(self, name: Str) -> Size? {
  @tables.find_where(table => table.name == name)
}

pub fn Dataset.row_count(self, table: Size) -> RowCount { @tables[table].rows }

// Appends a row as a JSON object, with no line break in it.
pub fn Dataset.write_row(self, table: Size, row: RowCount, edit out: Text) uses nothing {
  require table < @tables.size, row < @tables[table].rows

  out.push('{')
  for at, column in @tables[table].columns {
    if at > 0 { out.push(',') }
    out.add("\"{column.name}\":")
    column.values.write(column.pick.at(row), edit out)
  }

  out.push('}')
}
