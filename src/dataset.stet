// A schema that has been checked, and the rows that it stands for. No row is stored: each is worked
// out from its number alone.
import ./name { Name }
import ./schema { BadSchema, RowCount, Schema }

pub type Dataset { tables: List<Table> }

type Table { name: Name, rows: RowCount, columns: List<Column> }
type Column { name: Name, start: schema.Number }

pub fn Dataset.new(described: Schema) -> Dataset {
  refuse_repeats("tables", described.tables.map(table => table.name))
  Dataset { tables: described.tables.map(table => build_table(table)) }
}

fn refuse_repeats(what: Str, names: [Name]) {
  var seen = Set<Text>()
  for name in names {
    if not seen.add(name) { fail BadSchema { message: "two {what} are named {name}" } }
  }
}

fn build_table(table: schema.Table) -> Table {
  refuse_repeats("columns of {table.name}", table.columns.map(column => column.name))
  Table { name: table.name, rows: table.rows, columns: table.columns.map(c => build_column(c)) }
}

fn build_column(column: schema.Column) -> Column {
  match column.kind.value {
    :serial(serial) => Column { name: column.name, start: serial.start }
  }
}

pub fn Dataset.find_table(self, name: Str) -> Size? {
  @tables.find_where(table => table.name == name)
}

pub fn Dataset.row_count(self, table: Size) -> RowCount { @tables[table].rows }

// Appends a row as a JSON object, with no line break in it.
pub fn Dataset.write_row(self, table: Size, row: RowCount, edit out: Text) uses nothing {
  require table < @tables.size, row < @tables[table].rows

  out.push('{')
  for at, column in @tables[table].columns {
    if at > 0 { out.push(',') }
    out.add("\"{column.name}\":{column.start + row}")
  }

  out.push('}')
}
