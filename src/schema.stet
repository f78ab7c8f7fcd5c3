// A schema as the client writes it, in JSON. dataset.stet checks that its parts fit together.
import format { Flat }
import json { Json }
import time { Date, Timestamp }
import ./name { Name }

// Numbers have up to 18 digits, so that the sum or difference of any two fits in an Int.
pub const max_number = 999_999_999_999_999_999

pub type Number = Int where -max_number <= it <= max_number
pub type RowCount = Int where 0 <= it <= max_number
pub type Percent = Int where 0 <= it <= 100
pub type MaxLength = Int where it >= 1  // in Unicode code points

pub data Schema is Json { seed: Int, tables: List<Table> where it.size <= 1000 }

pub data Table is Json {
  name: Name,
  rows: RowCount,
  columns: List<Column> where 1 <= it.size <= 1000,
  unique_together: List<List<Name>> = [],
}

pub data Column {
  name: Name,
  kind: Flat<Kind>,
  unique: Bool = false,
  null_percent: Percent = 0,
  max_length: MaxLength? = none,
}

pub Column is Json { null_is_none = false }

pub fn Column.is_unique(self) -> Bool { @unique or @kind.value is :serial(_) }

pub fn Column.is_grouped(self) -> Bool { @kind.value is :reference(to) and to.grouped }

pub type Kind =
  | serial(Serial)
  | integer(Integers)
  | decimal(Decimals)
  | boolean
  | date(Dates)
  | timestamp(Timestamps)
  | choice(Choice)
  | pattern(Pattern)
  | uuid
  | first_name
  | last_name
  | full_name
  | email
  | reference(Reference)
  | lookup(Lookup)
  | ordinal(Ordinal)

pub Kind is Json { tag = :member("type") }

pub type ShortText = Text where it.size <= 1024

pub data Serial { start: Number = 1 }
pub data Integers { min: Number, max: Number }
pub data Decimals { min: Text, max: Text }  // They're text, such as "0.50", to keep their places.
pub data Dates { min: Date, max: Date }
pub data Timestamps { min: Timestamp, max: Timestamp }
pub data Choice { values: List<ShortText> }
pub data Pattern { pattern: ShortText }
pub data Reference { table: Name, column: Name, grouped: Bool = false }

// Repeats `column` from the row that the reference `via`, in the same table, points to.
pub data Lookup { via: Name, column: Name }

// Numbers the rows that the grouped reference `via`, in the same table, gives to each parent.
pub data Ordinal { via: Name }

// Why a schema was refused. `message` is one line, for the person who wrote the schema.
pub data BadSchema { message: Text }

pub fn parse(line: [u8]) -> Schema {
  json.decode_strict<Schema>(line) catch e { fail BadSchema { message: "{e}" } }
}

// Where a column is, by position.
pub data Place { table: Size, column: Size }

pub fn Schema.find(self, table_name: Name, column_name: Name) -> Place {
  claim @locate(table_name, column_name) == if succeeds { some(result) } else { none }

  table = @tables.find_where(each => each.name == table_name)
    else fail BadSchema { message: "there's no table named {table_name}" }
  column = @tables[table].columns.find_where(each => each.name == column_name)
    else fail BadSchema { message: "{table_name} has no column named {column_name}" }
  Place { table, column }
}

pub spec fn Schema.locate(self, table_name: Name, column_name: Name) -> Place? {
  claim if result is some(place) { @is_at(place, table_name, column_name) }

  table = try @tables.find_where(each => each.name == table_name)
  Place { table, column: try @tables[table].columns.find_where(each => each.name == column_name) }
}

pub spec fn Table.locate(self, column_name: Name) -> Size? {
  @columns.find_where(each => each.name == column_name)
}

pub spec fn Schema.has(self, place: Place) -> Bool {
  place.table < @tables.size and place.column < @tables[place.table].columns.size
}

pub spec fn Schema.is_at(self, place: Place, table_name: Name, column_name: Name) -> Bool {
  @has(place)
    and @tables[place.table].name == table_name
    and @tables[place.table].columns[place.column].name == column_name
}

// Whether the column at `place` is a reference that names the column at `key`.
pub spec fn Schema.refers(self, place: Place, key: Place) -> Bool {
  @has(place) and @column(place).kind.value is :reference(to) and @is_at(key, to.table, to.column)
}

// No two tables have the same name, and nor do two columns of a table.
pub spec fn Schema.has_distinct_names(self) -> Bool {
  @tables.all_distinct(table => table.name)
    and every table in @tables { table.columns.all_distinct(column => column.name) }
}

pub fn Schema.column(self, place: Place) -> read Column {
  @tables[place.table].columns[place.column]
}
