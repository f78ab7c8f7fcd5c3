// A schema that has been checked, and the rows that it stands for. No row is stored: each is worked
// out from its number alone.
//
// This file checks the schema. rows.stet writes the rows, row_sizes.stet estimates their sizes, and
// promises.stet has the theorems behind what README.md promises of them.
part rows, row_sizes, promises, proofs/dataset

import ./chance { Count }
import ./groups
import ./column { Column, Context }
import ./draw { DrawnList }
import ./keys { ReferenceTargets }
import ./length
import ./name { Name }
import ./schema { BadSchema, Place, RowCount, Schema }
import ./pick
import ./valid
import ./values

// The most references that may be followed to work out one cell.
const max_chain = 32

pub type Dataset { tables: List<Table> }
  claim have_their_parents(@tables)
  claim has_no_circles(@tables)

// A column with a parent picks among exactly the rows of its parent's table.
spec fn have_their_parents(tables: [Table]) -> Bool {
  every table in tables {
    every column in table.columns {
      if column.source is :parent(place) {
        has_column(tables, place) and column.pick.size == tables[place.table].rows
      }
    }
  }
}

type Table { name: Name, rows: RowCount, columns: List<Column>, drawn: ProofOnly<List<DrawnList>> }
  claim every column in @columns { column.pick.rows == @rows }

  // A proof's list may be longer than a real one. This one isn't, so a Context can hold it.
  claim @drawn.size <= Size.max_items()

pub fn Dataset.new(described: Schema) -> Dataset uses nothing {
  claim never panics
  claim succeeds == valid.is_valid(described)
  claim if succeeds { result.is_as_described(described) }

  refuse_repeats("tables", described.tables.map(table => table.name))
  tables = tables_of(described)
  proof circles_are_the_schemas(tables, described)
  refuse_circles(tables)
  Dataset { tables }
}

fn tables_of(described: Schema) -> List<Table> {
  proved require described.tables.all_distinct(table => table.name)
  claim never panics
  claim succeeds == every table in described.tables {
    table.columns.all_distinct(column => column.name) and valid.is_valid_table(described, table)
  }

  claim if succeeds {
    result.size == described.tables.size
      and every t in 0..result.size { result[t].is_as_described(described, described.tables[t]) }
  }

  targets = described.tables.map(table => ReferenceTargets(table))
  described.tables.map(table => Table(described, targets, table))
}

pub spec fn Dataset.is_as_described(self, described: Schema) -> Bool {
  described.has_distinct_names()
    and @tables.size == described.tables.size
    and every t in 0..@tables.size { @tables[t].is_as_described(described, described.tables[t]) }
}

fn Table.new(described: Schema, targets: [ReferenceTargets], table: schema.Table) -> Table {
  proved require keys.are_targets_of(targets, described)
  proved require every other in described.tables {
    if other.name == table.name { identical(other, table) }
  }

  claim if succeeds { result.is_as_described(described, table) }
  claim succeeds
    == (table.columns.all_distinct(column => column.name)
      and valid.is_valid_table(described, table))

  refuse_repeats("columns of {table.name}", table.columns.map(column => column.name))
  drawn = keys.draw_lists(described, table)
  context = Context { described, table, drawn }
  proof drawn_digits_match(context)
  columns = columns_of(context, targets)
  Table { name: table.name, rows: table.rows, columns, drawn: proof_only(drawn) }
}

fn columns_of(context: Context, targets: [ReferenceTargets]) -> List<Column> {
  proved require keys.are_targets_of(targets, context.described) and context.digits_match_columns()
  claim never panics
  claim succeeds == valid.has_valid_columns(context.described, context.table)
  claim if succeeds {
    result.size == context.table.columns.size and every c in 0..result.size {
      result[c].pick.rows == context.table.rows
        and result[c].is_as_described(context, context.table.columns[c])
    }
  }

  table = context.table
  in_lists = keys.names_in(table.unique_together)
  table.columns.map(column => {
    {
      keys.check_reference(context.described, targets, column, in_lists.has(column.name))
      Column(context, column)
    } catch e {
      fail BadSchema { message: "{table.name}.{column.name}: {e.message}" }
    }
  })
}

spec fn Table.is_as_described(self, described: Schema, table: schema.Table) -> Bool {
  @name == table.name
    and @rows == table.rows
    and @columns.size == table.columns.size
    and valid.is_valid_table(described, table)
    and keys.are_as_described(@drawn, described, table)
    and every c in 0..@columns.size {
      @columns[c].is_as_described(Context { described, table, drawn: @drawn }, table.columns[c])
    }
}

fn refuse_repeats(what: Str, names: [Name]) {
  claim succeeds == names.all_distinct(name => name)

  var seen = Set<Text>()
  for name in names {
    if not seen.add(name) { fail BadSchema { message: "two {what} are named {name}" } }
  }
}

fn refuse_circles(tables: [Table]) {
  proved require have_their_parents(tables)
  claim never panics
  claim succeeds == has_no_circles(tables)

  for t, table in tables {
    for c, column in table.columns {
      if not reaches_a_value(tables, Place { table: t, column: c }) {
        reason = "its references go in a circle, or more than {max_chain} deep"
        fail BadSchema { message: "{table.name}.{column.name}: {reason}" }
      }
    }
  }
}

fn reaches_a_value(tables: [Table], start: Place) -> Bool {
  proved require have_their_parents(tables) and has_column(tables, start)
  claim never panics
  claim result == ends_within(tables, start, max_chain)

  var place = start
  for followed in 0..max_chain + 1 {
    invariant ends_within(tables, start, max_chain)
      == ends_within(tables, place, max_chain - followed)

    :parent(parent) = tables[place.table].columns[place.column].source else return true
    place = parent
  }

  false
}

spec fn has_no_circles(tables: [Table]) -> Bool {
  every t in 0..tables.size {
    every c in 0..tables[t].columns.size {
      ends_within(tables, Place { table: t, column: c }, max_chain)
    }
  }
}

// Whether following at most `steps` references leads to a column with values of its own.
spec fn ends_within(tables: [Table], place: Place, steps: Int) -> Bool {
  decreases steps + 1

  if steps < 0 or not has_column(tables, place) { return false }
  :parent(parent) = tables[place.table].columns[place.column].source else return true
  ends_within(tables, parent, steps - 1)
}

spec fn has_column(tables: [Table], place: Place) -> Bool {
  place.table < tables.size and place.column < tables[place.table].columns.size
}

fn Dataset.column(self, place: Place) -> read Column { @tables[place.table].columns[place.column] }

pub fn Dataset.find_table(self, name: Str) -> Size? {
  claim if result is some(table) { table < @table_count() and @table_name(table) == name }
  claim if result is none {
    every table in 0..@table_count() { @table_name(table) != name }
  }

  @tables.find_where(table => table.name == name)
}

pub spec fn Dataset.table_count(self) -> Int { @tables.size }

pub spec fn Dataset.table_name(self, table: Int) -> [u8] {
  if 0 <= table < @tables.size { @tables[table].name } else { [] }
}

pub fn Dataset.row_count(self, table: Size) -> RowCount { @tables[table].rows }
