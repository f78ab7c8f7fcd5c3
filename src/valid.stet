// Which schemas are valid, as README.md and NOTES.md say it. Dataset.new is proved to accept just
// these. The limits are written out again here, so that a slip in the code can't move them too.
import time
import ./chance
import ./schema { Column, Place, Schema, Table }
import ./template
import ./values

pub spec fn is_valid(described: Schema) -> Bool {
  described.has_distinct_names()
    and (every table in described.tables {
      every column in table.columns { is_valid_column(described, table, column) }
    })
    and chains_end(described)
}

pub spec fn is_valid_column(described: Schema, table: Table, column: Column) -> Bool {
  size = possible_values(described, table, column) else return false
  if column.kind.value is :lookup(lookup) {
    not column.unique
      and column.null_percent == 0
      and described.locate(table.name, lookup.via) is some(via)
      and can_fill(described.column(via), table.rows, size)
  } else if column.kind.value is :ordinal(ordinal) {
    not column.unique
      and column.null_percent == 0
      and described.locate(table.name, ordinal.via) is some(via)
      and described.column(via).kind.value is :reference(to)
      and to.grouped
      and possible_values(described, table, described.column(via)) is some(parents)
      and can_fill(described.column(via), table.rows, parents)
  } else {
    can_fill(column, table.rows, size)
  }
}

// Whether a column that has `size` values to choose from can fill its table.
pub spec fn can_fill(column: Column, rows: Int, size: Int) -> Bool {
  if column.kind.value is :reference(to) and to.grouped and column.unique { return false }
  if column.unique or column.kind.value is :serial(_) {
    size >= rows
  } else {
    size > 0 or rows == 0
  }
}

// This is none if the column's options make no sense. A reference or a lookup has a value for each
// row of its parent's table.
pub spec fn possible_values(described: Schema, table: Table, column: Column) -> Int? {
  match column.kind.value {
    :serial(serial) => count_between(serial.start, 999_999_999_999_999_999)
    :integer(range) => count_between(range.min, range.max)
    :decimal(range) => {
      if values.parse_decimal(range.min) returns low
          and values.parse_decimal(range.max) returns high
          and low.1 == high.1 {
        return count_between(low.0, high.0)
      }

      none
    }
    :boolean => 2
    :date(range) => count_between(time.epoch_day(range.min), time.epoch_day(range.max))
    :timestamp(range) => {
      (low, high) = (range.min.to_parts(), range.max.to_parts())
      if low.1 == 0 and high.1 == 0 { count_between(low.0, high.0) } else { none }
    }
    :choice(choice) => if column.unique { Set.of(choice.values).size } else { choice.values.size }
    :pattern(text) => {
      texts = template.pattern_texts(text.pattern.chars.remaining(), false)
      if texts > 0 { min(texts, chance.max_count) } else { none }
    }
    :uuid => chance.max_count
    :first_name | :last_name => 64
    :full_name => 4096
    :email => 1_228_800_000
    :ordinal(_) => 999_999_999_999_999_999
    :reference(_) => {
      key = try parent_of(described, table, column)
      is_key = (described.column(key).unique or described.column(key).kind.value is :serial(_))
        and described.column(key).null_percent == 0
      if is_key { described.tables[key.table].rows } else { none }
    }
    :lookup(_) => described.tables[(try parent_of(described, table, column)).table].rows
  }
}

spec fn count_between(min: Int, max: Int) -> Int? {
  if min <= max { max - min + 1 } else { none }
}

// The column that a reference or a lookup takes its values from.
pub spec fn parent_of(described: Schema, table: Table, column: Column) -> Place? {
  match column.kind.value {
    :reference(to) => described.locate(to.table, to.column)
    :lookup(lookup) => {
      via = try described.locate(table.name, lookup.via)
      :reference(to) = described.column(via).kind.value else return none
      described.locate(to.table, lookup.column)
    }
    else => none
  }
}

pub spec fn chains_end(described: Schema) -> Bool {
  every t in 0..described.tables.size {
    every c in 0..described.tables[t].columns.size {
      chain_ends(described, Place { table: t, column: c }, 32)
    }
  }
}

// Whether the column at `place` gets its values by at most `steps` references.
pub spec fn chain_ends(described: Schema, place: Place, steps: Int) -> Bool {
  decreases steps + 1

  if steps < 0 or not described.has(place) { return false }
  parent =
    parent_of(described, described.tables[place.table], described.column(place)) else return true
  chain_ends(described, parent, steps - 1)
}
