// Which schemas are valid, as README.md and NOTES.md say it. Dataset.new is proved to accept just
// these. The limits are written out again here, so that a slip in the code can't move them too.
import time
import ./chance
import ./name { Name }
import ./people
import ./schema { Column, Kind, Place, Schema, Table }
import ./template
import ./values
import ./words

pub spec fn is_valid(described: Schema) -> Bool {
  described.has_distinct_names()
    and (every table in described.tables { is_valid_table(described, table) })
    and chains_end(described)
}

pub spec fn is_valid_table(described: Schema, table: Table) -> Bool {
  opaque

  has_valid_lists(described, table) and has_valid_columns(described, table)
}

pub spec fn has_valid_columns(described: Schema, table: Table) -> Bool {
  opaque

  every column in table.columns {
    names_a_key(described, column, is_listed(table, column.name))
      and is_valid_column(described, table, column)
  }
}

pub spec fn is_valid_column(described: Schema, table: Table, column: Column) -> Bool {
  opaque

  size = possible_values(described, table, column, column.unique) else return false
  if column.kind.value is :lookup(lookup) {
    not column.unique
      and column.null_percent == 0
      and described.locate(table.name, lookup.via) is some(via)
      and can_fill(described.column(via), table.rows, size)
  } else if column.kind.value is :ordinal(ordinal) {
    not column.unique
      and column.null_percent == 0
      and described.locate(table.name, ordinal.via) is some(via)
      and described.column(via).kind.value is :reference(to)
      and to.grouped
      and possible_values(described, table, described.column(via), true) is some(parents)
      and can_fill(described.column(via), table.rows, parents)
  } else {
    can_fill(column, table.rows, size)
  }
}

// Whether a column that has `size` values to choose from can fill its table.
pub spec fn can_fill(column: Column, rows: Int, size: Int) -> Bool {
  if column.kind.value is :reference(to) and to.grouped and column.unique { return false }
  if column.unique or column.kind.value is :serial(_) {
    size >= rows
  } else {
    size > 0 or rows == 0
  }
}

// This is none if the column's options make no sense. A reference or a lookup has a value for each
// row of its parent's table. With `is_distinct`, they're counted as for a unique column.
pub spec fn possible_values(
  described: Schema,
  table: Table,
  column: Column,
  is_distinct: Bool,
) -> Int? {
  if column.max_length is some(max_length) {
    return values_within(column.kind.value, max_length, is_distinct, table.rows)
  }

  match column.kind.value {
    :serial(serial) => count_between(serial.start, 999_999_999_999_999_999)
    :integer(range) => count_between(range.min, range.max)
    :decimal(range) => {
      if values.parse_decimal(range.min) returns low
          and values.parse_decimal(range.max) returns high
          and low.1 == high.1 {
        return count_between(low.0, high.0)
      }

      none
    }
    :boolean => 2
    :date(range) => count_between(time.epoch_day(range.min), time.epoch_day(range.max))
    :timestamp(range) => {
      (low, high) = (range.min.to_parts(), range.max.to_parts())
      if low.1 == 0 and high.1 == 0 { count_between(low.0, high.0) } else { none }
    }
    :choice(choice) => if is_distinct { Set.of(choice.values).size } else { choice.values.size }
    :pattern(text) => {
      texts = template.pattern_texts(text.pattern.chars.remaining(), false)
      if texts > 0 { min(texts, chance.max_count) } else { none }
    }
    :uuid => chance.max_count
    :first_name | :last_name => 64
    :full_name => 4096
    :email => 1_228_800_000
    :ordinal(_) => 999_999_999_999_999_999
    :reference(_) | :lookup(_) =>
      described.tables[(try parent_of(described, table, column)).table].rows
  }
}

pub proof fn repeats_only_add(described: Schema, table: Table, column: Column) {
  claim if possible_values(described, table, column, true) is some(distinct) {
    possible_values(described, table, column, false) is some(all) and (all > 0 or distinct == 0)
  }
}

// How many of a type's values fit. This is none if the type can't have a `max_length`, or if that
// leaves a table with rows none of its values.
pub spec fn values_within(kind: Kind, max_length: Int, is_distinct: Bool, rows: Int) -> Int? {
  opaque

  count = match kind {
    :choice(choice) => {
      if choice.values.is_empty() { return 0 }
      fitting = choice.values.filter(text => text.char_count() <= max_length)
      if is_distinct and fitting.size > 0 { Set.of(fitting).size } else { fitting.size }
    }
    :pattern(text) => {
      chars = text.pattern.chars.remaining()
      texts = template.pattern_texts(chars, false)
      if texts == 0 { return none }
      if template.pattern_length(chars, false) <= max_length {
        min(texts, chance.max_count)
      } else {
        0
      }
    }
    :uuid => if 36 <= max_length { chance.max_count } else { 0 }
    :first_name => words.names_within(people.first_names, max_length)
    :last_name => words.names_within(people.last_names, max_length)
    :full_name => words.pairs_within(max_length - " ".size)
    :email => words.pairs_within(max_length - ".12345@example.com".size) * 100_000 * 3
    else => return none
  }

  if count == 0 and rows > 0 { none } else { count }
}

spec fn count_between(min: Int, max: Int) -> Int? {
  if min <= max { max - min + 1 } else { none }
}

// The column that a reference or a lookup takes its values from.
pub spec fn parent_of(described: Schema, table: Table, column: Column) -> Place? {
  match column.kind.value {
    :reference(to) => described.locate(to.table, to.column)
    :lookup(lookup) => {
      via = try described.locate(table.name, lookup.via)
      :reference(to) = described.column(via).kind.value else return none
      described.locate(to.table, lookup.column)
    }
    else => none
  }
}

pub spec fn chains_end(described: Schema) -> Bool {
  every t in 0..described.tables.size {
    every c in 0..described.tables[t].columns.size {
      chain_ends(described, Place { table: t, column: c }, 32)
    }
  }
}

// Whether the column at `place` gets its values by at most `steps` references.
pub spec fn chain_ends(described: Schema, place: Place, steps: Int) -> Bool {
  decreases steps + 1

  if steps < 0 or not described.has(place) { return false }
  parent =
    parent_of(described, described.tables[place.table], described.column(place)) else return true
  chain_ends(described, parent, steps - 1)
}

// A reference names a column that's unique and never null, or else a part of a key.
pub spec fn names_a_key(described: Schema, column: Column, is_in_a_list: Bool) -> Bool {
  opaque

  :reference(to) = column.kind.value else return true
  key = described.locate(to.table, to.column) else return false
  if described.column(key).unique or described.column(key).kind.value is :serial(_) {
    described.column(key).null_percent == 0
  } else {
    is_in_a_key(described.tables[key.table], to.column) and not column.unique and not is_in_a_list
  }
}

pub spec fn is_listed(table: Table, name: Name) -> Bool {
  any list in table.unique_together { list.has(name) }
}

pub spec fn is_in_a_key(table: Table, name: Name) -> Bool {
  any list in table.unique_together { list.has(name) and is_never_null(table, list) }
}

pub spec fn is_never_null(table: Table, list: [Name]) -> Bool {
  every name in list { not can_be_null(table, name) }
}

pub spec fn can_be_null(table: Table, name: Name) -> Bool {
  column = named(table, name) else return false
  column.null_percent > 0
    or (column.kind.value is :ordinal(ordinal)
      and named(table, ordinal.via) is some(via)
      and via.null_percent > 0)
}

pub spec fn named(table: Table, name: Name) -> read Column? {
  table.columns[try table.locate(name)]
}

pub spec fn has_valid_lists(described: Schema, table: Table) -> Bool {
  opaque

  (every list in table.unique_together { is_well_formed(table, list) })
    and share_only_grouped(table, drawn_lists(table))
    and every list in drawn_lists(table) { can_be_drawn(described, table, list) }
}

pub spec fn is_well_formed(table: Table, list: [Name]) -> Bool {
  list.size >= 2 and list.all_distinct(name => name) and every name in list {
    named(table, name) is some(column) and column.kind.value is not :lookup(_)
  }
}

pub spec fn drawn_lists(table: Table) -> [List<Name>] {
  table.unique_together.filter(list => not holds_already(table, list))
}

pub spec fn holds_already(table: Table, list: [Name]) -> Bool {
  any name in list {
    named(table, name) is some(column)
      and (column.unique
        or column.kind.value is :serial(_)
        or (column.kind.value is :ordinal(ordinal) and list.has(ordinal.via)))
  }
}

pub spec fn share_only_grouped(table: Table, lists: [List<Name>]) -> Bool {
  every i in 0..lists.size {
    every j in 0..i {
      every name in lists[i] { is_grouped(table, name) or not lists[j].has(name) }
    }
  }
}

pub spec fn is_grouped(table: Table, name: Name) -> Bool {
  named(table, name) is some(column) and column.kind.value is :reference(to) and to.grouped
}

pub spec fn can_be_drawn(described: Schema, table: Table, list: [Name]) -> Bool {
  opaque

  (every name in list { not is_ordinal(table, name) })
    and list.count(name => is_grouped(table, name)) < 2
    and (every name in list { distinct_values(described, table, name) is not none })
    and table.rows <= combinations(described, table, list)
}

pub spec fn is_ordinal(table: Table, name: Name) -> Bool {
  named(table, name) is some(column) and column.kind.value is :ordinal(_)
}

pub spec fn distinct_values(described: Schema, table: Table, name: Name) -> Int? {
  opaque

  possible_values(described, table, try named(table, name), true)
}

// The exact product of the columns' possible values.
pub spec fn combinations(described: Schema, table: Table, list: [Name]) -> Int {
  last = list.last() else return 1
  combinations(described, table, list[..list.size - 1])
    * (distinct_values(described, table, last) else 0)
}
