// Checks a table's lists of columns that are unique together, draws those that need it, and checks
// that each reference names a key.
import ./chance { Count }
import ./column { count_distinct }
import ./draw { Draw, DrawnList }
import ./name { Name }
import ./schema { BadSchema, Column, Schema, Table }

// A schema's lists can have tens of thousands of names, which is too many to search for.
type ByName { table: read Table, positions: Map<Name, Size> }

fn ByName.new(table: Table) -> ByName {
  var positions = Map<Name, Size>()
  for at, each in reverse table.columns { positions[each.name] = at }
  ByName { table, positions }
}

fn ByName.get(self, name: Name) -> read Column? { @table.columns[try @positions.get(name)] }

fn ByName.is_grouped(self, name: Name) -> Bool { @get(name) is some(found) and found.is_grouped() }

fn ByName.can_be_null(self, name: Name) -> Bool {
  found = @get(name) else return false
  :ordinal(ordinal) = found.kind.value else return found.null_percent > 0
  @get(ordinal.via) is some(via) and via.null_percent > 0
}

// Returns the lists that don't hold already, each with the means of drawing its columns.
pub fn draw_lists(described: Schema, table: Table) -> List<DrawnList> {
  columns = ByName(table)
  for list in table.unique_together { check_names(columns, list) }

  drawn = table.unique_together.filter(list => not holds_already(columns, list))
  refuse_sharing(columns, drawn)
  drawn.map(list => draw_list(described, columns, list))
}

fn refusal(table: Table, list: [Name], reason: Str) -> BadSchema {
  BadSchema { message: "{table.name} ({list.join(", ")}): {reason}" }
}

fn check_names(columns: ByName, list: [Name]) {
  table = columns.table
  if list.size < 2 {
    fail refusal(table, list, "a list needs two or more columns")
  }

  var seen = Set<Name>()
  for name in list {
    found = columns.get(name) else fail refusal(table, list, "there's no column named {name}")
    if found.kind.value is :lookup(_) { fail refusal(table, list, "{name} is a lookup") }
    if not seen.add(name) { fail refusal(table, list, "{name} is listed twice") }
  }
}

fn holds_already(columns: ByName, list: [Name]) -> Bool {
  names = Set.of(list)
  list.any(name => {
    found = columns.get(name) else return false
    found.is_unique() or (found.kind.value is :ordinal(ordinal) and names.has(ordinal.via))
  })
}

// Only one list can choose a column's values. A grouped reference keeps its own.
fn refuse_sharing(columns: ByName, drawn: [List<Name>]) {
  var seen = Set<Name>()
  for list in drawn {
    for name in list {
      if not columns.is_grouped(name) and not seen.add(name) {
        fail refusal(columns.table, list, "{name} is in another drawn list")
      }
    }
  }
}

fn draw_list(described: Schema, columns: ByName, list: [Name]) -> DrawnList {
  table = columns.table
  for name in list {
    if columns.get(name) is some(found) and found.kind.value is :ordinal(ordinal) {
      fail refusal(table, list, "the ordinal {name} needs {ordinal.via} in its list")
    }
  }

  grouped = list.filter(name => columns.is_grouped(name))
  if grouped.size > 1 {
    fail refusal(table, list, "a drawn list can't have two grouped references")
  }

  // They're sorted so that the order of neither the list nor the table's columns changes a value.
  names = list.filter(name => not columns.is_grouped(name)).sorted()
  sizes = sizes_of(described, columns, names)
  groups = draw.count_combinations(sizes_of(described, columns, grouped))
  key = chance.column_key(described.seed, table.name, "{names.join(" ")} together")
  combinations = Draw.of(table.rows, groups, sizes, key) else {
    count = groups * draw.count_combinations(sizes)
    fail refusal(table, list, "too few possible combinations: {count} for {table.rows} rows")
  }

  DrawnList { names, draw: combinations }
}

fn sizes_of(described: Schema, columns: ByName, names: [Name]) -> List<Count> {
  names.map(name => {
    found = columns.get(name) else panic("check_names has found every column")
    count_distinct(described, columns.table, found) catch e {
      fail BadSchema { message: "{columns.table.name}.{name}: {e.message}" }
    }
  })
}

// What a table's lists mean for references.
pub type Listed {
  in_any_list: Set<Name>,
  in_a_key: Set<Name>,  // A key is a list in which no column can be null.
}

pub fn Listed.new(table: Table) -> Listed {
  columns = ByName(table)
  keys = table.unique_together.filter(list => not list.any(name => columns.can_be_null(name)))
  Listed { in_any_list: names_in(table.unique_together), in_a_key: names_in(keys) }
}

fn names_in(lists: [List<Name>]) -> Set<Name> {
  var names = Set<Name>()
  for list in lists { names.extend(list) }
  names
}

// A reference has to name a key, or a part of one. `listed` is for each of the schema's tables, and
// `own` is for the table that `column` is in.
pub fn check_reference(described: Schema, listed: [Listed], own: Listed, column: Column) {
  :reference(to) = column.kind.value else return
  place = described.find(to.table, to.column)
  named = described.column(place)
  if not named.is_unique() and not listed[place.table].in_any_list.has(to.column) {
    fail bad_reference(to, "isn't unique")
  }

  if named.null_percent > 0 { fail bad_reference(to, "can be null") }
  if named.is_unique() { return }
  if not listed[place.table].in_a_key.has(to.column) {
    fail bad_reference(to, "is only in lists that can have nulls")
  }

  // Two rows can have the same part of a key, so pointing to different rows isn't enough.
  if column.unique or own.in_any_list.has(column.name) {
    fail bad_reference(to, "isn't unique by itself, so it can't be unique or in a list")
  }
}

fn bad_reference(to: schema.Reference, reason: Str) -> BadSchema {
  BadSchema { message: "it refers to {to.table}.{to.column}, which {reason}" }
}
