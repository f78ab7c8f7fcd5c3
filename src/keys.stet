// Checks a table's lists of columns that are unique together, draws those that need it, and checks
// that each reference names a key.
part proofs/keys

import ./chance { Count }
import ./column { Context, count_distinct }
import ./draw { Draw, DrawnList }
import ./name { Name }
import ./schema { BadSchema, Column, Schema, Table }
import ./valid

// A schema's lists can have tens of thousands of names, which is too many to search for.
type ByName { table: read Table, positions: Map<Name, Size> }
  claim every name: Name { @positions.get(name) == @table.locate(name) }

fn ByName.new(table: Table) -> ByName {
  claim identical(result.table, table)

  var positions = Map<Name, Size>()
  for at, each in reverse table.columns {
    invariant every name: Name {
      if positions.get(name) is some(found) {
        at <= found < table.columns.size
          and table.columns[found].name == name
          and every i in at..found { table.columns[i].name != name }
      } else {
        every i in at..table.columns.size { table.columns[i].name != name }
      }
    }

    positions[each.name] = at
  }

  ByName { table, positions }
}

fn ByName.get(self, name: Name) -> read Column? {
  claim identical(result, valid.named(@table, name))

  @table.columns[try @positions.get(name)]
}

fn ByName.is_grouped(self, name: Name) -> Bool {
  claim result == valid.is_grouped(@table, name)

  @get(name) is some(found) and found.is_grouped()
}

fn ByName.can_be_null(self, name: Name) -> Bool {
  claim result == valid.can_be_null(@table, name)

  found = @get(name) else return false
  if found.null_percent > 0 { return true }
  :ordinal(ordinal) = found.kind.value else return false
  @get(ordinal.via) is some(via) and via.null_percent > 0
}

// Returns the lists that don't hold already, each with the means of drawing its columns.
pub fn draw_lists(described: Schema, table: Table) -> List<DrawnList> {
  claim never panics
  claim succeeds == valid.has_valid_lists(described, table)
  claim if succeeds { are_as_described(result, described, table) }

  columns = ByName(table)
  for list in table.unique_together { check_names(columns, list) }

  // Each check settles one part of has_valid_lists. The proof is four times slower without these
  // steps.
  prove every list in table.unique_together { valid.is_well_formed(table, list) }
  drawn = table.unique_together.filter(list => not holds_already(columns, list))
  prove drawn == valid.drawn_lists(table)
  prove every list in drawn { valid.is_well_formed(table, list) }
  refuse_sharing(columns, drawn)
  prove valid.has_valid_lists(described, table)
    == every list in drawn { valid.can_be_drawn(described, table, list) }
  drawn.map(list => draw_list(described, columns, list))
}

pub spec fn are_as_described(drawn: [DrawnList], described: Schema, table: Table) -> Bool {
  opaque

  lists = valid.drawn_lists(table)
  drawn.size == lists.size
    and every i in 0..lists.size { is_as_described(drawn[i], described, table, lists[i]) }
}

// It draws the list's columns, apart from a grouped reference, whose parents are its groups.
pub spec fn is_as_described(
  drawn: DrawnList,
  described: Schema,
  table: Table,
  list: [Name],
) -> Bool {
  drawn.draw.rows == table.rows
    and drawn.names.all_distinct(name => name)
    and (every name in drawn.names { list.has(name) and not valid.is_grouped(table, name) })
    and (every name in list { drawn.names.has(name) or valid.is_grouped(table, name) })
    and are_sizes_of(drawn.draw.sizes, described, table, drawn.names)
    and (drawn.draw.groups == 1 or any name in list {
      valid.is_grouped(table, name)
        and valid.distinct_values(described, table, name) == some(drawn.draw.groups)
    })
}

spec fn are_sizes_of(sizes: [Count], described: Schema, table: Table, names: [Name]) -> Bool {
  sizes.size == names.size and every i in 0..names.size {
    valid.distinct_values(described, table, names[i]) == some(sizes[i])
  }
}

fn refusal(table: Table, list: [Name], reason: Str) -> BadSchema {
  BadSchema { message: "{table.name} ({list.join(", ")}): {reason}" }
}

fn check_names(columns: ByName, list: [Name]) {
  claim succeeds == valid.is_well_formed(columns.table, list)

  table = columns.table
  if list.size < 2 {
    fail refusal(table, list, "a list needs two or more columns")
  }

  var seen = Set<Name>()
  for at, name in list {
    invariant every one: Name { seen.has(one) == list[..at].has(one) }
    invariant list[..at].all_distinct(one => one)

    found = columns.get(name) else fail refusal(table, list, "there's no column named {name}")
    if found.kind.value is :lookup(_) { fail refusal(table, list, "{name} is a lookup") }
    if not seen.add(name) { fail refusal(table, list, "{name} is listed twice") }
  }
}

fn holds_already(columns: ByName, list: [Name]) -> Bool {
  claim result == valid.holds_already(columns.table, list)

  names = Set.of(list)
  list.any(name => {
    found = columns.get(name) else return false
    found.is_unique() or (found.kind.value is :ordinal(ordinal) and names.has(ordinal.via))
  })
}

// Only one list can choose a column's values. A grouped reference keeps its own.
fn refuse_sharing(columns: ByName, drawn: [List<Name>]) {
  proved require every list in drawn { list.all_distinct(name => name) }
  claim succeeds == valid.share_only_grouped(columns.table, drawn)

  var seen = Set<Name>()
  for at, list in drawn {
    invariant every name: Name {
      seen.has(name)
        == (not valid.is_grouped(columns.table, name) and any j in 0..at { drawn[j].has(name) })
    }

    spec earlier = seen
    for done, name in list {
      invariant every one in list[..done] {
        valid.is_grouped(columns.table, one) or not earlier.has(one)
      }

      invariant every one: Name {
        seen.has(one)
          == (earlier.has(one)
            or (not valid.is_grouped(columns.table, one) and list[..done].has(one)))
      }

      if not columns.is_grouped(name) and not seen.add(name) {
        fail refusal(columns.table, list, "{name} is in another drawn list")
      }
    }
  }
}

fn draw_list(described: Schema, columns: ByName, list: [Name]) -> DrawnList {
  proved require valid.is_well_formed(columns.table, list)
  claim never panics
  claim succeeds == valid.can_be_drawn(described, columns.table, list)
  claim if succeeds { is_as_described(result, described, columns.table, list) }

  table = columns.table
  refuse_ordinals(columns, list)
  (grouped, names) = split_grouped(columns, list)
  if grouped.size > 1 {
    fail refusal(table, list, "a drawn list can't have two grouped references")
  }

  sizes = sizes_of(described, columns, names)
  parents = sizes_of(described, columns, grouped)
  groups = parents.first() else 1

  // The product of the list is that of its groups and its other columns, in any order.
  proof sizes_multiply(sizes, described, table, names)
  proof sizes_multiply(parents, described, table, grouped)
  proof parts_multiply(described, table, list, grouped, names)
  prove groups == draw.product(parents)
  prove groups * draw.product(sizes) == valid.combinations(described, table, list)

  key = chance.column_key(described.seed, table.name, "{names.join(" ")} together")
  combinations = Draw.of(table.rows, groups, sizes, key) else {
    count = groups * draw.count_combinations(sizes)
    fail refusal(table, list, "too few possible combinations: {count} for {table.rows} rows")
  }

  DrawnList { names, draw: combinations }
}

fn refuse_ordinals(columns: ByName, list: [Name]) {
  claim succeeds == every name in list { not valid.is_ordinal(columns.table, name) }

  for name in list {
    if columns.get(name) is some(found) and found.kind.value is :ordinal(ordinal) {
      fail refusal(columns.table, list, "the ordinal {name} needs {ordinal.via} in its list")
    }
  }
}

// Returns the grouped references, and then the other names. Those are sorted, so that the order of
// neither the list nor the table's columns changes a value.
fn split_grouped(columns: ByName, list: [Name]) -> (List<Name>, List<Name>) {
  spec table = columns.table
  claim result.0 == list.filter(name => valid.is_grouped(table, name))
  claim is_permutation(result.1, list.filter(name => not valid.is_grouped(table, name)))
  claim if list.all_distinct(name => name) { result.1.all_distinct(name => name) }

  others = list.filter(name => not columns.is_grouped(name))
  prove if list.all_distinct(name => name) { others.all_distinct(name => name) }
  (list.filter(name => columns.is_grouped(name)), others.sorted())
}

fn sizes_of(described: Schema, columns: ByName, names: [Name]) -> List<Count> {
  proved require every name in names { valid.named(columns.table, name) is not none }
  claim never panics
  claim succeeds == every name in names {
    valid.distinct_values(described, columns.table, name) is not none
  }

  claim if succeeds { are_sizes_of(result, described, columns.table, names) }

  names.map(name => {
    found = columns.get(name) else panic("check_names has found every column")
    count_distinct(described, columns.table, found) catch e {
      fail BadSchema { message: "{columns.table.name}.{name}: {e.message}" }
    }
  })
}

// The columns of a table that its lists allow a reference to name, which are those in a key. The
// rest of its lists' columns are only kept so that a refusal can give the right reason.
pub type ReferenceTargets {
  in_any_list: Set<Name>,
  in_a_key: Set<Name>,  // A key is a list in which no column can be null.
}

pub fn ReferenceTargets.new(table: Table) -> ReferenceTargets {
  claim result.is_of(table)

  columns = ByName(table)
  keys = table.unique_together.filter(list => not list.any(name => columns.can_be_null(name)))
  ReferenceTargets { in_any_list: names_in(table.unique_together), in_a_key: names_in(keys) }
}

pub spec fn ReferenceTargets.is_of(self, table: Table) -> Bool {
  every name: Name {
    @in_any_list.has(name) == valid.is_listed(table, name)
      and @in_a_key.has(name) == valid.is_in_a_key(table, name)
  }
}

pub spec fn are_targets_of(targets: [ReferenceTargets], described: Schema) -> Bool {
  targets.size == described.tables.size
    and every t in 0..targets.size { targets[t].is_of(described.tables[t]) }
}

pub fn names_in(lists: [List<Name>]) -> Set<Name> {
  claim every name: Name {
    result.has(name) == any list in lists { list.has(name) }
  }

  var names = Set<Name>()
  for list in lists { names.extend(list) }
  names
}

// A reference has to name a key, or a part of one. `targets` is for each of the schema's tables.
pub fn check_reference(
  described: Schema,
  targets: [ReferenceTargets],
  column: Column,
  is_in_a_list: Bool,
) {
  proved require are_targets_of(targets, described)
  claim never panics
  claim succeeds == valid.names_a_key(described, column, is_in_a_list)

  :reference(to) = column.kind.value else return
  place = described.find(to.table, to.column)
  named = described.column(place)
  if not named.is_unique() and not targets[place.table].in_any_list.has(to.column) {
    fail bad_reference(to, "isn't unique")
  }

  if named.null_percent > 0 { fail bad_reference(to, "can be null") }
  if named.is_unique() { return }
  if not targets[place.table].in_a_key.has(to.column) {
    fail bad_reference(to, "is only in lists that can have nulls")
  }

  // Two rows can have the same part of a key, so pointing to different rows isn't enough.
  if column.unique or is_in_a_list {
    fail bad_reference(to, "isn't unique by itself, so it can't be unique or in a list")
  }
}

fn bad_reference(to: schema.Reference, reason: Str) -> BadSchema {
  BadSchema { message: "it refers to {to.table}.{to.column}, which {reason}" }
}
