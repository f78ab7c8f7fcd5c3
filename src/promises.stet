// The theorems behind README.md's promises about rows. Each is about any dataset that's as its
// schema describes, which Dataset.new is proved to return. They speak of `Dataset.cell`, which is
// what `write_row` is proved to write.
//
// Read each one's `require` and `claim` lines. The rest is its proof, whose lemmas are in
// proofs/dataset.stet. None of this is built.
part of dataset

// Values

// A value lies within its column's `min` and `max`, and a serial counts up from its `start`.
pub proof fn cells_keep_to_their_range(
  dataset: Dataset,
  described: Schema,
  place: Place,
  row: RowCount,
) {
  require dataset.is_as_described(described), described.has(place)
  require row < described.tables[place.table].rows

  spec cell = dataset.cell(place, row)
  spec kind = described.column(place).kind.value
  claim (cell == "null" and described.column(place).null_percent > 0)
    or if kind is :serial(serial) {
      cell == signed_decimal(serial.start + row)
    } else {
      values.is_in_range(kind, cell)
    }
}

// No value is longer than its column's `max_length`.
pub proof fn cells_fit(dataset: Dataset, described: Schema, place: Place, row: RowCount) {
  require dataset.is_as_described(described), described.has(place)
  require row < described.tables[place.table].rows

  spec cell = dataset.cell(place, row)
  claim if described.column(place).max_length is some(max_length) {
    (cell == "null" and described.column(place).null_percent > 0) or length.fits(cell, max_length)
  }

  column = dataset.column(place)
  if described.column(place).max_length is some(max_length) and column.source is :values(own) {
    values.each_fits(own, max_length, column.pick.at(row))
  }
}

// Unique columns and lists

// Two rows of a unique column are written differently, unless both are null.
pub proof fn unique_cells_differ(
  dataset: Dataset,
  described: Schema,
  place: Place,
  a: RowCount,
  b: RowCount,
) {
  require dataset.is_as_described(described), described.has(place)
  require described.column(place).unique or described.column(place).kind.value is :serial(_)
  require a < described.tables[place.table].rows, b < described.tables[place.table].rows, a != b
  claim if dataset.cell(place, a) == dataset.cell(place, b) {
    dataset.cell(place, a) == "null" and described.column(place).null_percent > 0
  }

  if not dataset.column(place).is_null(a) and not dataset.column(place).is_null(b) {
    chain_keeps_apart(dataset, described, place, a, b, max_chain)
  }
}

// Two rows are written differently in some column of each list, unless they have a null there.
pub proof fn combinations_differ(
  dataset: Dataset,
  described: Schema,
  t: Size,
  list: [Name],
  a: RowCount,
  b: RowCount,
) {
  require dataset.is_as_described(described), t < described.tables.size

  spec table = described.tables[t]

  require any one in table.unique_together { one == list }
  require a < table.rows, b < table.rows, a != b

  claim any name in list { dataset.tells_apart(described, t, name, a, b) }

  if list.first_where(name => valid.named(table, name) is some(column) and column.is_unique())
      is some(name) {
    unique_tells_apart(dataset, described, t, name, a, b)
  } else if valid.holds_already(table, list) {
    prove every name in list {
      if valid.named(table, name) is some(column) and column.kind.value is :ordinal(ordinal) {
        dataset.tells_apart(described, t, name, a, b)
          or dataset.tells_apart(described, t, ordinal.via, a, b)
          or not list.has(ordinal.via)
      }
    } by {
      ordinal_tells_apart(dataset, described, t, name, a, b)
    }
  } else {
    if valid.drawn_lists(table).find_where(one => one == list) is some(at) {
      draw_tells_apart(dataset, described, t, at, a, b)
    }
  }
}

// The named column's cells in rows `a` and `b` differ, or are nulls that the schema asked for.
pub spec fn Dataset.tells_apart(
  self,
  described: Schema,
  t: Size,
  name: Name,
  a: Int,
  b: Int,
) -> Bool {
  opaque

  table = described.tables.get(t) else return false
  column = table.locate(name) else return false
  place = Place { table: t, column }
  @cell(place, a) != @cell(place, b)
    or (@cell(place, a) == "null" and valid.can_be_null(table, name))
}

// References, lookups and ordinals

// A reference is written just as the column that it names is in some row, unless it's null.
pub proof fn references_find_a_row(
  dataset: Dataset,
  described: Schema,
  place: Place,
  key: Place,
  row: RowCount,
) {
  require dataset.is_as_described(described), described.refers(place, key)
  require row < described.tables[place.table].rows
  claim (dataset.cell(place, row) == "null" and described.column(place).null_percent > 0)
    or any parent in 0..described.tables[key.table].rows {
      dataset.cell(place, row) == dataset.cell(key, parent)
    }

  cell_follows_parent(dataset, place, row)
}

// With enough rows and no nulls, a grouped reference points to every parent.
pub proof fn every_parent_gets_a_row(
  dataset: Dataset,
  described: Schema,
  place: Place,
  key: Place,
  parent: RowCount,
) {
  require dataset.is_as_described(described), described.refers(place, key)
  require described.column(place).kind.value is :reference(to) and to.grouped
  require described.column(place).null_percent == 0
  require parent < described.tables[key.table].rows <= described.tables[place.table].rows
  claim any row in 0..described.tables[place.table].rows {
    dataset.cell(place, row) == dataset.cell(key, parent)
  }

  reference_has_parent(dataset, described, place, key)
  parents = dataset.column(place).pick
  pick.grouped_leaves_none_out(parents, parent)
  prove every row in 0..parents.rows {
    dataset.cell(place, row) == dataset.cell(key, parents.at(row))
  } by {
    cell_follows_parent(dataset, place, row)
  }
}

// A lookup repeats `original` from the very row whose key its reference has, or both are null. That
// row doesn't depend on the lookup, so all of a reference's lookups come from the same one.
pub proof fn lookups_follow_their_reference(
  dataset: Dataset,
  described: Schema,
  place: Place,
  via: Place,
  key: Place,
  original: Place,
  row: RowCount,
) {
  require dataset.is_as_described(described), described.refers(via, key), described.has(place)
  require described.column(place).kind.value is :lookup(lookup)
    and described.is_at(via, described.tables[place.table].name, lookup.via)
    and described.is_at(original, described.tables[key.table].name, lookup.column)
  require row < described.tables[place.table].rows
  claim if dataset.parent_row(via, row) is some(parent) {
    parent < described.tables[key.table].rows
      and dataset.cell(via, row) == dataset.cell(key, parent)
      and dataset.cell(place, row) == dataset.cell(original, parent)
  } else {
    dataset.cell(via, row) == "null"
      and dataset.cell(place, row) == "null"
      and described.column(via).null_percent > 0
  }

  reference_has_parent(dataset, described, via, key)
  column_is_as_described(dataset, described, place)
  prove via.table == place.table and original.table == key.table
  prove dataset.column(place).source == :parent(original)
  prove identical(dataset.column(place).pick, dataset.column(via).pick)
  prove dataset.column(place).is_null(row) == dataset.column(via).is_null(row)
  cell_follows_parent(dataset, via, row)
  cell_follows_parent(dataset, place, row)
}

// An ordinal is null where its reference is. Elsewhere it counts from the first row that's shared
// out to the same parent, including any whose reference was then made null.
pub proof fn ordinals_count_children(
  dataset: Dataset,
  described: Schema,
  place: Place,
  via: Place,
  row: RowCount,
) {
  require dataset.is_as_described(described), described.has(place)
  require described.column(place).kind.value is :ordinal(ordinal)
    and described.is_at(via, described.tables[place.table].name, ordinal.via)
  require row < described.tables[place.table].rows
  claim if dataset.parent_row(via, row) is some(parent) {
    any first in 0..=row {
      dataset.cell(place, row) == signed_decimal(row - first + 1) and every earlier in 0..=row {
        (dataset.column(via).pick.at(earlier) == parent) == (first <= earlier)
      }
    }
  } else {
    dataset.cell(place, row) == "null" and dataset.cell(via, row) == "null"
  }

  ordinal_has_via(dataset, described, place, via)
  parents = dataset.column(via).pick
  spec first = row - dataset.column(place).pick.at(row)
  prove every earlier in 0..=row {
    (parents.at(earlier) == parents.at(row)) == (first <= earlier)
  } by {
    groups.position_counts_rows(row, earlier, parents.rows, parents.size)
  }
}

// The row that the reference at `place` points to, or none where `null_percent` has made it null.
pub spec fn Dataset.parent_row(self, place: Place, row: Int) -> Count? {
  if not has_column(@tables, place) or not (0 <= row < @tables[place.table].rows) { return none }
  if @column(place).is_null(row) { none } else { @column(place).pick.at(row) }
}
