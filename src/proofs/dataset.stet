part of dataset

proof fn cell_follows_parent(dataset: Dataset, place: Place, row: Int) {
  require has_column(dataset.tables, place), 0 <= row < dataset.row_count(place.table)

  spec column = dataset.column(place)
  claim if column.source is :parent(parent) and not column.is_null(row) {
    dataset.cell(place, row) == dataset.cell(parent, column.pick.at(row))
  }

  if column.source is :parent(parent) {
    spare_steps(dataset, parent, column.pick.at(row), max_chain - 1)
  }
}

// Allowing more steps than a chain has makes no difference to its cell.
proof fn spare_steps(dataset: Dataset, place: Place, row: Int, steps: Int) {
  require ends_within(dataset.tables, place, steps)
  claim ends_within(dataset.tables, place, steps + 1)
  claim dataset.cell_within(place, row, steps + 1) == dataset.cell_within(place, row, steps)

  column = dataset.column(place)
  if column.source is :parent(parent) {
    spare_steps(
      dataset,
      parent,
      if 0 <= row < column.pick.rows { column.pick.at(row) } else { 0 },
      steps - 1,
    )
  }
}

proof fn chain_keeps_apart(
  dataset: Dataset,
  described: Schema,
  place: Place,
  a: RowCount,
  b: RowCount,
  steps: Int,
) {
  require dataset.is_as_described(described), ends_within(dataset.tables, place, steps)
  require described.column(place).is_unique()
  require a < dataset.row_count(place.table), b < dataset.row_count(place.table), a != b
  require not dataset.column(place).is_null(a), not dataset.column(place).is_null(b)
  claim dataset.cell_within(place, a, steps) != dataset.cell_within(place, b, steps)

  column = dataset.column(place)
  pick.unique_never_repeats(column.pick, a, b)
  match column.source {
    :values(own) => values.never_repeats(own, column.pick.at(a), column.pick.at(b))
    :parent(parent) =>
      chain_keeps_apart(dataset, described, parent, column.pick.at(a), column.pick.at(b), steps - 1)
  }
}

proof fn column_is_as_described(dataset: Dataset, described: Schema, place: Place) {
  require dataset.is_as_described(described), has_column(dataset.tables, place)
  claim described.has(place)
  claim dataset.row_count(place.table) == described.tables[place.table].rows
  claim dataset.column(place)
    .is_as_described(described, described.tables[place.table], described.column(place))
}

proof fn reference_has_parent(dataset: Dataset, described: Schema, place: Place, key: Place) {
  require dataset.is_as_described(described), described.refers(place, key)
  claim has_column(dataset.tables, place) and has_column(dataset.tables, key)
  claim dataset.column(place).source == :parent(key)
  claim dataset.column(place)
    .is_as_described(described, described.tables[place.table], described.column(place))

  column_is_as_described(dataset, described, place)
}

proof fn circles_are_the_schemas(tables: [Table], described: Schema) {
  require tables.size == described.tables.size
  require every t in 0..tables.size { tables[t].is_as_described(described, described.tables[t]) }
  claim has_no_circles(tables) == valid.chains_end(described)

  prove every place: Place {
    ends_within(tables, place, max_chain) == valid.chain_ends(described, place, max_chain)
  } by {
    chain_is_the_schemas(tables, described, place, max_chain)
  }
}

proof fn chain_is_the_schemas(tables: [Table], described: Schema, place: Place, steps: Int) {
  require tables.size == described.tables.size
  require every t in 0..tables.size { tables[t].is_as_described(described, described.tables[t]) }
  claim ends_within(tables, place, steps) == valid.chain_ends(described, place, steps)
  decreases steps + 1

  if steps >= 0
      and has_column(tables, place)
      and tables[place.table].columns[place.column].source is :parent(parent) {
    chain_is_the_schemas(tables, described, parent, steps - 1)
  }
}
