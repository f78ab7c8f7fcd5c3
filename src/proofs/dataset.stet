part of dataset

// What the columns of table `t` were made from.
spec fn Dataset.context(self, described: Schema, t: Size) -> Context {
  require t < described.tables.size, t < @tables.size

  Context { described, table: described.tables[t], drawn: @tables[t].drawn }
}

proof fn cell_follows_parent(dataset: Dataset, place: Place, row: Int) {
  require has_column(dataset.tables, place), 0 <= row < dataset.row_count(place.table)

  spec column = dataset.column(place)
  claim if column.source is :parent(parent) and not column.is_null(row) {
    dataset.cell(place, row) == dataset.cell(parent, column.pick.at(row))
  }

  if column.source is :parent(parent) {
    spare_steps(dataset, parent, column.pick.at(row), max_chain - 1)
  }
}

// Allowing more steps than a chain has makes no difference to its cell.
proof fn spare_steps(dataset: Dataset, place: Place, row: Int, steps: Int) {
  require ends_within(dataset.tables, place, steps)
  claim ends_within(dataset.tables, place, steps + 1)
  claim dataset.cell_within(place, row, steps + 1) == dataset.cell_within(place, row, steps)

  column = dataset.column(place)
  if column.source is :parent(parent) {
    spare_steps(
      dataset,
      parent,
      if 0 <= row < column.pick.rows { column.pick.at(row) } else { 0 },
      steps - 1,
    )
  }
}

proof fn chain_keeps_apart(
  dataset: Dataset,
  described: Schema,
  place: Place,
  a: RowCount,
  b: RowCount,
  steps: Int,
) {
  require dataset.is_as_described(described), ends_within(dataset.tables, place, steps)
  require described.column(place).is_unique()
  require a < dataset.row_count(place.table), b < dataset.row_count(place.table), a != b
  require not dataset.column(place).is_null(a), not dataset.column(place).is_null(b)
  claim dataset.cell_within(place, a, steps) != dataset.cell_within(place, b, steps)

  column = dataset.column(place)
  pick.unique_never_repeats(column.pick, a, b)
  if column.source is :parent(_) { parent_is_unique(dataset, described, place) }
  match column.source {
    :values(own) => values.never_repeats(own, column.pick.at(a), column.pick.at(b))
    :parent(parent) =>
      chain_keeps_apart(dataset, described, parent, column.pick.at(a), column.pick.at(b), steps - 1)
  }
}

proof fn column_is_as_described(dataset: Dataset, described: Schema, place: Place) {
  require dataset.is_as_described(described), has_column(dataset.tables, place)
  claim described.has(place)
  claim dataset.row_count(place.table) == described.tables[place.table].rows
  claim dataset.column(place)
    .is_as_described(dataset.context(described, place.table), described.column(place))
}

proof fn reference_has_parent(dataset: Dataset, described: Schema, place: Place, key: Place) {
  require dataset.is_as_described(described), described.refers(place, key)
  claim has_column(dataset.tables, place) and has_column(dataset.tables, key)
  claim dataset.column(place).source == :parent(key)
  claim dataset.column(place)
    .is_as_described(dataset.context(described, place.table), described.column(place))
}

proof fn circles_are_the_schemas(tables: [Table], described: Schema) {
  require tables.size == described.tables.size
  require every t in 0..tables.size { tables[t].is_as_described(described, described.tables[t]) }
  claim has_no_circles(tables) == valid.chains_end(described)

  prove every place: Place {
    ends_within(tables, place, max_chain) == valid.chain_ends(described, place, max_chain)
  } by {
    chain_is_the_schemas(tables, described, place, max_chain)
  }
}

proof fn chain_is_the_schemas(tables: [Table], described: Schema, place: Place, steps: Int) {
  require tables.size == described.tables.size
  require every t in 0..tables.size { tables[t].is_as_described(described, described.tables[t]) }
  claim ends_within(tables, place, steps) == valid.chain_ends(described, place, steps)
  decreases steps + 1

  if steps >= 0
      and has_column(tables, place)
      and tables[place.table].columns[place.column].source is :parent(parent) {
    chain_is_the_schemas(tables, described, parent, steps - 1)
  }
}

proof fn drawn_digits_match(context: Context) {
  spec described = context.described
  spec table = context.table

  require valid.has_valid_lists(described, table)
  require keys.are_as_described(context.drawn, described, table)
  require table.columns.all_distinct(column => column.name)
  require every other in described.tables {
    if other.name == table.name { identical(other, table) }
  }

  claim context.digits_match_columns()

  prove every column in table.columns { context.digit_matches(column) } by {
    keys.drawn_digit_matches(context, column)
  }
}

// A reference that's unique or in a list names a column that's unique and never null.
proof fn parent_is_unique(dataset: Dataset, described: Schema, place: Place) {
  require dataset.is_as_described(described),
    has_column(dataset.tables, place),
    described.has(place)

  spec column = described.column(place)

  require column.kind.value is :reference(_)
  require column.unique or valid.is_listed(described.tables[place.table], column.name)

  claim dataset.column(place).source is :parent(key)
    and described.has(key)
    and has_column(dataset.tables, key)
    and described.column(key).is_unique()
    and every row: RowCount { not dataset.column(key).is_null(row) }

  column_is_as_described(dataset, described, place)
  prove valid.names_a_key(
    described,
    column,
    valid.is_listed(described.tables[place.table], column.name),
  )
}

proof fn place_is_named(dataset: Dataset, described: Schema, place: Place) {
  require dataset.is_as_described(described), described.has(place)
  claim has_column(dataset.tables, place)
  claim described.tables[place.table].locate(described.column(place).name) == some(place.column)
  claim identical(
    valid.named(described.tables[place.table], described.column(place).name),
    some(described.column(place)),
  )
  claim described.locate(described.tables[place.table].name, described.column(place).name)
    == some(place)
}

proof fn ordinal_has_via(dataset: Dataset, described: Schema, place: Place, via: Place) {
  require dataset.is_as_described(described), described.has(place)
  require described.column(place).kind.value is :ordinal(ordinal)
    and described.is_at(via, described.tables[place.table].name, ordinal.via)
  claim via.table == place.table
    and has_column(dataset.tables, place)
    and has_column(dataset.tables, via)
  claim described.column(via).is_grouped() and dataset.column(via).pick.is_grouped()
  claim dataset.column(place).pick.is_numbering(dataset.column(via).pick.size)
  claim dataset.column(place).source is :values(own)
    and own.have_type_and_min_of(described.column(place).kind.value)
  claim every row: RowCount {
    dataset.column(place).is_null(row) == dataset.column(via).is_null(row)
  }

  claim every row: RowCount {
    if dataset.column(via).is_null(row) { described.column(via).null_percent > 0 }
  }

  place_is_named(dataset, described, via)
  column_is_as_described(dataset, described, place)
  column_is_as_described(dataset, described, via)
}

// A listed column's cells differ if its picks do, unless a choice has a value twice.
proof fn picks_tell_apart(
  dataset: Dataset,
  described: Schema,
  place: Place,
  a: RowCount,
  b: RowCount,
) {
  require dataset.is_as_described(described),
    described.has(place),
    has_column(dataset.tables, place)

  spec table = described.tables[place.table]
  spec name = described.column(place).name
  spec column = dataset.column(place)

  require valid.is_listed(table, name), described.column(place).kind.value is not :lookup(_)
  require if column.source is :values(own) { own.are_all_different() }
  require if column.is_null(a) or column.is_null(b) { valid.can_be_null(table, name) }
  require a < column.pick.rows, b < column.pick.rows, column.pick.at(a) != column.pick.at(b)

  claim dataset.tells_apart(described, place.table, name, a, b)

  if not column.is_null(a) and not column.is_null(b) {
    match column.source {
      :values(own) => values.never_repeats(own, column.pick.at(a), column.pick.at(b))
      :parent(key) => {
        parent_is_unique(dataset, described, place)

        // Both cells are their parent's, in two different rows of a unique column.
        cell_follows_parent(dataset, place, a)
        cell_follows_parent(dataset, place, b)
        chain_keeps_apart(dataset, described, key, column.pick.at(a), column.pick.at(b), max_chain)
      }
    }
  }
}

proof fn unique_tells_apart(
  dataset: Dataset,
  described: Schema,
  t: Size,
  name: Name,
  a: RowCount,
  b: RowCount,
) {
  require dataset.is_as_described(described), t < described.tables.size

  spec table = described.tables[t]

  require valid.named(table, name) is some(column) and column.is_unique()
  require a < table.rows, b < table.rows, a != b

  claim dataset.tells_apart(described, t, name, a, b)

  if table.locate(name) is some(column) {
    unique_cells_differ(dataset, described, Place { table: t, column }, a, b)
  }
}

// Two rows have different parents, or else different numbers.
proof fn ordinal_tells_apart(
  dataset: Dataset,
  described: Schema,
  t: Size,
  name: Name,
  a: RowCount,
  b: RowCount,
) {
  require dataset.is_as_described(described), t < described.tables.size

  spec table = described.tables[t]

  require valid.is_listed(table, name), a < table.rows, b < table.rows, a != b

  claim if valid.named(table, name) is some(column)
      and column.kind.value is :ordinal(ordinal)
      and valid.is_listed(table, ordinal.via) {
    dataset.tells_apart(described, t, name, a, b)
      or dataset.tells_apart(described, t, ordinal.via, a, b)
  }

  if table.locate(name) is some(column)
      and table.columns[column].kind.value is :ordinal(ordinal)
      and valid.is_listed(table, ordinal.via) {
    place = Place { table: t, column }
    column_is_as_described(dataset, described, place)
    if described.locate(table.name, ordinal.via) is some(via) {
      ordinal_has_via(dataset, described, place, via)
      parents = dataset.column(via).pick
      if parents.at(a) != parents.at(b) {
        grouped_tells_apart(dataset, described, via, a, b)
      } else {
        groups.positions_differ(a, b, parents.rows, parents.size)
        picks_tell_apart(dataset, described, place, a, b)
      }
    }
  }
}

proof fn grouped_tells_apart(
  dataset: Dataset,
  described: Schema,
  place: Place,
  a: RowCount,
  b: RowCount,
) {
  require dataset.is_as_described(described),
    described.has(place),
    described.column(place).is_grouped()

  spec table = described.tables[place.table]
  spec name = described.column(place).name

  require valid.is_listed(table, name), a < table.rows, b < table.rows

  claim has_column(dataset.tables, place)
  claim valid.distinct_values(described, table, name) == some(dataset.column(place).pick.size)
  claim if groups.group_of(a, table.rows, dataset.column(place).pick.size)
      != groups.group_of(b, table.rows, dataset.column(place).pick.size) {
    dataset.tells_apart(described, place.table, name, a, b)
  }

  column_is_as_described(dataset, described, place)
  prove dataset.column(place).pick.is_grouped()
  if dataset.column(place).pick.at(a) != dataset.column(place).pick.at(b) {
    picks_tell_apart(dataset, described, place, a, b)
  }
}

// Two rows are in different groups, or else the list's Draw keeps them apart.
proof fn draw_tells_apart(
  dataset: Dataset,
  described: Schema,
  t: Size,
  at: Size,
  a: RowCount,
  b: RowCount,
) {
  require dataset.is_as_described(described), t < described.tables.size

  spec table = described.tables[t]

  require at < valid.drawn_lists(table).size, a < table.rows, b < table.rows, a != b

  spec list = valid.drawn_lists(table)[at]
  claim any name in list { dataset.tells_apart(described, t, name, a, b) }

  spec drawn = dataset.tables[t].drawn[at]
  prove keys.is_as_described(drawn, described, table, list)
  prove every name in list { valid.is_listed(table, name) }
  spec count = drawn.draw.groups
  if groups.group_of(a, table.rows, count) == groups.group_of(b, table.rows, count) {
    draw.never_repeats(drawn.draw, a, b)
    prove every i in 0..drawn.names.size {
      if drawn.draw.digit(i).at(a) != drawn.draw.digit(i).at(b) {
        dataset.tells_apart(described, t, drawn.names[i], a, b)
      }
    } by {
      keys.digit_is_its_lists(dataset.tables[t].drawn, described, table, at, i)
      digit_tells_apart(dataset, described, t, drawn.names[i], a, b)
    }
  } else if list.first_where(
    name => valid.is_grouped(table, name)
      and valid.distinct_values(described, table, name) == some(count)
  ) is some(name) and table.locate(name) is some(column) {
    grouped_tells_apart(dataset, described, Place { table: t, column }, a, b)
  }
}

proof fn digit_tells_apart(
  dataset: Dataset,
  described: Schema,
  t: Size,
  name: Name,
  a: RowCount,
  b: RowCount,
) {
  require dataset.is_as_described(described), t < described.tables.size, t < dataset.tables.size

  spec table = described.tables[t]

  require valid.is_listed(table, name), valid.named(table, name) is not none
  require draw.find_digit(dataset.tables[t].drawn, name) is some(digit)
    and a < digit.rows
    and b < digit.rows
    and digit.at(a) != digit.at(b)

  claim dataset.tells_apart(described, t, name, a, b)

  if table.locate(name) is some(column) {
    place = Place { table: t, column }
    place_is_named(dataset, described, place)
    keys.drawn_digit_matches(dataset.context(described, t), table.columns[column])
    column_is_as_described(dataset, described, place)
    picks_tell_apart(dataset, described, place, a, b)
  }
}
