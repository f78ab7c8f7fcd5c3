part of keys

proof fn sizes_multiply(sizes: [Count], described: Schema, table: Table, names: [Name]) {
  require are_sizes_of(sizes, described, table, names)
  claim draw.product(sizes) == valid.combinations(described, table, names)

  if names.size > 0 {
    sizes_multiply(sizes[..sizes.size - 1], described, table, names[..names.size - 1])
  }
}

proof fn combinations_split(described: Schema, table: Table, list: [Name]) {
  claim valid.combinations(described, table, list)
    == valid.combinations(described, table, list.filter(name => valid.is_grouped(table, name)))
      * valid.combinations(described, table, list.filter(name => not valid.is_grouped(table, name)))

  if list.size > 0 { combinations_split(described, table, list[..list.size - 1]) }
}

proof fn order_is_ignored(described: Schema, table: Table, a: [Name], b: [Name]) {
  require is_permutation(a, b)
  claim valid.combinations(described, table, a) == valid.combinations(described, table, b)
  decreases a.size

  if a.last() is some(last) {
    if b.find(last) is some(at) {
      factor_comes_out(described, table, b, at)
      order_is_ignored(described, table, a[..a.size - 1], b.without(at))
    }
  }
}

proof fn factor_comes_out(described: Schema, table: Table, list: [Name], at: Size) {
  require at < list.size
  claim valid.combinations(described, table, list)
    == valid.combinations(described, table, list.without(at))
      * (valid.distinct_values(described, table, list[at]) else 0)

  if at < list.size - 1 {
    factor_comes_out(described, table, list[..list.size - 1], at)
  }
}

proof fn parts_multiply(
  described: Schema,
  table: Table,
  list: [Name],
  grouped: [Name],
  others: [Name],
) {
  require grouped == list.filter(name => valid.is_grouped(table, name))
  require is_permutation(others, list.filter(name => not valid.is_grouped(table, name)))
  claim valid.combinations(described, table, list)
    == valid.combinations(described, table, grouped) * valid.combinations(described, table, others)

  combinations_split(described, table, list)
  order_is_ignored(described, table, others, list.filter(name => not valid.is_grouped(table, name)))
}

// A column's digit comes from the one list that has it.
pub proof fn digit_is_its_lists(
  drawn: [DrawnList],
  described: Schema,
  table: Table,
  list: Size,
  at: Size,
) {
  require valid.has_valid_lists(described, table), are_as_described(drawn, described, table)
  require list < drawn.size, at < drawn[list].names.size
  claim identical(draw.find_digit(drawn, drawn[list].names[at]), some(drawn[list].draw.digit(at)))

  spec name = drawn[list].names[at]
  prove valid.drawn_lists(table)[list].has(name) and not valid.is_grouped(table, name)
  prove every j in 0..list { not drawn[j].names.has(name) }
  prove drawn[list].names.find(name) == some(at)
}

pub proof fn drawn_digit_matches(context: Context, column: Column) {
  spec described = context.described
  spec table = context.table
  spec drawn = context.drawn

  require valid.has_valid_lists(described, table), are_as_described(drawn, described, table)
  require identical(valid.named(table, column.name), some(column))

  claim context.digit_matches(column)

  if drawn.find_where(one => one.names.has(column.name)) is some(list)
      and drawn[list].names.find(column.name) is some(at) {
    // The digit is that of the one list that has the column, and that list may be drawn.
    digit_is_its_lists(drawn, described, table, list, at)
    spec names = valid.drawn_lists(table)[list]
    prove names.has(column.name) and not valid.is_grouped(table, column.name)
    prove valid.is_well_formed(table, names) and not valid.holds_already(table, names)
    prove not valid.is_ordinal(table, column.name)
    prove valid.distinct_values(described, table, column.name) == some(drawn[list].draw.sizes[at])
  }
}
