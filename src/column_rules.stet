// What it means for a Column to be the one that the schema describes. Column.new is proved to make
// such a column, and the theorems about rows know nothing else about how it was made.
part of column

pub spec fn Column.is_as_described(self, context: Context, column: schema.Column) -> Bool {
  opaque

  @name == column.name
    and @pick.rows == context.table.rows
    and @has_the_described_values(context, column)
    and @keeps_rows_apart(context, column)
    and match column.kind.value {
      :lookup(lookup) => not column.unique and @is_lookup(context, lookup)
      :ordinal(ordinal) => not column.unique and @is_ordinal(context, ordinal)
      :reference(to) => @nulls.percent == column.null_percent and @is_reference(context, column, to)
      else => @nulls.percent == column.null_percent
    }
}

// It picks among as many values as valid.stet counts. Those are either its own, which keep to its
// options, or else the rows of its parent's table.
spec fn Column.has_the_described_values(self, context: Context, column: schema.Column) -> Bool {
  (described, table) = (context.described, context.table)
  is_distinct = column.unique or context.digit_of(column) is not none
  valid.possible_values(described, table, column, is_distinct) == some(@pick.size)
    and valid.parent_of(described, table, column) == @source.parent_place()
    and match @source {
      :values(own) => own.have_type_and_min_of(column.kind.value)
        and if column.max_length is some(most) { own.fit(most) }
      :parent(place) => column.max_length is none
        and described.has(place)
        and @pick.size == described.tables[place.table].rows
    }
}

// A unique column never repeats a pick, a serial picks in order, and a drawn column picks as its
// list says. In all three, different picks give different values, or different rows of a parent.
spec fn Column.keeps_rows_apart(self, context: Context, column: schema.Column) -> Bool {
  is_serial = column.kind.value is :serial(_)
  digit = context.digit_of(column)
  (if column.unique or is_serial { @pick.is_unique() })
    and (if is_serial { @pick.is_in_order() })
    and (if digit is some(own) { identical(@pick, Pick.drawn(own)) })
    and (if column.unique or is_serial or digit is not none {
      match @source {
        :values(own) => own.are_all_different()
        :parent(_) => column.kind.value is :reference(_)
      }
    })
}

// Its parent is the column that it names, and it leads the lookups that go through it.
spec fn Column.is_reference(
  self,
  context: Context,
  column: schema.Column,
  to: schema.Reference,
) -> Bool {
  @source is :parent(place)
    and context.described.is_at(place, to.table, to.column)
    and @pick.is_grouped() == to.grouped
    and @is_led_by(context, column)
}

// Its parent is in the table that its `via` refers to, and it lands on the same row there.
spec fn Column.is_lookup(self, context: Context, lookup: schema.Lookup) -> Bool {
  described = context.described
  described.find(context.table.name, lookup.via) returns via
    and described.column(via).kind.value is :reference(to)
    and @source is :parent(place)
    and described.is_at(place, to.table, lookup.column)
    and @is_led_by(context, described.column(via))
}

// It numbers the rows of each of its `via`'s parents, and is null where that is.
spec fn Column.is_ordinal(self, context: Context, ordinal: schema.Ordinal) -> Bool {
  (described, table) = (context.described, context.table)
  described.locate(table.name, ordinal.via) is some(via)
    and described.column(via).is_grouped()
    and valid.possible_values(described, table, described.column(via), true) is some(parents)
    and @pick.is_numbering(parents)
    and context.nulls_for(described.column(via)) == @nulls
}

// Two columns of the same size and leader pick the same rows, and are null together.
spec fn Column.is_led_by(self, context: Context, leader: schema.Column) -> Bool {
  context.pick_for(leader, @pick.size) returns pick
    and identical(pick, @pick)
    and context.nulls_for(leader) == @nulls
}
