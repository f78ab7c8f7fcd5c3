// Turns a column's description into the means of working out its cells.
part column_rules

import ./chance { Count }
import ./draw { Digit, DrawnList }
import ./fit
import ./name { Name }
import ./pick { Order, Pick }
import ./schema { BadSchema, Percent, Place, RowCount, Schema }
import ./template
import ./valid
import ./values { Span, Values }

pub type Column {
  pub readonly name: Name,
  pub readonly pick: Pick,
  pub readonly source: Source,
  nulls: Nulls,
}
  claim if @source is :values(own) { @pick.size == own.count() }

// What a column picks from: values of its own, or the rows of the table that its parent is in.
pub type Source = values(Values) | parent(Place)

fn Source.size(self, described: Schema) -> Count {
  match self {
    :values(own) => own.count()
    :parent(place) => described.tables[place.table].rows
  }
}

pub spec fn Source.parent_place(self) -> Place? {
  if self is :parent(place) { place } else { none }
}

type Nulls { percent: Percent, key: u64 }

pub fn Column.is_null(self, row: RowCount) -> Bool {
  claim if @nulls.percent == 0 { not result }

  @nulls.percent > 0 and chance.below(@nulls.key, row, 100) < @nulls.percent
}

pub fn Column.is_all_null(self) -> Bool { @nulls.percent == 100 }

// All that a table's columns are made from, apart from their own descriptions.
pub data Context { described: read Schema, table: read schema.Table, drawn: [DrawnList] }

fn Context.find(self, name: Name) -> read schema.Column {
  @described.column(@described.find(@table.name, name))
}

// Returns none if no list draws the column.
fn Context.digit_of(self, column: schema.Column) -> Digit? { draw.find_digit(@drawn, column.name) }

// If a list draws the column, then it's one that may be drawn, and its digit has the right size.
pub spec fn Context.digit_matches(self, column: schema.Column) -> Bool {
  opaque

  digit = @digit_of(column) else return true
  digit.rows == @table.rows
    and valid.possible_values(@described, @table, column, true) == some(digit.size)
    and not column.unique
    and not column.is_grouped()
    and column.kind.value is not :serial(_) | :lookup(_) | :ordinal(_)
}

// The second part is for a `via`, which is found by its table's name.
pub spec fn Context.digits_match_columns(self) -> Bool {
  (every column in @table.columns { @digit_matches(column) }) and every name: Name {
    if @described.locate(@table.name, name) is some(via) { @digit_matches(@described.column(via)) }
  }
}

pub fn Column.new(context: Context, column: schema.Column) -> Column {
  proved require context.digits_match_columns() and context.digit_matches(column)
  claim succeeds == valid.is_valid_column(context.described, context.table, column)
  claim if succeeds { result.is_as_described(context, column) }

  match column.kind.value {
    :lookup(lookup) => lookup_column(context, column, lookup.via)
    :ordinal(ordinal) => ordinal_column(context, column, ordinal.via)
    else => leading_column(context, column)
  }
}

// A leader makes its own picks, and has its own nulls. Lookups and ordinals follow those of a
// `via`.
fn leading_column(context: Context, column: schema.Column) -> Column {
  proved require column.kind.value is not :lookup(_) | :ordinal(_)
  proved require context.digit_matches(column)
  claim succeeds == valid.is_valid_column(context.described, context.table, column)
  claim if succeeds { result.is_as_described(context, column) }

  // A drawn column's values are counted without their repeats, but valid.stet counts those too.
  proof valid.repeats_only_add(context.described, context.table, column)
  is_distinct = column.unique or context.digit_of(column) is not none
  source = source_of(context.described, context.table, column, is_distinct)
  pick = context.pick_for(column, source.size(context.described))
  Column { name: column.name, pick, source, nulls: context.nulls_for(column) }
}

// A lookup makes the same picks as its reference, so that it lands on the same row.
fn lookup_column(context: Context, column: schema.Column, via_name: Name) -> Column {
  proved require column.kind.value is :lookup(lookup) and lookup.via == via_name
  proved require context.digits_match_columns() and context.digit_matches(column)
  claim succeeds == valid.is_valid_column(context.described, context.table, column)
  claim if succeeds { result.is_as_described(context, column) }

  source = source_of(context.described, context.table, column, is_distinct: false)
  refuse_own_options("a lookup", column)
  via = context.find(via_name)

  // Even if a list draws the reference, it picks among the same rows. The proof is slow without
  // this.
  prove context.digit_matches(via)
  prove if context.digit_of(via) is some(digit) {
    digit.rows == context.table.rows and digit.size == source.size(context.described)
  }

  pick = context.pick_for(via, source.size(context.described))
  Column { name: column.name, pick, source, nulls: context.nulls_for(via) }
}

// An ordinal numbers the rows that its reference gives to each parent.
fn ordinal_column(context: Context, column: schema.Column, via_name: Name) -> Column {
  proved require column.kind.value is :ordinal(ordinal) and ordinal.via == via_name
  proved require context.digits_match_columns() and context.digit_matches(column)
  claim succeeds == valid.is_valid_column(context.described, context.table, column)
  claim if succeeds { result.is_as_described(context, column) }

  source = source_of(context.described, context.table, column, is_distinct: false)
  refuse_own_options("an ordinal", column)
  via = context.find(via_name)
  if not via.is_grouped() {
    fail BadSchema { message: "{via_name} isn't a grouped reference" }
  }

  parents = context.pick_for(via, count_distinct(context.described, context.table, via))
  Column { name: column.name, pick: parents.numbering(), source, nulls: context.nulls_for(via) }
}

fn refuse_own_options(what: Str, column: schema.Column) {
  if column.unique { fail BadSchema { message: "{what} can't be unique" } }
  if column.null_percent > 0 {
    fail BadSchema { message: "{what} can't have nulls of its own" }
  }
}

fn Context.pick_for(self, leader: schema.Column, size: Count) -> Pick {
  claim succeeds == (@digit_of(leader) is not none or valid.can_fill(leader, @table.rows, size))

  if @digit_of(leader) is some(digit) { return Pick.drawn(digit) }
  key = chance.column_key(@described.seed, @table.name, leader.name)
  Pick.of(order_of(leader), @table.rows, size, key)
    else fail BadSchema { message: "too few possible values: {size} for {@table.rows} rows" }
}

fn Context.nulls_for(self, leader: schema.Column) -> Nulls {
  Nulls {
    percent: leader.null_percent,
    key: chance.column_key(@described.seed, @table.name, "{leader.name} is null"),
  }
}

fn order_of(column: schema.Column) -> Order {
  match column.kind.value {
    :serial(_) => :in_order
    :reference(to) if to.grouped => {
      if column.unique {
        fail BadSchema { message: "it can't be both grouped and unique" }
      }

      :grouped
    }
    else => if column.unique { :shuffled } else { :random }
  }
}

// Returns how many values the column would have to choose from if it were unique.
pub fn count_distinct(described: Schema, table: schema.Table, column: schema.Column) -> Count {
  claim valid.possible_values(described, table, column, true)
    == if succeeds { some(result) } else { none }

  source_of(described, table, column, is_distinct: true).size(described)
}

// With `is_distinct`, a choice's repeats are left out.
fn source_of(
  described: Schema,
  table: schema.Table,
  column: schema.Column,
  is_distinct: Bool,
) -> Source {
  claim succeeds == (valid.possible_values(described, table, column, is_distinct) is not none)
  claim if succeeds {
    valid.parent_of(described, table, column) == result.parent_place()
  }

  claim if succeeds {
    valid.possible_values(described, table, column, is_distinct) == some(result.size(described))
  }

  claim if succeeds and result is :values(own) {
    own.have_type_and_min_of(column.kind.value) and if is_distinct { own.are_all_different() }
  }

  claim if succeeds and column.max_length is some(most) { result is :values(own) and own.fit(most) }

  if column.max_length is some(max_length) {
    return :values(fit.values_within(column.kind.value, max_length, is_distinct, table.rows))
  }

  match column.kind.value {
    :serial(serial) => :values(:integers(Span(serial.start, schema.max_number)))
    :integer(range) => :values(:integers(Span(range.min, range.max)))
    :decimal(range) => :values(values.decimals(range))
    :boolean => :values(:listed(["false", "true"]))
    :date(range) => :values(:dates(Span(range.min.day_number(), range.max.day_number())))
    :timestamp(range) => :values(values.timestamps(range))
    :choice(choice) => :values(values.choices(choice.values, is_distinct))
    :pattern(text) => :values(:texts(template.pattern(text.pattern)))
    :uuid => :values(:texts(template.uuid()))
    :first_name => :values(:texts(template.first_name()))
    :last_name => :values(:texts(template.last_name()))
    :full_name => :values(:texts(template.full_name()))
    :email => :values(:texts(template.email()))
    :ordinal(_) => :values(:integers(Span(1, schema.max_number)))
    :reference(to) => :parent(described.find(to.table, to.column))
    :lookup(lookup) => {
      :reference(to) = described.column(described.find(table.name, lookup.via)).kind.value
        else fail BadSchema { message: "{lookup.via} isn't a reference" }
      :parent(described.find(to.table, lookup.column))
    }
  }
}
