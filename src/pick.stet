// How a column chooses, for each of its table's rows, one of its `size` possible values. The choice
// depends on nothing but the Pick and the row's number.
import ./chance { Count }
import ./draw { Digit }
import ./groups { group_of, position_in_group }
import ./schema { RowCount }
import ./shuffle { Shuffle }

// What a schema asks of a column's choices.
pub type Order =
  | in_order  // Row n gets value n.
  | shuffled  // Each row gets a value that no other has.
  | grouped   // The rows are shared evenly among the values, in order.
  | random    // Each row gets any value.

pub type Pick { pub readonly rows: RowCount, pub readonly size: Count, method: Method }
  claim @rows == 0 or @size > 0
  claim if @is_unique() { @rows <= @size }
  claim if @method is :shuffled(order) { order.size == @size }
  claim if @method is :numbered(groups) { @rows <= @size and (@rows == 0 or groups > 0) }
  claim if @method is :drawn(digit) { digit.rows == @rows and digit.size == @size }

type Method =
  | in_order
  | shuffled(Shuffle)
  | grouped
  | random(key: u64)
  | numbered(groups: Count)
  | drawn(Digit)

// Returns none if there are too few values for the rows.
pub fn Pick.of(order: Order, rows: RowCount, size: Count, key: u64) -> Pick? {
  claim (result is none) == (size < if order is :grouped | :random { min(rows, 1) } else { rows })
  claim if result is some(pick) { pick.rows == rows and pick.size == size }
  claim if result is some(pick) { pick.is_unique() == (order is :in_order | :shuffled) }
  claim if result is some(pick) { pick.is_grouped() == (order is :grouped) }
  claim if result is some(pick) { pick.is_in_order() == (order is :in_order) }

  if rows > 0 and size == 0 { return none }
  if order is :in_order | :shuffled and rows > size { return none }
  method: Method = match order {
    :in_order => :in_order
    :shuffled => :shuffled(Shuffle(size, key))
    :grouped => :grouped
    :random => :random(key)
  }

  Pick { rows, size, method }
}

pub fn Pick.drawn(digit: Digit) -> Pick {
  Pick { rows: digit.rows, size: digit.size, method: :drawn(digit) }
}

// Returns the pick that numbers the rows within each of this one's groups, from 0.
pub fn Pick.numbering(self) -> Pick {
  Pick { rows: @rows, size: schema.max_number, method: :numbered(@size) }
}

pub fn Pick.is_unique(self) -> Bool { @method is :in_order | :shuffled(_) }

pub spec fn Pick.is_grouped(self) -> Bool { @method is :grouped }

pub spec fn Pick.is_in_order(self) -> Bool { @method is :in_order }

pub spec fn Pick.is_numbering(self, groups: Int) -> Bool {
  @method is :numbered(own) and own == groups
}

pub fn Pick.at(self, row: RowCount) -> Count {
  require row < @rows
  claim result < @size

  match @method {
    :in_order => row
    :shuffled(order) => order.at(row)
    :grouped => group_of(row, @rows, @size)
    :random(key) => chance.below(key, row, @size)
    :numbered(groups) => position_in_group(row, @rows, groups)
    :drawn(digit) => digit.at(row)
  }
}

pub proof fn unique_never_repeats(pick: Pick, a: RowCount, b: RowCount) {
  require pick.is_unique(), a < pick.rows, b < pick.rows, a != b
  claim pick.at(a) != pick.at(b)

  if pick.method is :shuffled(order) { shuffle.never_repeats(order, a, b) }
}

// With enough rows, a grouped pick leaves no value out, so that every order has a line.
pub proof fn grouped_leaves_none_out(pick: Pick, value: Count) {
  require pick.is_grouped(), value < pick.size <= pick.rows
  claim any row in 0..pick.rows { pick.at(row) == value }

  spec first = (value * pick.rows + pick.size - 1) / pick.size
  prove first < pick.rows and pick.at(first) == value
}
