// How a column chooses, for each of its table's rows, one of its `size` possible values. The choice
// depends on nothing but the Pick and the row's number.
import ./chance { Count }
import ./schema { RowCount }

// What a schema asks of a column's choices.
pub type Order =
  | in_order  // Row n gets value n.
  | random    // Each row gets any value.

pub type Pick { pub readonly rows: RowCount, pub readonly size: Count, method: Method }
  claim @rows == 0 or @size > 0
  claim if @method is :in_order { @rows <= @size }

type Method = in_order | random(key: u64)

// Returns none if there are too few values for the rows.
pub fn Pick.of(order: Order, rows: RowCount, size: Count, key: u64) -> Pick? {
  claim (result is none) == (size < if order is :random { min(rows, 1) } else { rows })
  claim if result is some(pick) { pick.rows == rows and pick.size == size }

  if rows > 0 and size == 0 { return none }
  if order is :in_order and rows > size { return none }
  method: Method = match order {
    :in_order => :in_order
    :random => :random(key)
  }

  Pick { rows, size, method }
}

pub fn Pick.at(self, row: RowCount) -> Count {
  require row < @rows
  claim result < @size

  match @method {
    :in_order => row
    :random(key) => chance.below(key, row, @size)
  }
}
