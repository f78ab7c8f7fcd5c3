// Gives each row a combination of several columns' values that no other row of its group has. A
// table whose list has no grouped reference is one group.
//
// The combinations are numbered, and each group shuffles those numbers in its own way. A row takes
// the number at its position in the group, and each column takes one digit of it, in the base of
// its size. A column needs none of the others' values, so a long list costs no more for each cell.
part proofs/draw

import ./chance { Count }
import ./groups { group_of, position_in_group }
import ./name { Name }
import ./schema { RowCount }
import ./shuffle

pub type Draw {
  pub readonly rows: RowCount,
  pub readonly groups: Count,
  pub readonly sizes: List<Count>,  // How many values each column has.
  key: u64,
}
  claim @rows <= @groups * product(@sizes)

// Returns none if there are too few combinations for the rows.
pub fn Draw.of(rows: RowCount, groups: Count, take sizes: List<Count>, key: u64) -> Draw? {
  claim (result is none) == (groups * product(old sizes) < rows)
  claim if result is some(draw) {
    draw.rows == rows and draw.groups == groups and draw.sizes == old sizes
  }

  if i128(groups) * i128(count_combinations(sizes)) < rows { return none }
  Draw { rows, groups, sizes, key }
}

pub spec fn product(sizes: [Count]) -> Int {
  claim result >= 0

  last = sizes.last() else return 1
  product(sizes[..sizes.size - 1]) * last
}

// It stops at the most that a Count can hold, which is more than any table has rows.
pub fn count_combinations(sizes: [Count]) -> Count {
  claim result == min(product(sizes), chance.max_count)

  var count: Count = 1
  for size in sizes { count = Int(min(i128(count) * i128(size), chance.max_count)) }

  count
}

// All that one column needs of its Draw.
pub type Digit {
  pub readonly rows: RowCount,
  pub readonly size: Count,
  groups: Count,
  combinations: Count,
  order_key: u64,
  unit: Count,  // What a 1 in this digit is worth.
  value_key: u64,
}
  claim @rows <= @groups * @combinations
  claim @rows == 0 or (@size > 0 and @unit > 0)

pub fn Draw.digit(self, column: Size) -> Digit {
  require column < @sizes.size
  claim result.rows == @rows and result.size == @sizes[column]

  proof products_join(@sizes[..column + 1], @sizes[column + 1..])
  Digit {
    rows: @rows,
    size: @sizes[column],
    groups: @groups,
    combinations: count_combinations(@sizes),
    order_key: chance.bits(@key, 0),
    unit: count_combinations(@sizes[..column]),
    value_key: chance.bits(@key, column + 1),
  }
}

// Returns the number of the column's value. With more combinations than a Count can hold, the high
// digits are small or 0, so each digit is shuffled over all of its column's values, by a key made
// from the digits below it. Two numbers have the same key for the lowest digit in which they
// differ, so they still give that column different values.
pub fn Digit.at(self, row: RowCount) -> Count {
  require row < @rows
  claim result < @size

  number = @combination(row)
  shuffle.one_off(@size, chance.bits(@value_key, number % @unit), number / @unit % @size)
}

fn Digit.combination(self, row: RowCount) -> Count {
  require row < @rows
  claim result < @combinations

  key = chance.bits(@order_key, group_of(row, @rows, @groups))
  shuffle.one_off(@combinations, key, position_in_group(row, @rows, @groups))
}

// Two rows of a group have different values in some column.
pub proof fn never_repeats(draw: Draw, a: RowCount, b: RowCount) {
  require a < draw.rows, b < draw.rows, a != b
  require group_of(a, draw.rows, draw.groups) == group_of(b, draw.rows, draw.groups)
  claim any column in 0..draw.sizes.size { draw.digit(column).at(a) != draw.digit(column).at(b) }

  // They have different positions, so they get different numbers, which differ in some digit.
  groups.positions_differ(a, b, draw.rows, draw.groups)
  digit = draw.digit(0)
  shuffle.one_off_never_repeats(
    digit.combinations,
    chance.bits(digit.order_key, group_of(a, draw.rows, draw.groups)),
    position_in_group(a, draw.rows, draw.groups),
    position_in_group(b, draw.rows, draw.groups),
  )
  prove digit.combination(a) != digit.combination(b)
  prove digit.combination(a) < product(draw.sizes) and digit.combination(b) < product(draw.sizes)
  digits_differ(draw, a, b, draw.sizes.size)
}

// A Draw, and the names of its columns.
pub data DrawnList { names: List<Name>, draw: Draw } where names.size == draw.sizes.size

// Returns none if no list draws the column.
pub fn find_digit(lists: [DrawnList], column: Name) -> Digit? {
  claim never panics

  list = try lists.first_where(list => list.names.has(column))
  list.draw.digit(try list.names.find(column))
}
