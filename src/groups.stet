// How a table's `rows` are shared among `count` groups: evenly, and in order.
import ./chance { Count }
import ./schema { RowCount }

pub inline fn group_of(row: RowCount, rows: RowCount, count: Count) -> Count {
  require row < rows

  Int(i128(row) * i128(count) / i128(rows))
}

// Returns how many rows of its group come before `row`. Each of them has added `count` to the
// remainder of the division in `group_of`.
pub fn position_in_group(row: RowCount, rows: RowCount, count: Count) -> RowCount {
  require row < rows, count > 0
  claim result <= row

  Int(i128(row) * i128(count) % i128(rows)) / count
}
