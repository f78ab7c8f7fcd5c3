// How a table's `rows` are shared among `count` groups: evenly, and in order.
import ./chance { Count }
import ./schema { RowCount }

pub inline fn group_of(row: RowCount, rows: RowCount, count: Count) -> Count {
  require row < rows
  claim result == row * count / rows
  claim if count > 0 { result < count }

  Int(i128(row) * i128(count) / i128(rows))
}

// Returns how many rows of its group come before `row`. Each of them has added `count` to the
// remainder of the division in `group_of`.
pub fn position_in_group(row: RowCount, rows: RowCount, count: Count) -> RowCount {
  require row < rows, count > 0
  claim result == row * count % rows / count
  claim result <= row and result * count < rows

  Int(i128(row) * i128(count) % i128(rows)) / count
}

// No two rows of a group have the same position.
pub proof fn positions_differ(a: RowCount, b: RowCount, rows: RowCount, count: Count) {
  require a < rows, b < rows, a != b, count > 0
  require group_of(a, rows, count) == group_of(b, rows, count)
  claim position_in_group(a, rows, count) != position_in_group(b, rows, count)
}

// A row's group has just `position_in_group` rows before it, and they're the ones next to it.
pub proof fn position_counts_rows(row: RowCount, earlier: RowCount, rows: RowCount, count: Count) {
  require earlier <= row < rows, count > 0
  claim (group_of(earlier, rows, count) == group_of(row, rows, count))
    == (row - earlier <= position_in_group(row, rows, count))
}
