fn draw_of(rows: RowCount, groups: Count, sizes: [Count], key: u64 = 7) -> Draw {
  Draw.of(rows, groups, sizes, key) else panic("there are too few combinations")
}

fn Draw.combinations(self, first: RowCount, count: Size) -> List<List<Int>> {
  digits = List.filled_by(@sizes.size, column => @digit(column))
  List.filled_by(count, i => digits.map(digit => Int(digit.at(first + i))))
}

type Few = Int where 1 <= it <= 6

test "each group can use up all of its combinations, and no more" (
  groups: Few,
  sizes: [Few; 3],
  key: u64,
) {
  counts: List<Count> = [sizes[0], sizes[1], sizes[2]]
  each_group = sizes[0] * sizes[1] * sizes[2]
  rows = groups * each_group
  expect Draw.of(rows + 1, groups, counts, key) is none
  for group in draw_of(rows, groups, counts, key).combinations(0, rows).chunks(each_group) {
    expect Set.of(group).size == each_group
    expect group.all(
      values => values[0] < sizes[0] and values[1] < sizes[1] and values[2] < sizes[2]
    )
  }
}

const huge = 1_999_999_999_999_999_999

test "every column is spread over all its values, however many combinations there are" {
  sizes = each<List<Count>>(
    [100, 100, 100],
    [10, huge],
    [huge, 10],
    [huge, huge, huge],
    List.filled(30, Count(10)),
  )
  groups = each(1, 2000)
  rows = draw_of(4000, groups, sizes).combinations(0, 4000)
  for column, size in sizes {
    for tenth in 0..10 {
      expect 320 < rows.count(values => i128(values[column]) * 10 / size == tenth) < 480
    }
  }
}

test "columns don't follow each other, or the row's number" {
  rows = draw_of(4000, 1, each<List<Count>>([1000, 1000], [huge, 1000, 1000])).combinations(0, 4000)
  last = rows[0].size - 1
  expect Set.of(rows.map(values => (values[last] - values[last - 1]).floor_mod(1000))).size > 950
  steps = List.filled_by(3999, i => (rows[i + 1][last] - rows[i][last]).floor_mod(1000))
  expect Set.of(steps).size > 950
}

test "groups get unrelated combinations" {
  var orders = Map<List<List<Int>>, Int>()
  for group in draw_of(9600, 2400, [2, 2]).combinations(0, 9600).chunks(4) {
    orders.increment(copy group)
  }

  expect orders.size == 24
  expect orders.all((_, times) => 60 < times < 140)
  expect Set.of(draw_of(20_000, 10_000, [huge]).combinations(0, 20_000)).size == 20_000
}
