import ./schema

fn Stream.take_all(edit self) -> List<Int> {
  var rows = List<Int>()
  while @take_row() is some(row) { rows.push(row) }
  rows
}

test "a stream sends only as many rows as it has credit for" {
  var stream = Stream("s", 0, 10, 20)
  expect stream.take_all() == []

  stream.grant(2)
  stream.grant(0)
  stream.grant(1)
  expect stream.take_all() == [10, 11, 12]
  expect not stream.is_finished()
}

test "any amount of credit stops at the stream's end" {
  var stream = Stream("s", 0, schema.max_number - 2, schema.max_number)
  stream.grant(Int.max_value())
  stream.grant(Int.max_value())
  expect stream.take_all() == [schema.max_number - 2, schema.max_number - 1]
  expect stream.is_finished()
}
