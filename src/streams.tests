fn opened(names: [Str]) -> Streams {
  var streams = Streams()
  for name in names { streams.open(Stream(name, 0, 0, 100)) }
  streams
}

// Gives out turns of one row each until no stream is ready, and returns who had them.
fn Streams.turns(edit self) -> Text {
  var names = ""
  while @give_turn(stream => if stream.take_row() is not none { names.add(stream.name) }) {}
  names
}

test "ready streams take turns, past any that are stalled" {
  var streams = opened(["a", "b", "c"])
  streams.grant("b", 4)
  streams.grant("c", 2)
  expect streams.turns() == "bcbcbb"
  expect not streams.any_ready()

  streams.grant("b", 1)
  streams.grant("a", 1)
  expect streams.any_ready()
  expect streams.turns() == "ab"
}

test "closing a stream drops its credit and frees its name" {
  var streams = opened(["a"])
  streams.grant("a", 5)
  expect streams.open(Stream("a", 0, 0, 1)) fails :already_open

  streams.close("a")
  expect streams.grant("a", 1) fails :not_open
  expect streams.close("a") fails :not_open

  streams.open(Stream("a", 0, 0, 1))
  expect streams.turns() == ""
}

test "a thousand streams can be open at once" {
  var streams = Streams()
  for i in 0..1000 { streams.open(Stream("s{i}", 0, 0, 1)) }
  expect streams.open(Stream("more", 0, 0, 1)) fails :too_many_streams
}
