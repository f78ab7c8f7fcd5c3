test "a timestamp is written as the standard library writes it" (days: time.DayNumber, clock: u32) {
  seconds = days * day + Int(clock) % day
  var out = ""
  write_timestamp(seconds, edit out)
  expect out == "\"{Timestamp.of(Moment.from_seconds(seconds))}\""
}
