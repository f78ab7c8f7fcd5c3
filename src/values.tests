test "a timestamp is written as the standard library writes it" (days: time.DayNumber, clock: u32) {
  seconds = days * day + Int(clock) % day
  var out = ""
  write_timestamp(seconds, edit out)
  expect out == "\"{Timestamp.of(Moment.from_seconds(seconds))}\""
}

// The claims on counting decimals take `parse_decimal` as given.
test "a decimal reads back as it was written" (units: Number, places: Places) {
  var out = ""
  write_decimal(units, places, edit out)
  expect parse_decimal(out.trim_chars("\"")) == (units, places)
}
