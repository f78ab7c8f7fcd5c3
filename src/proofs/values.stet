part of values

proof fn decimals_differ(a: Int, b: Int, places: Places) {
  require a != b
  claim decimal_json(a, places) != decimal_json(b, places)
}

proof fn dates_differ(a: Int, b: Int) {
  require first_day <= a <= last_day, first_day <= b <= last_day, a != b
  claim time.date_text(time.date_of_epoch_day(a)) != time.date_text(time.date_of_epoch_day(b))
  claim time.date_text(time.date_of_epoch_day(a)).size == 10
  claim time.date_text(time.date_of_epoch_day(b)).size == 10

  // A day can be read back from its date, and a date from its text.
  time.date_round_trip_from_day(a)
  time.date_round_trip_from_day(b)
  time.date_text_round_trip(time.date_of_epoch_day(a), [])
  time.date_text_round_trip(time.date_of_epoch_day(b), [])
}

proof fn timestamps_differ(a: Int, b: Int) {
  require first_day * day <= a < (last_day + 1) * day, first_day * day <= b < (last_day + 1) * day
  require a != b
  claim timestamp_json(a) != timestamp_json(b)

  // Each text shows its date and its clock in the same places.
  timestamp_reads_back(a)
  timestamp_reads_back(b)

  // Either their dates differ, or some part of their clocks does.
  if a.floor_div(day) != b.floor_div(day) { dates_differ(a.floor_div(day), b.floor_div(day)) }
}

proof fn timestamp_reads_back(seconds: Int) {
  spec text = timestamp_json(seconds)
  spec clock = seconds.floor_mod(day)
  claim text.size == 22
  claim text[1..11] == time.date_text(time.date_of_epoch_day(seconds.floor_div(day)))
  claim text[12..14] == zero_padded(clock / 3600, 2)
  claim text[15..17] == zero_padded(clock / 60 % 60, 2)
  claim text[18..20] == zero_padded(clock % 60, 2)
}
