// The possible values of a column, numbered from 0. A unique column is a shuffle of those numbers,
// so it relies on different numbers giving different values.
part proofs/values

import json
import time { Date, Timestamp }
import ./chance { Count }
import ./length
import ./schema { BadSchema, Number, ShortText }
import ./template { Template }

pub type Values =
  | integers(Span)
  | decimals(units: Span, places: Places)
  | dates(Days)
  | timestamps(Seconds)
  | listed(json_texts: List<Text>)
  | texts(Template)

pub fn Values.count(self) -> Count {
  match self {
    :integers(span) | :decimals(span, _) => span.count()
    :dates(days) => days.count()
    :timestamps(seconds) => seconds.count()
    :listed(texts) => texts.size
    :texts(form) => form.count
  }
}

// `write` never appends more bytes than this.
pub fn Values.max_size(self) -> Int {
  match self {
    :integers(_) | :decimals(_, _) => `"-0.12345678901234567"`.size
    :dates(_) | :timestamps(_) => `"2026-01-31T09:00:00Z"`.size
    :listed(texts) => texts.map(text => text.size).max() else 0
    :texts(form) => form.max_size()
  }
}

// Appends the value with the number `index`, as JSON.
pub fn Values.write(self, index: Count, edit out: Text) {
  require index < @count()
  claim out == old out + @json(index)

  match self {
    :integers(span) => out.add_int(span.at(index))
    :decimals(units, places) => write_decimal(units.at(index), places, edit out)
    :dates(days) => out.add("\"{Date.from_day_number(days.at(index))}\"")
    :timestamps(seconds) => write_timestamp(seconds.at(index), edit out)
    :listed(texts) => out.add(texts[index])
    :texts(form) => form.write(index, edit out)
  }
}

// What `write` appends.
pub spec fn Values.json(self, index: Count) -> [u8] {
  if index >= @count() { return [] }
  match self {
    :integers(span) => signed_decimal(span.min + index)
    :decimals(units, places) => decimal_json(units.min + index, places)
    :dates(days) => "\"" + time.date_text(time.date_of_epoch_day(days.min + index)) + "\""
    :timestamps(seconds) => timestamp_json(seconds.min + index)
    :listed(texts) => texts[index]
    :texts(form) => form.json(index)
  }
}

// Whether `text` is a value from the column's `min` to its `max`, if its type has those.
pub spec fn is_in_range(kind: schema.Kind, text: [u8]) -> Bool {
  match kind {
    :integer(range) => any n in range.min..=range.max { text == signed_decimal(n) }
    :decimal(range) => parse_decimal(range.min) returns low
      and parse_decimal(range.max) returns high
      and any units in low.0..=high.0 { text == decimal_json(units, low.1) }
    :date(range) => any n in time.epoch_day(range.min)..=time.epoch_day(range.max) {
      text == "\"" + time.date_text(time.date_of_epoch_day(n)) + "\""
    }
    :timestamp(range) => any seconds in range.min.to_parts().0..=range.max.to_parts().0 {
      text == timestamp_json(seconds)
    }
    else => true
  }
}

// Whether these have the type and the first value that a column asks for, if it asks for one.
pub spec fn Values.have_type_and_min_of(self, kind: schema.Kind) -> Bool {
  match kind {
    :serial(serial) => self is :integers(span) and span.min == serial.start
    :ordinal(_) => self is :integers(span) and span.min == 1
    :integer(range) => self is :integers(span) and span.min == range.min
    :decimal(range) => self is :decimals(units, places)
      and parse_decimal(range.min) returns low
      and low == (units.min, places)
    :date(range) => self is :dates(days) and days.min == time.epoch_day(range.min)
    :timestamp(range) => self is :timestamps(seconds) and seconds.min == range.min.to_parts().0
    else => true
  }
}

// Only a list can have a value twice.
pub spec fn Values.are_all_different(self) -> Bool {
  if self is :listed(texts) { texts.all_distinct(text => text) }
}

// Whether each is a string of at most `max_length` code points.
pub spec fn Values.fit(self, max_length: Int) -> Bool {
  opaque

  match self {
    :listed(texts) => every text in texts { length.fits(text, max_length) }
    :texts(form) => form.length() <= max_length
    else => false
  }
}

pub proof fn each_fits(values: Values, max_length: Int, index: Count) {
  require values.fit(max_length), index < values.count()
  claim length.fits(values.json(index), max_length)

  if values is :texts(form) { template.texts_fit(form, index) }
}

// No two numbers are written in the same way.
pub proof fn never_repeats(values: Values, a: Count, b: Count) {
  require values.are_all_different(), a < values.count(), b < values.count(), a != b
  claim values.json(a) != values.json(b)

  match values {
    :integers(_) | :listed(_) => {}
    :decimals(units, places) => decimals_differ(units.min + a, units.min + b, places)
    :dates(days) => dates_differ(days.min + a, days.min + b)
    :timestamps(seconds) => timestamps_differ(seconds.min + a, seconds.min + b)
    :texts(form) => template.never_repeats(form, a, b)
  }
}

// The numbers from `min` to `max`, including both.
pub type Span { min: Number, max: Number } where min <= max

pub fn Span.new(min: Number, max: Number) -> Span {
  if min > max { fail BadSchema { message: "min can't be over max" } }
  Span { min, max }
}

fn Span.count(self) -> Count { @max - @min + 1 }

fn Span.at(self, index: Count) -> Number {
  require index < @count()
  claim @min <= result <= @max

  @min + index
}

// These count from the start of 1970, and stay within the years 0 to 9999.
pub type Days = Span where first_day <= it.min and it.max <= last_day
pub type Seconds = Span where first_day * day <= it.min and it.max < (last_day + 1) * day

const first_day = -719_528
const last_day = 2_932_896
const day = 86_400  // in seconds

pub type Places = Int where 1 <= it <= 17

pub fn decimals(range: schema.Decimals) -> Values {
  (min, places) = parse_decimal(range.min)
  (max, max_places) = parse_decimal(range.max)
  if places != max_places {
    fail BadSchema { message: "min and max must have the same number of places" }
  }

  :decimals(Span(min, max), places)
}

// Returns the number in units of its last place, and how many places it has.
pub fn parse_decimal(text: Str) -> (Number, Places) {
  (whole, after_point) = text.trim_prefix("-").cut('.')
  if after_point is some(fraction)
      and whole.size > 0
      and fraction.size > 0
      and whole.size + fraction.size <= 18
      and "{whole}{fraction}".parse_digits_max(10, schema.max_number) is some(units) {
    return (if text.starts_with("-") { -units } else { units }, fraction.size)
  }

  fail BadSchema { message: `min and max must look like "-12.50", with up to 18 digits` }
}

// A decimal is sent as a string, since many readers of JSON would round a number.
fn write_decimal(units: Number, places: Places, edit out: Text) {
  claim out == old out + decimal_json(units, places)

  one = 10.pow(places)
  out.add(if units < 0 { "\"-" } else { "\"" })
  out.add("{units.abs() / one}.")
  out.add_padded(units.abs() % one, places)
  out.push('"')
}

spec fn decimal_json(units: Int, places: Places) -> [u8] {
  one = 10.power(places)
  size = if units < 0 { -units } else { units }
  (if units < 0 { "\"-" } else { "\"" })
    + signed_decimal(size / one)
    + "."
    + zero_padded(size % one, places)
    + "\""
}

spec fn timestamp_json(seconds: Int) -> [u8] {
  date = time.date_text(time.date_of_epoch_day(seconds.floor_div(day)))
  clock = seconds.floor_mod(day)
  "\""
    + date
    + "T"
    + zero_padded(clock / 3600, 2)
    + ":"
    + zero_padded(clock / 60 % 60, 2)
    + ":"
    + zero_padded(clock % 60, 2)
    + "Z\""
}

// Timestamp's own `text` is the same, but has no claims for a proof to use.
fn write_timestamp(seconds: Int, edit out: Text) {
  require first_day * day <= seconds < (last_day + 1) * day
  claim out == old out + timestamp_json(seconds)

  clock = seconds.floor_mod(day)
  out.add("\"{Date.from_day_number(seconds.floor_div(day))}T")
  out.add_padded(clock / 3600, 2)
  out.push(':')
  out.add_padded(clock / 60 % 60, 2)
  out.push(':')
  out.add_padded(clock % 60, 2)
  out.add("Z\"")
}

pub fn timestamps(range: schema.Timestamps) -> Values {
  :timestamps(Span(whole_seconds(range.min), whole_seconds(range.max)))
}

fn whole_seconds(timestamp: Timestamp) -> Number {
  (seconds, nanoseconds) = timestamp.to_parts()
  if nanoseconds != 0 {
    fail BadSchema { message: "min and max must be whole seconds" }
  }

  seconds
}

// Listing a choice twice makes it twice as likely, but gives a unique column no more to use.
pub fn choices(texts: [ShortText], is_distinct: Bool) -> Values {
  claim result.count() == if is_distinct { Set.of(texts).size } else { texts.size }
  claim if is_distinct { result.are_all_different() }
  claim result is :listed(quoted) and every one in quoted {
    any text in texts { json.text_at(one, 0) == some(text.bytes) }
  }

  if is_distinct { :listed(quote_all(Set.of(texts).keys())) } else { :listed(quote_all(texts)) }
}

fn quote_all(texts: [ShortText]) -> List<Text> {
  claim result.size == texts.size
  claim every i in 0..texts.size { json.text_at(result[i], 0) == some(texts[i].bytes) }
  claim if texts.all_distinct(text => text) { result.all_distinct(text => text) }

  texts.map(text => json.quote(text))
}
