// The possible values of a column, numbered from 0. A unique column is a shuffle of those numbers,
// so it relies on different numbers giving different values.
import json
import time { Date, Timestamp }
import ./chance { Count }
import ./schema { BadSchema, Number, ShortText }
import ./template { Template }

pub type Values =
  | integers(Span)
  | decimals(units: Span, places: Places)
  | dates(days: Span)
  | timestamps(seconds: Span)
  | listed(json_texts: List<Text>)
  | texts(Template)

pub fn Values.count(self) -> Count {
  match self {
    :integers(span) | :decimals(span, _) | :dates(span) | :timestamps(span) => span.count()
    :listed(texts) => texts.size
    :texts(form) => form.count
  }
}

// Appends the value with the number `index`, as JSON.
pub fn Values.write(self, index: Count, edit out: Text) {
  require index < @count()

  match self {
    :integers(span) => out.add_int(span.at(index))
    :decimals(units, places) => write_decimal(units.at(index), places, edit out)
    :dates(days) => out.add("\"{Date.from_day_number(days.at(index))}\"")
    :timestamps(seconds) => out.add("\"{Timestamp.of(Moment.from_seconds(seconds.at(index)))}\"")
    :listed(texts) => out.add(texts[index])
    :texts(form) => form.write(index, edit out)
  }
}

// The numbers from `min` to `max`, including both.
pub type Span { min: Number, max: Number } where min <= max

pub fn Span.new(min: Number, max: Number) -> Span {
  if min > max { fail BadSchema { message: "min can't be over max" } }
  Span { min, max }
}

fn Span.count(self) -> Count { @max - @min + 1 }

fn Span.at(self, index: Count) -> Number {
  require index < @count()
  claim @min <= result <= @max

  @min + index
}

pub type Places = Int where 1 <= it <= 17

pub fn decimals(range: schema.Decimals) -> Values {
  (min, places) = parse_decimal(range.min)
  (max, max_places) = parse_decimal(range.max)
  if places != max_places {
    fail BadSchema { message: "min and max must have the same number of places" }
  }

  :decimals(Span(min, max), places)
}

// Returns the number in units of its last place, and how many places it has.
fn parse_decimal(text: Str) -> (Number, Places) {
  (whole, after_point) = text.trim_prefix("-").cut('.')
  if after_point is some(fraction)
      and whole.size > 0
      and fraction.size > 0
      and whole.size + fraction.size <= 18
      and "{whole}{fraction}".parse_digits(10) is some(units) {
    return (if text.starts_with("-") { -units } else { units }, fraction.size)
  }

  fail BadSchema { message: `min and max must look like "-12.50", with up to 18 digits` }
}

// A decimal is sent as a string, since many readers of JSON would round a number.
fn write_decimal(units: Number, places: Places, edit out: Text) {
  one = 10.pow(places)
  out.add(if units < 0 { "\"-" } else { "\"" })
  out.add("{units.abs() / one}.")
  out.add_padded(units.abs() % one, places)
  out.push('"')
}

pub fn timestamps(range: schema.Timestamps) -> Values {
  :timestamps(Span(whole_seconds(range.min), whole_seconds(range.max)))
}

fn whole_seconds(timestamp: Timestamp) -> Number {
  (seconds, nanoseconds) = timestamp.to_parts()
  if nanoseconds != 0 {
    fail BadSchema { message: "min and max must be whole seconds" }
  }

  seconds
}

// Listing a choice twice makes it twice as likely, but gives a unique column no more to use.
pub fn choices(texts: [ShortText], is_unique: Bool) -> Values {
  quoted = texts.map(text => json.quote(text))
  :listed(if is_unique { Set.of(quoted).keys() } else { quoted })
}
