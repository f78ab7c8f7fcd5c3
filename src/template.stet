// Text that's made of fixed parts and of slots, each of which is filled with one of its options.
import json
import ./chance { Count }
import ./people
import ./schema { BadSchema }

// The text has to split into its slots in only one way, or two numbers could give the same text.
pub type Template { parts: List<Part>, pub readonly count: Count }

type Part = fixed(escaped: Text) | slot(Slot)

type Slot =
  | digit
  | letter
  | hex_digit
  | uuid_variant
  | first_name
  | last_name
  | lower_first_name
  | lower_last_name
  | mail_domain

const digits: List<Text> = characters("0123456789")
const letters: List<Text> = characters("ABCDEFGHIJKLMNOPQRSTUVWXYZ")
const hex_digits: List<Text> = characters("0123456789abcdef")
const uuid_variants: List<Text> = characters("89ab")

fn characters(text: Str) -> List<Text> { text.char_list().map(c => "{c}") }

fn Slot.options(self) -> [Text] {
  match self {
    :digit => digits
    :letter => letters
    :hex_digit => hex_digits
    :uuid_variant => uuid_variants
    :first_name => people.first_names
    :last_name => people.last_names
    :lower_first_name => people.lower_first_names
    :lower_last_name => people.lower_last_names
    :mail_domain => people.mail_domains
  }
}

// A template with more texts than a Count can hold uses only that many, which is still more than
// any table has rows.
fn Template.new(take parts: List<Part>) -> Template {
  var count: Count = 1
  for part in parts {
    if part is :slot(slot) {
      count = Int(min(i128(count) * i128(slot.options().size), chance.max_count))
    }
  }

  Template { parts, count }
}

// In a pattern, # is a digit, ? is a capital letter, and \ makes the next character an ordinary
// one.
pub fn pattern(text: Str) -> Template {
  var parts = List<Part>(), is_escaped = false
  for c in text.chars {
    match c {
      '#' if not is_escaped => parts.push(:slot(:digit))
      '?' if not is_escaped => parts.push(:slot(:letter))
      '\\' if not is_escaped => {}
      else => parts.push(fixed("{c}"))
    }

    is_escaped = c == '\\' and not is_escaped
  }

  if is_escaped { fail BadSchema { message: `the pattern ends in a lone \` } }
  Template(parts)
}

fn fixed(text: Str) -> Part {
  quoted = json.quote(text)
  :fixed(quoted[1..quoted.size - 1])
}

pub fn uuid() -> Template {
  Template("xxxxxxxx-xxxx-4xxx-yxxx-xxxxxxxxxxxx".char_list().map(c => match c {
    'x' => Part.slot(:hex_digit)
    'y' => Part.slot(:uuid_variant)
    else => fixed("{c}")
  }))
}

pub fn first_name() -> Template { Template([:slot(:first_name)]) }

pub fn last_name() -> Template { Template([:slot(:last_name)]) }

pub fn full_name() -> Template {
  Template([:slot(:first_name), fixed(" "), :slot(:last_name)])
}

pub fn email() -> Template {
  name: List<Part> = [:slot(:lower_first_name), fixed("."), :slot(:lower_last_name)]
  Template(name + List.filled(5, Part.slot(:digit)) + [fixed("@"), :slot(:mail_domain)])
}

// Appends the text with the number `index`, as JSON. Each slot takes one digit of the index, in the
// base of its options. The digit is rotated by a hash of those before it, so that a long template
// looks random even after the index has run out. Two indexes have the same hash up to the first
// digit in which they differ, so their texts differ in that slot.
pub fn Template.write(self, index: Count, edit out: Text) {
  require index < @count

  var rest = index, hash: u64 = 0
  out.push('"')
  for part in @parts {
    match part {
      :fixed(escaped) => out.add(escaped)
      :slot(slot) => {
        options = slot.options()
        digit = rest % options.size
        out.add(options[(digit + chance.below(hash, 0, options.size)) % options.size])
        rest /= options.size
        hash = chance.bits(hash, digit + 1)
      }
    }
  }

  out.push('"')
}
