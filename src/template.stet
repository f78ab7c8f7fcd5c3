// Text that's made of fixed parts and of slots, each of which is filled with one of its options.
part proofs/template

import json
import ./chance { Count }
import ./length
import ./people
import ./schema { BadSchema }
import ./shortlist { NameLength, Shortlist }
import ./words

pub type Template { parts: List<Part>, pub readonly count: Count }
  claim @count == min(combinations(@parts), chance.max_count)

type Part = fixed(Character) | slot(Slot)

type Character { escaped: Text }
  claim length.piece_fits(@escaped, 1)

type Slot =
  | digit
  | letter
  | hex_digit
  | uuid_variant
  | first_name
  | last_name
  | lower_first_name
  | lower_last_name
  | mail_domain
  | short_name(Shortlist)

const digits: List<Text> = characters("0123456789")
const letters: List<Text> = characters("ABCDEFGHIJKLMNOPQRSTUVWXYZ")
const hex_digits: List<Text> = characters("0123456789abcdef")
const uuid_variants: List<Text> = characters("89ab")

fn characters(text: Str) -> List<Text> { text.char_list().map(c => "{c}") }

fn Slot.options(self) -> [Text] {
  claim result.size == @option_count() and words.prefix_free(result)

  match self {
    :digit => digits
    :letter => letters
    :hex_digit => hex_digits
    :uuid_variant => uuid_variants
    :first_name => people.first_names
    :last_name => people.last_names
    :lower_first_name => people.lower_first_names
    :lower_last_name => people.lower_last_names
    :mail_domain => people.mail_domains
    :short_name(short) => short.names()
  }
}

// Options are ASCII, so this counts both bytes and code points.
fn Slot.longest(self) -> NameLength {
  match self {
    :digit | :letter | :hex_digit | :uuid_variant => 1
    :first_name | :lower_first_name => 7
    :last_name | :lower_last_name => 9
    :mail_domain => 11
    :short_name(short) => short.longest()
  }
}

spec fn Slot.option_count(self) -> Int {
  match self {
    :digit => 10
    :letter => 26
    :hex_digit => 16
    :uuid_variant => 4
    :first_name | :last_name | :lower_first_name | :lower_last_name => 64
    :mail_domain => 3
    :short_name(short) => short.count
  }
}

// How many ways there are to fill the slots.
spec fn combinations(parts: [Part]) -> Int {
  claim result >= 1

  first = parts.first() else return 1
  if first is :slot(slot) {
    slot.option_count() * combinations(parts[1..])
  } else {
    combinations(parts[1..])
  }
}

// A template with more texts than a Count can hold uses only that many, which is still more than
// any table has rows.
fn Template.new(take parts: List<Part>) -> Template {
  claim identical(result.parts, old parts)

  var count: Count = 1
  for at, part in reverse parts {
    // It counts from the last part, as `combinations` does.
    invariant count == min(combinations(parts[at..]), chance.max_count)

    if part is :slot(slot) {
      count = Int(min(i128(count) * i128(slot.options().size), chance.max_count))
    }
  }

  Template { parts, count }
}

// In a pattern, # is a digit, ? is a capital letter, and \ makes the next character an ordinary
// one.
pub fn pattern(text: Str) -> Template {
  spec texts = pattern_texts(text.char_list(), false)
  claim succeeds == (texts > 0)
  claim if succeeds { result.count == min(texts, chance.max_count) }
  claim if succeeds { result.length() == pattern_length(text.char_list(), false) }

  chars = text.char_list()
  var parts = List<Part>(), is_escaped = false
  for at, c in chars {
    invariant combinations(parts) * pattern_texts(chars[at..], is_escaped) == texts
    invariant length_of(parts) + pattern_length(chars[at..], is_escaped)
      == pattern_length(chars, false)

    spec before = parts
    match c {
      '#' if not is_escaped => parts.push(:slot(:digit))
      '?' if not is_escaped => parts.push(:slot(:letter))
      '\\' if not is_escaped => {}
      else => parts.push(fixed(c))
    }

    proof joined(before, parts[before.size..])
    is_escaped = c == '\\' and not is_escaped
  }

  if is_escaped { fail BadSchema { message: `the pattern ends in a lone \` } }
  Template(parts)
}

// How many texts fit a pattern, or 0 if it ends in a lone \.
pub spec fn pattern_texts(chars: [Char], is_escaped: Bool) -> Int {
  claim result >= 0

  first = chars.first() else return if is_escaped { 0 } else { 1 }
  if is_escaped { return pattern_texts(chars[1..], false) }
  match first {
    '#' => 10 * pattern_texts(chars[1..], false)
    '?' => 26 * pattern_texts(chars[1..], false)
    else => pattern_texts(chars[1..], first == '\\')
  }
}

// How many characters a pattern's texts have.
pub spec fn pattern_length(chars: [Char], is_escaped: Bool) -> Int {
  first = chars.first() else return 0
  if first == '\\' and not is_escaped { return pattern_length(chars[1..], true) }
  1 + pattern_length(chars[1..], false)
}

fn fixed(c: Char) -> Part {
  claim result is :fixed(_)

  quoted = json.quote("{c}")
  :fixed(Character { escaped: quoted[1..quoted.size - 1] })
}

// As a constant, it's counted when the program is built, which is too long a loop for a proof.
const uuid_template = Template("xxxxxxxx-xxxx-4xxx-yxxx-xxxxxxxxxxxx".char_list().map(c => match c {
  'x' => Part.slot(:hex_digit)
  'y' => Part.slot(:uuid_variant)
  else => fixed(c)
}))

pub fn uuid() -> Template {
  claim result.count == chance.max_count and result.length() == 36

  uuid_template
}

pub fn first_name() -> Template {
  claim result.count == 64 and result.length() == 7

  Template([:slot(:first_name)])
}

pub fn last_name() -> Template {
  claim result.count == 64 and result.length() == 9

  Template([:slot(:last_name)])
}

pub fn full_name() -> Template {
  claim result.count == 4096 and result.length() == 17

  Template([:slot(:first_name), fixed(' '), :slot(:last_name)])
}

// The part of an e-mail address that's made from a name, as in zoe.kim.
pub fn mailbox() -> Template {
  claim result.count == 4096 and result.length() == 17

  Template([:slot(:lower_first_name), fixed('.'), :slot(:lower_last_name)])
}

pub fn email() -> Template {
  claim result.count == 1_228_800_000 and result.length() == 34

  address(mailbox())
}

// What follows the mailbox, as in 12345@example.com. It always has the same length.
pub const address_ending =
  Template(List.filled(5, Part.slot(:digit)) + [fixed('@'), :slot(:mail_domain)])

// The e-mail addresses that begin with one of these mailboxes.
pub fn address(mailboxes: Template) -> Template {
  claim result.count == min(mailboxes.count * address_ending.count, chance.max_count)
  claim result.length() == mailboxes.length() + address_ending.length()

  proof joined(mailboxes.parts, address_ending.parts)
  Template(mailboxes.parts + address_ending.parts)
}

pub fn shortlisted(short: Shortlist) -> Template {
  claim result.count == short.count and result.length() == short.longest()

  Template([:slot(:short_name(short))])
}

// How many code points the longest text has, once its JSON is parsed.
pub fn Template.longest(self) -> Int {
  claim result == @length()

  @parts.sum(part => part.longest())
}

pub spec fn Template.length(self) -> Int { length_of(@parts) }

spec fn length_of(parts: [Part]) -> Int { parts.sum(part => part.longest()) }

fn Part.longest(self) -> NameLength {
  if self is :slot(slot) { slot.longest() } else { 1 }
}

// `write` never appends more bytes than this.
pub fn Template.max_size(self) -> Int {
  `""`.size + @parts.sum(part => match part {
    :fixed(character) => character.escaped.size
    :slot(slot) => slot.longest()
  })
}

// Appends the text with the number `index`, as JSON. Each slot takes one digit of the index, in the
// base of its options. The digit is rotated by a hash of those before it, so that a long template
// looks random even after the index has run out. Two indexes have the same hash up to the first
// digit in which they differ, so their texts differ in that slot.
pub fn Template.write(self, index: Count, edit out: Text) {
  require index < @count
  claim out == old out + @json(index)

  var rest = index, hash: u64 = 0
  out.push('"')
  for at, part in @parts {
    invariant 0 <= rest <= index
    invariant out + filled(@parts[at..], rest, hash) == old out + "\"" + filled(@parts, index, 0)

    match part {
      :fixed(character) => out.add(character.escaped)
      :slot(slot) => {
        options = slot.options()
        digit = rest % options.size
        out.add(options[(digit + chance.below(hash, 0, options.size)) % options.size])
        rest /= options.size
        hash = chance.bits(hash, digit + 1)
      }
    }
  }

  out.push('"')
}

// What `write` appends.
pub spec fn Template.json(self, index: Count) -> [u8] { "\"" + filled(@parts, index, 0) + "\"" }

spec fn filled(parts: [Part], index: Int, hash: u64) -> [u8] {
  first = parts.first() else return []
  match first {
    :fixed(character) => character.escaped + filled(parts[1..], index, hash)
    :slot(slot) => {
      digit = index.floor_mod(slot.option_count())
      slot.options()[(digit + chance.below(hash, 0, slot.option_count())) % slot.option_count()]
        + filled(parts[1..], index / slot.option_count(), chance.bits(hash, digit + 1))
    }
  }
}

// No two numbers give the same text.
pub proof fn never_repeats(form: Template, a: Count, b: Count) {
  require a < form.count, b < form.count, a != b
  claim form.json(a) != form.json(b)

  fillings_differ(form.parts, a, b, 0)
}

// No text is longer than `longest` says.
pub proof fn texts_fit(form: Template, index: Count) {
  claim length.fits(form.json(index), form.length())

  filling_fits(form.parts, index, 0)
}
