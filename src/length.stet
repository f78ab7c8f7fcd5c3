// How long a JSON string is once it's parsed, for claims. None of this is built.
import json

// Whether `cell` is a JSON string of at most `max_length` code points.
pub spec fn fits(cell: [u8], max_length: Int) -> Bool {
  json.text_at(cell, 0) is some(text) and text.char_count() <= max_length
}

// The same, for a piece of what's between a string's quotes. It has to be whole, and not end
// partway through an escape.
pub spec fn piece_fits(piece: [u8], max_length: Int) -> Bool {
  opaque

  json.text_at("\"" + piece + "\"", 0) is some(text)
    and escaped(text) == piece
    and text.char_count() <= max_length
}

pub spec fn escaped(text: [u8]) -> [u8] {
  quoted = json.quoted(text)
  if quoted.size < 2 { [] } else { quoted[1..quoted.size - 1] }
}

// It's ASCII, and has nothing to escape.
pub spec fn is_plain(text: [u8]) -> Bool {
  opaque

  every byte in text { ' ' <= byte <= '~' and byte != '"' and byte != '\\' }
}

pub proof fn escaped_text_fits(text: [u8], max_length: Int) {
  require text.char_count() <= max_length
  claim piece_fits(escaped(text), max_length)

  json.quote_round_trip([], text, [])
}

pub proof fn plain_text_fits(text: [u8], max_length: Int) {
  require is_plain(text), text.size <= max_length
  claim piece_fits(text, max_length)

  plain_needs_no_escapes(text)
  escaped_text_fits(text, max_length)
}

pub proof fn joined_pieces_fit(a: [u8], a_length: Int, b: [u8], b_length: Int) {
  require piece_fits(a, a_length), piece_fits(b, b_length)
  claim piece_fits(a + b, a_length + b_length)

  if json.text_at("\"" + a + "\"", 0) is some(first)
      and json.text_at("\"" + b + "\"", 0) is some(second) {
    escapes_join(first, second)
    escaped_text_fits(first + second, a_length + b_length)
  }
}

proof fn plain_needs_no_escapes(text: [u8]) {
  require is_plain(text)
  claim escaped(text) == text
}

proof fn escapes_join(a: [u8], b: [u8]) { claim escaped(a + b) == escaped(a) + escaped(b) }
