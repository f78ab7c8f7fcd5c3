// The names of tables, columns and streams. They need no escaping, in JSON or in a line of words.

const max_size = 64

fn is_name(text: Str) -> Bool {
  1 <= text.size <= max_size
    and text.bytes.all(byte => byte is 'a'..='z' | 'A'..='Z' | '0'..='9' | '_' | '-')
}

pub type Name = Text where is_name(it), "must be 1 to 64 letters, digits, _ or -"
