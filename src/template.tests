import uuid as uuids

fn Template.text(self, index: Count) -> Text {
  var out = ""
  @write(index, edit out)
  expect out.size <= @max_size()
  json.decode<Text>(out) catch _ { panic("it isn't a JSON string") }
}

fn Template.all_texts(self) -> List<Text> { List.filled_by(@count, i => @text(i)) }

test "a pattern gives each of its texts once" {
  var expected = List<Text>()
  for letter in 'A'..='Z' {
    for n in 0..100 { expected.push("{Char(u8(letter))}-{n.zero_pad(2)}") }
  }

  expect pattern("?-##").all_texts().sorted() == expected
}

test "a backslash makes a character ordinary" {
  expect pattern(`\#\?\\"é` + "\n").all_texts() == [`#?\"é` + "\n"]
  expect pattern(`\\#`).count == 10
  expect pattern(`a\`) fails BadSchema { .. }
}

fn expect_written_as_is(text: Str) {
  form = pattern(text.char_list().map(c => "\\{c}").join(""))
  expect form.all_texts() == [text]
  expect form.longest() == text.char_count()
}

// `text` reads the JSON back, which fails if it has a raw line break.
test "every ASCII character survives a pattern" { expect_written_as_is("{Char(u8(each(0..128)))}") }

test "any text survives a pattern" (text: Text) { expect_written_as_is(text) }

test "a long pattern has enough texts for any table, and varies to its end" {
  long = pattern("#".repeat(100))
  expect long.count > schema.max_number
  expect Set.of(List.filled_by(100, i => copy long.text(i).last_bytes(8))).size == 100
}

test "different numbers give different version 4 UUIDs" (a: Count, b: Count) {
  if a == b or max(a, b) == chance.max_count { return }  // The last index is one below the count.
  text = uuid().text(a)
  expect text != uuid().text(b)
  expect uuids.parse(text) is not none and text[14] == '4' and "89ab".has(text[19])
}

test "no slot has the same option twice" {
  all_of = Shortlist.of(each(shortlist.NameStyle.all), 99) else panic("no name fits")
  options = each<Slot>(
    :digit,
    :letter,
    :hex_digit,
    :uuid_variant,
    :first_name,
    :last_name,
    :lower_first_name,
    :lower_last_name,
    :mail_domain,
    :short_name(all_of),
  ).options()
  expect Set.of(options).size == options.size
}

test "a name is only letters, so it's clear where it ends" {
  expect (people.first_names + people.last_names).all(name => name.bytes.all(b => b.is_letter()))
}

test "every full name is different" { expect Set.of(full_name().all_texts()).size == 4096 }

test "e-mail addresses are different, and can't reach anyone" (start: u16) {
  form = email()
  expect form.count == 1_228_800_000
  addresses = List.filled_by(200, i => form.text(Int(start) + i * 4096))
  expect Set.of(addresses).size == 200
  expect addresses.all(address => address.contains("@example."))
}
