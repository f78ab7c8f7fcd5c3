part of template

proof fn fillings_differ(parts: [Part], a: Int, b: Int, hash: u64) {
  require 0 <= a < combinations(parts), 0 <= b < combinations(parts), a != b
  claim filled(parts, a, hash) != filled(parts, b, hash)

  match parts[0] {
    :fixed(_) => fillings_differ(parts[1..], a, b, hash)
    :slot(slot) => {
      n = slot.option_count()
      if a % n == b % n {
        fillings_differ(parts[1..], a / n, b / n, chance.bits(hash, a % n + 1))
      } else {
        turn = chance.below(hash, 0, n)
        x = (a % n + turn) % n
        y = (b % n + turn) % n
        prove x != y
        prove filled(parts, a, hash).starts_with(slot.options()[x])
        prove filled(parts, b, hash).starts_with(slot.options()[y])
        prove not slot.options()[x].starts_with(slot.options()[y])
        prove not slot.options()[y].starts_with(slot.options()[x])
      }
    }
  }
}

proof fn joined(a: [Part], b: [Part]) {
  claim combinations(a + b) == combinations(a) * combinations(b)

  if a.size > 0 { joined(a[1..], b) }
}

proof fn filling_fits(parts: [Part], index: Int, hash: u64) {
  claim length.piece_fits(filled(parts, index, hash), length_of(parts))

  if parts.is_empty() {
    length.plain_text_fits([], 0)
  } else {
    match parts[0] {
      :fixed(character) => {
        filling_fits(parts[1..], index, hash)
        length.joined_pieces_fit(
          character.escaped,
          1,
          filled(parts[1..], index, hash),
          length_of(parts[1..]),
        )
      }
      :slot(slot) => {
        n = slot.option_count()
        digit = index.floor_mod(n)
        option = slot.options()[(digit + chance.below(hash, 0, n)) % n]
        spec rest = filled(parts[1..], index / n, chance.bits(hash, digit + 1))

        // An option has nothing to escape, so it reads as it's written.
        options_fit(slot)
        length.plain_text_fits(option, slot.longest())
        filling_fits(parts[1..], index / n, chance.bits(hash, digit + 1))
        length.joined_pieces_fit(option, slot.longest(), rest, length_of(parts[1..]))
      }
    }
  }
}

proof fn options_fit(slot: Slot) {
  claim every option in slot.options() { length.is_plain(option) and option.size <= slot.longest() }

  prove every name in people.first_names { length.is_plain(name) and name.size <= 7 }
  prove every name in people.lower_first_names { length.is_plain(name) and name.size <= 7 }
  prove every name in people.last_names { length.is_plain(name) and name.size <= 9 }
  prove every name in people.lower_last_names { length.is_plain(name) and name.size <= 9 }
}
