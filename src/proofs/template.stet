part of template

proof fn fillings_differ(parts: [Part], a: Int, b: Int, hash: u64) {
  require 0 <= a < combinations(parts), 0 <= b < combinations(parts), a != b
  claim filled(parts, a, hash) != filled(parts, b, hash)

  match parts[0] {
    :fixed(_) => fillings_differ(parts[1..], a, b, hash)
    :slot(slot) => {
      n = slot.choices()
      if a % n == b % n {
        fillings_differ(parts[1..], a / n, b / n, chance.bits(hash, a % n + 1))
      } else {
        turn = chance.below(hash, 0, n)
        x = (a % n + turn) % n
        y = (b % n + turn) % n
        prove x != y
        prove filled(parts, a, hash).starts_with(slot.options()[x])
        prove filled(parts, b, hash).starts_with(slot.options()[y])
        prove not slot.options()[x].starts_with(slot.options()[y])
        prove not slot.options()[y].starts_with(slot.options()[x])
      }
    }
  }
}

proof fn joined(a: [Part], b: [Part]) {
  claim combinations(a + b) == combinations(a) * combinations(b)

  if a.size > 0 { joined(a[1..], b) }
}
