part of shortlist

proof fn rankings_are_complete(kind: Kind, max_length: Int) {
  claim valid.names_within(kind.ranking().names, max_length) == kind.count_within(max_length)

  // The limits that matter are few enough to work out one by one.
  prove every one in Kind.all {
    every n in 0..=17 {
      valid.names_within(one.ranking().names, n) == one.count_within(n)
    }
  }

  if max_length < 0 or max_length > 17 { all_or_none_fit(kind, max_length) }
}

pub proof fn all_or_none_fit(kind: Kind, max_length: Int) {
  spec names = kind.ranking().names
  claim if max_length < 0 {
    valid.names_within(names, max_length) == 0 and kind.count_within(max_length) == 0
  }

  claim if max_length >= kind.longest() {
    valid.names_within(names, max_length) == names.size
      and kind.count_within(max_length) == names.size
      and names.size == if kind is :first | :last { 64 } else { 4096 }
  }

  names_are_plain(kind)
  pairs_have_bounds(max_length - 1)
}

proof fn names_are_plain(kind: Kind) {
  claim every name in kind.ranking().names { length.is_plain(name) and name.size <= kind.longest() }

  prove every one in Kind.all {
    every name in one.ranking().names { length.is_plain(name) and name.size <= one.longest() }
  }
}

proof fn pairs_have_bounds(letters: Int) {
  claim if letters < 0 { valid.pairs_within(letters) == 0 }
  claim if letters >= 16 { valid.pairs_within(letters) == 4096 }
}

proof fn count_is_cut(names: [Text], max_length: Int, cut: Size) {
  require cut <= names.size, every i in 0..names.size { (names[i].size <= max_length) == (i < cut) }
  claim valid.names_within(names, max_length) == cut

  if names.size > 0 {
    count_is_cut(names[..names.size - 1], max_length, min(cut, names.size - 1))
  }
}
