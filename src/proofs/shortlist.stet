part of shortlist

proof fn rankings_are_complete(style: NameStyle, max_length: Int) {
  claim words.names_within(style.ranking().names, max_length) == style.count_within(max_length)

  // The limits that matter are few enough to work out one by one.
  prove every one in NameStyle.all {
    every n in 0..=longest_name {
      words.names_within(one.ranking().names, n) == one.count_within(n)
    }
  }

  if max_length < 0 or max_length > longest_name { all_or_none_fit(style, max_length) }
}

pub proof fn all_or_none_fit(style: NameStyle, max_length: Int) {
  spec names = style.ranking().names
  claim if max_length < 0 {
    words.names_within(names, max_length) == 0 and style.count_within(max_length) == 0
  }

  claim if max_length >= style.longest() {
    words.names_within(names, max_length) == names.size
      and style.count_within(max_length) == names.size
      and names.size == style.count()
  }

  names_are_plain(style)
  pairs_have_bounds(max_length - 1)
}

proof fn names_are_plain(style: NameStyle) {
  claim every name in style.ranking().names {
    length.is_plain(name) and name.size <= style.longest()
  }

  prove every one in NameStyle.all {
    every name in one.ranking().names { length.is_plain(name) and name.size <= one.longest() }
  }
}

proof fn pairs_have_bounds(letters: Int) {
  claim if letters < 0 { words.pairs_within(letters) == 0 }
  claim if letters >= longest_name - " ".size { words.pairs_within(letters) == 4096 }
}

proof fn count_is_cut(names: [Text], max_length: Int, cut: Size) {
  require cut <= names.size, every i in 0..names.size { (names[i].size <= max_length) == (i < cut) }
  claim words.names_within(names, max_length) == cut

  if names.size > 0 {
    count_is_cut(names[..names.size - 1], max_length, min(cut, names.size - 1))
  }
}
