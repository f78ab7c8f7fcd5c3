// Terms for claims about lists of words, such as the names in people.stet. None of this is built.
import ./people

// No word begins with another, so a template's text splits into its slots in only one way. With
// both Ann and Anna, two numbers could give the same text.
pub spec fn prefix_free(texts: [Text]) -> Bool {
  every i in 0..texts.size {
    every j in 0..texts.size { i == j or not texts[j].starts_with(texts[i]) }
  }
}

pub spec fn names_within(names: [Text], letters: Int) -> Int {
  names.count(name => name.size <= letters)
}

// How many ways there are to choose a first and a last name, with at most this many letters in all.
pub spec fn pairs_within(letters: Int) -> Int {
  opaque

  people.first_names.sum(first => names_within(people.last_names, letters - first.size))
}
