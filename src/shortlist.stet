// The names of one style that fit a length. Each style is listed once, from its shortest name to
// its longest, so a column needs only a count of them, and a row only an index.
part proofs/shortlist

import ./length
import ./people
import ./words

pub type NameStyle =
  | first    // Zoe
  | last     // Kim
  | full     // Zoe Kim
  | mailbox  // zoe.kim

const longest_name = "Beatriz Fernandez".size

pub type NameLength = Int where 0 <= it <= longest_name

type Ranking { names: List<Text> }
  claim words.prefix_free(@names)
  claim every i in 0..@names.size {
    every j in 0..i { @names[j].size <= @names[i].size }
  }

// Names are ASCII, so a name's size is its length. The sort is stable, and any other order would
// change the rows that every seed gives.
fn Ranking.new(names: [Text]) -> Ranking {
  proved require words.prefix_free(names)

  Ranking { names: names.sorted_by(name => name.size) }
}

const first_names = Ranking(people.first_names)
const last_names = Ranking(people.last_names)
const full_names = Ranking(pairs(people.first_names, " ", people.last_names))
const mailboxes = Ranking(pairs(people.lower_first_names, ".", people.lower_last_names))

fn pairs(firsts: [Text], between: Str, lasts: [Text]) -> List<Text> {
  claim if words.prefix_free(firsts) and words.prefix_free(lasts) { words.prefix_free(result) }

  List.filled_by(
    firsts.size * lasts.size,
    i => "{firsts[i / lasts.size]}{between}{lasts[i % lasts.size]}",
  )
}

fn NameStyle.ranking(self) -> read Ranking {
  match self {
    :first => first_names
    :last => last_names
    :full => full_names
    :mailbox => mailboxes
  }
}

pub fn NameStyle.shortest(self) -> Size { @ranking().names[0].size }

pub spec fn NameStyle.longest(self) -> Int {
  match self {
    :first => 7
    :last => 9
    :full | :mailbox => longest_name
  }
}

pub spec fn NameStyle.count(self) -> Int {
  match self {
    :first | :last => 64
    :full | :mailbox => 4096
  }
}

pub spec fn NameStyle.count_within(self, max_length: Int) -> Int {
  match self {
    :first => words.names_within(people.first_names, max_length)
    :last => words.names_within(people.last_names, max_length)
    :full | :mailbox => words.pairs_within(max_length - 1)
  }
}

// A wider count would make every part of a template larger, and patterns have many.
pub type Shortlist { pub readonly style: NameStyle, pub readonly count: u16 }
  claim 1 <= @count <= @style.ranking().names.size

// Returns none if no name is that short.
pub fn Shortlist.of(style: NameStyle, max_length: Int) -> Shortlist? {
  claim style.count_within(max_length) == if result is some(short) { short.count } else { 0 }
  claim if result is some(short) { short.style == style and short.longest() <= max_length }

  proof rankings_are_complete(style, max_length)
  count = style.ranking().names.partition_point(name => name.size <= max_length)
  proof count_is_cut(style.ranking().names, max_length, count)
  if count == 0 { none } else { Shortlist { style, count: u16(count) } }
}

pub fn Shortlist.names(self) -> [Text] {
  claim result.size == @count and words.prefix_free(result)
  claim every name in result { length.is_plain(name) and name.size <= @longest() }

  proof names_are_plain(@style)
  @style.ranking().names[..@count]
}

pub fn Shortlist.longest(self) -> NameLength {
  claim never panics

  proof names_are_plain(@style)
  @style.ranking().names[@count - 1].size
}
