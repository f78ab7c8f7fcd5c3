// The names of one kind that fit a length. Each kind is listed once, from its shortest name to its
// longest, so a column needs only a count of them, and a row only an index.
import ./people

pub type Kind =
  | first    // Zoe
  | last     // Kim
  | full     // Zoe Kim
  | mailbox  // zoe.kim

// The sort is stable. Any other order would change the rows that every seed gives.
const first_names: List<Text> = shortest_first(people.first_names)
const last_names: List<Text> = shortest_first(people.last_names)
const full_names: List<Text> = shortest_first(pairs(people.first_names, " ", people.last_names))

const mailboxes: List<Text> =
  shortest_first(pairs(people.lower_first_names, ".", people.lower_last_names))

fn pairs(firsts: [Text], between: Str, lasts: [Text]) -> List<Text> {
  firsts.flat_map(first => lasts.map(last => "{first}{between}{last}"))
}

// Names are ASCII, so a name's size is its length.
fn shortest_first(names: [Text]) -> List<Text> { names.sorted_by(name => name.size) }

fn Kind.names(self) -> [Text] {
  match self {
    :first => first_names
    :last => last_names
    :full => full_names
    :mailbox => mailboxes
  }
}

pub fn Kind.shortest(self) -> Size { @names()[0].size }

pub type Shortlist { pub readonly kind: Kind, pub readonly count: Size }

// Returns none if no name is that short.
pub fn Shortlist.of(kind: Kind, max_length: Int) -> Shortlist? {
  count = kind.names().partition_point(name => name.size <= max_length)
  if count == 0 { none } else { Shortlist { kind, count } }
}

pub fn Shortlist.names(self) -> [Text] { @kind.names()[..@count] }
