// Narrows a column's usual values to those that fit its `max_length`. They're numbered anew from 0,
// so no row has to search for one, and a unique column or a drawn list counts only those.
import ./schema { BadSchema, Kind, MaxLength, RowCount, ShortText }
import ./shortlist { NameStyle, Shortlist }
import ./template { Template }
import ./valid
import ./values { Values }

// If all of the usual values fit, they keep their numbers, so that no row changes.
pub fn values_within(
  kind: Kind,
  max_length: MaxLength,
  is_distinct: Bool,
  rows: RowCount,
) -> Values {
  claim never panics
  claim valid.values_within(kind, max_length, is_distinct, rows)
    == if succeeds { some(result.count()) } else { none }
  claim if succeeds {
    result.fit(max_length) and if is_distinct { result.are_all_different() }
  }

  claim if succeeds {
    kind is :choice(_) | :pattern(_) | :uuid | :first_name | :last_name | :full_name | :email
  }

  narrow(kind, max_length, is_distinct) catch NothingFits(e) {
    if rows > 0 {
      fail BadSchema {
        message: "no value fits its max_length: the shortest has length {e.shortest}",
      }
    }

    :listed([])
  }
}

type NothingFits { shortest: Int }

fn narrow(kind: Kind, max_length: MaxLength, is_distinct: Bool) -> Values {
  match kind {
    :choice(choice) => values.choices(choices_within(choice.values, max_length), is_distinct)
    :pattern(text) => all_or_none(template.pattern(text.pattern), max_length)
    :uuid => all_or_none(template.uuid(), max_length)
    :first_name => :texts(names_within(template.first_name(), :first, max_length))
    :last_name => :texts(names_within(template.last_name(), :last, max_length))
    :full_name => :texts(names_within(template.full_name(), :full, max_length))
    :email => :texts(addresses_within(max_length))
    else => fail BadSchema { message: "its type can't have a max_length" }
  }
}

fn choices_within(texts: [ShortText], max_length: MaxLength) -> List<ShortText> {
  if texts.map(text => text.char_count()).min() is some(shortest) and shortest > max_length {
    fail NothingFits { shortest }
  }

  texts.filter(text => text.char_count() <= max_length)
}

// For a template whose texts all have the same length.
fn all_or_none(take form: Template, max_length: MaxLength) -> Values {
  if form.longest() > max_length { fail NothingFits { shortest: form.longest() } }
  :texts(form)
}

// `max_length` may be 0 or less, if it's what an address leaves for its mailbox.
fn names_within(take usual: Template, style: NameStyle, max_length: Int) -> Template {
  proved require usual.length() == style.longest() and usual.count == style.count()
  claim style.count_within(max_length) == if succeeds { result.count } else { 0 }
  claim if succeeds { result.count > 0 and result.length() <= max_length }

  proof shortlist.all_or_none_fit(style, max_length)
  if usual.longest() <= max_length { return usual }
  short = Shortlist.of(style, max_length) else fail NothingFits { shortest: style.shortest() }
  template.shortlisted(short)
}

// Only an address's mailbox varies in length.
fn addresses_within(max_length: MaxLength) -> Template {
  spec ending = template.address_ending
  spec count = NameStyle.mailbox.count_within(max_length - ending.length()) * ending.count
  claim count == if succeeds { result.count } else { 0 }
  claim if succeeds { result.count > 0 and result.length() <= max_length }

  ending_length = template.address_ending.longest()
  mailboxes = names_within(template.mailbox(), :mailbox, max_length - ending_length) catch e {
    fail NothingFits { shortest: e.shortest + ending_length }
  }

  template.address(mailboxes)
}
