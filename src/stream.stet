// One stream's place in its table, and its credit.
import ./name { Name }
import ./schema { RowCount }

// A stream sends the rows from `first` up to `end`. It has sent those before `next`, and has been
// granted credit for those before `allowed`.
pub type Stream {
  pub readonly name: Name,
  pub readonly table: Size,
  pub readonly first: RowCount,
  pub readonly end: RowCount,
  pub readonly next: RowCount,
  pub readonly allowed: RowCount,
  grants: ProofOnly<List<Credit>> = proof_only([]),
  sent: ProofOnly<List<RowCount>> = proof_only([]),
}
  claim @first <= @next <= @allowed <= @end
  claim @allowed == min(@first + @grants.sum(), @end)

  // No row is sent without credit.
  claim @sent.size <= @grants.sum()

  // Rows are sent in order, with none skipped or repeated.
  claim @sent.size == @next - @first
  claim every i in 0..@sent.size { @sent[i] == @first + i }

pub type Credit = Int where 0 <= it

pub fn Stream.new(name: Name, table: Size, first: RowCount, end: RowCount) -> Stream {
  require first <= end
  claim result.name == name and result.table == table
  claim result.first == first and result.end == end
  claim result.grants.size == 0 and result.sent.size == 0
  claim result.next == first and result.allowed == first

  Stream { name, table, first, end, next: first, allowed: first }
}

// Credit adds up. What goes past the stream's end can never be spent, so it isn't kept.
pub fn Stream.grant(edit self, credit: Credit) {
  claim @grants == old @grants + [credit]
  claim identical(self, Stream { ..old self, grants: @grants, allowed: @allowed })

  @allowed += min(credit, @end - @allowed)
  @grants = proof_only(@grants + [credit])
}

// Whether this is `before` with `credit` more, and no other change.
pub spec fn Stream.is_granted(self, before: Stream, credit: Credit) -> Bool {
  @grants == before.grants + [credit]
    and identical(self, Stream { ..before, grants: @grants, allowed: @allowed })
}

// Returns whether the stream has a row left, and credit to send it.
pub fn Stream.is_ready(self) -> Bool {
  claim result == (@next < @end and @sent.size < @grants.sum())

  @next < @allowed
}

pub fn Stream.is_finished(self) -> Bool { @next == @end }

// Whether this is `before` after it has sent some rows, with no other change.
pub spec fn Stream.has_sent_more(self, before: Stream) -> Bool {
  @next > before.next and identical(self, Stream { ..before, sent: @sent, next: @next })
}

// Spends one credit, and returns the number of the row to send.
pub fn Stream.take_row(edit self) -> RowCount? {
  claim (result is not none) == (old self).is_ready()
  claim @sent == if result is some(row) { old @sent + [row] } else { old @sent }
  claim identical(self, Stream { ..old self, sent: @sent, next: @next })

  if not @is_ready() { return none }
  row = @next
  @next += 1
  @sent = proof_only(@sent + [row])
  row
}
