// Compares generated schemas with `Plan`, a plain model of which are allowed and what their rows
// promise. It's written from README.md and NOTES.md, and shares nothing with the code.
import json
import ../schema { BadSchema }
import ./helpers {
  Built, Few, Letter, build, column_of, grouped, integer, limited, lookup, null_percent, ordinal,
  reference, table_of,
}

// Two tables, named false and true, whose columns are named a to d.
type Plan { rows: [Few; 2], columns: [[Sketch; 4]; 2], lists: [Lists; 2] }
type Lists = List<List<Letter>> where it.size <= 3

// Any column, with so few names to choose from that references often find something.
type Sketch { kind: SketchKind, is_unique: Bool, has_nulls: Bool }
type ShortLength = Int where 1 <= it <= 4

type SketchKind =
  | serial
  | integer(Few)
  | choice(List<Letter>, max_length: ShortLength?)
  | reference(table: Bool, Letter, grouped: Bool)
  | lookup(via: Letter, Letter)
  | ordinal(via: Letter)

const serial_sketch = Sketch { kind: :serial, is_unique: false, has_nulls: false }

fn Plan.sketch(self, t: Int, letter: Letter) -> read Sketch { @columns[t][Int(letter)] }

fn Sketch.never_repeats(self) -> Bool { @is_unique or @kind is :serial }

fn Sketch.is_grouped(self) -> Bool { @kind is :reference(_, _, true) }

// A choice's values are a, bb, ccc and dddd.
fn Letter.word(self) -> Text { @name.repeat(Int(self) + 1) }

fn words_that_fit(letters: [Letter], max_length: ShortLength?) -> Set<Text> {
  words = letters.map(letter => letter.word())
  Set.of(words.filter(word => if max_length is some(most) { word.size <= most } else { true }))
}

fn Plan.json(self) -> Text {
  List
    .filled_by(2, t => {
      columns = Letter.all.map(letter => @sketch(t, letter).json(letter.name))
      lists = @lists[t].map(list => list.map(letter => "{letter.name}"))
      table_of("{t == 1}", @rows[t], columns.join(","), json.encode(lists))
    })
    .join(",")
}

fn Sketch.json(self, name: Str) -> Text {
  options = ",\"unique\":{@is_unique}" + null_percent(if @has_nulls { 30 } else { 0 })
  match @kind {
    :serial => column_of(name, `"serial"` + options)
    :integer(max) => integer(name, 0, max, options)
    :choice(letters, max_length) => {
      choice = "\"choice\",\"values\":{json.encode(letters.map(letter => letter.word()))}{options}"
      column_of(name, if max_length is some(most) { limited(choice, most) } else { choice })
    }
    :reference(table, column, is_grouped) =>
      reference(name, "{table}", column.name, "{options},\"grouped\":{is_grouped}")
    :lookup(via, column) => lookup(name, via.name, column.name, options)
    :ordinal(via) => ordinal(name, via.name, options)
  }
}

// A chain of more than eight columns has gone in a circle.
fn Plan.allows(self, t: Int, letter: Letter, steps: Int = 0) -> Bool {
  if steps == 8 { return false }
  sketch = @sketch(t, letter)
  needed = if sketch.is_unique { @rows[t] } else { min(@rows[t], 1) }
  match sketch.kind {
    :serial => true
    :integer(max) => max + 1 >= needed
    :choice(letters, max_length) => words_that_fit(letters, max_length).size >= needed
    :reference(table, column, is_grouped) => {
      key = @sketch(Int(table), column)
      names_a_key = if key.never_repeats() {
        not key.has_nulls
      } else {
        @is_in_a_key(Int(table), column)
          and not sketch.is_unique
          and not @lists[t].any(list => list.has(letter))
      }

      names_a_key
        and not (is_grouped and sketch.is_unique)
        and @rows[Int(table)] >= needed
        and @allows(Int(table), column, steps + 1)
    }
    :lookup(via, column) => not sketch.is_unique
      and not sketch.has_nulls
      and @sketch(t, via).kind is :reference(table, _, _)
      and @allows(Int(table), column, steps + 1)
    :ordinal(via) => not sketch.is_unique and not sketch.has_nulls and @sketch(t, via).is_grouped()
  }
}

fn Plan.can_be_null(self, t: Int, letter: Letter) -> Bool {
  @sketch(t, if @sketch(t, letter).kind is :ordinal(via) { via } else { letter }).has_nulls
}

fn Plan.is_in_a_key(self, t: Int, letter: Letter) -> Bool {
  @lists[t].any(list => list.has(letter) and not list.any(one => @can_be_null(t, one)))
}

fn Plan.is_drawn(self, t: Int, list: [Letter]) -> Bool {
  not list.any(letter => @sketch(t, letter).never_repeats())
    and not list.any(letter => @sketch(t, letter).kind is :ordinal(via) and list.has(via))
}

fn Plan.allows_list(self, t: Int, at: Size) -> Bool {
  list = @lists[t][at]
  if list.size < 2 or Set.of(list).size < list.size { return false }
  if list.any(letter => @sketch(t, letter).kind is :lookup(_, _)) { return false }
  if not @is_drawn(t, list) { return true }

  var product = 1
  for letter in list {
    is_shared = @lists[t][..at].any(other => other.has(letter) and @is_drawn(t, other))
    if is_shared and not @sketch(t, letter).is_grouped() { return false }
    product *= match @sketch(t, letter).kind {
      :integer(max) => max + 1
      :choice(letters, max_length) => words_that_fit(letters, max_length).size
      :reference(table, _, _) => @rows[Int(table)]
      else => return false
    }
  }

  list.count(letter => @sketch(t, letter).is_grouped()) < 2 and @rows[t] <= product
}

fn Plan.first_bad_list(self) -> (Int, Size)? {
  for t in 0..2 {
    for at in 0..@lists[t].size {
      if not @allows_list(t, at) { return (t, at) }
    }
  }

  none
}

fn Plan.first_fault(self) -> (Int, Letter)? {
  for t in 0..2 {
    for letter in Letter.all {
      if not @allows(t, letter) { return (t, letter) }
    }
  }

  none
}

fn Plan.expect_promises(self, dataset: Built, t: Int, letter: Letter) {
  sketch = @sketch(t, letter)
  cells = dataset.cells(t, letter.name)
  filled = cells.filter(cell => cell != "null")
  if sketch.never_repeats() { expect Set.of(filled).size == filled.size }
  if not @can_be_null(t, letter) and sketch.kind is not :lookup(_, _) { expect filled == cells }

  match sketch.kind {
    :serial => for row, cell in cells { expect cell == "{row + 1}" or cell == "null" }
    :integer(max) => expect filled.all(cell => cell.to_int() is some(n) and 0 <= n <= max)
    :choice(letters, max_length) => expect filled.all(
      cell => words_that_fit(letters, max_length).any(word => cell == "\"{word}\"")
    )
    :reference(table, column, is_grouped) => {
      keys = dataset.cells(Int(table), column.name)
      expect filled.all(cell => keys.has(cell))
      @expect_one_parent(dataset, t, letter)
      if not @sketch(Int(table), column).never_repeats() { return }
      expect filled.all(cell => keys.count(key => key == cell) == 1)
      if is_grouped {
        expect filled.map(cell => keys.find(cell) else panic("lost")).is_sorted()
      }

      if is_grouped and not sketch.has_nulls and keys.size > 0 {
        shares = keys.map(key => cells.count(cell => cell == key))
        expect shares.all(
          share => cells.size / keys.size <= share <= cells.size.ceil_div(keys.size)
        )
      }
    }
    :lookup(via, column) => {
      :reference(table, key, _) = @sketch(t, via).kind else panic("it isn't a reference")
      keys = dataset.cells(Int(table), key.name)
      originals = dataset.cells(Int(table), column.name)
      for row, to in dataset.cells(t, via.name) {
        if to == "null" {
          expect cells[row] == "null"
        } else if @sketch(Int(table), key).never_repeats() {
          expect cells[row] == originals[keys.find(to) else panic("lost")]
        }
      }
    }
    :ordinal(via) => {
      :reference(table, _, _) = @sketch(t, via).kind else panic("it isn't a reference")
      parents = List.filled_by(@rows[t], row => row * @rows[Int(table)] / @rows[t])
      for row, to in dataset.cells(t, via.name) {
        number = parents[..row + 1].count(parent => parent == parents[row])
        expect cells[row] == if to == "null" { "null" } else { "{number}" }
      }
    }
  }
}

// Returns each row's cells in these columns.
fn Built.tuples(self, t: Size, letters: [Letter]) -> List<List<Text>> {
  columns = letters.map(letter => @cells(t, letter.name))
  List.filled_by(@dataset.row_count(t), row => columns.map(cells => cells[row]))
}

// A reference and all of its lookups come from one row.
fn Plan.expect_one_parent(self, dataset: Built, t: Int, letter: Letter) {
  :reference(table, key, _) = @sketch(t, letter).kind else panic("it isn't a reference")
  var copies: List<Letter> = [letter], originals: List<Letter> = [key]
  for other in Letter.all {
    if @sketch(t, other).kind is :lookup(via, column) and via == letter {
      copies.push(other)
      originals.push(column)
    }
  }

  parents = dataset.tuples(Int(table), originals)
  expect dataset.tuples(t, copies).all(cells => cells[0] == "null" or parents.has(cells))
}

// Most plans have faults. Each is replaced in turn, so that every plan ends in one that's accepted.
fn Plan.expect_refusals_then_promises(take self, seed: Int, mended: Sketch = serial_sketch) {
  while @first_bad_list() is not none or @first_fault() is not none {
    expect build(@json(), seed) fails BadSchema { .. }
    if @first_fault() is some((t, letter)) {
      @columns[t][Int(letter)] = mended
    } else if @first_bad_list() is some((t, at)) {
      _ = @lists[t].remove(at)
    }
  }

  dataset = build(@json(), seed)
  for t in 0..2 {
    for letter in Letter.all { @expect_promises(dataset, t, letter) }
    for list in @lists[t] {
      filled = dataset.tuples(t, list).filter(cells => not cells.has("null"))
      expect Set.of(filled).size == filled.size
    }
  }
}

test "a schema is accepted just when it's valid, and then keeps its promises" (
  seed: Int,
  plan: Plan,
) {
  plan.expect_refusals_then_promises(seed)
}

// Generated plans seldom have a valid lookup, so this gives each plan one.
test "a lookup keeps its promise, whatever its reference and its column are like" (
  seed: Int,
  plan: Plan,
  table: Bool,
  column: Letter,
) {
  var linked = plan
  is_grouped = each(false, true)
  linked.columns[0][0] = serial_sketch
  linked.columns[1][0] = serial_sketch
  linked.columns[0][1].kind = :reference(table, :a, is_grouped)
  linked.columns[0][2] = Sketch { ..serial_sketch, kind: :lookup(:b, column) }
  linked.expect_refusals_then_promises(seed)
}

// Generated plans seldom have a valid list. This gives one table a key of two or three columns, and
// the other a reference to it with a lookup. Only the key's third column and the other lists vary
// freely.
test "lists keep their promises, whatever their columns and the references to them are like" (
  seed: Int,
  plan: Plan,
  looked_up: Letter,
  max: Few,
) {
  small = Sketch { ..serial_sketch, kind: :integer(max) }
  first = Sketch { ..serial_sketch, kind: :reference(false, :a, each(false, true)) }
  second = each(small, Sketch { ..small, kind: :ordinal(:a) })
  reference = Sketch { ..small, kind: :reference(true, each(Letter.a, Letter.b), false) }
  lookup = Sketch { ..small, kind: :lookup(:b, looked_up) }
  var keyed = plan
  keyed.columns = [
    [serial_sketch, reference, lookup, plan.columns[0][3]],
    [first, second, plan.columns[1][2], small],
  ]
  key = each<List<Letter>>([:a, :b], [:c, :b, :a], [:b, :d])
  keyed.lists[1] =
    [key] + plan.lists[1].first_items(2).map(list => Set.of(list.first_items(2)).keys())
  keyed.lists[0].retain(list => list.size == 2)
  keyed.expect_refusals_then_promises(seed, mended: Sketch { ..small, kind: :integer(2) })
}
