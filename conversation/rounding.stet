// Rounds a lesson's times to whole seconds, so that they still add up across and down.
//
// The times are settled one by one. Each gets its nearest second if the rest can then still be
// rounded to add up, and otherwise the second on its other side. That can be told without a search,
// since the table is a flow in a network, to which Hoffman's circulation theorem applies.

part rounding_rules, rounding_proofs

import ./timeline { Ms }

// A row is a length, followed by the four times that add up to it.
pub type Column = Int where 0 <= it < 5
pub type Row = [Ms; 5]

pub data Part { is_break: Bool, times: Row }

// The teaching is the sum of the parts that aren't breaks, and the lesson is the sum of them all.
pub data Table { lesson: Row, teaching: Row, parts: List<Part> }

type Place = lesson | teaching | part(Size)
data Cell { place: Place, column: Column }

// Returns the table with each time moved to a whole second. It has to add up.
pub fn Table.rounded(self) -> Table {
  proved require @adds_up(false)
  claim result.is_whole() and result.is_partly_rounded(self) and result.adds_up(false)

  // If the nearest seconds add up, it gets just those.
  claim if @adds_up(true) { @is_within(result, true) }

  proof leaves_slack(self, self, false)
  var draft = Draft.new(self)
  cells = @cells_in_order()
  for cell in cells {
    // What's been settled never leaves the rest without a way to add up.
    invariant draft.table.has_slack() and draft.table.is_partly_rounded(self)

    draft.settle(cell, proof_only(self))
  }

  proof whole_at_every_cell(draft.table)
  proof whole_table_adds_up(draft.table)
  take draft.table
}

fn Table.row(self, place: Place) -> Row {
  match place {
    :lesson => @lesson
    :teaching => @teaching
    :part(at) => @parts[at].times
  }
}

// Those that come first have the best chance of their nearest second.
fn Table.cells_in_order(self) -> List<Cell> {
  claim every cell: Cell { result.has(cell) == @has(cell.place) }

  var cells = cells_of(:lesson) + cells_of(:teaching)
  for at in 0..@parts.size {
    invariant every cell: Cell {
      cells.has(cell) == if cell.place is :part(own) { own < at } else { true }
    }

    cells.append(cells_of(:part(at)))
  }

  cells.sorted_by(cell => {
    ms = @row(cell.place)[cell.column]
    (rank(cell.place, cell.column), (ms - 1000 * nearest_s(ms)).abs())
  })
}

fn cells_of(place: Place) -> List<Cell> {
  claim every cell: Cell { result.has(cell) == (cell.place == place) }

  List.filled_by(5, column => Cell { place, column })
}

table rank(place: Place, column: Column) -> Int {
  :lesson   | 0 => 0
  :lesson   | _ => 1
  :teaching | _ => 2
  :part(_)  | _ => 3
}

fn floor_s(ms: Ms) -> Int { ms / 1000 }
fn ceiling_s(ms: Ms) -> Int { ms / 1000 + Int(ms % 1000 > 0) }
fn nearest_s(ms: Ms) -> Int { ms / 1000 + Int(ms % 1000 >= 500) }

// A set of columns, with a bit for each. In a sum over such a set, the length counts as negative,
// so a whole row that adds up comes to 0.
type Columns = u8 where it < 32

fn has(columns: Columns, column: Column) -> Bool { (columns >> column) & 1 == 1 }
fn others(columns: Columns) -> Columns { columns ^ 31 }

// The most seconds that these columns can come to, if each time may be rounded either way.
fn highest_s(row: Row, columns: Columns) -> Int {
  var sum = if has(columns, 0) { -floor_s(row[0]) } else { 0 }
  for column in 1..5 {
    if has(columns, column) { sum += ceiling_s(row[column]) }
  }

  sum
}

fn lowest_s(row: Row, columns: Columns) -> Int {
  var sum = if has(columns, 0) { -ceiling_s(row[0]) } else { 0 }
  for column in 1..5 {
    if has(columns, column) { sum += floor_s(row[column]) }
  }

  sum
}

// The most that they can come to while the row adds up, since its other columns have to cancel
// them.
fn reach_s(row: Row, columns: Columns) -> Int {
  min(highest_s(row, columns), -lowest_s(row, others(columns)))
}

// A table in which some times have been rounded. For each set of columns, it keeps the total reach
// of the parts that are taught, and that of the breaks.
type Draft { table: Table, taught_s: [Int; 32], breaks_s: [Int; 32] }
  claim every columns: Columns {
    @taught_s[columns] == total_reach_s(@table.parts, false, columns)
      and @breaks_s[columns] == total_reach_s(@table.parts, true, columns)
  }

fn Draft.new(take table: Table) -> Draft {
  claim result.table == old table

  var taught_s = [0; 32], breaks_s = [0; 32]
  for part in table.parts {
    edit totals = if part.is_break { breaks_s } else { taught_s }
    for columns in 0..32 { totals[columns] += reach_s(part.times, u8(columns)) }
  }

  Draft { table, taught_s, breaks_s }
}

fn Draft.settle(edit self, cell: Cell, exact: ProofOnly<Table>) {
  proved require @table.has(cell.place) and @table.has_slack() and @table.is_partly_rounded(exact)
  claim @table.has_slack() and @table.is_partly_rounded(exact)
  claim @table.is_whole_at(cell)
  claim every other: Cell {
    if (old @table).is_whole_at(other) { @table.is_whole_at(other) }
  }

  claim if exact.adds_up(true) and exact.is_within(old @table, true) {
    exact.is_within(@table, true)
  }

  ms = @table.row(cell.place)[cell.column]
  if ms % 1000 == 0 { return }

  @put(cell, 1000 * nearest_s(ms))
  spec nearest = @table
  prove nearest.is_partly_rounded(exact)
  prove if exact.adds_up(true) and exact.is_within(old @table, true) { nearest.has_slack() } by {
    leaves_slack(exact, nearest, true)
  }

  if not @can_add_up() {
    @put(cell, 1000 * (floor_s(ms) + ceiling_s(ms) - nearest_s(ms)))
    proof one_way_keeps_slack(old @table, nearest, @table, cell)
  }
}

fn Draft.put(edit self, cell: Cell, ms: Ms) {
  proved require @table.has(cell.place)
  claim @table.is_put(old @table, cell, ms)

  match cell.place {
    :lesson => @table.lesson[cell.column] = ms
    :teaching => @table.teaching[cell.column] = ms
    :part(at) => {
      Part { is_break, times } = @table.parts[at]
      @table.parts[at].times[cell.column] = ms
      edit totals = if is_break { @breaks_s } else { @taught_s }
      for columns in 0..32 {
        totals[columns] += reach_s(@table.parts[at].times, u8(columns))
          - reach_s(times, u8(columns))
      }
    }
  }
}

// Returns whether the remaining times can be rounded so that the table adds up. Each column has two
// differences that must be 0: the taught parts less the teaching, and the teaching and the breaks
// less the lesson. That's possible unless some of them together are bound to come to less than 0.
fn Draft.can_add_up(self) -> Bool {
  claim result == @table.has_slack()

  highest = List.filled_by(32, columns => highest_s(@table.teaching, u8(columns)))
  lowest = List.filled_by(32, columns => lowest_s(@table.teaching, u8(columns)))
  for second in u8(0)..32 {
    invariant every done in u8(0)..second {
      every first: Columns { @table.slack_s(first, done) >= 0 }
    }

    rest_s = @breaks_s[second] + reach_s(@table.lesson, others(second))
    for first in u8(0)..32 {
      invariant every done in u8(0)..first { @table.slack_s(done, second) >= 0 }

      teaching_s = highest[second & others(first)] - lowest[first & others(second)]
      prove @table.slack_s(first, second) == @taught_s[first] + teaching_s + rest_s
      if @taught_s[first] + teaching_s + rest_s < 0 { return false }
    }
  }

  true
}
