// The terms in which the claims about rounding are written. None of this is built.

part of rounding

// A time as it is, or at its nearest second, with a half going up.
pub spec fn taken_ms(ms: Int, at_nearest: Bool) -> Int {
  if at_nearest { (ms + 500) / 1000 * 1000 } else { ms }
}

pub spec fn row_adds_up(row: Row, at_nearest: Bool) -> Bool {
  taken_ms(row[0], at_nearest)
    == taken_ms(row[1], at_nearest)
      + taken_ms(row[2], at_nearest)
      + taken_ms(row[3], at_nearest)
      + taken_ms(row[4], at_nearest)
}

// The sum of one column, over the breaks or over the other parts.
pub spec fn column_ms(parts: [Part], is_break: Bool, column: Column, at_nearest: Bool) -> Int {
  parts.sum(each => if each.is_break == is_break {
    taken_ms(each.times[column], at_nearest)
  } else {
    0
  })
}

// Returns whether the table adds up across and down, as it is or at its nearest seconds.
pub spec fn Table.adds_up(self, at_nearest: Bool) -> Bool {
  row_adds_up(@lesson, at_nearest)
    and row_adds_up(@teaching, at_nearest)
    and (every each in @parts { row_adds_up(each.times, at_nearest) })
    and every column in 0..5 {
      taught_ms = column_ms(@parts, false, column, at_nearest)
      taken_ms(@teaching[column], at_nearest) == taught_ms
        and taken_ms(@lesson[column], at_nearest)
          == taught_ms + column_ms(@parts, true, column, at_nearest)
    }
}

pub spec fn is_whole(row: Row) -> Bool {
  every ms in row { ms % 1000 == 0 }
}

pub spec fn Table.is_whole(self) -> Bool {
  is_whole(@lesson) and is_whole(@teaching) and every each in @parts { is_whole(each.times) }
}

// Returns whether each of a row's times lies between the whole seconds around the other row's.
pub spec fn is_within(row: Row, other: Row, at_nearest: Bool) -> Bool {
  every column in 0..5 {
    1000 * floor_s(other[column])
      <= taken_ms(row[column], at_nearest)
      <= 1000 * ceiling_s(other[column])
  }
}

pub spec fn Table.is_within(self, other: Table, at_nearest: Bool) -> Bool {
  is_within(@lesson, other.lesson, at_nearest)
    and is_within(@teaching, other.teaching, at_nearest)
    and are_within(@parts, other.parts, at_nearest)
}

pub spec fn are_within(parts: [Part], others: [Part], at_nearest: Bool) -> Bool {
  parts.size == others.size and every at, each in parts {
    each.is_break == others[at].is_break and is_within(each.times, others[at].times, at_nearest)
  }
}

spec fn Table.has(self, place: Place) -> Bool {
  if place is :part(at) { at < @parts.size } else { true }
}

spec fn total_reach_s(parts: [Part], is_break: Bool, columns: Columns) -> Int {
  parts.sum(each => if each.is_break == is_break { reach_s(each.times, columns) } else { 0 })
}

// The teaching is taken away in the first set of differences, and added in the second.
spec fn link_s(teaching: Row, first: Columns, second: Columns) -> Int {
  highest_s(teaching, second & others(first)) - lowest_s(teaching, first & others(second))
}

// The most that these two sets of differences can come to together. See `Draft.can_add_up`.
spec fn Table.slack_s(self, first: Columns, second: Columns) -> Int {
  opaque
  total_reach_s(@parts, false, first)
    + link_s(@teaching, first, second)
    + total_reach_s(@parts, true, second)
    + reach_s(@lesson, others(second))
}

spec fn Table.has_slack(self) -> Bool {
  every first: Columns {
    every second: Columns { @slack_s(first, second) >= 0 }
  }
}

// Returns whether each time is the exact one, or one of the whole seconds around it.
pub spec fn is_partly_rounded(row: Row, exact: Row) -> Bool {
  every column in 0..5 {
    ms = exact[column]
    row[column] == ms or row[column] == 1000 * floor_s(ms) or row[column] == 1000 * ceiling_s(ms)
  }
}

pub spec fn Table.is_partly_rounded(self, exact: Table) -> Bool {
  is_partly_rounded(@lesson, exact.lesson)
    and is_partly_rounded(@teaching, exact.teaching)
    and @parts.size == exact.parts.size
    and every at, each in @parts {
      each.is_break == exact.parts[at].is_break
        and is_partly_rounded(each.times, exact.parts[at].times)
    }
}

spec fn Table.is_whole_at(self, cell: Cell) -> Bool {
  @has(cell.place) and @row(cell.place)[cell.column] % 1000 == 0
}

spec fn is_put(row: Row, before: Row, column: Column?, ms: Ms) -> Bool {
  every at in 0..5 {
    row[at] == if column == at { ms } else { before[at] }
  }
}

// Returns whether this is the earlier table with one cell's time replaced.
spec fn Table.is_put(self, before: Table, cell: Cell, ms: Ms) -> Bool {
  is_put(@lesson, before.lesson, cell.column_in(:lesson), ms)
    and is_put(@teaching, before.teaching, cell.column_in(:teaching), ms)
    and @parts.size == before.parts.size
    and every at, each in @parts {
      each.is_break == before.parts[at].is_break
        and is_put(each.times, before.parts[at].times, cell.column_in_part(at), ms)
    }
}

spec fn Cell.column_in(self, place: Place) -> Column? {
  if @place == place { @column } else { none }
}

spec fn Cell.column_in_part(self, at: Int) -> Column? {
  if @place is :part(own) and own == at { @column } else { none }
}
