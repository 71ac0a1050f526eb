// Why a table that adds up can always be rounded to one that does. It has slack to begin with,
// one of each time's two seconds keeps that so, and a whole table with slack adds up.

part of rounding

// A table that adds up gives slack to any that it lies within.

spec fn pick(columns: Columns, column: Column, amount: Int) -> Int {
  if has(columns, column) { amount } else { 0 }
}

spec fn signed_ms(row: Row, columns: Columns, at_nearest: Bool) -> Int {
  pick(columns, 1, taken_ms(row[1], at_nearest))
    + pick(columns, 2, taken_ms(row[2], at_nearest))
    + pick(columns, 3, taken_ms(row[3], at_nearest))
    + pick(columns, 4, taken_ms(row[4], at_nearest))
    - pick(columns, 0, taken_ms(row[0], at_nearest))
}

spec fn signed_total_ms(parts: [Part], is_break: Bool, columns: Columns, at_nearest: Bool) -> Int {
  pick(columns, 1, column_ms(parts, is_break, 1, at_nearest))
    + pick(columns, 2, column_ms(parts, is_break, 2, at_nearest))
    + pick(columns, 3, column_ms(parts, is_break, 3, at_nearest))
    + pick(columns, 4, column_ms(parts, is_break, 4, at_nearest))
    - pick(columns, 0, column_ms(parts, is_break, 0, at_nearest))
}

proof fn row_is_reached(row: Row, outer: Row, columns: Columns, at_nearest: Bool) {
  require row_adds_up(row, at_nearest), is_within(row, outer, at_nearest)
  claim signed_ms(row, columns, at_nearest) <= 1000 * reach_s(outer, columns)
}

proof fn link_is_reached(row: Row, outer: Row, first: Columns, second: Columns, at_nearest: Bool) {
  require is_within(row, outer, at_nearest)
  claim signed_ms(row, second, at_nearest) - signed_ms(row, first, at_nearest)
    <= 1000 * link_s(outer, first, second)
}

proof fn parts_are_reached(
  parts: [Part],
  outer: [Part],
  is_break: Bool,
  columns: Columns,
  at_nearest: Bool,
) {
  require are_within(parts, outer, at_nearest),
    every each in parts { row_adds_up(each.times, at_nearest) }
  claim signed_total_ms(parts, is_break, columns, at_nearest)
    <= 1000 * total_reach_s(outer, is_break, columns)

  if parts.size > 0 {
    last = parts.size - 1
    parts_are_reached(parts[..last], outer[..last], is_break, columns, at_nearest)
    row_is_reached(parts[last].times, outer[last].times, columns, at_nearest)
  }
}

proof fn leaves_slack(table: Table, outer: Table, at_nearest: Bool) {
  require table.adds_up(at_nearest), table.is_within(outer, at_nearest)
  claim outer.has_slack()

  prove every first: Columns {
    every second: Columns { outer.slack_s(first, second) >= 0 }
  } by {
    parts_are_reached(table.parts, outer.parts, false, first, at_nearest)
    parts_are_reached(table.parts, outer.parts, true, second, at_nearest)
    link_is_reached(table.teaching, outer.teaching, first, second, at_nearest)
    row_is_reached(table.lesson, outer.lesson, others(second), at_nearest)
  }
}

// Rounding a time one way or the other keeps the slack. If one way left some differences short and
// the other way left others short, then their intersection or their union was short already.

// Returns whether two rows are this one with the time in a column rounded each way. If the column
// is none, they're both just this row.
spec fn is_split(row: Row, one: Row, other: Row, column: Column?) -> Bool {
  every at in 0..5 {
    if column == at {
      are_neighbors(row[at], one[at], other[at])
    } else {
      one[at] == row[at] and other[at] == row[at]
    }
  }
}

spec fn are_neighbors(ms: Ms, one: Ms, other: Ms) -> Bool {
  min(one, other) == 1000 * floor_s(ms) and max(one, other) == 1000 * ceiling_s(ms)
}

spec fn are_split(parts: [Part], ones: [Part], others: [Part], cell: Cell) -> Bool {
  ones.size == parts.size and others.size == parts.size and every at, each in parts {
    ones[at].is_break == each.is_break
      and others[at].is_break == each.is_break
      and is_split(each.times, ones[at].times, others[at].times, cell.column_in_part(at))
  }
}

spec fn Table.is_split(self, one: Table, other: Table, cell: Cell) -> Bool {
  is_split(@lesson, one.lesson, other.lesson, cell.column_in(:lesson))
    and is_split(@teaching, one.teaching, other.teaching, cell.column_in(:teaching))
    and are_split(@parts, one.parts, other.parts, cell)
}

// What one column gives to `highest_s` and to `lowest_s`.
spec fn high_s(row: Row, columns: Columns, at: Column) -> Int {
  opaque
  pick(columns, at, if at == 0 { -floor_s(row[at]) } else { ceiling_s(row[at]) })
}

spec fn low_s(row: Row, columns: Columns, at: Column) -> Int {
  opaque
  pick(columns, at, if at == 0 { -ceiling_s(row[at]) } else { floor_s(row[at]) })
}

proof fn by_columns(row: Row, columns: Columns) {
  claim highest_s(row, columns)
    == high_s(row, columns, 0)
      + high_s(row, columns, 1)
      + high_s(row, columns, 2)
      + high_s(row, columns, 3)
      + high_s(row, columns, 4)
  claim lowest_s(row, columns)
    == low_s(row, columns, 0)
      + low_s(row, columns, 1)
      + low_s(row, columns, 2)
      + low_s(row, columns, 3)
      + low_s(row, columns, 4)
}

proof fn column_of_reach(
  row: Row,
  one: Row,
  other: Row,
  column: Column?,
  a: Columns,
  b: Columns,
  at: Column,
) {
  require is_split(row, one, other, column)

  spec lost = Int(column == at)
  claim high_s(one, a, at) + high_s(other, b, at) + lost
    >= high_s(row, a & b, at) + high_s(row, a | b, at)
  claim high_s(one, a, at) - low_s(other, others(b), at) + lost
    >= high_s(row, a & b, at) - low_s(row, others(a | b), at)
  claim high_s(other, b, at) - low_s(one, others(a), at) + lost
    >= high_s(row, a & b, at) - low_s(row, others(a | b), at)
  claim lost - low_s(one, others(a), at) - low_s(other, others(b), at)
    >= -low_s(row, others(a & b), at) - low_s(row, others(a | b), at)

  set_algebra(a, b, at)
}

proof fn set_algebra(a: Columns, b: Columns, at: Column) {
  claim has(a & b, at) == (has(a, at) and has(b, at))
  claim has(a | b, at) == (has(a, at) or has(b, at))
  claim has(others(a), at) == not has(a, at) and has(others(b), at) == not has(b, at)
  claim has(others(a & b), at) == not has(a & b, at)
    and has(others(a | b), at) == not has(a | b, at)
}

proof fn split_reach(row: Row, one: Row, other: Row, column: Column?, a: Columns, b: Columns) {
  require is_split(row, one, other, column)
  claim reach_s(one, a) + reach_s(other, b) + Int(column is not none)
    >= reach_s(row, a & b) + reach_s(row, a | b)

  by_columns(one, a)
  by_columns(one, others(a))
  by_columns(other, b)
  by_columns(other, others(b))
  by_columns(row, a & b)
  by_columns(row, others(a & b))
  by_columns(row, a | b)
  by_columns(row, others(a | b))
  column_of_reach(row, one, other, column, a, b, 0)
  column_of_reach(row, one, other, column, a, b, 1)
  column_of_reach(row, one, other, column, a, b, 2)
  column_of_reach(row, one, other, column, a, b, 3)
  column_of_reach(row, one, other, column, a, b, 4)
}

spec fn column_link_s(row: Row, first: Columns, second: Columns, at: Column) -> Int {
  opaque
  high_s(row, second & others(first), at) - low_s(row, first & others(second), at)
}

proof fn link_by_columns(row: Row, first: Columns, second: Columns) {
  claim link_s(row, first, second)
    == column_link_s(row, first, second, 0)
      + column_link_s(row, first, second, 1)
      + column_link_s(row, first, second, 2)
      + column_link_s(row, first, second, 3)
      + column_link_s(row, first, second, 4)
}

proof fn column_of_link(
  row: Row,
  one: Row,
  other: Row,
  column: Column?,
  a: Columns,
  b: Columns,
  c: Columns,
  d: Columns,
  at: Column,
) {
  require is_split(row, one, other, column)
  claim column_link_s(one, a, c, at) + column_link_s(other, b, d, at) + Int(column == at)
    >= column_link_s(row, a & b, c & d, at) + column_link_s(row, a | b, c | d, at)
}

proof fn split_link(
  row: Row,
  one: Row,
  other: Row,
  column: Column?,
  a: Columns,
  b: Columns,
  c: Columns,
  d: Columns,
) {
  require is_split(row, one, other, column)
  claim link_s(one, a, c) + link_s(other, b, d) + Int(column is not none)
    >= link_s(row, a & b, c & d) + link_s(row, a | b, c | d)

  link_by_columns(one, a, c)
  link_by_columns(other, b, d)
  link_by_columns(row, a & b, c & d)
  link_by_columns(row, a | b, c | d)
  column_of_link(row, one, other, column, a, b, c, d, 0)
  column_of_link(row, one, other, column, a, b, c, d, 1)
  column_of_link(row, one, other, column, a, b, c, d, 2)
  column_of_link(row, one, other, column, a, b, c, d, 3)
  column_of_link(row, one, other, column, a, b, c, d, 4)
}

proof fn split_total(
  parts: [Part],
  ones: [Part],
  rest: [Part],
  cell: Cell,
  is_break: Bool,
  a: Columns,
  b: Columns,
) {
  require are_split(parts, ones, rest, cell)

  spec lost = Int(cell.place is :part(at) and at < parts.size and parts[at].is_break == is_break)
  claim total_reach_s(ones, is_break, a) + total_reach_s(rest, is_break, b) + lost
    >= total_reach_s(parts, is_break, a & b) + total_reach_s(parts, is_break, a | b)

  if parts.size > 0 {
    last = parts.size - 1
    split_total(parts[..last], ones[..last], rest[..last], cell, is_break, a, b)
    split_reach(
      parts[last].times,
      ones[last].times,
      rest[last].times,
      cell.column_in_part(last),
      a,
      b,
    )
  }
}

proof fn split_slack(
  table: Table,
  one: Table,
  other: Table,
  cell: Cell,
  a: Columns,
  b: Columns,
  c: Columns,
  d: Columns,
) {
  require table.is_split(one, other, cell)
  claim one.slack_s(a, c) + other.slack_s(b, d) + 1
    >= table.slack_s(a & b, c & d) + table.slack_s(a | b, c | d)

  split_total(table.parts, one.parts, other.parts, cell, false, a, b)
  split_total(table.parts, one.parts, other.parts, cell, true, c, d)
  split_link(table.teaching, one.teaching, other.teaching, cell.column_in(:teaching), a, b, c, d)
  split_reach(table.lesson, one.lesson, other.lesson, cell.column_in(:lesson), others(c), others(d))
  prove others(c) & others(d) == others(c | d) and others(c) | others(d) == others(c & d)
}

proof fn one_way_keeps_slack(table: Table, one: Table, other: Table, cell: Cell) {
  require table.is_split(one, other, cell), table.has_slack()
  claim one.has_slack() or other.has_slack()

  prove every a: Columns {
    every c: Columns { one.slack_s(a, c) >= 0 or other.has_slack() }
  } by {
    if one.slack_s(a, c) < 0 {
      prove every b: Columns {
        every d: Columns { other.slack_s(b, d) >= 0 }
      } by {
        split_slack(table, one, other, cell, a, b, c, d)
      }
    }
  }
}

// A whole table that has slack adds up.

proof fn whole_row(row: Row, columns: Columns) {
  require is_whole(row)
  claim 1000 * highest_s(row, columns) == signed_ms(row, columns, false)
  claim 1000 * lowest_s(row, columns) == signed_ms(row, columns, false)
}

proof fn whole_reach(row: Row, columns: Columns) {
  require is_whole(row)
  claim 1000 * reach_s(row, columns)
    == min(signed_ms(row, columns, false), -signed_ms(row, others(columns), false))
}

proof fn whole_total(parts: [Part], is_break: Bool, columns: Columns) {
  require every each in parts { is_whole(each.times) }
  claim 1000 * total_reach_s(parts, is_break, columns)
    <= signed_total_ms(parts, is_break, columns, false)
  claim 1000 * total_reach_s(parts, is_break, columns)
    <= -signed_total_ms(parts, is_break, others(columns), false)

  if parts.last() is some(last) {
    whole_total(parts[..parts.size - 1], is_break, columns)
    whole_reach(last.times, columns)
  }
}

proof fn whole_parts_add_up(parts: [Part], is_break: Bool) {
  require every each in parts { is_whole(each.times) }
  claim total_reach_s(parts, is_break, 0) <= 0 and total_reach_s(parts, is_break, 31) <= 0
  claim if total_reach_s(parts, is_break, 0) == 0 and total_reach_s(parts, is_break, 31) == 0 {
    every each in parts { each.is_break != is_break or row_adds_up(each.times, false) }
  }

  if parts.size > 0 { whole_parts_add_up(parts[..parts.size - 1], is_break) }
}

proof fn whole_rows_add_up(table: Table) {
  require table.is_whole(), table.has_slack()
  claim row_adds_up(table.lesson, false)
    and every each in table.parts { row_adds_up(each.times, false) }
  claim total_reach_s(table.parts, false, 0) == 0 and total_reach_s(table.parts, false, 31) == 0
  claim total_reach_s(table.parts, true, 0) == 0 and total_reach_s(table.parts, true, 31) == 0

  prove table.slack_s(0, 0) >= 0 and table.slack_s(31, 31) >= 0

  whole_parts_add_up(table.parts, false)
  whole_parts_add_up(table.parts, true)
}

proof fn whole_columns_add_up(table: Table, columns: Columns) {
  require table.is_whole(), table.has_slack()

  spec teaching_ms = signed_ms(table.teaching, columns, false)
  claim teaching_ms == signed_total_ms(table.parts, false, columns, false)
  claim signed_ms(table.lesson, columns, false)
    == teaching_ms + signed_total_ms(table.parts, true, columns, false)

  rest = others(columns)
  prove table.slack_s(columns, 0) >= 0 and table.slack_s(rest, 31) >= 0
  prove table.slack_s(0, columns) >= 0 and table.slack_s(31, rest) >= 0
  prove others(rest) == columns
  whole_rows_add_up(table)
  whole_row(table.teaching, columns)
  prove link_s(table.teaching, columns, 0) == -lowest_s(table.teaching, columns)
  prove link_s(table.teaching, 31, rest) == -lowest_s(table.teaching, columns)
  prove link_s(table.teaching, 0, columns) == highest_s(table.teaching, columns)
  prove link_s(table.teaching, rest, 31) == highest_s(table.teaching, columns)
  whole_reach(table.lesson, 0)
  whole_reach(table.lesson, 31)
  whole_reach(table.lesson, rest)
  whole_total(table.parts, false, columns)
  whole_total(table.parts, false, rest)
  whole_total(table.parts, true, columns)
  whole_total(table.parts, true, rest)
}

proof fn whole_table_adds_up(table: Table) {
  require table.is_whole(), table.has_slack()
  claim table.adds_up(false)

  whole_rows_add_up(table)
  whole_columns_add_up(table, 1)
  whole_columns_add_up(table, 2)
  whole_columns_add_up(table, 4)
  whole_columns_add_up(table, 8)
  whole_columns_add_up(table, 16)
  whole_total(table.parts, false, 0)
  whole_total(table.parts, false, 31)
}

proof fn whole_at_every_cell(table: Table) {
  require every cell: Cell {
    if table.has(cell.place) { table.is_whole_at(cell) }
  }

  claim table.is_whole()

  prove every column in 0..5 {
    table.is_whole_at(Cell { place: :lesson, column })
      and table.is_whole_at(Cell { place: :teaching, column })
  }

  prove every at, each in table.parts { is_whole(each.times) } by {
    prove every column in 0..5 { table.is_whole_at(Cell { place: :part(at), column }) }
  }
}
