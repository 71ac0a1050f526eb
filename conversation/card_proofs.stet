// Carries the sums from the totals to the table, and from the table to the card.

part of card

spec fn are_parts_of(parts: [Part], activities: [Activity]) -> Bool {
  parts.size == activities.size and every at, each in parts {
    each.is_break == (activities[at].kind is :break)
      and each.times == row_of(activities[at].totals.time)
  }
}

proof fn exact_sums(parts: [Part], activities: [Activity], column: Column) {
  require are_parts_of(parts, activities)

  spec taught_ms = column_ms(parts, false, column, false)
  claim taught_ms
    == activities
      .filter(each => each.kind is not :break)
      .map(each => each.totals)
      .sum(each => exact_ms(each.time, column))
  claim taught_ms + column_ms(parts, true, column, false)
    == activities.map(each => each.totals).sum(each => exact_ms(each.time, column))

  if parts.size > 0 {
    exact_sums(parts[..parts.size - 1], activities[..parts.size - 1], column)
  }
}

// Returns whether the rows show these parts' times, as they are or at their nearest seconds.
spec fn show(rows: [CardActivity], parts: [Part], column: Column, at_nearest: Bool) -> Bool {
  parts.size == rows.size and every at, each in parts {
    each.is_break == (rows[at].kind is :break)
      and taken_ms(each.times[column], at_nearest) == 1000 * rows[at].time.seconds(column)
  }
}

proof fn shown_sums(rows: [CardActivity], parts: [Part], column: Column, at_nearest: Bool) {
  require show(rows, parts, column, at_nearest)

  spec taught_ms = column_ms(parts, false, column, at_nearest)
  claim taught_ms
    == 1000 * rows.sum(row => if row.kind is :break { 0 } else { row.time.seconds(column) })
  claim taught_ms + column_ms(parts, true, column, at_nearest)
    == 1000 * rows.sum(row => row.time.seconds(column))

  if parts.size > 0 {
    shown_sums(rows[..parts.size - 1], parts[..parts.size - 1], column, at_nearest)
  }
}

spec fn is_table_of(
  table: Table,
  activities: [Activity],
  teaching: TalkTime,
  lesson: TalkTime,
) -> Bool {
  table.lesson == row_of(lesson)
    and table.teaching == row_of(teaching)
    and are_parts_of(table.parts, activities)
}

proof fn nearest_adds_up(
  card: Card,
  table: Table,
  activities: [Activity],
  teaching: TalkTime,
  lesson: TalkTime,
) {
  require is_table_of(table, activities, teaching, lesson)
  require card.is_near(activities, teaching, lesson),
    card.is_nearest(activities, teaching, lesson),
    card.adds_up()
  claim table.adds_up(true)

  prove every column in 0..5 {
    taught_ms = column_ms(table.parts, false, column, true)
    taken_ms(table.teaching[column], true) == taught_ms
      and taken_ms(table.lesson[column], true)
        == taught_ms + column_ms(table.parts, true, column, true)
  } by {
    shown_sums(card.activities, table.parts, column, true)
  }
}

proof fn totals_add_up(table: Table, activities: [Activity], teaching: Totals, lesson: Totals) {
  require is_table_of(table, activities, teaching.time, lesson.time)
  require lesson.is_sum_of(activities.map(each => each.totals))
  require teaching.is_sum_of(
    activities.filter(each => each.kind is not :break).map(each => each.totals)
  )
  require every each in activities { each.totals.time.adds_up() }
  claim table.adds_up(false)

  exact_sums(table.parts, activities, 0)
  exact_sums(table.parts, activities, 1)
  exact_sums(table.parts, activities, 2)
  exact_sums(table.parts, activities, 3)
  exact_sums(table.parts, activities, 4)
  sums_add_up(table.parts, false)
  sums_add_up(table.parts, true)
}

proof fn sums_add_up(parts: [Part], is_break: Bool) {
  require every each in parts { rounding.row_adds_up(each.times, false) }
  claim column_ms(parts, is_break, 0, false)
    == column_ms(parts, is_break, 1, false)
      + column_ms(parts, is_break, 2, false)
      + column_ms(parts, is_break, 3, false)
      + column_ms(parts, is_break, 4, false)

  if parts.size > 0 { sums_add_up(parts[..parts.size - 1], is_break) }
}

proof fn card_adds_up(card: Card, table: Table) {
  require table.is_whole(), table.adds_up(false)
  require card.lesson == in_seconds(table.lesson), card.teaching == in_seconds(table.teaching)
  require card.activities.size == table.parts.size,
    every at, row in card.activities {
      row.time == in_seconds(table.parts[at].times)
        and table.parts[at].is_break == (row.kind is :break)
    }

  claim card.adds_up()

  prove every column in 0..5 {
    card.lesson.seconds(column) == card.activities.sum(row => row.time.seconds(column))
      and card.teaching.seconds(column)
        == card.activities.sum(row => if row.kind is :break { 0 } else { row.time.seconds(column) })
  } by {
    shown_sums(card.activities, table.parts, column, false)
  }
}
