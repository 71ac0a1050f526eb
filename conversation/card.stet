// The report card, which gives the totals' times in whole seconds.

part card_rules, card_proofs

import ./review { Activity }
import ./rounding { Column, Part, Row, Table, column_ms, taken_ms }
import ./schedule { ActivityKind }
import ./talk_time { TalkTime }
import ./totals { Totals }

pub type Seconds = Int where it >= 0

// How `length_s` of the lesson were spent. The other four fields add up to it exactly.
pub data CardTime {
  length_s: Seconds,
  tutor_only_s: Seconds,
  student_only_s: Seconds,
  shared_s: Seconds,
  silent_s: Seconds,
}

pub data CardActivity { name: Text, kind: ActivityKind, time: CardTime }

// The lesson's times are exactly the sums of the activities', and the teaching's are those of all
// but the breaks.
pub data Card { activities: List<CardActivity>, teaching: CardTime, lesson: CardTime }

pub fn Card.of(activities: [Activity], teaching: Totals, lesson: Totals) -> Card {
  proved require lesson.is_sum_of(activities.map(each => each.totals))
  proved require teaching.is_sum_of(
    activities.filter(each => each.kind is not :break).map(each => each.totals)
  )
  proved require every each in activities { each.totals.time.adds_up() }
  claim result.adds_up() and result.is_near(activities, teaching.time, lesson.time)
  claim every other: Card {
    if other.is_near(activities, teaching.time, lesson.time)
        and other.is_nearest(activities, teaching.time, lesson.time)
        and other.adds_up() {
      result.is_nearest(activities, teaching.time, lesson.time)
    }
  }

  parts =
    activities.map(each => Part { is_break: each.kind is :break, times: row_of(each.totals.time) })
  exact = Table { lesson: row_of(lesson.time), teaching: row_of(teaching.time), parts }
  proof totals_add_up(exact, activities, teaching, lesson)
  table = exact.rounded()

  card = Card {
    activities: List.filled_by(activities.size, at => {
      Activity { name, kind, .. } = activities[at]
      CardActivity { name, kind, time: in_seconds(table.parts[at].times) }
    }),
    teaching: in_seconds(table.teaching),
    lesson: in_seconds(table.lesson),
  }

  proof card_adds_up(card, table)
  prove every other: Card {
    if other.is_near(activities, teaching.time, lesson.time)
        and other.is_nearest(activities, teaching.time, lesson.time)
        and other.adds_up() {
      exact.adds_up(true)
    }
  } by {
    nearest_adds_up(other, exact, activities, teaching.time, lesson.time)
  }

  card
}

fn row_of(time: TalkTime) -> Row {
  [time.length_ms, time.tutor_only_ms, time.student_only_ms, time.shared_ms, time.silent_ms]
}

fn in_seconds(row: Row) -> CardTime {
  CardTime {
    length_s: row[0] / 1000,
    tutor_only_s: row[1] / 1000,
    student_only_s: row[2] / 1000,
    shared_s: row[3] / 1000,
    silent_s: row[4] / 1000,
  }
}
