// The report card, which gives the totals' times in whole seconds.

import ./review { Activity }
import ./rounding { Part, Row, Table }
import ./schedule { ActivityKind }
import ./talk_time { TalkTime }

pub type Seconds = Int where it >= 0

// How `length_s` of the lesson were spent. The other four fields add up to it exactly.
pub data CardTime {
  length_s: Seconds,
  tutor_only_s: Seconds,
  student_only_s: Seconds,
  shared_s: Seconds,
  silent_s: Seconds,
}

pub data CardActivity { name: Text, kind: ActivityKind, time: CardTime }

// The lesson's times are exactly the sums of the activities', and the teaching's are those of all
// but the breaks.
pub data Card { activities: List<CardActivity>, teaching: CardTime, lesson: CardTime }

pub fn Card.of(activities: [Activity], teaching: TalkTime, lesson: TalkTime) -> Card {
  parts =
    activities.map(each => Part { is_break: each.kind is :break, times: row_of(each.totals.time) })
  table = Table { lesson: row_of(lesson), teaching: row_of(teaching), parts }.rounded()

  Card {
    activities: List.filled_by(activities.size, at => {
      Activity { name, kind, .. } = activities[at]
      CardActivity { name, kind, time: in_seconds(table.parts[at].times) }
    }),
    teaching: in_seconds(table.teaching),
    lesson: in_seconds(table.lesson),
  }
}

fn row_of(time: TalkTime) -> Row {
  [time.length_ms, time.tutor_only_ms, time.student_only_ms, time.shared_ms, time.silent_ms]
}

fn in_seconds(row: Row) -> CardTime {
  CardTime {
    length_s: row[0] / 1000,
    tutor_only_s: row[1] / 1000,
    student_only_s: row[2] / 1000,
    shared_s: row[3] / 1000,
    silent_s: row[4] / 1000,
  }
}
