// The terms in which the claims about the card are written. None of this is built.

part of card

// Column 0 is the length, and the others are the four kinds of time.
pub spec fn CardTime.seconds(self, column: Column) -> Int {
  [@length_s, @tutor_only_s, @student_only_s, @shared_s, @silent_s][column]
}

pub spec fn exact_ms(time: TalkTime, column: Column) -> Int {
  [time.length_ms, time.tutor_only_ms, time.student_only_ms, time.shared_ms, time.silent_ms][column]
}

pub spec fn CardTime.adds_up(self) -> Bool {
  @tutor_only_s + @student_only_s + @shared_s + @silent_s == @length_s
}

// Returns whether each row adds up to its length, the activities to the lesson, and all but the
// breaks to the teaching.
pub spec fn Card.adds_up(self) -> Bool {
  @lesson.adds_up()
    and @teaching.adds_up()
    and (every row in @activities { row.time.adds_up() })
    and every column in 0..5 {
      @lesson.seconds(column) == @activities.sum(row => row.time.seconds(column))
        and @teaching.seconds(column)
          == @activities.sum(row => if row.kind is :break { 0 } else { row.time.seconds(column) })
    }
}

// Returns whether each time is less than a second from the exact one.
pub spec fn CardTime.is_near(self, exact: TalkTime) -> Bool {
  every column in 0..5 {
    -1000 < 1000 * @seconds(column) - exact_ms(exact, column) < 1000
  }
}

// Returns whether the card has just these rows, with each time less than a second away.
pub spec fn Card.is_near(
  self,
  activities: [Activity],
  teaching: TalkTime,
  lesson: TalkTime,
) -> Bool {
  @lesson.is_near(lesson)
    and @teaching.is_near(teaching)
    and @activities.size == activities.size
    and every at, row in @activities {
      row.name == activities[at].name
        and row.kind == activities[at].kind
        and row.time.is_near(activities[at].totals.time)
    }
}

// A half goes up.
pub spec fn nearest_s(time: TalkTime, column: Column) -> Int {
  (exact_ms(time, column) + 500) / 1000
}

pub spec fn CardTime.is_nearest(self, exact: TalkTime) -> Bool {
  every column in 0..5 { @seconds(column) == nearest_s(exact, column) }
}

pub spec fn Card.is_nearest(
  self,
  activities: [Activity],
  teaching: TalkTime,
  lesson: TalkTime,
) -> Bool {
  @lesson.is_nearest(lesson)
    and @teaching.is_nearest(teaching)
    and @activities.size == activities.size
    and every at, row in @activities { row.time.is_nearest(activities[at].totals.time) }
}
