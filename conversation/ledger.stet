// Keeps the running totals of the lesson and of each of its activities.

import ./schedule { Schedule }
import ./talk_time { TalkTime }
import ./timeline { Ms, Span }
import ./totals { SpeakerTotals, Totals, no_totals }
import ./turns { Turn }

pub type Ledger {
  pub readonly lesson: Totals = no_totals,
  // There's one of these for each of the schedule's marks.
  pub readonly activities: List<Totals> = [no_totals],
}

pub fn Ledger.new() -> Ledger { Ledger {} }

// Gives totals to any activities that have just been marked.
pub fn Ledger.make_room(edit self, schedule: Schedule) {
  @activities.grow_to(schedule.marks.size, no_totals)
}

// Counts the time up to `end_ms`, in which each person spoke only during their span. It's divided
// at each mark.
pub fn Ledger.count_until(edit self, end_ms: Ms, tutor: Span, student: Span, schedule: Schedule) {
  while @lesson.time.length_ms < end_ms {
    start_ms = @lesson.time.length_ms
    activity = schedule.activity_at(start_ms)
    piece = Span { start_ms, end_ms: schedule.cut_off(activity, end_ms) }
    @add(activity, Totals { ..no_totals, time: TalkTime.during(piece, tutor, student) })
  }
}

// Counts a turn, and each of its hesitations and murmurs, in the activity where it begins.
pub fn Ledger.count_turn(edit self, turn: Turn, schedule: Schedule) {
  var opening = SpeakerTotals { turns: 1 }
  if turn.opening is :reply(delay_ms) {
    opening.replies = 1
    opening.reply_delay_ms = max(delay_ms, 0)
  }

  @add(turn.activity, Totals.of(turn.speaker, opening))
  for pause in turn.hesitations {
    hesitation = SpeakerTotals { hesitations: 1, hesitation_ms: pause.length_ms() }
    @add(schedule.activity_at(pause.start_ms), Totals.of(turn.speaker, hesitation))
  }

  for sound in turn.murmurs {
    murmur = SpeakerTotals { murmurs: 1, murmur_ms: sound.length_ms() }
    @add(schedule.activity_at(sound.start_ms), Totals.of(turn.speaker.other(), murmur))
  }
}

fn Ledger.add(edit self, activity: Size, more: Totals) {
  @lesson.add(more)
  @activities[activity].add(more)
}
