// Keeps the running totals of the lesson and of each of its activities.

import ./schedule { Schedule }
import ./talk_time { TalkTime }
import ./timeline { Ms, Span, Speaker }
import ./totals { SpeakerTotals, Totals, no_totals }
import ./turns { Turn }

pub type Ledger {
  pub readonly lesson: Totals = no_totals,
  // There's one of these for each of the schedule's marks.
  pub readonly activities: List<Totals> = [no_totals],
}
  claim @lesson.is_sum_of(@activities)
  claim @lesson.time.adds_up() and every totals in @activities { totals.time.adds_up() }

// Returns whether each activity's length is just the part of it that has been counted.
pub spec fn Ledger.keeps_to(self, schedule: Schedule) -> Bool {
  @activities.size == schedule.marks.size and every at, totals in @activities {
    totals.time.length_ms == schedule.elapsed_ms(at, @lesson.time.length_ms)
  }
}

// Returns whether the two differ at most in what they've counted of turns.
pub spec fn Ledger.has_same_time(self, other: Ledger) -> Bool {
  @lesson.time == other.lesson.time
    and @activities.size == other.activities.size
    and every at, totals in @activities { totals.time == other.activities[at].time }
}

pub fn Ledger.new() -> Ledger { Ledger {} }

// Gives totals to any activities that have just been marked.
pub fn Ledger.make_room(edit self, schedule: Schedule) {
  claim @lesson == old @lesson and (old @activities).is_prefix_of(@activities)
  claim @activities.size == max(old @activities.size, schedule.marks.size)
  claim every at in old @activities.size..@activities.size { @activities[at] == no_totals }

  while @activities.size < schedule.marks.size { @activities.push(no_totals) }
}

// Counts the time up to `end_ms`, in which each person spoke only during their span. It's divided
// at each mark.
pub fn Ledger.count_until(edit self, end_ms: Ms, tutor: Span, student: Span, schedule: Schedule) {
  proved require @keeps_to(schedule) and end_ms >= @lesson.time.length_ms
  claim @keeps_to(schedule) and @lesson == Totals { ..old @lesson, time: @lesson.time }
  claim @lesson.time.length_ms == end_ms
    and @lesson.time.continues(old @lesson.time, tutor, student)

  while @lesson.time.length_ms < end_ms {
    invariant @keeps_to(schedule) and @lesson == Totals { ..old @lesson, time: @lesson.time }

    start_ms = @lesson.time.length_ms
    activity = schedule.activity_at(start_ms)
    piece = Span { start_ms, end_ms: schedule.cut_off(activity, end_ms) }
    @add(activity, Totals { ..no_totals, time: TalkTime.during(piece, tutor, student) })
  }
}

// Counts a turn, and each of its hesitations and murmurs, in the activity where it begins.
pub fn Ledger.count_turn(
  edit self,
  turn: Turn,
  schedule: Schedule,
  earlier: ProofOnly<List<Turn>>,
) {
  proved require @lesson.tutor.are_of(:tutor, earlier) and @lesson.student.are_of(:student, earlier)
  claim @lesson.tutor.are_of(:tutor, earlier + [turn])
  claim @lesson.student.are_of(:student, earlier + [turn])
  claim @has_same_time(old self)

  var opening = SpeakerTotals { turns: 1 }
  if turn.opening is :reply(delay_ms) {
    opening.replies = 1
    opening.reply_delay_ms = max(delay_ms, 0)
  }

  @add(turn.activity, Totals.of(turn.speaker, opening))
  @count_hesitations(turn.speaker, turn.hesitations, schedule)
  @count_murmurs(turn.speaker.other(), turn.murmurs, schedule)
}

fn Ledger.count_hesitations(edit self, person: Speaker, pauses: [Span], schedule: Schedule) {
  spec before = (old @lesson).share_of(person)
  claim @has_same_time(old self)
    and @lesson.share_of(person.other()) == (old @lesson).share_of(person.other())
  claim @lesson.share_of(person).has_more_hesitations(before, pauses)

  for at, pause in pauses {
    invariant @has_same_time(old self)
      and @lesson.share_of(person.other()) == (old @lesson).share_of(person.other())
    invariant @lesson.share_of(person).has_more_hesitations(before, pauses[..at])

    hesitation = SpeakerTotals { hesitations: 1, hesitation_ms: pause.length_ms() }
    @add(schedule.activity_at(pause.start_ms), Totals.of(person, hesitation))
  }
}

fn Ledger.count_murmurs(edit self, person: Speaker, sounds: [Span], schedule: Schedule) {
  spec before = (old @lesson).share_of(person)
  claim @has_same_time(old self)
    and @lesson.share_of(person.other()) == (old @lesson).share_of(person.other())
  claim @lesson.share_of(person).has_more_murmurs(before, sounds)

  for at, sound in sounds {
    invariant @has_same_time(old self)
      and @lesson.share_of(person.other()) == (old @lesson).share_of(person.other())
    invariant @lesson.share_of(person).has_more_murmurs(before, sounds[..at])

    murmur = SpeakerTotals { murmurs: 1, murmur_ms: sound.length_ms() }
    @add(schedule.activity_at(sound.start_ms), Totals.of(person, murmur))
  }
}

fn Ledger.add(edit self, activity: Size, more: Totals) {
  proved require more.time.adds_up()

  @lesson.add(more)
  @activities[activity].add(more)
}
