// The figures that a review reports.

import ./talk_time { TalkTime }
import ./timeline { Ms, Span, Speaker, total_ms }
import ./turns { Turn }

// One person's totals over the turns that have ended.
pub data SpeakerTotals {
  turns: Size = 0,
  hesitations: Size = 0,
  hesitation_ms: Ms = 0,
  // The murmurs that this person made while the other had the turn.
  murmurs: Size = 0,
  murmur_ms: Ms = 0,
  replies: Size = 0,
  // The sum of their replies' delays. An early reply adds nothing, so it can't hide a slow one.
  reply_delay_ms: Ms = 0,
}

// The totals so far, for the lesson or for some of its activities.
pub data Totals { time: TalkTime, tutor: SpeakerTotals, student: SpeakerTotals }

pub const no_totals = Totals {
  time: TalkTime {},
  tutor: SpeakerTotals {},
  student: SpeakerTotals {},
}

// Returns totals that have nothing but these for one person.
pub fn Totals.of(person: Speaker, own: SpeakerTotals) -> Totals {
  if person is :tutor {
    Totals { ..no_totals, tutor: own }
  } else {
    Totals { ..no_totals, student: own }
  }
}

pub fn sum_of(parts: [Totals]) -> Totals {
  claim result.is_sum_of(parts)

  var sum = no_totals
  for at, part in parts {
    invariant sum.is_sum_of(parts[..at])

    sum.add(part)
  }

  sum
}

pub fn Totals.add(edit self, more: Totals) {
  @time.add(more.time)
  @tutor.add(more.tutor)
  @student.add(more.student)
}

fn SpeakerTotals.add(edit self, more: SpeakerTotals) {
  @turns += more.turns
  @hesitations += more.hesitations
  @hesitation_ms += more.hesitation_ms
  @murmurs += more.murmurs
  @murmur_ms += more.murmur_ms
  @replies += more.replies
  @reply_delay_ms += more.reply_delay_ms
}

// Returns whether these are the person's totals over just these turns.
pub spec fn SpeakerTotals.are_of(self, person: Speaker, turns: [Turn]) -> Bool {
  own = turns.filter(turn => turn.speaker == person)
  others = turns.filter(turn => turn.speaker != person)
  @turns == own.size
    and @hesitations == own.sum(turn => turn.hesitations.size)
    and @hesitation_ms == own.sum(turn => total_ms(turn.hesitations))
    and @murmurs == others.sum(turn => turn.murmurs.size)
    and @murmur_ms == others.sum(turn => total_ms(turn.murmurs))
    and @replies == own.count(turn => turn.opening is :reply(_))
    and @reply_delay_ms == own.sum(turn => if turn.opening is :reply(delay_ms) and delay_ms > 0 {
      delay_ms
    } else {
      0
    })
}

// Returns whether each of these totals is exactly the sum of the parts'.
pub spec fn Totals.is_sum_of(self, parts: [Totals]) -> Bool {
  @time.length_ms == parts.sum(part => part.time.length_ms)
    and @time.tutor_only_ms == parts.sum(part => part.time.tutor_only_ms)
    and @time.student_only_ms == parts.sum(part => part.time.student_only_ms)
    and @time.shared_ms == parts.sum(part => part.time.shared_ms)
    and @time.silent_ms == parts.sum(part => part.time.silent_ms)
    and @tutor.is_sum_of(:tutor, parts)
    and @student.is_sum_of(:student, parts)
}

spec fn SpeakerTotals.is_sum_of(self, person: Speaker, parts: [Totals]) -> Bool {
  @turns == parts.sum(part => part.share_of(person).turns)
    and @hesitations == parts.sum(part => part.share_of(person).hesitations)
    and @hesitation_ms == parts.sum(part => part.share_of(person).hesitation_ms)
    and @murmurs == parts.sum(part => part.share_of(person).murmurs)
    and @murmur_ms == parts.sum(part => part.share_of(person).murmur_ms)
    and @replies == parts.sum(part => part.share_of(person).replies)
    and @reply_delay_ms == parts.sum(part => part.share_of(person).reply_delay_ms)
}

pub spec fn Totals.share_of(self, person: Speaker) -> SpeakerTotals {
  if person is :tutor { @tutor } else { @student }
}

// Returns whether these are the earlier totals, with these hesitations more and nothing else.
pub spec fn SpeakerTotals.has_more_hesitations(
  self,
  before: SpeakerTotals,
  pauses: [Span],
) -> Bool {
  self == SpeakerTotals { ..before, hesitations: @hesitations, hesitation_ms: @hesitation_ms }
    and @hesitations == before.hesitations + pauses.size
    and @hesitation_ms == before.hesitation_ms + total_ms(pauses)
}

// Returns whether these are the earlier totals, with these murmurs more and nothing else.
pub spec fn SpeakerTotals.has_more_murmurs(self, before: SpeakerTotals, sounds: [Span]) -> Bool {
  self == SpeakerTotals { ..before, murmurs: @murmurs, murmur_ms: @murmur_ms }
    and @murmurs == before.murmurs + sounds.size
    and @murmur_ms == before.murmur_ms + total_ms(sounds)
}
