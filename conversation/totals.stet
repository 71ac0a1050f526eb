// The figures that a review reports.

import ./talk_time { TalkTime }
import ./timeline { Ms, Speaker, total_ms }
import ./turns { Turn }

// One person's totals over the turns that have ended.
pub data SpeakerTotals {
  turns: Size = 0,
  hesitations: Size = 0,
  hesitation_ms: Ms = 0,
  // The murmurs that this person made while the other had the turn.
  murmurs: Size = 0,
  murmur_ms: Ms = 0,
  replies: Size = 0,
  // The sum of their replies' delays. An early reply adds nothing, so it can't hide a slow one.
  reply_delay_ms: Ms = 0,
}

// The totals so far, for the lesson or for some of its activities.
pub data Totals { time: TalkTime, tutor: SpeakerTotals, student: SpeakerTotals }

pub const no_totals = Totals {
  time: TalkTime {},
  tutor: SpeakerTotals {},
  student: SpeakerTotals {},
}

// Returns totals that have nothing but these for one person.
pub fn Totals.of(person: Speaker, own: SpeakerTotals) -> Totals {
  if person is :tutor {
    Totals { ..no_totals, tutor: own }
  } else {
    Totals { ..no_totals, student: own }
  }
}

pub fn Totals.add(edit self, more: Totals) {
  @time.add(more.time)
  @tutor.add(more.tutor)
  @student.add(more.student)
}

fn SpeakerTotals.add(edit self, more: SpeakerTotals) {
  @turns += more.turns
  @hesitations += more.hesitations
  @hesitation_ms += more.hesitation_ms
  @murmurs += more.murmurs
  @murmur_ms += more.murmur_ms
  @replies += more.replies
  @reply_delay_ms += more.reply_delay_ms
}

// Returns whether these are the person's totals over just these turns.
pub spec fn SpeakerTotals.are_of(self, person: Speaker, turns: [Turn]) -> Bool {
  own = turns.filter(turn => turn.speaker == person)
  others = turns.filter(turn => turn.speaker != person)
  @turns == own.size
    and @hesitations == own.sum(turn => turn.hesitations.size)
    and @hesitation_ms == own.sum(turn => total_ms(turn.hesitations))
    and @murmurs == others.sum(turn => turn.murmurs.size)
    and @murmur_ms == others.sum(turn => total_ms(turn.murmurs))
    and @replies == own.count(turn => turn.opening is :reply(_))
    and @reply_delay_ms == own.sum(turn => if turn.opening is :reply(delay_ms) and delay_ms > 0 {
      delay_ms
    } else {
      0
    })
}
