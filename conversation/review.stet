// Turns frames of voice into finished turns, and keeps the running totals.

import ../audio/meter { frame_ms }
import ./schedule { Mark }
import ./speech { Speech, Voices }
import ./talk_time { TalkTime }
import ./timeline { Ms, Speaker, total_ms }
import ./turns { Conversation, Settings, Turn, reported_ms }

// One person's totals over the turns that have ended.
pub data SpeakerTotals {
  turns: Size = 0,
  hesitations: Size = 0,
  hesitation_ms: Ms = 0,
  // The murmurs that this person made while the other had the turn.
  murmurs: Size = 0,
  murmur_ms: Ms = 0,
  replies: Size = 0,
  // The sum of their replies' delays. An early reply adds nothing, so it can't hide a slow one.
  reply_delay_ms: Ms = 0,
}

// The totals for the lesson so far.
pub data Totals { time: TalkTime, tutor: SpeakerTotals, student: SpeakerTotals }

// Returns whether these are the person's totals over just these turns.
pub spec fn SpeakerTotals.are_of(self, person: Speaker, turns: [Turn]) -> Bool {
  own = turns.filter(turn => turn.speaker == person)
  others = turns.filter(turn => turn.speaker != person)
  @turns == own.size
    and @hesitations == own.sum(turn => turn.hesitations.size)
    and @hesitation_ms == own.sum(turn => total_ms(turn.hesitations))
    and @murmurs == others.sum(turn => turn.murmurs.size)
    and @murmur_ms == others.sum(turn => total_ms(turn.murmurs))
    and @replies == own.count(turn => turn.opening is :reply(_))
    and @reply_delay_ms == own.sum(turn => if turn.opening is :reply(delay_ms) and delay_ms > 0 {
      delay_ms
    } else {
      0
    })
}

pub type Review {
  pub readonly speech: Speech,
  pub readonly conversation: Conversation,
  speakers: [SpeakerTotals; 2] = [SpeakerTotals {}; 2],
  // Every turn that has been returned.
  pub readonly returned: ProofOnly<List<Turn>> = proof_only([]),
}
  claim @speakers[0].are_of(:tutor, @returned) and @speakers[1].are_of(:student, @returned)

// What holds between frames, until the lesson is finished. The conversation has heard just the
// utterances that were released, and its clock doesn't run past any that's still to come.
pub spec fn Review.is_running(self) -> Bool {
  opaque
  @speech.is_running()
    and @conversation.is_valid()
    and @conversation.heard == @speech.released
    and @conversation.heard_until_ms == @speech.released_until_ms()
    and @conversation.missing_ms(@returned, :tutor) == 0
    and @conversation.missing_ms(@returned, :student) == 0
    and (every utterance in @conversation.heard { @conversation.has_placed(@returned, utterance) })
    and every turn in @returned { @conversation.is_over(turn) }
}

// Returns whether no murmur has ended any of the turns that were returned.
pub spec fn Review.has_whole_turns(self) -> Bool {
  opaque
  every turn in @returned {
    @conversation.bears_out(turn) and @conversation.is_whole(turn)
  }
}

// Returns whether the turns that were returned report all that was said, and none of it twice.
pub spec fn Review.is_complete(self) -> Bool {
  @conversation.heard == @speech.released
    and (every utterance in @speech.released {
      any turn in @returned { turn.holds(utterance) }
    })
    and every person: Speaker {
      reported_ms(@returned, person) == @speech.talk_time.spoken_ms(person)
    }
}

pub fn Review.new(settings: Settings) -> Review {
  claim result.is_running() and result.returned.is_empty()
  claim result.conversation.settings == settings

  Review { speech: Speech.new(), conversation: Conversation.new(settings) }
}

pub fn Review.totals(self) -> Totals {
  Totals { time: @speech.talk_time, tutor: @speakers[0], student: @speakers[1] }
}

// Begins an activity. It has to start after the frames that have been reviewed.
pub fn Review.mark(edit self, take mark: Mark) {
  proved require mark.start_ms >= @conversation.schedule.latest_start_ms()

  @conversation.mark(mark)
}

// Moves on by one frame, which ends at `now_ms`, and returns the turns that are now over.
pub fn Review.advance(edit self, now_ms: Ms, voices: Voices) -> List<Turn> {
  proved require @speech.now_ms % frame_ms == 0 and now_ms <= @speech.now_ms + frame_ms
  proved require @is_running()
  claim @is_running() and @returned == old @returned + result
  claim @conversation.settings == old @conversation.settings and @has_whole_turns()
  claim every turn in result { turn.is_over_by(now_ms) }
  claim @speech.now_ms == now_ms
  claim @speech.talk_time.length_ms == max(now_ms - speech.counting_lag_ms, 0)

  var ended = @conversation.hear_all(@speech.advance(now_ms, voices))
  @conversation.wait_until(@speech.released_until_ms(), edit ended)
  @count_turns(ended)
  ended
}

// Returns the turns that were still open.
pub fn Review.finish(edit self) -> List<Turn> {
  proved require @is_running()
  claim @is_complete() and @returned == old @returned + result
  claim @conversation.settings == old @conversation.settings and @has_whole_turns()
  claim every turn in result { turn.is_over_by(old @speech.now_ms) }
  claim @speech.talk_time.length_ms == old @speech.now_ms

  var ended = @conversation.hear_all(@speech.finish())
  @conversation.finish(edit ended)
  @count_turns(ended)
  ended
}

fn Review.count_turns(edit self, ended: [Turn]) {
  claim @returned == old @returned + ended
  claim identical(@speech, old @speech) and identical(@conversation, old @conversation)

  for turn in ended {
    count_turn(edit @speakers, turn, @returned)
    @returned = proof_only(@returned + [turn])
  }
}

fn count_turn(edit speakers: [SpeakerTotals; 2], turn: Turn, earlier: ProofOnly<List<Turn>>) {
  proved require speakers[0].are_of(:tutor, earlier) and speakers[1].are_of(:student, earlier)
  claim speakers[0].are_of(:tutor, earlier + [turn])
  claim speakers[1].are_of(:student, earlier + [turn])

  edit speaker = speakers[Int(turn.speaker)]
  speaker.turns += 1
  speaker.hesitations += turn.hesitations.size
  speaker.hesitation_ms += turn.hesitations.sum(pause => pause.length_ms())
  if turn.opening is :reply(delay_ms) {
    speaker.replies += 1
    speaker.reply_delay_ms += max(delay_ms, 0)
  }

  edit listener = speakers[Int(turn.speaker.other())]
  listener.murmurs += turn.murmurs.size
  listener.murmur_ms += turn.murmurs.sum(murmur => murmur.length_ms())
}
