// Turns frames of voice into finished turns, and keeps the running totals.

import ../audio/meter { frame_ms }
import ./ledger { Ledger }
import ./schedule { ActivityKind, Mark, Schedule }
import ./speech { Speech, Voices }
import ./timeline { Ms, Speaker }
import ./totals { Totals, sum_of }
import ./turns { Conversation, Settings, Turn, reported_ms }

// One of the lesson's activities, with its totals so far.
pub data Activity { name: Text, kind: ActivityKind, start_ms: Ms, totals: Totals }

pub type Review {
  pub readonly speech: Speech,
  pub readonly conversation: Conversation,
  pub readonly ledger: Ledger = Ledger.new(),
  // Every turn that has been returned.
  pub readonly returned: ProofOnly<List<Turn>> = proof_only([]),
}
  claim @ledger.lesson.tutor.are_of(:tutor, @returned)
    and @ledger.lesson.student.are_of(:student, @returned)
  claim @ledger.keeps_to(@conversation.schedule)

// What holds between frames, until the lesson is finished. The conversation has heard just the
// utterances that were released, and its clock doesn't run past any that's still to come.
pub spec fn Review.is_running(self) -> Bool {
  opaque
  @speech.is_running()
    and @ledger.lesson.time == @speech.talk_time
    and @conversation.is_valid()
    and @conversation.heard == @speech.released
    and @conversation.heard_until_ms == @speech.released_until_ms()
    and @conversation.missing_ms(@returned, :tutor) == 0
    and @conversation.missing_ms(@returned, :student) == 0
    and (every utterance in @conversation.heard { @conversation.has_placed(@returned, utterance) })
    and every turn in @returned { @conversation.is_over(turn) }
}

// Returns whether no murmur has ended any of the turns that were returned.
pub spec fn Review.has_whole_turns(self) -> Bool {
  opaque
  every turn in @returned {
    @conversation.bears_out(turn) and @conversation.is_whole(turn)
  }
}

// Returns whether the turns that were returned report all that was said, and none of it twice.
pub spec fn Review.is_complete(self) -> Bool {
  @conversation.heard == @speech.released
    and @ledger.lesson.time == @speech.talk_time
    and (every utterance in @speech.released {
      any turn in @returned { turn.holds(utterance) }
    })
    and every person: Speaker {
      reported_ms(@returned, person) == @speech.talk_time.spoken_ms(person)
    }
}

pub fn Review.new(settings: Settings) -> Review {
  claim result.is_running() and result.returned.is_empty()
  claim result.conversation.settings == settings and result.conversation.schedule == Schedule.new()

  Review { speech: Speech.new(), conversation: Conversation.new(settings) }
}

pub fn Review.totals(self) -> Totals { @ledger.lesson }

pub fn Review.activities(self) -> List<Activity> {
  List.filled_by(@ledger.activities.size, at => {
    Mark { name, kind, start_ms, .. } = @conversation.schedule.marks[at]
    Activity { name, kind, start_ms, totals: @ledger.activities[at] }
  })
}

// Adds up every activity but the breaks.
pub fn Review.teaching_totals(self) -> Totals {
  sum_of(@activities().filter(each => each.kind is not :break).map(each => each.totals))
}

// Begins an activity. It has to start after the frames that have been reviewed.
pub fn Review.mark(edit self, take mark: Mark) {
  proved require mark.start_ms >= @conversation.schedule.latest_start_ms()
  proved require @is_running() and (@speech.now_ms == 0 or mark.start_ms > @speech.now_ms)
  claim @is_running() and @has_whole_turns() and @returned == old @returned
  claim identical(@speech, old @speech) and @totals() == old @totals()
  claim @conversation.settings == old @conversation.settings
  claim @conversation.schedule.is_marked(old @conversation.schedule, mark)

  @conversation.mark(mark)
  @ledger.make_room(@conversation.schedule)
}

// Moves on by one frame, which ends at `now_ms`, and returns the turns that are now over.
pub fn Review.advance(edit self, now_ms: Ms, voices: Voices) -> List<Turn> {
  proved require @speech.now_ms % frame_ms == 0 and now_ms <= @speech.now_ms + frame_ms
  proved require @is_running()
  claim @is_running() and @returned == old @returned + result
  claim @conversation.settings == old @conversation.settings and @has_whole_turns()
  claim @conversation.schedule == old @conversation.schedule
  claim every turn in result { turn.is_over_by(now_ms) }
  claim @speech.now_ms == now_ms
  claim @speech.talk_time.length_ms == max(now_ms - speech.counting_lag_ms, 0)

  var ended = @conversation.hear_all(@speech.advance(now_ms, voices))
  @conversation.wait_until(@speech.released_until_ms(), edit ended)
  @count_time()
  @count_turns(ended)
  ended
}

// Returns the turns that were still open.
pub fn Review.finish(edit self) -> List<Turn> {
  proved require @is_running()
  claim @is_complete() and @returned == old @returned + result
  claim @conversation.settings == old @conversation.settings and @has_whole_turns()
  claim @conversation.schedule == old @conversation.schedule
  claim every turn in result { turn.is_over_by(old @speech.now_ms) }
  claim @speech.talk_time.length_ms == old @speech.now_ms

  var ended = @conversation.hear_all(@speech.finish())
  @conversation.finish(edit ended)
  @count_time()
  @count_turns(ended)
  ended
}

// Brings the ledger's time up to where the speech has been counted.
fn Review.count_time(edit self) {
  proved require @ledger.lesson.time.length_ms <= @speech.talk_time.length_ms

  (tutor, student) = (@speech.latest(:tutor), @speech.latest(:student))
  @ledger.count_until(@speech.talk_time.length_ms, tutor, student, @conversation.schedule)
}

fn Review.count_turns(edit self, ended: [Turn]) {
  claim @returned == old @returned + ended and @ledger.has_same_time(old @ledger)
  claim identical(@speech, old @speech) and identical(@conversation, old @conversation)

  for turn in ended {
    @ledger.count_turn(turn, @conversation.schedule, @returned)
    @returned = proof_only(@returned + [turn])
  }
}
