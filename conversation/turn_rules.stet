// The terms in which the claims about turns are written. None of this is built.

part of turns

// Returns whether nothing in the turn is later than this time.
pub spec fn Turn.is_over_by(self, ms: Int) -> Bool {
  @span.end_ms <= ms
    and (every pause in @hesitations { pause.end_ms <= ms })
    and (every murmur in @murmurs { murmur.end_ms <= ms })
}

// How much of a person's speech these turns report, in their own turns or as murmurs.
pub spec fn reported_ms(turns: [Turn], person: Speaker) -> Int {
  turns.sum(turn => turn.reported_ms(person))
}

pub spec fn Turn.reported_ms(self, person: Speaker) -> Int {
  if @speaker == person { @speech_ms } else { total_ms(@murmurs) }
}

// Returns whether the utterance is part of this turn, or is one of its murmurs.
pub spec fn Turn.holds(self, utterance: Utterance) -> Bool {
  if @speaker != utterance.speaker { return @murmurs.has(utterance.span) }
  @span.start_ms <= utterance.span.start_ms and utterance.span.end_ms <= @span.end_ms
}

pub spec fn Settings.is_brief(self, span: Span) -> Bool {
  span.end_ms - span.start_ms <= @longest_murmur_ms
}

// The longest pause of the activity in which the turn ends, or else the lesson's.
pub spec fn Conversation.longest_pause_after(self, turn: Turn) -> Int {
  @schedule.longest_pause_at(turn.span.end_ms) else @settings.longest_pause_ms
}

pub spec fn Conversation.has_heard(self, speaker: Speaker, span: Span) -> Bool {
  any utterance in @heard { utterance.speaker == speaker and utterance.span == span }
}

// Returns whether the turn names the activity that it began in, and neither its delay nor any of
// its hesitations takes in a break.
pub spec fn Turn.keeps_to(self, schedule: Schedule) -> Bool {
  start_ms = @span.start_ms
  @activity == schedule.activity_of(start_ms)
    and (if @opening is :reply(delay_ms) { schedule.is_clear(start_ms - delay_ms, start_ms) })
    and every pause in @hesitations { schedule.is_clear(pause.start_ms, pause.end_ms) }
}

// Returns whether the turn is made of what has been heard and marked: it ends with one of its
// speaker's utterances, and its murmurs are brief ones of the listener's.
pub spec fn Conversation.bears_out(self, turn: Turn) -> Bool {
  (any last in @heard {
    last.speaker == turn.speaker and last.span.end_ms == turn.span.end_ms
  })
    and turn.keeps_to(@schedule)
    and (every pause in turn.hesitations { pause.end_ms <= turn.span.end_ms })
    and (every murmur in turn.murmurs {
      @has_heard(turn.speaker.other(), murmur) and @settings.is_brief(murmur)
    })
}

// Returns whether a brief sound of the listener's is an answer. It has to begin in a drill, or be
// the student's and begin in questions, and the turn's speaker mustn't talk on to its end.
pub spec fn Conversation.is_answer(self, utterance: Utterance, turn: Turn) -> Bool {
  kind = @schedule.kind_at(utterance.span.start_ms)
  (kind is :drill or (kind is :questions and utterance.speaker is :student))
    and utterance.span.end_ms > turn.span.end_ms
}

// Returns whether the utterance is the listener's, is no murmur, and lasts as long as the turn
// does.
pub spec fn Conversation.can_take(self, utterance: Utterance, turn: Turn) -> Bool {
  utterance.speaker != turn.speaker
    and (not @settings.is_brief(utterance.span) or @is_answer(utterance, turn))
    and utterance.span.end_ms >= turn.span.end_ms
}

// Returns whether the turn's speaker began nothing else from its end until this time.
pub spec fn Conversation.rests_until(self, turn: Turn, ms: Int) -> Bool {
  every next in @heard {
    next.speaker != turn.speaker or not (turn.span.end_ms <= next.span.start_ms < ms)
  }
}

// Returns whether the turn is known to be over, whatever is heard next: the listener has taken it,
// or its speaker has been heard to pause for too long.
pub spec fn Conversation.is_over(self, turn: Turn) -> Bool {
  too_late_ms = turn.span.end_ms + @longest_pause_after(turn) + 1
  is_taken = any reply in @heard {
    @can_take(reply, turn) and @rests_until(turn, reply.span.start_ms)
  }

  @bears_out(turn)
    and (is_taken or (@heard_until_ms >= too_late_ms and @rests_until(turn, too_late_ms)))
}

// Returns whether the turn wasn't cut short: if its speaker carried on within the longest pause,
// the listener had first begun something that was more than a murmur.
pub spec fn Conversation.is_whole(self, turn: Turn) -> Bool {
  every next in @heard {
    pause_ms = next.span.start_ms - turn.span.end_ms
    if next.speaker == turn.speaker and 0 <= pause_ms <= @longest_pause_after(turn) {
      any reply in @heard {
        @can_take(reply, turn) and reply.span.start_ms <= next.span.start_ms
      }
    }
  }
}

// Returns whether the speaker has said nothing from this time on.
spec fn Conversation.is_done_by(self, speaker: Speaker, ms: Int) -> Bool {
  every utterance in @heard { utterance.speaker != speaker or utterance.span.end_ms <= ms }
}

// Returns whether the speaker began nothing else between each of these sounds and the next.
spec fn Conversation.are_in_a_row(self, speaker: Speaker, sounds: [Span]) -> Bool {
  every at in 1..sounds.size {
    every other in @heard {
      other.speaker != speaker
        or not (sounds[at - 1].end_ms <= other.span.start_ms < sounds[at].start_ms)
    }
  }
}

// How much of a person's speech has been heard, and is neither still open nor in these turns.
pub spec fn Conversation.missing_ms(self, ended: [Turn], person: Speaker) -> Int {
  open_ms = match @current {
    some(turn) => turn.reported_ms(person)
      + if turn.speaker == person { 0 } else { total_ms(@undecided) }
    none => 0
  }

  said_ms(@heard, person) - open_ms - reported_ms(ended, person)
}

// Returns whether the utterance is in one of these turns, or is still open.
pub spec fn Conversation.has_placed(self, ended: [Turn], utterance: Utterance) -> Bool {
  if any turn in ended { turn.holds(utterance) } { return true }
  turn = @current else return false
  turn.holds(utterance) or (turn.speaker != utterance.speaker and @undecided.has(utterance.span))
}

// Returns whether every utterance that had a place before still has one, as does every new one.
pub spec fn Conversation.drops_nothing(
  self,
  ended: [Turn],
  before: Conversation,
  earlier: [Turn],
) -> Bool {
  every at, utterance in @heard {
    if at >= before.heard.size or before.has_placed(earlier, utterance) {
      @has_placed(ended, utterance)
    }
  }
}

// Returns whether the step from `before` neither lost any speech nor counted any twice.
pub spec fn Conversation.balances(
  self,
  ended: [Turn],
  before: Conversation,
  earlier: [Turn],
) -> Bool {
  @missing_ms(ended, :tutor) == before.missing_ms(earlier, :tutor)
    and @missing_ms(ended, :student) == before.missing_ms(earlier, :student)
}

// What holds between calls.
pub spec fn Conversation.is_valid(self) -> Bool {
  if any utterance in @heard { utterance.span.start_ms == utterance.span.end_ms } { return false }
  turn = @current else return @undecided.is_empty()
  listener = turn.speaker.other()
  @bears_out(turn)
    and @is_done_by(turn.speaker, turn.span.end_ms)
    and (every span in @undecided { @has_heard(listener, span) and @settings.is_brief(span) })
    and (every span in @undecided { span.end_ms > turn.span.end_ms })
    and (every at in 1..@undecided.size { @undecided[at - 1].end_ms <= @undecided[at].start_ms })
    and (every span in @undecided { span.start_ms <= @heard_until_ms })
    and @are_in_a_row(listener, @undecided)
    and (@undecided.is_empty() or @is_done_by(listener, @undecided[@undecided.size - 1].end_ms))
}
