// Groups utterances into turns, and tells replies from murmurs.

part turn_rules

import ./schedule { Mark, Schedule, has_brief_answers }
import ./timeline { Ms, Span, Speaker, Utterance, in_order, said_ms, total_ms }

// Where the lines are drawn between one kind of speech or pause and another.
pub data Settings {
  // Speech that's no longer than this can't take the turn, unless it's an answer in questions or a
  // drill.
  longest_murmur_ms: Ms = 700,
  // A pause inside a turn is a hesitation if it's at least this long.
  shortest_hesitation_ms: Ms = 500,
  // A turn ends when its speaker pauses for longer than this, unless the activity has its own
  // limit.
  longest_pause_ms: Ms = 3000,
}

// How a turn began.
pub type Opening =
  // It's the lesson's first turn, it follows the same speaker's last turn, or the wait for it took
  // in some of a break.
  | unprompted
  // It began this many milliseconds after the other person's turn ended. The delay is negative if
  // they hadn't finished.
  | reply(Int)
  // It began and ended while the other person talked on, so their turn continued.
  | interjection

// One person's go at speaking, from their first sound to their last.
pub data Turn {
  speaker: Speaker,
  span: Span,
  opening: Opening,
  // The activity that it began in, as a position in the lesson's list of them.
  activity: Size,
  // The length of the span, less the speaker's pauses.
  speech_ms: Ms,
  // The speaker's longer pauses, but for those that take in any of a break.
  hesitations: List<Span> = [],
  // The listener's brief sounds during the turn, such as "mm-hm".
  murmurs: List<Span> = [],
}

pub type Conversation {
  pub readonly settings: Settings,
  pub readonly schedule: Schedule = Schedule.new(),
  pub readonly current: Turn? = none,
  // Brief sounds that the listener has made since the speaker fell silent. They're murmurs if the
  // speaker carries on, and otherwise they begin the listener's reply.
  undecided: List<Span> = [],
  // Who had the last turn, and when it ended. Interjections don't count.
  previous: (Speaker, Ms)? = none,
  // Every utterance so far. No other will begin before `heard_until_ms`.
  pub readonly heard: ProofOnly<List<Utterance>> = proof_only([]),
  pub readonly heard_until_ms: ProofOnly<Ms> = proof_only(0),
}

pub fn Conversation.new(settings: Settings) -> Conversation { Conversation { settings } }

// Begins an activity. It has to start after all that has been heard.
pub fn Conversation.mark(edit self, take mark: Mark) {
  proved require mark.start_ms >= @schedule.latest_start_ms()
  proved require every utterance in @heard { utterance.span.end_ms < mark.start_ms }
  claim identical(self, Conversation { ..old self, schedule: @schedule })
  claim @schedule.is_marked(old @schedule, mark)
  claim if (old self).is_valid() { @is_valid() }
  claim every turn: Turn {
    if (old self).is_over(turn) { @is_over(turn) }
  }

  @schedule.add(mark)
}

// Takes the next few utterances, and returns any turns that are now over.
pub fn Conversation.hear_all(edit self, utterances: [Utterance]) -> List<Turn> {
  proved require @is_valid() and in_order(@heard + utterances)
  proved require every utterance in utterances {
    @heard_until_ms <= utterance.span.start_ms < utterance.span.end_ms
  }

  claim @heard == old @heard + utterances
  claim @heard_until_ms == (utterances.last()?.span.start_ms else old @heard_until_ms)
  claim @is_valid() and @settings == old @settings and @schedule == old @schedule
  claim @balances(result, old self, [])
  claim @drops_nothing(result, old self, [])
  claim every turn in result { @is_over(turn) }
  claim every turn: Turn {
    if (old self).is_over(turn) { @is_over(turn) }
  }

  var ended = List<Turn>()
  for utterance in utterances { @hear(utterance, edit ended) }
  ended
}

// Takes the next utterance, and adds any turns that are now over to `ended`. Utterances have to
// come in the order that they began.
pub fn Conversation.hear(edit self, utterance: Utterance, edit ended: List<Turn>) {
  proved require @heard_until_ms <= utterance.span.start_ms < utterance.span.end_ms
  proved require every earlier in @heard { utterance.follows(earlier) }
  proved require @is_valid() and every turn in ended { @is_over(turn) }
  claim @is_valid() and every turn in ended { @is_over(turn) }
  claim every turn: Turn {
    if (old self).is_over(turn) { @is_over(turn) }
  }

  claim @balances(ended, old self, old ended)
  claim @drops_nothing(ended, old self, old ended)
  claim @heard == old @heard + [utterance] and @heard_until_ms == utterance.span.start_ms

  spec limits = old @settings
  spec is_short = utterance.span.end_ms - utterance.span.start_ms <= limits.longest_murmur_ms

  claim @settings == limits and @schedule == old @schedule
  claim if old @current is some(held) {
    if utterance.span.start_ms - held.span.end_ms <= @longest_pause_after(held) {
      if utterance.speaker == held.speaker {
        // The speaker carries on with the same turn, whatever the listener has murmured meanwhile.
        ended == old ended
          and @current is some(now)
          and now.speaker == held.speaker
          and now.span == Span { ..held.span, end_ms: utterance.span.end_ms }
          and now.murmurs == held.murmurs + old @undecided
      } else if is_short and not @is_answer(utterance, held) {
        // Any other brief sound than an answer ends no turn, and changes nothing about this one but
        // its murmurs.
        ended == old ended
          and @current is some(now)
          and now == Turn { ..held, murmurs: now.murmurs }
      } else {
        // An answer, or anything longer, is a real turn.
        (@current is some(now) and now.speaker == utterance.speaker)
          or (ended.last() is some(last)
            and last.speaker == utterance.speaker
            and last.span == utterance.span)
      }
    }
  }

  @wait_until(utterance.span.start_ms, edit ended)
  @place(utterance, edit ended)
  @heard = proof_only(@heard + [utterance])
}

// Decides what an utterance is, once any turn that lapsed before it has been ended.
fn Conversation.place(edit self, utterance: Utterance, edit ended: List<Turn>) {
  proved require @is_valid() and every earlier in @heard { utterance.follows(earlier) }

  Utterance { speaker, span } = utterance
  edit turn = @current else return @add_speech(speaker, span, edit ended)
  is_brief = span.length_ms() <= @settings.longest_murmur_ms
  is_talked_over = span.end_ms <= turn.span.end_ms
  if speaker == turn.speaker {
    turn.murmurs.append(replace(edit @undecided, []))
    @add_speech(speaker, span, edit ended)
  } else if is_brief and is_talked_over {
    turn.murmurs.push(span)
  } else if is_brief and not has_brief_answers(@schedule.mark_at(span.start_ms).kind, speaker) {
    @undecided.push(span)
  } else if is_talked_over {
    ended.push(new_turn(speaker, span, :interjection, @schedule))
  } else {
    @end_turn(edit ended)
    @add_speech(speaker, span, edit ended)
  }
}

// Ends any turn whose speaker has paused for too long. Every utterance that began before `now_ms`
// has to have been heard.
pub fn Conversation.wait_until(edit self, now_ms: Ms, edit ended: List<Turn>) {
  proved require now_ms >= @heard_until_ms
  proved require @is_valid() and every turn in ended { @is_over(turn) }
  claim @is_valid() and every turn in ended { @is_over(turn) }
  claim @balances(ended, old self, old ended)
  claim @drops_nothing(ended, old self, old ended)
  claim @heard == old @heard and @heard_until_ms == now_ms
  claim @settings == old @settings and @schedule == old @schedule

  // Only the speaker's own pause counts, so a murmur can't make their turn end sooner.
  claim if old @current is some(held) {
    if now_ms - held.span.end_ms <= @longest_pause_after(held) {
      identical(self, Conversation { ..old self, heard_until_ms: @heard_until_ms })
        and ended == old ended
    } else {
      ended.get(old ended.size) == held
    }
  }

  @heard_until_ms = proof_only(now_ms)
  while @has_lapsed(now_ms) { @end_turn(edit ended) }
}

// Returns whether the current turn's pause is too long by now, for the activity that it began in.
fn Conversation.has_lapsed(self, now_ms: Ms) -> Bool {
  turn = @current else return false
  own_ms = @schedule.mark_at(turn.span.end_ms).longest_pause_ms
  now_ms - turn.span.end_ms > (own_ms else @settings.longest_pause_ms)
}

// Ends the turns that are still open when the lesson is over.
pub fn Conversation.finish(edit self, edit ended: List<Turn>) {
  proved require @is_valid() and every turn in ended { @is_over(turn) }
  claim every turn in ended { @bears_out(turn) and @is_whole(turn) }
  claim @current is none and @balances(ended, old self, old ended)
  claim @drops_nothing(ended, old self, old ended)
  claim @heard == old @heard and @settings == old @settings and @schedule == old @schedule

  while @current is not none { @end_turn(edit ended) }
}

// Ends the current turn. If the listener has made any sounds since, those begin the next one.
fn Conversation.end_turn(edit self, edit ended: List<Turn>) {
  proved require @is_valid()
  claim @is_valid() and @undecided.is_empty() and @balances(ended, old self, old ended)
  claim @drops_nothing(ended, old self, old ended)
  claim @heard == old @heard and @heard_until_ms == old @heard_until_ms
  claim @settings == old @settings and @schedule == old @schedule
  claim if old @current is some(held) {
    (old ended + [held]).is_prefix_of(ended)
      and (every at in old ended.size + 1..ended.size { @is_over(ended[at]) })
      and (@current is none) == (old @undecided).is_empty()
      and (@current is none or @current?.speaker == held.speaker.other())
  }

  listener = (@current else return).speaker.other()
  @close_turn(edit ended)
  sounds = replace(edit @undecided, [])
  spec earlier = ended
  for at, span in sounds {
    // Any turn that's split off here has had too long a pause, so it's known to be over.
    invariant earlier.is_prefix_of(ended)
      and every later in earlier.size..ended.size { @is_over(ended[later]) }
    invariant reported_ms(ended, listener.other()) == reported_ms(earlier, listener.other())
    invariant reported_ms(ended, listener) + (@current?.speech_ms else 0)
      == reported_ms(earlier, listener) + total_ms(sounds[..at])
    invariant every sound in sounds[..at] {
      @has_placed(ended, Utterance { speaker: listener, span: sound })
    }

    invariant (@current is none) == (at == 0)
    invariant if @current is some(reply) {
      reply.speaker == listener
        and reply.span.end_ms == sounds[at - 1].end_ms
        and reply.murmurs.is_empty()
        and reply.keeps_to(@schedule)
        and every pause in reply.hesitations { pause.end_ms <= reply.span.end_ms }
    }

    @add_speech(listener, span, edit ended)
  }
}

fn Conversation.close_turn(edit self, edit ended: List<Turn>) {
  turn = @current.take() else return
  @previous = (turn.speaker, turn.span.end_ms)
  ended.push(turn)
}

// Adds speech to its speaker's current turn, or begins one if nobody has the turn.
fn Conversation.add_speech(edit self, speaker: Speaker, span: Span, edit ended: List<Turn>) {
  proved require if @current is some(turn) {
    turn.speaker == speaker and turn.span.end_ms <= span.start_ms
  }

  // Sounds that were undecided all fell within one pause, but their activity may allow less.
  if @has_lapsed(span.start_ms) { @close_turn(edit ended) }

  edit turn = @current else {
    @current = new_turn(speaker, span, @opening_of(speaker, span.start_ms), @schedule)
    return
  }

  pause = Span { start_ms: turn.span.end_ms, end_ms: span.start_ms }
  is_long = pause.length_ms() >= @settings.shortest_hesitation_ms
  if is_long and not @schedule.has_break_in(pause.start_ms, pause.end_ms) {
    turn.hesitations.push(pause)
  }

  turn.span.end_ms = span.end_ms
  turn.speech_ms += span.length_ms()
}

fn new_turn(speaker: Speaker, span: Span, opening: Opening, schedule: Schedule) -> Turn {
  activity = schedule.activity_at(span.start_ms)
  Turn { speaker, span, opening, activity, speech_ms: span.length_ms() }
}

fn Conversation.opening_of(self, speaker: Speaker, start_ms: Ms) -> Opening {
  (previous_speaker, end_ms) = @previous else return :unprompted
  if previous_speaker == speaker or @schedule.has_break_in(end_ms, start_ms) { return :unprompted }
  :reply(start_ms - end_ms)
}
