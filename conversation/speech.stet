// Joins moments of voice into utterances, and counts the talk time that they make up.

import ../audio/meter { frame_ms }
import ./talk_time { TalkTime }
import ./timeline { Ms, Span, Speaker, Utterance, empty_span, in_order, said_ms }

// A shorter sound is never talk. Nor is a click, which may be longer, and is told by
// audio/clicks.stet.
pub const shortest_sound_ms = 60

// A gap that's no longer than this is part of the speech around it.
pub const longest_word_gap_ms = 240

// It takes this long to be sure that a quiet moment isn't a gap between words.
pub const counting_lag_ms = longest_word_gap_ms + shortest_sound_ms

// One person's progress.
type Talker {
  // When the sound that's going on began, or the present time if they're quiet.
  sound_start_ms: Ms = 0,
  latest: Span = empty_span,
  // Whether `latest` may still grow.
  is_speaking: Bool = false,
}

// Moves on to `now_ms`, and returns the utterance that's now known to be complete, if there is one.
fn Talker.advance(edit self, now_ms: Ms, is_voiced: Bool) -> Span? {
  if not is_voiced { @sound_start_ms = now_ms }
  if now_ms - @sound_start_ms >= shortest_sound_ms {
    start_ms = if @is_speaking { @latest.start_ms } else { @sound_start_ms }
    @latest = Span { start_ms, end_ms: now_ms }
    @is_speaking = true
  }

  if not @is_speaking or @sound_start_ms - @latest.end_ms <= longest_word_gap_ms { return none }
  @is_speaking = false
  @latest
}

// Returns the earliest time at which an utterance that isn't complete yet could have begun.
fn Talker.unfinished_from_ms(self) -> Ms {
  if @is_speaking { @latest.start_ms } else { @sound_start_ms }
}

spec fn Talker.is_valid_at(self, now_ms: Int) -> Bool {
  gap_ms = @sound_start_ms - @latest.end_ms
  @sound_start_ms <= now_ms
    and @latest.end_ms <= now_ms
    and (now_ms % frame_ms != 0
      or (@sound_start_ms % frame_ms == 0 and @latest.end_ms % frame_ms == 0))
    and (now_ms - @sound_start_ms < shortest_sound_ms
      or (@is_speaking and @latest.end_ms == now_ms))
    and if @is_speaking {
      @latest.start_ms < @latest.end_ms
        and @latest.start_ms <= @sound_start_ms
        and gap_ms <= longest_word_gap_ms
    } else {
      @latest == empty_span or gap_ms > longest_word_gap_ms
    }
}

// Returns whether a step took in all of a sound that has lasted for 60 ms, and nothing without one.
spec fn Talker.has_followed(self, before: Talker, now_ms: Int, is_voiced: Bool) -> Bool {
  if not is_voiced {
    return @sound_start_ms == now_ms and @latest == before.latest
  }

  if @sound_start_ms != before.sound_start_ms { return false }
  if now_ms - @sound_start_ms < 60 { return @latest == before.latest }
  @is_speaking and @latest.start_ms <= @sound_start_ms and @latest.end_ms == now_ms
}

pub type Speech {
  pub readonly now_ms: Ms = 0,
  pub readonly talk_time: TalkTime = TalkTime {},
  tutor: Talker = Talker {},
  student: Talker = Talker {},
  // Complete utterances, held until any that began before them are complete too.
  held: List<Utterance> = [],
  // Every utterance that has been returned.
  pub readonly released: ProofOnly<List<Utterance>> = proof_only([]),
}
  claim @talk_time.adds_up() and @talk_time.length_ms <= @now_ms

spec fn Speech.talker(self, speaker: Speaker) -> Talker {
  if speaker is :tutor { @tutor } else { @student }
}

// Returns whether this is an utterance that's over, so that its speaker's next has to come later.
spec fn Speech.is_complete(self, utterance: Utterance) -> Bool {
  utterance.span.start_ms < utterance.span.end_ms
    and utterance.span.end_ms <= @talker(utterance.speaker).unfinished_from_ms()
}

// Returns whether the utterances that were released, and then those that are held, are in order.
spec fn Speech.keeps_order(self) -> Bool {
  in_order(@released)
    and in_order(@held)
    and (every early in @released {
      @is_complete(early) and early.span.start_ms < @released_until_ms()
    })
    and (every late in @held { @is_complete(late) })
    and (every early in @released {
      every late in @held { late.follows(early) }
    })
}

// How long this person has spoken for, up to where the talk time has been counted.
spec fn Speech.due_ms(self, speaker: Speaker) -> Int {
  Talker { latest, is_speaking, .. } = @talker(speaker)
  under_way_ms = if is_speaking { latest.end_ms - latest.start_ms } else { 0 }
  uncounted_ms = max(latest.end_ms - max(latest.start_ms, @talk_time.length_ms), 0)
  said_ms(@released, speaker) + said_ms(@held, speaker) + under_way_ms - uncounted_ms
}

// What holds between frames, until the lesson is finished.
pub spec fn Speech.is_running(self) -> Bool {
  @tutor.is_valid_at(@now_ms)
    and @student.is_valid_at(@now_ms)
    and @talk_time.length_ms == max(@now_ms - counting_lag_ms, 0)
    and @talk_time.spoken_ms(:tutor) == @due_ms(:tutor)
    and @talk_time.spoken_ms(:student) == @due_ms(:student)
    and @keeps_order()
    and every late in @held { late.span.start_ms >= @released_until_ms() }
}

pub fn Speech.new() -> Speech {
  claim result.is_running()

  Speech {}
}

// Whose own voice could be heard.
pub data Voices { tutor: Bool, student: Bool }

// Moves on by one frame, which ends at `now_ms`. Returns the utterances that are ready, in the
// order that they began.
pub fn Speech.advance(edit self, now_ms: Ms, voices: Voices) -> List<Utterance> {
  require now_ms >= @now_ms

  // Only the lesson's last step may be shorter than a frame.
  proved require @now_ms % frame_ms == 0 and now_ms <= @now_ms + frame_ms
  proved require @is_running()
  claim @is_running() and @now_ms == now_ms
  claim @talk_time.continues(old @talk_time, @latest(:tutor), @latest(:student))
  claim @tutor.has_followed(old @tutor, now_ms, voices.tutor)
  claim @student.has_followed(old @student, now_ms, voices.student)
  claim @released == old @released + result and in_order(@released)
  claim old @released_until_ms() <= @released_until_ms() <= now_ms
  claim every utterance in @released { utterance.span.end_ms <= now_ms }
  claim every utterance in result {
    old @released_until_ms() <= utterance.span.start_ms < @released_until_ms()
      and utterance.span.start_ms < utterance.span.end_ms
  }

  @listen(:tutor, now_ms, voices.tutor)
  @listen(:student, now_ms, voices.student)
  @now_ms = now_ms

  // A talker's next utterance takes at least the lag to appear, so their last one has been counted
  // by the time that it's replaced.
  @talk_time.count_until(max(now_ms - counting_lag_ms, 0), @tutor.latest, @student.latest)
  @release()
}

// Moves one talker on, and holds any utterance that they've completed.
fn Speech.listen(edit self, speaker: Speaker, now_ms: Ms, is_voiced: Bool) {
  proved require @now_ms % frame_ms == 0 and @now_ms <= now_ms <= @now_ms + frame_ms
  proved require @talk_time.length_ms == max(@now_ms - counting_lag_ms, 0)
  proved require @talker(speaker).is_valid_at(@now_ms) and @keeps_order()
  claim @talker(speaker).is_valid_at(now_ms) and @keeps_order()
  claim @talker(speaker).has_followed((old self).talker(speaker), now_ms, is_voiced)
  claim @due_ms(:tutor) == (old self).due_ms(:tutor)
    and @due_ms(:student) == (old self).due_ms(:student)
  claim @talker(speaker.other()) == (old self).talker(speaker.other())
  claim @released_until_ms() >= old @released_until_ms()
  claim every late in @held {
    (old @held).has(late) or late.span.start_ms >= old @released_until_ms()
  }

  edit talker = if speaker is :tutor { @tutor } else { @student }
  if talker.advance(now_ms, is_voiced) is some(span) { @hold(speaker, span) }
}

// Returns the held utterances that began before any that's still to be completed.
fn Speech.release(edit self) -> List<Utterance> {
  proved require @keeps_order()
  claim @keeps_order() and @released == old @released + result and old @held == result + @held
  claim @due_ms(:tutor) == (old self).due_ms(:tutor)
    and @due_ms(:student) == (old self).due_ms(:student)
  claim every late in @held { late.span.start_ms >= @released_until_ms() }

  released_ms = @released_until_ms()
  ready = @held.filter(utterance => utterance.span.start_ms < released_ms)
  proof early_ones_come_first(@held, released_ms)
  @held.remove_range(0, ready.size)
  @released = proof_only(@released + ready)
  ready
}

// Returns this person's latest utterance so far. The last step's talk time was counted from it.
pub fn Speech.latest(self, speaker: Speaker) -> Span {
  if speaker is :tutor { @tutor.latest } else { @student.latest }
}

// Every utterance that began before this time has been returned.
pub fn Speech.released_until_ms(self) -> Ms {
  min(@tutor.unfinished_from_ms(), @student.unfinished_from_ms())
}

// Counts the time that's left, and returns the remaining utterances.
pub fn Speech.finish(edit self) -> List<Utterance> {
  proved require @is_running()
  claim @released == old @released + result and in_order(@released)
  claim every utterance in @released { utterance.span.end_ms <= old @now_ms }
  claim @talk_time.continues(old @talk_time, @latest(:tutor), @latest(:student))
  claim every speaker: Speaker { @talk_time.spoken_ms(speaker) == said_ms(@released, speaker) }
  claim every utterance in result {
    old @released_until_ms() <= utterance.span.start_ms < utterance.span.end_ms
  }

  if @tutor.is_speaking { @hold(:tutor, @tutor.latest) }
  if @student.is_speaking { @hold(:student, @student.latest) }
  @talk_time.count_until(@now_ms, @tutor.latest, @student.latest)
  @released = proof_only(@released + @held)
  replace(edit @held, [])
}

// Of two utterances that begin together the longer goes first, so that it gets the turn.
fn Speech.hold(edit self, speaker: Speaker, span: Span) {
  proved require in_order(@held) and span.start_ms < span.end_ms
  proved require every earlier in @held {
    earlier.span.start_ms < earlier.span.end_ms
      and (earlier.speaker != speaker or earlier.span.end_ms <= span.start_ms)
  }

  claim in_order(@held) and is_permutation(@held, old @held + [Utterance { speaker, span }])
  claim every each: Speaker {
    said_ms(@held, each)
      == said_ms(old @held, each) + if each == speaker { span.end_ms - span.start_ms } else { 0 }
  }

  @held.push(Utterance { speaker, span })
  @held.sort_by(utterance => (utterance.span.start_ms, -utterance.span.end_ms))
}

proof fn early_ones_come_first(held: [Utterance], ms: Int) {
  require in_order(held)

  spec early = held.filter(utterance => utterance.span.start_ms < ms)
  claim early.size <= held.size and early == held[..early.size]
  claim every at, utterance in held { (utterance.span.start_ms < ms) == (at < early.size) }
}
