// Turns two microphones' samples into speaking turns.
//
// Each side's samples become a level for every 20 ms. Once both sides' levels for a frame are here,
// the detector decides whose own voice is in it, and the review groups those frames into turns.

import ./audio/detector { Detector }
import ./audio/levels { window_frames }
import ./audio/meter { Loudness, Meter, SampleRate, frame_ms }
import ./conversation/card { Card }
import ./conversation/review { Activity, Review }
import ./conversation/schedule { Mark, Schedule }
import ./conversation/speech { Voices, counting_lag_ms }
import ./conversation/timeline { Ms, Speaker }
import ./conversation/totals { Totals }
import ./conversation/turns { Settings, Turn }

// A mark may be this far behind the audio. The detector holds frames back for longer, so nothing
// after an accepted mark has been reviewed yet.
const mark_grace_ms = 2000

// What a call found out.
pub data Update {
  // The turns that have ended since the last call. Each is returned only once.
  turns: List<Turn>,
  totals: Totals,
}

// How many samples fewer one side has pushed than the other.
pub data Shortfall { speaker: Speaker, samples: Size }

// Why a call was refused. A refused call changes nothing.
pub type Refusal =
  // One side's audio is missing, so nobody knows whether they spoke.
  | missing_audio(Shortfall)
  | already_finished
  // The mark is over two seconds behind the audio that has arrived from both sides.
  | too_late
  // The mark starts before the latest one.
  | out_of_order

Refusal is Shown {
  fn text(self) -> Text {
    match self {
      :missing_audio(Shortfall { speaker, samples }) =>
        "the {speaker.name}'s audio is {samples.with_noun("sample", "samples")} short"
      :already_finished => "the lesson has already finished"
      :too_late => "the mark is over two seconds behind the audio"
      :out_of_order => "the mark starts before the latest one"
    }
  }
}

// One side's audio, as the levels of the frames that the other side hasn't reached yet.
type Channel { meter: Meter, levels: Deque<Loudness> = Deque() }

fn Channel.push(edit self, samples: [i16]) { @meter.push(samples, edit @levels) }

// One lesson's analysis, from its first sample until it's finished.
pub type Lesson {
  tutor: Channel,
  student: Channel,
  detector: Detector,
  review: Review,
  is_finished: Bool = false,
}
  claim @tutor.meter.sample_rate == @student.meter.sample_rate
  // No frame is lost or repeated. Each has been reviewed, or waits in the detector or its channel.
  claim if not @is_finished {
    paired = @detector.judged + @detector.waiting
    @review.speech.now_ms == frame_ms * @detector.judged
      and @tutor.meter.frames == paired + @tutor.levels.size
      and @student.meter.frames == paired + @student.levels.size
      and @detector.waiting < window_frames
      and (@detector.judged == 0 or @detector.waiting == window_frames - 1)
      and @review.speech.talk_time.length_ms == max(@review.speech.now_ms - counting_lag_ms, 0)
  }
  // By the end, nothing that was said has been lost or counted twice.
  claim if @is_finished { @review.is_complete() } else { @review.is_running() }
  // A brief murmur never ends a turn. That stays true of each one as more audio arrives, so none
  // was ended on a guess that its speaker would stay silent.
  claim @review.has_whole_turns()
  claim every pub method {
    @review.conversation.settings == old @review.conversation.settings
  }
  // Each turn names the activity that it began in, and has no hesitation or delay in a break. Later
  // marks never make that false.
  claim every turn in @review.returned { turn.keeps_to(@review.conversation.schedule) }
  claim every pub method except [mark] { @schedule() == (old self).schedule() }
  // Levels are only kept in a channel while they wait for the other side.
  claim @tutor.levels.is_empty() or @student.levels.is_empty()
  claim if @is_finished { @tutor.levels.is_empty() and @student.levels.is_empty() }

// How many samples this side has pushed.
spec fn Lesson.pushed(self, speaker: Speaker) -> Int {
  if speaker is :tutor { @tutor.meter.received } else { @student.meter.received }
}

// Every turn that its calls have returned.
spec fn Lesson.returned(self) -> [Turn] { @review.returned }

// The marks that have been accepted and not replaced.
spec fn Lesson.schedule(self) -> Schedule { @review.conversation.schedule }

// How much of the lesson has arrived from both sides, in whole milliseconds.
spec fn Lesson.arrived_ms(self) -> Int {
  rate = @tutor.meter.sample_rate
  min(@pushed(:tutor) * 1000 / rate, @pushed(:student) * 1000 / rate)
}

spec fn Lesson.has_same_audio(self, other: Lesson) -> Bool {
  identical(@tutor.meter, other.tutor.meter) and identical(@student.meter, other.student.meter)
}

// Begins a lesson. Both sides' audio has to have this sample rate, and start at the same moment.
export fn Lesson.new(sample_rate: SampleRate, settings: Settings) -> Lesson {
  claim result.pushed(:tutor) == 0 and result.pushed(:student) == 0
  claim result.tutor.meter.sample_rate == sample_rate and not result.is_finished
  claim result.returned().is_empty() and result.review.conversation.settings == settings
  claim result.schedule().marks == [Mark { start_ms: 0, name: "", kind: :conversation }]

  Lesson {
    tutor: Channel { meter: Meter.new(sample_rate) },
    student: Channel { meter: Meter.new(sample_rate) },
    detector: Detector.new(),
    review: Review.new(settings),
  }
}

// Adds one side's next mono samples, of which there may be any number. For a stretch that's known
// to be silent, such as a mute, push zeros. The totals stay about 3.3 seconds behind whichever side
// has pushed less.
export fn Lesson.push(edit self, speaker: Speaker, samples: [i16]) -> Update fails Refusal {
  claim fails == old @is_finished
  claim if old @is_finished { fails Refusal.already_finished }
  claim if fails { identical(self, old self) }
  claim if succeeds {
    @pushed(speaker) == (old self).pushed(speaker) + samples.size
      and @pushed(speaker.other()) == (old self).pushed(speaker.other())
      and @tutor.meter.sample_rate == old @tutor.meter.sample_rate
      and not @is_finished
  }

  claim if succeeds { @returned() == (old self).returned() + result.turns }

  // The totals add up, and keep close behind the slower side without ever passing it.
  claim if succeeds { result.totals == @totals() and result.totals.time.adds_up() }
  claim if succeeds {
    @arrived_ms() - 3300 < result.totals.time.length_ms <= @arrived_ms()
  }

  // No turn reaches into audio that one side has yet to push, and running further ahead of the
  // other side tells the caller nothing new.
  claim if succeeds {
    every turn in result.turns { turn.is_over_by(@arrived_ms()) }
  }

  spec is_ahead = (old self).pushed(speaker) >= (old self).pushed(speaker.other())
  claim if succeeds and is_ahead {
    result.turns.is_empty() and result.totals == (old self).totals()
  }

  if @is_finished { fail :already_finished }

  prove if is_ahead {
    (if speaker is :tutor { @student.levels } else { @tutor.levels }).is_empty()
  }

  match speaker {
    :tutor => @tutor.push(samples)
    :student => @student.push(samples)
  }

  var turns = List<Turn>()
  while @tutor.levels.first() is some(tutor) and @student.levels.first() is some(student) {
    invariant if is_ahead {
      (@tutor.levels.is_empty() or @student.levels.is_empty())
        and turns.is_empty()
        and identical(@review, old @review)
    }

    invariant @returned() == (old self).returned() + turns
    invariant every turn in turns { turn.is_over_by(@review.speech.now_ms) }

    @tutor.levels.pop_front()
    @student.levels.pop_front()
    if @detector.add(tutor, student) is some(voices) {
      turns.append(@review.advance(@review.speech.now_ms + frame_ms, voices))
    }
  }

  proof meter.whole_frames(@tutor.meter)
  proof meter.whole_frames(@student.meter)
  Update { turns, totals: @totals() }
}

// Begins an activity, which lasts until the next. The mark may be ahead of the audio, or up to two
// seconds behind what has arrived from both sides. It replaces the latest mark if they start
// together. Every lesson begins with a conversation at 0, whose name is empty.
export fn Lesson.mark(edit self, mark: Mark) fails Refusal {
  claim if old @is_finished {
    fails Refusal.already_finished
  } else if old @arrived_ms() - mark.start_ms > 2000 {
    fails Refusal.too_late
  } else if any earlier in (old self).schedule().marks { mark.start_ms < earlier.start_ms } {
    fails Refusal.out_of_order
  } else {
    succeeds and @schedule().is_marked((old self).schedule(), mark)
  }

  claim if fails { identical(self, old self) }

  // It has no say in whose voice is heard, and comes before anything from its start on is reviewed.
  claim identical(self, Lesson { ..old self, review: @review })
  claim identical(@review.speech, old @review.speech)
  claim @returned() == (old self).returned() and @totals() == (old self).totals()
  claim if succeeds {
    @review.speech.now_ms == 0 or @review.speech.now_ms < mark.start_ms
  }

  if @is_finished { fail :already_finished }
  proof meter.whole_frames(@tutor.meter)
  proof meter.whole_frames(@student.meter)
  if mark.start_ms < @paired_ms() - mark_grace_ms { fail :too_late }
  if mark.start_ms < @review.conversation.schedule.latest_start_ms() { fail :out_of_order }
  @review.mark(mark)
}

// Returns the length of the audio that both sides have pushed.
fn Lesson.paired_ms(self) -> Ms {
  claim result == @arrived_ms()

  min(@tutor.meter.received, @student.meter.received) * 1000 / @tutor.meter.sample_rate
}

// Returns the totals so far. Once the lesson is finished, they cover all of it.
export fn Lesson.totals(self) -> Totals {
  claim result.time == @review.speech.talk_time and result.time.adds_up()
  claim result.tutor.are_of(:tutor, @returned()) and result.student.are_of(:student, @returned())

  @review.totals()
}

// Returns every activity in order, with its totals so far. Those are all zeros for one that the
// lesson's totals haven't reached.
export fn Lesson.activities(self) -> List<Activity> {
  claim @totals().is_sum_of(result.map(activity => activity.totals))
  claim result.size == @schedule().marks.size
  claim every at, activity in result {
    (mark, time) = (@schedule().marks[at], activity.totals.time)
    activity.name == mark.name
      and activity.kind == mark.kind
      and activity.start_ms == mark.start_ms
      and time.adds_up()
      and time.length_ms == @schedule().elapsed_ms(at, @totals().time.length_ms)
  }

  @review.activities()
}

// Returns the totals so far of every activity but the breaks.
export fn Lesson.teaching_totals(self) -> Totals {
  claim result.is_sum_of(
    @activities().filter(each => each.kind is not :break).map(each => each.totals)
  )

  @review.teaching_totals()
}

// Returns the times of the totals so far, in whole seconds that add up across and down. Each is
// less than a second from the exact time, and is the nearest second unless the sums rule that out.
export fn Lesson.card(self) -> Card {
  spec teaching = @teaching_totals().time
  spec lesson = @totals().time
  claim result.adds_up() and result.is_near(@activities(), teaching, lesson)

  // If the nearest seconds make a card that adds up, this is that card.
  claim every other: Card {
    if other.adds_up()
        and other.is_near(@activities(), teaching, lesson)
        and other.is_nearest(@activities(), teaching, lesson) {
      result.is_nearest(@activities(), teaching, lesson)
    }
  }

  Card.of(@activities(), @teaching_totals(), @totals())
}

// Returns which side is behind and by how much, or none if they're level.
export fn Lesson.shortfall(self) -> Shortfall? {
  claim (result is none) == (@pushed(:tutor) == @pushed(:student))
  claim if result is some(short) {
    short.samples > 0 and @pushed(short.speaker) + short.samples == @pushed(short.speaker.other())
  }

  lead = @tutor.meter.received - @student.meter.received
  if lead == 0 { return none }
  Shortfall { speaker: if lead > 0 { :student } else { :tutor }, samples: lead.abs() }
}

// Ends the lesson, and returns its last turns and final totals. It's refused while one side is
// behind. Then push what's missing, or call `finish_at_shorter`.
export fn Lesson.finish(edit self) -> Update fails Refusal {
  claim fails == old (@is_finished or @pushed(:tutor) != @pushed(:student))
  claim if old @is_finished { fails Refusal.already_finished }
  claim if not old @is_finished and (old self).shortfall() is some(short) {
    fails Refusal.missing_audio(short)
  }

  claim if fails { identical(self, old self) }
  claim if succeeds { @is_finished and @has_same_audio(old self) }
  claim if succeeds { @returned() == (old self).returned() + result.turns }
  claim if succeeds { result.totals == @totals() and result.totals.time.adds_up() }
  claim if succeeds { result.totals.time.length_ms == old @arrived_ms() }
  claim if succeeds {
    every turn in result.turns { turn.is_over_by(old @arrived_ms()) }
  }

  if not @is_finished and @shortfall() is some(shortfall) { fail :missing_audio(shortfall) }
  @finish_at_shorter()
}

// Ends the lesson where the shorter side's audio ends, and leaves out the rest of the other's.
export fn Lesson.finish_at_shorter(edit self) -> Update fails Refusal {
  claim fails == old @is_finished
  claim if old @is_finished { fails Refusal.already_finished }
  claim if fails { identical(self, old self) }
  claim @is_finished and @has_same_audio(old self)
  claim if succeeds { @returned() == (old self).returned() + result.turns }
  claim if succeeds { result.totals == @totals() and result.totals.time.adds_up() }
  claim if succeeds { result.totals.time.length_ms == old @arrived_ms() }
  claim if succeeds {
    every turn in result.turns { turn.is_over_by(old @arrived_ms()) }
  }

  if @is_finished { fail :already_finished }

  proof meter.whole_frames(@tutor.meter)
  proof meter.whole_frames(@student.meter)
  length_ms = @paired_ms()

  var turns = List<Turn>()
  judged = @detector.finish()
  for voices in judged {
    invariant @returned() == (old self).returned() + turns

    turns.append(@review.advance(@review.speech.now_ms + frame_ms, voices))
  }

  // What's left is less than a frame, so it's taken to continue the frame before it.
  voices = judged.last() else Voices { tutor: false, student: false }
  turns.append(@review.advance(length_ms, voices))

  prove every turn in turns { turn.is_over_by(length_ms) }
  turns.append(@review.finish())
  @tutor.levels = Deque()
  @student.levels = Deque()
  @is_finished = true
  Update { turns, totals: @totals() }
}
