// Turns two microphones' samples into speaking turns.
//
// Each side's samples become a level for every 20 ms. Once both sides' levels for a frame are here,
// the detector decides whose own voice is in it, and the review groups those frames into turns.

import ./audio/detector { Detector }
import ./audio/meter { Level, Meter, SampleRate, frame_ms }
import ./conversation/review { Review, Totals }
import ./conversation/speech { Voices }
import ./conversation/timeline { Speaker }
import ./conversation/turns { Settings, Turn }

// What a call found out.
pub data Update {
  // The turns that have ended since the last call. Each is returned only once.
  turns: List<Turn>,
  totals: Totals,
}

// How many samples fewer one side has pushed than the other.
pub data Shortfall { speaker: Speaker, samples: Size }

// Why a call was refused. A refused call changes nothing.
pub type Refusal =
  // One side's audio is missing, so nobody knows whether they spoke.
  | missing_audio(Shortfall)
  | already_finished

Refusal is Shown {
  fn text(self) -> Text {
    match self {
      :missing_audio(Shortfall { speaker, samples }) =>
        "the {speaker.name}'s audio is {samples.with_noun("sample", "samples")} short"
      :already_finished => "the lesson has already finished"
    }
  }
}

// One side's audio, as the levels of the frames that the other side hasn't reached yet.
type Channel { meter: Meter, levels: Deque<Level> = Deque() }

fn Channel.push(edit self, samples: [i16]) { @meter.push(samples, edit @levels) }

// One lesson's analysis, from its first sample until it's finished.
pub type Lesson {
  tutor: Channel,
  student: Channel,
  detector: Detector,
  review: Review,
  is_finished: Bool = false,
}

// Begins a lesson. Both sides' audio has to have this sample rate, and start at the same moment.
export fn Lesson.new(sample_rate: SampleRate, settings: Settings) -> Lesson {
  Lesson {
    tutor: Channel { meter: Meter.new(sample_rate) },
    student: Channel { meter: Meter.new(sample_rate) },
    detector: Detector.new(),
    review: Review.new(settings),
  }
}

// Adds one side's next mono samples, of which there may be any number. For a stretch that's known
// to be silent, such as a mute, push zeros. The totals stay about 3.3 seconds behind whichever side
// has pushed less.
export fn Lesson.push(edit self, speaker: Speaker, samples: [i16]) -> Update fails Refusal {
  if @is_finished { fail :already_finished }

  match speaker {
    :tutor => @tutor.push(samples)
    :student => @student.push(samples)
  }

  var turns = List<Turn>()
  while @tutor.levels.first() is some(tutor) and @student.levels.first() is some(student) {
    @tutor.levels.pop_front()
    @student.levels.pop_front()
    if @detector.add(tutor, student) is some(voices) {
      turns.append(@review.advance(@review.speech.now_ms + frame_ms, voices))
    }
  }

  Update { turns, totals: @totals() }
}

// Returns the totals so far. Once the lesson is finished, they cover all of it.
export fn Lesson.totals(self) -> Totals { @review.totals() }

// Returns which side is behind and by how much, or none if they're level.
export fn Lesson.shortfall(self) -> Shortfall? {
  lead = @tutor.meter.received - @student.meter.received
  if lead == 0 { return none }
  Shortfall { speaker: if lead > 0 { :student } else { :tutor }, samples: lead.abs() }
}

// Ends the lesson, and returns its last turns and final totals. It's refused while one side is
// behind. Then push what's missing, or call `finish_at_shorter`.
export fn Lesson.finish(edit self) -> Update fails Refusal {
  if not @is_finished and @shortfall() is some(shortfall) { fail :missing_audio(shortfall) }
  @finish_at_shorter()
}

// Ends the lesson where the shorter side's audio ends, and leaves out the rest of the other's.
export fn Lesson.finish_at_shorter(edit self) -> Update fails Refusal {
  if @is_finished { fail :already_finished }

  var turns = List<Turn>()
  judged = @detector.finish()
  for voices in judged {
    turns.append(@review.advance(@review.speech.now_ms + frame_ms, voices))
  }

  // What's left is less than a frame, so it's taken to continue the frame before it.
  samples = min(@tutor.meter.received, @student.meter.received)
  length_ms = samples * 1000 / @tutor.meter.sample_rate
  voices = judged.last() else Voices { tutor: false, student: false }
  turns.append(@review.advance(length_ms, voices))

  turns.append(@review.finish())
  @is_finished = true
  Update { turns, totals: @totals() }
}
