import ./talk_time { TalkTime }
import ./totals { SpeakerTotals, no_totals }

// Each character is 200 ms, and # is voice. Returns the turns that ended.
fn Review.play(edit self, tutor: Str, student: Str) -> List<Turn> {
  var ended = List<Turn>()
  for frame in 0..10 * tutor.size {
    voices = Voices { tutor: tutor[frame / 10] == '#', student: student[frame / 10] == '#' }
    ended.append(@advance(@speech.now_ms + 20, voices))
  }

  ended
}

test "the totals cover each person's turns, hesitations, murmurs and replies" {
  var review = Review.new(Settings {})
  _ = review.play("#####.....##.........######.......", "........#####....######......#####")

  _ = review.finish()
  expect review.totals() == Totals {
    time: TalkTime {
      length_ms: 6800,
      tutor_only_ms: 1800,
      student_only_ms: 2400,
      shared_ms: 800,
      silent_ms: 1800,
    },
    tutor: SpeakerTotals { turns: 2, murmurs: 1, murmur_ms: 400, replies: 1, reply_delay_ms: 0 },
    student: SpeakerTotals {
      turns: 2,
      hesitations: 1,
      hesitation_ms: 800,
      replies: 2,
      reply_delay_ms: 1000,
    },
  }
}

test "a turn is reported once the pause after it is too long, without waiting for more speech" {
  var review = Review.new(Settings {})
  expect review.play("#####...............", "....................").is_empty()
  expect review.play(".", ".").size == 1
}

test "a turn stays open while its speaker's next utterance is still going" {
  var review = Review.new(Settings {})
  expect review.play("#####.........." + "#".repeat(40), ".".repeat(55)).is_empty()
  expect review.totals().time.length_ms == 10_700
  expect review.finish().map(turn => turn.span.end_ms) == [11_000]
}

type Frames = Int where 1 <= it <= 200

test "all talk time is in a turn or a murmur" (settings: Settings, runs: List<(Voices, Frames)>) {
  var review = Review.new(settings), turns = List<Turn>()
  for (voices, frames) in runs {
    for _ in 0..frames {
      turns.append(review.advance(review.speech.now_ms + 20, voices))
    }
  }

  turns.append(review.finish())
  Totals { time, tutor, student } = review.totals()
  expect time.tutor_only_ms + time.shared_ms
    == tutor.murmur_ms + turns.sum(turn => if turn.speaker is :tutor { turn.speech_ms } else { 0 })
  expect time.student_only_ms + time.shared_ms
    == student.murmur_ms
      + turns.sum(turn => if turn.speaker is :student { turn.speech_ms } else { 0 })
}

// An activity that starts this many milliseconds after the one before. Some are in the same frame.
type Gap = Int where 1 <= it <= 3000
data Change { gap: Gap, is_brief: Bool, kind: ActivityKind }

// Counts a person's turns, and what's in them, by where each begins.
fn totals_between(from: Ms, to: Ms, person: Speaker, turns: [Turn]) -> SpeakerTotals {
  own = turns.filter(turn => turn.speaker == person)
  begun = own.filter(turn => from <= turn.span.start_ms < to)
  delays =
    begun.filter_map(turn => if turn.opening is :reply(ms) { some(max(ms, 0)) } else { none })
  pauses = own.flat_map(turn => turn.hesitations).filter(pause => from <= pause.start_ms < to)
  murmurs = turns
    .filter(turn => turn.speaker != person)
    .flat_map(turn => turn.murmurs)
    .filter(sound => from <= sound.start_ms < to)

  SpeakerTotals {
    turns: begun.size,
    hesitations: pauses.size,
    hesitation_ms: pauses.sum(pause => pause.length_ms()),
    murmurs: murmurs.size,
    murmur_ms: murmurs.sum(sound => sound.length_ms()),
    replies: delays.size,
    reply_delay_ms: delays.sum(),
  }
}

fn time_between(from: Ms, to: Ms, frames: [Voices]) -> TalkTime {
  var time = TalkTime {}
  for ms in from..to {
    time.length_ms += 1
    match frames[ms / 20] {
      Voices { tutor: true, student: true } => time.shared_ms += 1
      Voices { tutor: true, student: false } => time.tutor_only_ms += 1
      Voices { tutor: false, student: true } => time.student_only_ms += 1
      Voices { tutor: false, student: false } => time.silent_ms += 1
    }
  }

  time
}

fn expect_totals(review: Review, turns: [Turn], frames: [Voices]) {
  (activities, reached_ms) = (review.activities(), review.totals().time.length_ms)
  for at, Activity { start_ms, totals, .. } in activities {
    end_ms = activities.get(at + 1)?.start_ms else Int.max_value()
    expect totals.time == time_between(start_ms, min(end_ms, reached_ms), frames)
    expect totals.tutor == totals_between(start_ms, end_ms, :tutor, turns)
    expect totals.student == totals_between(start_ms, end_ms, :student, turns)
    expect start_ms < reached_ms or totals == no_totals
  }
}

// Each of these is so long that no sound is a click, and no gap is one between words.
type Steps = Int where 13 <= it <= 60
type Runs = List<(Voices, Steps)> where it.size <= 12

test "each activity has its own milliseconds, and the turns, hesitations and murmurs that begin in it" (
  runs: Runs,
  changes: List<Change>,
) {
  var review = Review.new(Settings {}), turns = List<Turn>(), start_ms = 0
  for Change { gap, is_brief, kind } in changes {
    start_ms += if is_brief { 1 + gap % 20 } else { gap }
    review.mark(Mark { start_ms, name: "", kind })
  }

  frames = runs.flat_map(((voices, count)) => List.filled(count, voices))
  for voices in frames {
    ended = review.advance(review.speech.now_ms + 20, voices)
    turns.extend(ended)
    if not ended.is_empty() { expect_totals(review, turns, frames) }
  }

  turns.append(review.finish())
  expect_totals(review, turns, frames)
}
