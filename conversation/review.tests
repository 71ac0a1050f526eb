// Each character is 200 ms, and # is voice. Returns the turns that ended.
fn Review.play(edit self, tutor: Str, student: Str) -> List<Turn> {
  var ended = List<Turn>()
  for frame in 0..10 * tutor.size {
    voices = Voices { tutor: tutor[frame / 10] == '#', student: student[frame / 10] == '#' }
    ended.append(@advance(@speech.now_ms + 20, voices))
  }

  ended
}

test "the totals cover each person's turns, hesitations, murmurs and replies" {
  var review = Review.new(Settings {})
  _ = review.play("#####.....##.........######.......", "........#####....######......#####")

  _ = review.finish()
  expect review.totals() == Totals {
    time: TalkTime {
      length_ms: 6800,
      tutor_only_ms: 1800,
      student_only_ms: 2400,
      shared_ms: 800,
      silent_ms: 1800,
    },
    tutor: SpeakerTotals { turns: 2, murmurs: 1, murmur_ms: 400, replies: 1, reply_delay_ms: 0 },
    student: SpeakerTotals {
      turns: 2,
      hesitations: 1,
      hesitation_ms: 800,
      replies: 2,
      reply_delay_ms: 1000,
    },
  }
}

test "a turn is reported once the pause after it is too long, without waiting for more speech" {
  var review = Review.new(Settings {})
  expect review.play("#####...............", "....................").is_empty()
  expect review.play(".", ".").size == 1
}

test "a turn stays open while its speaker's next utterance is still going" {
  var review = Review.new(Settings {})
  expect review.play("#####.........." + "#".repeat(40), ".".repeat(55)).is_empty()
  expect review.totals().time.length_ms == 10_700
  expect review.finish().map(turn => turn.span.end_ms) == [11_000]
}

type Frames = Int where 1 <= it <= 200

test "all talk time is in a turn or a murmur" (settings: Settings, runs: List<(Voices, Frames)>) {
  var review = Review.new(settings), turns = List<Turn>()
  for (voices, frames) in runs {
    for _ in 0..frames {
      turns.append(review.advance(review.speech.now_ms + 20, voices))
    }
  }

  turns.append(review.finish())
  Totals { time, tutor, student } = review.totals()
  expect time.tutor_only_ms + time.shared_ms
    == tutor.murmur_ms + turns.sum(turn => if turn.speaker is :tutor { turn.speech_ms } else { 0 })
  expect time.student_only_ms + time.shared_ms
    == student.murmur_ms
      + turns.sum(turn => if turn.speaker is :student { turn.speech_ms } else { 0 })
}
