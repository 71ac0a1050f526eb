import random
import ./conversation/talk_time { TalkTime }

// Makes 8 kHz audio, in which each character is 200 ms: # is loud, _ is zeros, and the rest is a
// quiet room.
fn audio(script: Str, seed: u64) -> List<i16> {
  var rng = random.new(seed)
  List.filled_by(1600 * script.size, at => {
    peak = match script[at / 1600] {
      '#' => 1000
      '_' => 0
      else => 60
    }

    i16(rng.below(2 * peak + 1) - peak)
  })
}

const tutor_script = "..######.........##.............#####"
const student_script = "...........##########....#####......."
const muting_script = "...............__.._____.##._.___...."

fn new_lesson() -> Lesson { Lesson.new(8000, Settings {}) }

fn review_of(tutor: [i16], student: [i16]) -> Update {
  var lesson = new_lesson()
  turns = lesson.push(:tutor, tutor).turns + lesson.push(:student, student).turns
  last = lesson.finish()
  Update { turns: turns + last.turns, totals: last.totals }
}

test "samples become turns and totals" {
  Update { turns, totals } = review_of(audio(tutor_script, 1), audio(student_script, 2))
  expect turns.map(turn => (turn.speaker, turn.opening))
    == [(:tutor, :unprompted), (:student, :reply(600)), (:tutor, :reply(400))]
  expect turns[1].murmurs.size == 1 and turns[1].hesitations.size == 1

  expect totals.time == TalkTime {
    length_ms: 7400,
    tutor_only_ms: 2200,
    student_only_ms: 2600,
    shared_ms: 400,
    silent_ms: 2200,
  }
}

test "the size and order of chunks make no difference" (chunks: List<(Speaker, u16)>) {
  sides = [audio(tutor_script, 1), audio(each(student_script, muting_script), 2)]
  var lesson = new_lesson(), turns = List<Turn>(), sent = [0, 0]
  for (speaker, size) in chunks + [(:student, 65_535), (:tutor, 65_535)] {
    chunk = sides[Int(speaker)][sent[Int(speaker)]..].first_items(size)
    sent[Int(speaker)] += chunk.size
    turns.append(lesson.push(speaker, chunk).turns)
  }

  last = lesson.finish()
  expect Update { turns: turns + last.turns, totals: last.totals } == review_of(sides[0], sides[1])
}

test "nothing is counted while one side's audio hasn't arrived" {
  var lesson = new_lesson()
  update = lesson.push(each(Speaker.all), audio("#####" + ".".repeat(60), 1))
  expect update.turns.is_empty() and update.totals.time == TalkTime {}
}

test "a lesson can't be finished until the missing audio arrives" {
  var lesson = new_lesson()
  student = audio(student_script, 2)
  _ = lesson.push(:tutor, audio(tutor_script, 1))
  _ = lesson.push(:student, student[..student.size - 1])
  expect lesson.finish() fails :missing_audio(Shortfall { speaker: :student, samples: 1 })

  _ = lesson.push(:student, student[student.size - 1..])
  expect lesson.shortfall() is none
  expect lesson.finish().totals == review_of(audio(tutor_script, 1), student).totals
}

test "finishing at the shorter side leaves out the rest of the longer" {
  var lesson = new_lesson()
  (tutor, student) = (audio(tutor_script, 1)[..20_100], audio(student_script, 2))
  _ = lesson.push(:tutor, tutor)
  _ = lesson.push(:student, student)
  expect lesson.shortfall() == Shortfall { speaker: :tutor, samples: 39_100 }

  update = lesson.finish_at_shorter()
  expect update == review_of(tutor, student[..20_100])
  expect update.totals.time.length_ms == 2512 and update.turns[1].span.end_ms == 2512
}

test "a lesson may be empty or shorter than a frame" {
  size = each(0, 7, 8, 159, 160, 161)
  samples = audio(".", 1)[..size]
  expect review_of(samples, samples).totals.time
    == TalkTime { length_ms: size / 8, silent_ms: size / 8 }
}

test "a finished lesson takes nothing more" {
  var lesson = new_lesson()
  _ = lesson.push(:tutor, [1, 2, 3])
  _ = lesson.finish_at_shorter()
  expect lesson.push(:student, [1]) fails :already_finished
  expect lesson.finish() fails :already_finished
  expect lesson.finish_at_shorter() fails :already_finished
}

expect "{Refusal.already_finished}" == "the lesson has already finished"

expect "{Refusal.missing_audio(Shortfall { speaker: :tutor, samples: 5 })}"
  == "the tutor's audio is 5 samples short"
