// The tests are grouped by subject, and each group begins with the helpers that it brings in.

import random

const room: Level = 25

// Returns levels for syllables of random length and loudness, in the frames `from..to` of `size`.
fn speech(from: Size, to: Size, size: Size, seed: u64, peak: Level = 70) -> List<Level> {
  var rng = random.new(seed), levels = List.filled(from, room)
  while levels.size < to {
    top = peak - rng.below(8)
    levels.push(top - 12)
    levels.grow_by(2 + rng.below(8), top)
    levels.extend([top - 8, top - 20])
  }

  levels.truncate(to)
  levels.grow_to(size, room)
  levels
}

fn with_echo(own: [Level], source: [Level], delay: Size, loss_db: Int) -> List<Level> {
  List.filled_by(own.size, at => {
    if at < delay { own[at] } else { max(own[at], source[at - delay] - loss_db) }
  })
}

fn even(level: Level) -> Loudness { Loudness { level, quarters: [level; 4] } }

fn detect(tutor: [Level], student: [Level]) -> List<Voices> {
  var detector = Detector.new(), voices = List<Voices>()
  for at, level in tutor {
    if detector.add(even(level), even(student[at])) is some(judged) { voices.push(judged) }
  }

  voices + detector.finish()
}

// ---- Lessons with no echo ----

test "two people talking at once are both heard" {
  seed = u64(each(0..5))
  voices = detect(speech(10, 140, 200, seed), speech(10, 140, 200, seed + 10, 62))
  expect voices[10..140].all(each => each.tutor and each.student)
}

test "identical channels are both heard, since neither is the quieter copy" {
  voice = speech(10, 140, 200, 1)
  expect detect(voice, voice)[10..140].all(each => each.tutor and each.student)
}

test "each frame is judged once, whatever the levels" (pattern: List<(Level, Level)>) {
  pairs = List.filled(40, pattern).join([]).first_items(400)
  expect detect(pairs.map(pair => pair.0), pairs.map(pair => pair.1)).size == pairs.size
}

// ---- Recognizing, following and forgetting the echo of a sentence ----

test "an echo is discounted from its first frame, in either direction" {
  voice = speech(20, 120, 200, 1)
  leak = with_echo(List.filled(200, room), voice, each(0, 1, 17, 50), each(3, 15, 28))
  heard = List.filled_by(200, at => 20 <= at < 120)
  expect detect(voice, leak) == heard.map(tutor => Voices { tutor, student: false })
  expect detect(leak, voice) == heard.map(student => Voices { tutor: false, student })
}

test "an echo that rings on in the room is discounted until it has faded" {
  voice = speech(20, 120, 200, 1, 85)
  var leak = with_echo(List.filled(200, room), voice, 12, 6)
  for at in 132..200 { leak[at] = max(leak[at - 1] - 2, room) }
  expect leak[145] >= room + 10
  expect not detect(voice, leak).any(each => each.student)
}

test "an echo is remembered through a long silence, for a word too short to measure it by" {
  tutor = speech(0, 100, 500, 1) + speech(0, 12, 50, 2)
  voices = detect(tutor, with_echo(List.filled(550, room), tutor, 12, 15))
  expect not voices.any(each => each.student)
}

test "an echo that changes in mid-sentence is only mistaken for speech near the change" {
  tutor = speech(0, 600, 600, u64(each(0..3)))
  quiet = List.filled(600, room)
  (delay, loss_db) = each((30, 20), (10, 8), (10, 30))
  leak = with_echo(quiet, tutor, 10, 20)[..300] + with_echo(quiet, tutor, delay, loss_db)[300..]
  voices = detect(tutor, leak)
  expect not (voices[..200] + voices[400..]).any(each => each.student)
}

test "an echo is forgotten once it stops, so quiet speech is heard again" {
  tutor = speech(0, 600, 600, 1)
  leaking = with_echo(List.filled(150, room), tutor, 12, 8)
  voices = detect(tutor, leaking + speech(350, 380, 450, 2, 62))
  expect voices.map(each => each.student) == List.filled_by(600, at => 500 <= at < 530)
}

// ---- Talking over a known echo ----

test "speech on top of an echo is heard" {
  tutor = speech(0, 400, 400, 1)
  voices = detect(tutor, with_echo(speech(250, 300, 400, 2), tutor, 12, 30))
  expect voices.map(each => each.student) == List.filled_by(400, at => 250 <= at < 300)
}

// The tutor's echo is known, and they say two syllables of 160 ms that are 80 ms apart. Returns
// whether the student is heard in that gap, if they speak in these frames.
fn is_heard_between_syllables(from: Size, to: Size) -> Bool {
  syllable = List<Level>.filled(8, 70) + List.filled(4, room)
  tutor = speech(20, 150, 500, 1) + List.filled(2, syllable).join([]) + List.filled(100, room)
  var student = List.filled(tutor.size, room)
  student[from..to].fill(64)
  detect(tutor, with_echo(student, tutor, 10, 10))[518..522].all(each => each.student)
}

test "someone who talks on through an echo is heard between its syllables" {
  expect is_heard_between_syllables(490, 570)
}

test "a sound that's as loud is taken for the echo's ringing, if they don't talk on" {
  expect not is_heard_between_syllables(490, 530)
  expect not is_heard_between_syllables(512, 570)
}

// ---- Echoes that mutes and noise gates cut up ----

type Length = Int where 1 <= it <= 150
type Mutes = List<(Length, Length)> where it.size <= 4

test "a known echo is discounted wherever the zeros fall" (mutes: Mutes, seed: u64) {
  tutor = speech(0, 500, 500, seed)
  var leak = with_echo(List.filled(500, room), tutor, 12, 15), at = 150
  for (open, muted) in mutes {
    leak[min(at + open, 500)..min(at + open + muted, 500)].fill(0)
    at += open + muted
  }

  expect not detect(tutor, leak).any(each => each.student)
}

test "a mute doesn't end a known echo, though that left the room bare for only a moment" {
  tutor = speech(0, 500, 500, 0)
  var leak = with_echo(List.filled(500, room), tutor, 12, 15)
  leak[158..400].fill(0)
  leak[405..].fill(0)
  expect not detect(tutor, leak).any(each => each.student)
}

type Softer = Int where 0 <= it <= 25
type Sentences = List<(Softer, Length)> where it.size <= 5

test "a known echo is discounted however much of it a noise gate cuts out" (
  sentences: Sentences,
  seed: u64,
) {
  var tutor = speech(0, 120, 130, seed, 85)
  for (softer, length) in sentences {
    tutor.append(speech(0, 2 * length, 2 * length + 10, seed +% u64(tutor.size), 85 - softer))
  }

  leak = with_echo(List.filled(tutor.size, room), tutor, 12, 15)
  gated: List<Level> = leak.map(level => if level >= 54 { level } else { 0 })
  expect not detect(tutor, gated).any(each => each.student)
}

test "a noise gate doesn't end a known echo, though it only passes pieces as brief as clicks" {
  tutor = speech(0, 500, 500, 0)
  var leak = with_echo(List.filled(500, 0), tutor, 12, 15)
  for from in 100..400 by 50 { leak[from..from + 47].fill(0) }
  leak[405..].fill(0)
  expect not detect(tutor, leak).any(each => each.student)
}

test "an echo is forgotten once it stops, on a sender that cuts out all but speech" {
  tutor = speech(0, 600, 600, 1)
  own = with_echo(List.filled(150, room), tutor[..100] + List.filled(50, room), 12, 8)
    + speech(350, 380, 450, 2, 62)
  voices = detect(tutor, own.map(level => if level > room { level } else { 0 }))
  expect voices.map(each => each.student) == List.filled_by(600, at => 500 <= at < 530)
}

// ---- Words that are said back ----

// The tutor says a word. The student waits, says it back more softly, and then there's a pause.
type WordLength = Int where 10 <= it <= 60
type Wait = Int where 0 <= it <= 30
type Loss = Int where 1 <= it <= 12
type Pause = Int where 15 <= it <= 200
data Exchange { length: WordLength, wait: Wait, loss_db: Loss = 6, pause: Pause = 100 }
type Exchanges = List<Exchange> where it.size <= 5

// Returns each side's own levels for a sentence of the tutor's, and then these exchanges.
fn drill(exchanges: [Exchange], seed: u64) -> (List<Level>, List<Level>) {
  var tutor = speech(160, 260, 400, seed, 80), student = List.filled(400, room)
  for at, Exchange { length, wait, loss_db, pause } in exchanges {
    word = speech(0, length, length, seed +% u64(at + 1), 80)
    tutor.extend(word)
    student.grow_to(tutor.size + wait, room)
    for level in word { student.push(level - loss_db) }
    student.grow_by(pause, room)
    tutor.grow_to(student.size, room)
  }

  (tutor, student)
}

// Makes the student a little later wherever they'd keep time for three words in a row.
fn without_exact_time(exchanges: [Exchange]) -> List<Exchange> {
  var uneven = copy exchanges
  for at in 2..uneven.size {
    delays = uneven[at - 2..at + 1].map(each => each.length + each.wait).sorted()
    if delays[2] - delays[0] <= 2 {
      uneven[at].wait += if uneven[at].wait <= 25 { 5 } else { -5 }
    }
  }

  uneven
}

fn expect_own_voices(tutor: [Level], student: [Level], heard: [Level]) {
  voices = List.filled_by(tutor.size, at => Voices {
    tutor: tutor[at] > room,
    student: student[at] > room,
  })

  expect detect(tutor, heard) == voices
  expect detect(heard, tutor) == voices.map(v => Voices { tutor: v.student, student: v.tutor })
}

test "whatever is said back after a word has ended is heard, unless it keeps exact time" (
  exchanges: Exchanges,
  is_gated: Bool,
  seed: u64,
) {
  (tutor, student) = drill(without_exact_time(exchanges), seed)
  heard: List<Level> = student.map(level => if is_gated and level == room { 0 } else { level })
  expect_own_voices(tutor, student, heard)
}

test "an echo that's still there stays known, whatever is said back after it" (
  exchanges: Exchanges,
  seed: u64,
) {
  (tutor, student) =
    drill(exchanges.map(each => Exchange { ..each, wait: max(each.wait, 10) }), seed)
  expect_own_voices(tutor, student, heard: with_echo(student, tutor, 5, 30))
}

test "the last word of a sentence can be said back, on a sender that cuts out all but speech" {
  word = speech(0, 30, 30, u64(each(0..3)), 80)
  tutor = List.filled(3, speech(160, 260, 260, 5, 80) + word + List.filled(100, room)).join([])
  var student = List.filled(tutor.size, room)
  for round, wait in [5, 15, 10] {
    for at, level in word { student[390 * round + 290 + wait + at] = level - 6 }
  }

  expect_own_voices(tutor, student, student.map(level => if level == room { 0 } else { level }))
}

test "between zeros, part of an answer doesn't pass for a copy at its neighbors' delay" {
  exchanges = [(30, 0, 2), (15, 1, 1), (10, 6, 1), (10, 0, 1)].map(
    ((length, wait, loss_db)) => Exchange { length, wait, loss_db, pause: 15 }
  )
  (tutor, student) = drill(exchanges, 3)
  expect_own_voices(tutor, student, student.map(level => if level == room { 0 } else { level }))
}

// Returns how much of each answer is heard: # is all, . is none, and ~ is part. Each word lasts
// half a second, and the student says it back after this wait, if there is one.
fn answers_heard(waits: [Wait?]) -> Text {
  var (tutor, student) = drill(waits.map(wait => Exchange { length: 25, wait: wait else 0 }), 1)
  var answers = List<(Size, Size)>(), end = 400
  for wait in waits {
    start = end + 25 + (wait else 0)
    if wait is none { student[start..start + 25].fill(room) }
    answers.push((start, start + 25))
    end = start + 125
  }

  voices = detect(tutor, student)
  answers
    .map(((from, to)) => match voices[from..to].count(each => each.student) {
      0 => "."
      25 => "#"
      else => "~"
    })
    .join("")
}

test "three words in a row that come back within 40 ms of one delay show an echo" {
  expect answers_heard([15, 15, 15, 15, 15]) == "###.."
  expect answers_heard([14, 16, 15, 15]) == "###."
  expect answers_heard([25, 25, 25, 25]) == "###."
  expect answers_heard([5, 15, 15, 15, 15]) == "####."
}

test "copies show no echo if their delays differ, or they're not in a row, or over a second late" {
  expect answers_heard([14, 17, 15, 14, 17]) == "#####"
  expect answers_heard([12, 14, 16, 18, 20]) == "#####"
  expect answers_heard([15, 15, 5, 15, 15]) == "#####"
  expect answers_heard([15, 15, none, 15, 15]) == "##.##"
  expect answers_heard([25, 26, 28, 25]) == "####"
}

test "a student who was taken for an echo is heard again once a word doesn't come back then" {
  expect answers_heard([5, 5, 5, 5, 30, 10]) == "###.##"
  expect answers_heard([15, 15, 15, 15, none, 5]) == "###..#"
}

// ---- Late echoes of lone words ----

// Returns the tutor's words, and the frame in which each begins.
fn lone_words(words: [(WordLength, Pause)], seed: u64) -> (List<Level>, List<Size>) {
  var levels = List.filled(160, room), starts = List<Size>()
  for (length, pause) in words {
    starts.push(levels.size)
    levels.append(speech(0, length, length + pause, seed +% u64(levels.size), 80))
  }

  levels.grow_by(50, room)
  (levels, starts)
}

type Delay = Int where 10 <= it <= 50
type Words = List<(WordLength, Pause)> where it.size <= 3

test "a late echo is known after three words, however long they are and however far apart" (
  first: (WordLength, Pause),
  others: Words,
  delay: Delay,
  seed: u64,
) {
  words = List.filled(5, [first] + others).join([]).first_items(5)
  (tutor, starts) = lone_words(words.map(((length, pause)) => (min(length, delay), pause)), seed)
  voices = detect(tutor, with_echo(List.filled(tutor.size, room), tutor, delay, 12))
  expect not voices[starts[3] + delay..].any(each => each.student)
}

test "a late echo of quick words is known after three, though each fits its neighbor's echo too" {
  (tutor, starts) = lone_words([(10, 21), (13, 21), (10, 21), (13, 21), (10, 21)], 0)
  voices = detect(tutor, with_echo(List.filled(tutor.size, room), tutor, 44, 12))
  expect not voices[starts[3] + 44..].any(each => each.student)
}

test "an echo that begins during the next word is discounted from its first frame" {
  (tutor, _) = lone_words(List.filled(each(2, 6), (20, 15)), u64(each(0..3)))
  voices = detect(tutor, with_echo(List.filled(tutor.size, room), tutor, 40, 12))
  expect not voices.any(each => each.student)
}

test "a known echo is changed by three late words, and not by two" {
  (words, starts) = lone_words(List.filled(5, (25, 125)), 1)
  sentence = speech(20, 150, 250, 2, 80)
  before = with_echo(List.filled(250, room), sentence, each(5, 28, 45), 24)
  voices = detect(sentence + words, before + with_echo(List.filled(words.size, room), words, 45, 6))
  expect starts.map(start => voices[250 + start..][..100].any(each => each.student))
    == [true, true, true, false, false]
}

test "one word that's said back over its late echo doesn't make that echo louder" {
  (tutor, starts) = lone_words(List.filled(7, (25, 125)), 1)
  var student = with_echo(List.filled(tutor.size, room), tutor, 40, 36)
  for start in [starts[3], starts[6]] {
    for at in start..start + 25 { student[at + 40] = tutor[at] - 3 }
  }

  voices = detect(tutor, student)
  expect starts[3..].map(start => voices[start..][..100].count(each => each.student))
    == [25, 0, 0, 25]
}

test "a late echo isn't forgotten when a word comes back more softly" {
  (words, _) = lone_words(List.filled(3, (25, 200)), 1)
  sentence = speech(20, 150, 250, 2, 80)
  leak = with_echo(List.filled(250, room), sentence, 40, 8)
    + with_echo(List.filled(words.size, room), words, 40, 20)
  expect not detect(sentence + words, leak).any(each => each.student)
}

test "someone who is talking already doesn't show a late echo of the listener's murmurs" {
  seed = u64(each(0..20))
  (murmurs, _) = lone_words(List.filled(12, (10, 40)), seed)
  student = speech(100, murmurs.size - 20, murmurs.size, seed + 1, 60)
  alone = detect(List.filled(murmurs.size, room), student)
  expect detect(murmurs, student).map(each => each.student) == alone.map(each => each.student)
}

// ---- Typing ----

// A click, and the frames until the next.
type ClickLength = Int where 1 <= it <= 3
type ClickLevel = Int where 35 <= it <= 90
type ClickGap = Int where 4 <= it <= 12
data Click { length: ClickLength, level: ClickLevel, gap: ClickGap }

// Repeats the click wherever it has 80 ms of bare room on each side.
fn with_typing(levels: [Level], click: Click?) -> List<Level> {
  var typed = copy levels
  Click { length, level, gap } = click else return typed
  for at in 4..levels.size - length - 4 by length + gap {
    if levels[at - 4..at + length + 4].all(each => each == room) {
      typed[at..at + length].fill(level)
    }
  }

  typed
}

test "clicks on either side never change whose voice is heard, with or without an echo" (
  exchanges: Exchanges,
  leak_delay: Delay?,
  typing: (Click?, Click?),
  seed: u64,
) {
  var (tutor, student) = drill(without_exact_time(exchanges), seed)
  if leak_delay is some(delay) {
    // Without the opening sentence, it takes three words to know this echo.
    tutor[..400].fill(room)
    student = with_echo(List.filled(tutor.size, room), tutor, delay, 12)
  }

  voices = detect(with_typing(tutor, typing.0), with_typing(student, typing.1))
  for at, untyped in detect(tutor, student) { expect voices[at] == untyped }
}
