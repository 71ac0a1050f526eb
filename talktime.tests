import random
import ./conversation/card { CardActivity, CardTime }
import ./conversation/schedule { ActivityKind }
import ./conversation/talk_time { TalkTime }
import ./conversation/totals { no_totals }

// Makes 8 kHz audio, in which each character is 200 ms: # is loud, _ is zeros, and the rest is a
// quiet room.
fn audio(script: Str, seed: u64) -> List<i16> {
  var rng = random.new(seed)
  List.filled_by(1600 * script.size, at => {
    peak = match script[at / 1600] {
      '#' => 1000
      '_' => 0
      else => 60
    }

    i16(rng.below(2 * peak + 1) - peak)
  })
}

const tutor_script = "..######.........##.............#####"
const student_script = "...........##########....#####......."
const muting_script = "...............__.._____.##._.___...."

fn new_lesson() -> Lesson { Lesson.new(8000, Settings {}) }

fn review_of(tutor: [i16], student: [i16], rate: SampleRate = 8000) -> Update {
  var lesson = Lesson.new(rate, Settings {})
  turns = lesson.push(:tutor, tutor).turns + lesson.push(:student, student).turns
  last = lesson.finish()
  Update { turns: turns + last.turns, totals: last.totals }
}

// The tutor's samples, and then the student's.
type Sides = List<List<i16>>

// Pushes two recordings to a lesson in chunks, and gathers the turns that it returns.
type Feed {
  sides: Sides,
  lesson: Lesson = new_lesson(),
  sent: [Int; 2] = [0, 0],
  turns: List<Turn> = [],
}

// Pushes this many more of one side's samples, or as many as are left.
fn Feed.push(edit self, speaker: Speaker, size: Size) {
  side = Int(speaker)
  chunk = @sides[side][@sent[side]..].first_items(size)
  @sent[side] += chunk.size
  @turns.append(@lesson.push(speaker, chunk).turns)
}

fn Feed.push_all(edit self, chunks: [(Speaker, u16)]) {
  for (speaker, size) in chunks { @push(speaker, size) }
}

fn Feed.push_rest(edit self) {
  for speaker in [Speaker.student, :tutor] { @push(speaker, @sides[Int(speaker)].size) }
}

fn Feed.sent_by_both(self) -> Int { min(@sent[0], @sent[1]) }

// Finishes the lesson, and returns all of its turns.
fn Feed.finish(edit self) -> Update {
  last = @lesson.finish()
  Update { turns: @turns + last.turns, totals: last.totals }
}

test "samples become turns and totals" {
  Update { turns, totals } = review_of(audio(tutor_script, 1), audio(student_script, 2))
  expect turns.map(turn => (turn.speaker, turn.opening))
    == [(:tutor, :unprompted), (:student, :reply(600)), (:tutor, :reply(400))]
  expect turns[1].murmurs.size == 1 and turns[1].hesitations.size == 1

  expect totals.time == TalkTime {
    length_ms: 7400,
    tutor_only_ms: 2200,
    student_only_ms: 2600,
    shared_ms: 400,
    silent_ms: 2200,
  }
}

test "the size and order of chunks make no difference" (chunks: List<(Speaker, u16)>) {
  sides: Sides = [audio(tutor_script, 1), audio(each(student_script, muting_script), 2)]
  var feed = Feed { sides }
  feed.push_all(chunks)
  feed.push_rest()
  expect feed.finish() == review_of(sides[0], sides[1])
}

// Times are in tenths of a second.
type Tenths = Int where 0 <= it <= 25
type Delay = Int where 0 <= it <= 10
type Divisor = Int where 2 <= it <= 10

// A pause, which may be muted, and then speech.
data Phrase { pause: Tenths, is_muted: Bool = false, speech: Tenths }
type Phrases = List<Phrase> where it.size <= 3

// The other side comes through this much later, with its samples divided by the divisor.
data Leak { delay: Delay, divisor: Divisor }
data Part { phrases: Phrases, leak: Leak? = none }

const tenths_per_lesson = 100

// Returns the peak of a speaker's own voice in each tenth, or none where they're muted. Each is
// another syllable, since an echo is recognized by their rise and fall.
fn peaks_of(phrases: [Phrase], edit rng: random.Rng) -> List<Int?> {
  var peaks = List<Int?>()
  for phrase in phrases {
    peaks.grow_by(phrase.pause, if phrase.is_muted { none } else { 0 })
    for _ in 0..phrase.speech { peaks.push(1000 << rng.below(4)) }
  }

  peaks.grow_to(tenths_per_lesson, 0)
  peaks
}

// Makes both sides of a ten-second lesson. The tutor opens it with a sentence, so that any echo of
// theirs can be recognized.
fn record(tutor: Part, student: Part, rate: SampleRate, seed: u64) -> Sides {
  var rng = random.new(seed), sides = Sides()
  opening = Phrase { pause: 2, speech: 20 }
  peaks = [peaks_of([opening] + tutor.phrases, edit rng), peaks_of(student.phrases, edit rng)]
  for side, leak in [tutor.leak, student.leak] {
    sides.push(List.filled_by(tenths_per_lesson * rate / 10, at => {
      tenth = 10 * at / rate
      var peak = 30 + (peaks[side][tenth] else return 0)
      if leak is some(Leak { delay, divisor }) and tenth >= delay {
        peak += (peaks[1 - side][tenth - delay] else 0) / divisor
      }

      i16(rng.below(2 * peak + 1) - peak)
    }))
  }

  sides
}

test "a recorded echo would be speech, but for the voice that it came from" {
  student = Part { phrases: [], leak: Leak { delay: each(0, 10), divisor: each(2, 10) } }
  sides = record(Part { phrases: [] }, student, 8000, 1)
  expect review_of(sides[0], sides[1]).turns.map(turn => turn.speaker) == [:tutor]
  expect review_of(List.filled(80_000, 0), sides[1]).turns.map(turn => turn.speaker) == [:student]
}

test "chunks make no difference to any lesson, whether or not it has echoes" (
  parts: (Part, Part),
  chunks: List<(Speaker, u16)>,
  has_uneven_frames: Bool,
  seed: u64,
) {
  rate = if has_uneven_frames { 11_025 } else { 8000 }
  sides = record(parts.0, parts.1, rate, seed)
  var feed = Feed { sides, lesson: Lesson.new(rate, Settings {}) }
  feed.push_all(chunks)

  // So far it has said just what it would if the side that's ahead had waited for the other.
  both = feed.sent_by_both()
  var level = Lesson.new(rate, Settings {})
  _ = level.push(:tutor, sides[0][..both])
  expect level.push(:student, sides[1][..both])
    == Update { turns: feed.turns, totals: feed.lesson.totals() }

  feed.push_rest()
  expect feed.finish() == review_of(sides[0], sides[1], rate)
}

// A mute that fades out and in, and how long the microphone is then open. These are in samples.
type Fade = Int where 1 <= it <= 800
type Stretch = Int where 320 <= it <= 12_000
data Mute { fade_out: Fade, zeros: Stretch, fade_in: Fade, open: Stretch }
type Mutes = List<Mute> where it.size <= 5

// A lull turns the sound down to a percentage, for up to 200 ms.
type LullLength = Int where 1 <= it <= 1600
type Percent = Int where 0 <= it <= 100
data Lull { length: LullLength, percent: Percent, open: Stretch }
type Fault = lull(Lull) | mute(Mute)
type Faults = List<Fault> where it.size <= 8

// Makes hiss that's clean for some samples, and then has these faults.
fn faulty_hiss(clean: Size, faults: [Fault], seed: u64) -> List<i16> {
  var percents = List.filled(clean, 100)
  for fault in faults {
    match fault {
      :lull(Lull { length, percent, open }) => {
        percents.grow_by(length, percent)
        percents.grow_by(open, 100)
      }
      :mute(Mute { fade_out, zeros, fade_in, open }) => {
        percents.append(List.filled_by(fade_out, at => 100 - 100 * at / fade_out))
        percents.grow_by(zeros, 0)
        percents.append(List.filled_by(fade_in, at => 100 * at / fade_in))
        percents.grow_by(open, 100)
      }
    }
  }

  var rng = random.new(seed)
  percents.map(percent => i16((rng.below(601) - 300) * percent / 100))
}

fn talk_ms(hiss: [i16]) -> Int {
  time = review_of(hiss, hiss).totals.time
  time.length_ms - time.silent_ms
}

test "a known room's hiss is never talk, however its mutes fade" (mutes: Mutes, seed: u64) {
  expect talk_ms(faulty_hiss(25_000, mutes.map(mute => Fault.mute(mute)), seed)) == 0
}

test "a known room's hiss is never talk, whatever its lulls and wherever it ends" (
  faults: Faults,
  cut: u16,
  seed: u64,
) {
  hiss = faulty_hiss(25_000, faults + faults, seed)
  expect talk_ms(hiss[..hiss.size - cut % (hiss.size - 24_999)]) == 0
}

test "chunks make no difference on a line with lulls and fades" (
  faults: Faults,
  clean: u16,
  chunks: List<(Speaker, u16)>,
  seed: u64,
) {
  hiss = faulty_hiss(clean, faults, seed)
  spoken =
    List.filled_by(hiss.size, at => if at % 20_000 < 7000 { 10 * hiss[at] } else { hiss[at] })
  var feed = Feed { sides: [hiss, spoken] }
  feed.push_all(chunks)
  feed.push_rest()
  expect feed.finish() == review_of(hiss, spoken)
}

// Returns the fault with at most 100 ms of zeros, and so much hiss after it that two thirds of any
// three seconds are left. That's enough to be noise between plain zeros, before a room is known.
fn with_room_to_hear(fault: Fault) -> Fault {
  match fault {
    :lull(lull) => :lull(Lull { ..lull, open: max(lull.open, 5000) })
    :mute(mute) => :mute(Mute { ..mute, zeros: min(mute.zeros, 800), open: max(mute.open, 7000) })
  }
}

test "a new room's hiss is never talk, though it has lulls and fades from the start" (
  first: Fault,
  others: Faults,
  clean: Stretch,
  seed: u64,
) {
  faults = List.filled(6, [first] + others).join([]).first_items(9).map(with_room_to_hear)
  expect talk_ms(faulty_hiss(clean, faults, seed)) == 0
}

test "a shallow lull at the very start doesn't make a new room's hiss talk" {
  lull = Fault.lull(Lull { length: 1486, percent: 67, open: 5000 })
  mute = Fault.mute(Mute { fade_out: 546, zeros: 800, fade_in: 299, open: 7000 })
  expect talk_ms(faulty_hiss(328, [lull, mute, lull, mute, lull], 15)) == 0
}

// A click lasts up to 50 ms, and has at least 70 ms of quiet after it. These are in samples.
type ClickLength = Int where 1 <= it <= 400
type ClickGap = Int where 560 <= it <= 2400
type Doublings = Int where 0 <= it <= 9
type Shape = flat | fading | two_taps
data Click { length: ClickLength, doublings: Doublings, shape: Shape, gap: ClickGap }
type Clicks = List<Click> where it.size <= 6

// Returns the peak of each sample, for a few rounds of these clicks after 70 ms of quiet.
fn typing(clicks: [Click]) -> List<Int> {
  var peaks = List.filled(560, 0)
  for Click { length, doublings, shape, gap } in List.filled(4, copy clicks).join([]) {
    peak = 60 << doublings
    peaks.append(List.filled_by(length, at => match shape {
      :flat => peak
      :fading => peak * (length - at) / length
      :two_taps => if at < 40 or at >= length - 40 { peak } else { peak / 4 }
    }))

    peaks.grow_by(gap, 0)
  }

  peaks
}

fn noise_of(peaks: [Int], hiss: Int, seed: u64) -> List<i16> {
  var rng = random.new(seed)
  peaks.map(peak => i16(rng.below(2 * (peak + hiss) + 1) - peak - hiss))
}

test "clicks add no talk, and a sound of 100 ms among them is heard, wherever they begin" (
  before: Clicks,
  after: Clicks,
  has_room: Bool,
  seed: u64,
) {
  opening = List.filled(25_000, 0) + typing(before)
  peaks = opening + List.filled(800, 1000) + typing(after)
  side = noise_of(peaks, hiss: if has_room { 30 } else { 0 }, seed)
  turns = review_of(side, List.filled(side.size, 0)).turns
  expect turns.size == 1
  expect (turns[0].span.start_ms - opening.size / 8).abs() <= 20
  expect (turns[0].span.end_ms - (opening.size + 800) / 8).abs() <= 21
}

test "the totals are less than 3.3 seconds behind after every push" {
  sides = [audio(".".repeat(50), 1), audio(".".repeat(50), 2)]
  var lesson = new_lesson()
  for ms in 0..10_000 by 20 {
    for speaker, arrived_ms in [ms, ms + 20] {
      update = lesson.push(Speaker.all[speaker], sides[speaker][8 * ms..8 * ms + 160])
      expect arrived_ms - update.totals.time.length_ms < 3300
    }
  }
}

test "nothing is counted while one side's audio hasn't arrived" {
  var lesson = new_lesson()
  update = lesson.push(each(Speaker.all), audio("#####" + ".".repeat(60), 1))
  expect update.turns.is_empty() and update.totals.time == TalkTime {}
}

test "a lesson can't be finished until the missing audio arrives" {
  var lesson = new_lesson()
  student = audio(student_script, 2)
  _ = lesson.push(:tutor, audio(tutor_script, 1))
  _ = lesson.push(:student, student[..student.size - 1])
  expect lesson.finish() fails :missing_audio(Shortfall { speaker: :student, samples: 1 })

  _ = lesson.push(:student, student[student.size - 1..])
  expect lesson.shortfall() is none
  expect lesson.finish().totals == review_of(audio(tutor_script, 1), student).totals
}

test "finishing at the shorter side leaves out the rest of the longer" {
  var lesson = new_lesson()
  (tutor, student) = (audio(tutor_script, 1)[..20_100], audio(student_script, 2))
  _ = lesson.push(:tutor, tutor)
  _ = lesson.push(:student, student)
  expect lesson.shortfall() == Shortfall { speaker: :tutor, samples: 39_100 }

  update = lesson.finish_at_shorter()
  expect update == review_of(tutor, student[..20_100])
  expect update.totals.time.length_ms == 2512 and update.turns[1].span.end_ms == 2512
}

test "zeros after the lesson's end don't make a fade of its last word" {
  fan = audio("#".repeat(16), 1).map(sample => 4 * sample)
  (longer, shorter) = (fan + audio("....##_", 2), audio(".".repeat(22), 3))
  speaker = each(Speaker.all)
  var lesson = new_lesson()
  _ = lesson.push(speaker, longer)
  _ = lesson.push(speaker.other(), shorter)
  expect lesson.finish_at_shorter().turns.map(turn => turn.span.end_ms) == [4400]
}

test "finishing lets go of the levels that were waiting for the other side" {
  var lesson = new_lesson()
  _ = lesson.push(each(Speaker.all), audio(tutor_script, 1))
  _ = lesson.finish_at_shorter()
  expect lesson.tutor.levels.is_empty() and lesson.student.levels.is_empty()
}

test "a lesson may be empty or shorter than a frame" {
  size = each(0, 7, 8, 159, 160, 161)
  samples = audio(".", 1)[..size]
  expect review_of(samples, samples).totals.time
    == TalkTime { length_ms: size / 8, silent_ms: size / 8 }
}

test "a finished lesson takes nothing more" {
  var lesson = new_lesson()
  _ = lesson.push(:tutor, [1, 2, 3])
  _ = lesson.finish_at_shorter()
  expect lesson.push(:student, [1]) fails :already_finished
  expect lesson.finish() fails :already_finished
  expect lesson.finish_at_shorter() fails :already_finished
}

fn mark_at(start_ms: Ms, name: Str = "", kind: ActivityKind = :conversation) -> Mark {
  Mark { start_ms, name, kind }
}

test "a mark is refused once finished, else if it's too late, else if it's out of order" {
  var lesson = new_lesson()
  _ = lesson.push(:tutor, audio(".".repeat(100), 1))
  _ = lesson.push(:student, audio(".".repeat(50), 2))
  expect lesson.mark(mark_at(7999)) fails :too_late
  lesson.mark(mark_at(8000, "A", :drill))
  lesson.mark(mark_at(8000, "B", :break))
  lesson.mark(mark_at(100_000, "C"))
  expect lesson.mark(mark_at(50_000)) fails :out_of_order
  expect lesson.mark(mark_at(7000)) fails :too_late

  _ = lesson.finish_at_shorter()
  expect lesson.activities()
      .map(each => (each.name, each.kind, each.start_ms, each.totals.time.length_ms))
    == [("", :conversation, 0, 8000), ("B", :break, 8000, 2000), ("C", :conversation, 100_000, 0)]
  expect lesson.teaching_totals().time.length_ms == 8000
  expect lesson.mark(mark_at(each(7000, 50_000, 200_000))) fails :already_finished
}

test "a mark's lateness goes by whole milliseconds of audio" {
  var lesson = new_lesson()
  for speaker in Speaker.all { _ = lesson.push(speaker, List.filled(16_007, 0)) }
  lesson.mark(mark_at(0))
  for speaker in Speaker.all { _ = lesson.push(speaker, [0]) }
  expect lesson.mark(mark_at(0)) fails :too_late
  lesson.mark(mark_at(1))
}

test "each turn says which activity it began in" {
  var lesson = new_lesson()
  for start_ms in [2200, 2201, Int.max_value()] { lesson.mark(mark_at(start_ms)) }
  turns = lesson.push(:tutor, audio(tutor_script, 1)).turns
    + lesson.push(:student, audio(student_script, 2)).turns
    + lesson.finish().turns
  expect turns.map(turn => (turn.span.start_ms, turn.activity)) == [(400, 0), (2200, 1), (6400, 2)]
}

test "the teaching totals leave out the breaks, and the lesson's don't" {
  var lesson = new_lesson()
  lesson.mark(mark_at(2000, "Tea", :break))
  lesson.mark(mark_at(6300, "Verbs", each(:conversation, :questions, :drill)))
  _ = lesson.push(:tutor, audio(tutor_script, 1))
  _ = lesson.push(:student, audio(student_script, 2))
  totals = lesson.finish().totals
  expect totals.time == review_of(audio(tutor_script, 1), audio(student_script, 2)).totals.time
  expect (totals.tutor.turns, totals.student.turns) == (2, 1)

  teaching = lesson.teaching_totals()
  expect teaching.time == TalkTime { length_ms: 3100, tutor_only_ms: 2200, silent_ms: 900 }
  expect (teaching.tutor.turns, teaching.student.turns) == (2, 0)
}

// A mark that's made this far ahead of the audio, or behind it. It may well be refused.
type Lead = Int where -2100 <= it <= 2100
type Pause = Int where 0 <= it <= 4000
type Call = push(Speaker, u16) | mark(Lead, ActivityKind, Pause?)

test "the review is the same whenever the marks are made, and its activities always add up" (
  parts: (Part, Part),
  calls: List<Call>,
  seed: u64,
) {
  sides = record(parts.0, parts.1, 8000, seed)
  var feed = Feed { sides }, early = new_lesson()
  for call in calls + List.filled(2, Speaker.all.map(side => Call.push(side, 40_000))).join([]) {
    match call {
      :push(speaker, size) => feed.push(speaker, size)
      :mark(lead_ms, kind, longest_pause_ms) => {
        start_ms = max(feed.sent_by_both() / 8 + lead_ms, 0)
        mark = Mark { start_ms, name: "{lead_ms}", kind, longest_pause_ms }
        feed.lesson.mark(mark) catch _ { continue }
        early.mark(mark)
      }
    }

    var sum = no_totals
    for activity in feed.lesson.activities() { sum.add(activity.totals) }
    expect sum == feed.lesson.totals()
  }

  expect feed.finish().turns
    == early.push(:tutor, sides[0]).turns
      + early.push(:student, sides[1]).turns
      + early.finish().turns
  expect feed.lesson.activities() == early.activities() and feed.lesson.totals() == early.totals()

  // Marks never change whose voice is heard.
  expect feed.lesson.totals().time == review_of(sides[0], sides[1]).totals.time
}

fn silence(length_s: Int) -> CardTime {
  CardTime { length_s, tutor_only_s: 0, student_only_s: 0, shared_s: 0, silent_s: length_s }
}

fn unmarked_card(time: CardTime) -> Card {
  activities = [CardActivity { name: "", kind: :conversation, time }]
  Card { activities, teaching: time, lesson: time }
}

fn card_of_zeros(length_ms: Ms, marks: [Mark] = []) -> Card {
  var lesson = new_lesson()
  for mark in marks { lesson.mark(mark) }
  for speaker in Speaker.all { _ = lesson.push(speaker, List.filled(8 * length_ms, 0)) }
  _ = lesson.finish()
  lesson.card()
}

test "a new lesson's card has all zeros" { expect new_lesson().card() == unmarked_card(silence(0)) }

test "on the card, half a second goes up" {
  expect card_of_zeros(2500) == unmarked_card(silence(3))
  expect card_of_zeros(2499) == unmarked_card(silence(2))
}

test "the card lists an activity that the lesson never reached" {
  var expected = unmarked_card(silence(10))
  expected.activities.push(CardActivity { name: "Verbs", kind: :questions, time: silence(0) })
  expect card_of_zeros(10_000, [mark_at(100_000, "Verbs", :questions)]) == expected
}

test "the card's activities add up to the lesson, though their nearest seconds don't" {
  card = card_of_zeros(10_000, [mark_at(3300, "Tea", :break), mark_at(6600, "Verbs", :drill)])
  expect card.activities.map(each => each.time) == [silence(3), silence(3), silence(4)]
  expect (card.teaching, card.lesson) == (silence(7), silence(10))
}

fn seconds_of(time: CardTime) -> [Int; 5] {
  [time.length_s, time.tutor_only_s, time.student_only_s, time.shared_s, time.silent_s]
}

fn expect_row(time: CardTime, exact: TalkTime) {
  exact_ms = [
    exact.length_ms,
    exact.tutor_only_ms,
    exact.student_only_ms,
    exact.shared_ms,
    exact.silent_ms,
  ]
  for column, seconds in seconds_of(time) {
    expect (1000 * seconds - exact_ms[column]).abs() < 1000
  }

  expect seconds_of(time)[1..].sum() == time.length_s
}

fn expect_true_card(lesson: Lesson) {
  (card, activities) = (lesson.card(), lesson.activities())
  expect card.activities.map(row => (row.name, row.kind))
    == activities.map(each => (each.name, each.kind))
  for at, row in card.activities { expect_row(row.time, activities[at].totals.time) }
  expect_row(card.teaching, lesson.teaching_totals().time)
  expect_row(card.lesson, lesson.totals().time)

  taught = card.activities.filter(row => row.kind is not :break)
  for column in 0..5 {
    expect card.activities.sum(row => seconds_of(row.time)[column])
      == seconds_of(card.lesson)[column]
    expect taught.sum(row => seconds_of(row.time)[column]) == seconds_of(card.teaching)[column]
  }
}

test "at any moment, the card adds up and is within a second of the totals" (
  parts: (Part, Part),
  calls: List<Call>,
  seed: u64,
) {
  sides = record(parts.0, parts.1, 8000, seed)
  var feed = Feed { sides }, start_ms = 0
  for call in calls + List.filled(2, Speaker.all.map(side => Call.push(side, 39_000))).join([]) {
    match call {
      :push(speaker, size) => feed.push(speaker, size)
      :mark(lead_ms, kind, _) => {
        start_ms = max(start_ms, feed.sent_by_both() / 8) + lead_ms.abs()
        feed.lesson.mark(mark_at(start_ms, "{lead_ms}", kind))
      }
    }

    expect_true_card(feed.lesson)
  }

  _ = feed.lesson.finish_at_shorter()
  expect_true_card(feed.lesson)
}

expect "{Refusal.too_late}" == "the mark is over two seconds behind the audio"
expect "{Refusal.out_of_order}" == "the mark starts before the latest one"
expect "{Refusal.already_finished}" == "the lesson has already finished"

expect "{Refusal.missing_audio(Shortfall { speaker: :tutor, samples: 5 })}"
  == "the tutor's audio is 5 samples short"
