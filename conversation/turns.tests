import ./schedule { ActivityKind }

fn span(start_ms: Ms, end_ms: Ms) -> Span { Span { start_ms, end_ms } }
fn tutor(from: Ms, to: Ms) -> Utterance { Utterance { speaker: :tutor, span: span(from, to) } }
fn student(from: Ms, to: Ms) -> Utterance { Utterance { speaker: :student, span: span(from, to) } }

fn mark(start_ms: Ms, kind: ActivityKind, longest_pause_ms: Ms? = none) -> Mark {
  Mark { start_ms, name: "", kind, longest_pause_ms }
}

fn turns_of(
  utterances: [Utterance],
  settings: Settings = Settings {},
  marks: [Mark] = [],
) -> List<Turn> {
  var conversation = Conversation.new(settings), ended = List<Turn>()
  for next in marks { conversation.mark(next) }
  for utterance in utterances { conversation.hear(utterance, edit ended) }
  conversation.finish(edit ended)
  ended
}

fn outline(turns: [Turn]) -> Text {
  turns.map(turn => "{turn.speaker.name} {turn.span.start_ms}-{turn.span.end_ms}").join(", ")
}

test "a reply's delay runs from the end of the other's turn" {
  turns =
    turns_of([tutor(0, 2000), student(2800, 5000), tutor(4700, 6000), student(20_000, 21_000)])
  expect turns.map(turn => turn.opening) == [:unprompted, :reply(800), :reply(-300), :reply(14_000)]
}

test "a long pause inside a turn is a hesitation, and a longer one ends it" {
  turns = turns_of([
    student(0, 1000),
    student(1499, 2000),
    student(2500, 3000),
    student(6000, 7000),
    student(10_001, 11_000),
  ])

  expect outline(turns) == "student 0-7000, student 10001-11000"
  expect turns[0].hesitations == [span(2000, 2500), span(3000, 6000)]
  expect turns[0].speech_ms == 3001 and turns[1].opening == :unprompted
}

test "murmurs over speech and in pauses leave the turn with its speaker" {
  turns = turns_of([
    student(0, 3000),
    tutor(1000, 1400),
    tutor(3200, 3900),
    tutor(4200, 4900),
    student(5500, 7000),
  ])

  expect outline(turns) == "student 0-7000"
  expect turns[0].murmurs == [span(1000, 1400), span(3200, 3900), span(4200, 4900)]
  expect turns[0].hesitations == [span(3000, 5500)]
}

test "speech that's just longer than a murmur takes the turn" {
  expect outline(turns_of([student(0, 3000), tutor(3200, 3901), student(4500, 7000)]))
    == "student 0-3000, tutor 3200-3901, student 4500-7000"
}

test "a short answer is a reply if the asker doesn't carry on" {
  turns = turns_of([tutor(0, 2000), student(2600, 2900), tutor(each(5001, 9000), 10_000)])
  expect outline(turns[..2]) == "tutor 0-2000, student 2600-2900"
  expect turns[1].opening == :reply(600) and turns[2].opening is :reply(_)
  expect outline(turns_of([tutor(0, 2000), student(2600, 2900)])) == outline(turns[..2])
}

test "a reply begins at its first word, however brief" {
  turns = turns_of([tutor(0, 2000), student(2400, 2700), student(3500, 6000)])
  expect outline(turns) == "tutor 0-2000, student 2400-6000"
  expect turns[0].murmurs.is_empty()
  expect turns[1].opening == :reply(400) and turns[1].hesitations == [span(2700, 3500)]
}

test "longer speech that's talked over is an interjection" {
  turns = turns_of([tutor(0, 5000), student(1000, 2500), tutor(5300, 6000), student(6500, 8000)])
  expect outline(turns) == "student 1000-2500, tutor 0-6000, student 6500-8000"
  expect turns.map(turn => turn.opening) == [:interjection, :unprompted, :reply(500)]
}

test "the settings move each line" {
  settings = Settings { longest_murmur_ms: 200, shortest_hesitation_ms: 300, longest_pause_ms: 900 }
  turns = turns_of(
    [tutor(0, 1000), tutor(1300, 2000), student(2100, 2400), student(3400, 4000)],
    settings,
  )

  expect outline(turns) == "tutor 0-2000, student 2100-2400, student 3400-4000"
  expect turns[0].hesitations == [span(1000, 1300)]
}

test "a pause is judged by the activity in which it begins" {
  said = [student(0, 1000), student(5000, 6000), student(10_000, 11_000)]
  expect outline(turns_of(said, marks: [
    mark(0, :conversation, 4000),
    mark(each(1001, 6000), :conversation),
  ])) == "student 0-6000, student 10000-11000"
  expect outline(turns_of(said, marks: [mark(each(1001, 6000), :conversation, Int.max_value())]))
    == "student 0-1000, student 5000-11000"
}

test "a brief sound is a murmur if the other carries on within their own pause's limit" {
  marks = [mark(0, :conversation, 6000), mark(1500, :conversation, 300)]
  turns = turns_of([tutor(0, 1000), student(2000, 2300), tutor(7000, 8000)], marks: marks)
  expect outline(turns) == "tutor 0-8000" and turns[0].murmurs == [span(2000, 2300)]
}

test "brief sounds that turn out to be a reply are split by their own activity's longest pause" {
  marks = [mark(0, :conversation, 9000), mark(1500, :conversation, 1000)]
  said = [tutor(0, 1000), student(2000, 2300), student(3300, 3600), student(4601, 4900)]
  expect outline(turns_of(said, marks: marks))
    == "tutor 0-1000, student 2000-3600, student 4601-4900"

  turns = turns_of(said + [student(each(5901, 20_000), 21_000)], marks: marks)
  expect turns.map(turn => turn.opening) == [:unprompted, :reply(1000), :unprompted, :unprompted]
}

fn quick_exchange() -> List<Utterance> {
  [
    tutor(1000, 4000),
    student(2000, 2400),
    student(5000, 5500),
    tutor(5800, 6200),
    student(6500, 7000),
    tutor(7300, 7700),
    student(8000, 8500),
    tutor(9500, 12_000),
  ]
}

test "in questions the student's brief sound takes the turn, and the tutor's doesn't" {
  turns = turns_of(quick_exchange(), marks: [mark(0, :questions)])
  expect outline(turns) == "tutor 1000-4000, student 5000-8500, tutor 9500-12000"
  expect turns.map(turn => turn.murmurs)
    == [[span(2000, 2400)], [span(5800, 6200), span(7300, 7700)], []]
}

test "in a drill both people's brief sounds take the turn" {
  turns = turns_of(quick_exchange(), marks: [mark(0, :drill)])
  expect turns[0].murmurs == [span(2000, 2400)]
  expect turns[1..].map(turn => turn.opening)
    == [1000, 300, 300, 300, 300, 1000].map(ms => Opening.reply(ms))
}

test "a brief sound is no answer if the other talks on to its end" {
  marks = [mark(0, each(:questions, :drill))]
  expect outline(turns_of([tutor(0, 2000), student(1600, 2000), tutor(3000, 4000)], marks: marks))
    == "tutor 0-4000"
  expect outline(turns_of([tutor(0, 2000), student(1600, 2001), tutor(3000, 4000)], marks: marks))
    == "tutor 0-2000, student 1600-2001, tutor 3000-4000"
}

test "a brief sound is judged by the activity in which it begins" {
  said = [tutor(0, 2000), student(2500, 3000), tutor(3500, 5000)]
  expect turns_of(said, marks: [mark(2500, :questions), mark(2501, :conversation)]).size == 3
  expect turns_of(said, marks: [
    mark(0, :questions),
    mark(2500, each(:conversation, :break)),
    mark(2501, :drill),
  ]).size == 1
}

test "an answer's turn begins with any brief sounds that were still undecided" {
  said = [tutor(0, 2000), student(2200, 2400), student(3000, 3300), tutor(3600, 5000)]
  expect outline(turns_of(said, marks: [mark(2800, :questions)]))
    == "tutor 0-2000, student 2200-3300, tutor 3600-5000"
}

test "a wait that takes in any of a break is no hesitation or reply's delay" {
  start_ms = each(999, 1000, 1500, 1999, 2000)
  marks = [mark(start_ms, :break), mark(start_ms + 1, :conversation)]
  is_clear = start_ms is 999 | 2000

  same = turns_of([tutor(0, 1000), tutor(2000, 3000)], marks: marks)
  expect outline(same) == "tutor 0-3000" and same[0].hesitations.size == Int(is_clear)
  expect turns_of([tutor(0, 1000), student(2000, 3000)], marks: marks)[1].opening
    == if is_clear { :reply(1000) } else { :unprompted }
}

test "a turn that cuts in during a break had no wait, so it's still a reply" {
  said = [tutor(0, 2000), student(1700, 3000), tutor(3000, 4000), student(4001, 5000)]
  expect turns_of(said, marks: [mark(0, :break)]).map(turn => turn.opening)
    == [:unprompted, :reply(-300), :reply(0), :unprompted]
}

// Times are in tenths of a second, so that ties and exact limits come up often.
type Tenths = Int where 1 <= it <= 40
data Line { speaker: Speaker, pause: Tenths, is_brief: Bool, length: Tenths }

fn utterances_of(lines: [Line]) -> List<Utterance> {
  var ends = [0, 0], utterances = List<Utterance>()
  for line in lines {
    start_ms = ends[Int(line.speaker)] + 100 * line.pause
    end_ms = start_ms + 100 * if line.is_brief { 1 + line.length % 7 } else { line.length }
    ends[Int(line.speaker)] = end_ms
    utterances.push(Utterance { speaker: line.speaker, span: span(start_ms, end_ms) })
  }

  utterances.sorted_by(utterance => utterance.span.start_ms)
}

// An activity that starts this long after the one before.
type Gap = Int where 0 <= it <= 60
data Change { gap: Gap, kind: ActivityKind, longest_pause: Gap? }

fn marks_of(changes: [Change]) -> List<Mark> {
  List.filled_by(changes.size, at => {
    Change { kind, longest_pause, .. } = changes[at]
    mark(
      100 * changes[..at + 1].sum(change => change.gap),
      kind,
      longest_pause.map(tenths => 100 * tenths),
    )
  })
}

fn is_murmur(utterance: Utterance, turns: [Turn]) -> Bool {
  turns.any(turn => turn.speaker != utterance.speaker and turn.murmurs.has(utterance.span))
}

test "the turns would be the same if nobody had murmured" (
  lines: List<Line>,
  changes: List<Change>,
) {
  (utterances, marks) = (utterances_of(lines), each([], marks_of(changes)))
  turns = turns_of(utterances, marks: marks)
  expect turns_of(utterances.filter(utterance => not is_murmur(utterance, turns)), marks: marks)
    == turns.map(turn => Turn { ..turn, murmurs: [] })
}

test "each utterance is in one of its speaker's turns, or is a brief murmur" (
  lines: List<Line>,
  changes: List<Change>,
) {
  utterances = utterances_of(lines)
  turns = turns_of(utterances, marks: each([], marks_of(changes)))
  for utterance in utterances {
    holders = turns.count(turn => {
      turn.speaker == utterance.speaker and turn.span.overlap(utterance.span) == utterance.span
    })

    expect holders + Int(is_murmur(utterance, turns)) == 1
    expect utterance.span.length_ms() <= 700 or not is_murmur(utterance, turns)
  }

  expect utterances.sum(utterance => utterance.span.length_ms())
    == turns.sum(turn => turn.speech_ms + turn.murmurs.sum(murmur => murmur.length_ms()))
}

// The utterances that a turn is made of.
fn parts_of(turn: Turn, utterances: [Utterance]) -> List<Span> {
  own = utterances.filter(each => each.speaker == turn.speaker).map(each => each.span)
  own.filter(part => turn.span.overlap(part) == part)
}

test "a turn's span, hesitations and reply delay are those of what was said" (lines: List<Line>) {
  utterances = utterances_of(lines)
  var before: Turn? = none
  for turn in turns_of(utterances) {
    parts = parts_of(turn, utterances)
    expect turn.span == span(parts[0].start_ms, parts[parts.size - 1].end_ms)

    pauses = List.filled_by(parts.size - 1, at => span(parts[at].end_ms, parts[at + 1].start_ms))
    expect pauses.all(pause => pause.length_ms() <= 3000)
    expect turn.hesitations == pauses.filter(pause => pause.length_ms() >= 500)

    if turn.opening is :interjection {
      expect utterances.any(other => {
        other.speaker != turn.speaker and other.span.overlap(turn.span) == turn.span
      })

      continue
    }

    if before is some(last) and last.speaker != turn.speaker {
      expect turn.opening == :reply(turn.span.start_ms - last.span.end_ms)
    } else {
      expect turn.opening == :unprompted
    }

    before = turn
  }
}

test "a mark itself never ends or splits a turn" (lines: List<Line>, gaps: List<Tenths>) {
  utterances = utterances_of(lines)
  marks = List.filled_by(gaps.size, at => mark(100 * gaps[..at + 1].sum(), :conversation))
  expect turns_of(utterances, marks: marks).map(turn => Turn { ..turn, activity: 0 })
    == turns_of(utterances)
}

// A slow model of the rules. It has the whole lesson in view, so it leaves nothing undecided.
data Model { marks: List<Mark> }

fn Model.new(marks: [Mark]) -> Model { Model { marks: [mark(0, :conversation)] + marks } }

fn Model.mark_at(self, ms: Ms) -> Mark { @marks.filter(each => each.start_ms <= ms).reversed()[0] }

fn Model.is_in_time(self, turn: Turn, next: Utterance) -> Bool {
  next.span.start_ms <= turn.span.end_ms + (@mark_at(turn.span.end_ms).longest_pause_ms else 3000)
}

fn Model.can_take_turn(self, said: Utterance) -> Bool {
  kind = @mark_at(said.span.start_ms).kind
  said.span.length_ms() > 700 or kind is :drill or (kind is :questions and said.speaker is :student)
}

fn Model.is_clear(self, from: Ms, to: Ms) -> Bool {
  for ms in from..to by 100 {
    if @mark_at(ms).kind is :break { return false }
  }

  true
}

fn Model.begin(self, said: Utterance, opening: Opening) -> Turn {
  Utterance { speaker, span } = said
  activity = Set.of(@marks.map(each => each.start_ms)).count(ms => 0 < ms <= span.start_ms)
  Turn { speaker, span, opening, activity, speech_ms: span.length_ms() }
}

fn Model.turns_of(self, utterances: [Utterance]) -> List<Turn> {
  var turn = @begin(utterances.first() else return [], :unprompted), ended = List<Turn>()
  for at in 1..utterances.size {
    said = utterances[at]
    (end_ms, start_ms) = (turn.span.end_ms, said.span.start_ms)
    is_own = said.speaker == turn.speaker
    decider =
      utterances[at..].first_where(next => next.speaker == turn.speaker or @can_take_turn(next))
    carries_on = decider is some(next) and next.speaker == turn.speaker and @is_in_time(turn, next)
    if is_own and carries_on {
      if start_ms - end_ms >= 500 and @is_clear(end_ms, start_ms) {
        turn.hesitations.push(span(end_ms, start_ms))
      }

      turn.span.end_ms = said.span.end_ms
      turn.speech_ms += said.span.length_ms()
    } else if said.span.end_ms <= end_ms and said.span.length_ms() > 700 {
      ended.push(@begin(said, :interjection))
    } else if said.span.end_ms <= end_ms or carries_on {
      turn.murmurs.push(said.span)
    } else {
      is_reply = not is_own and @is_clear(end_ms, start_ms)
      ended.push(
        replace(
          edit turn,
          @begin(said, if is_reply { :reply(start_ms - end_ms) } else { :unprompted }),
        )
      )
    }
  }

  ended + [turn]
}

test "agrees with a slow model, in any activities" (lines: List<Line>, changes: List<Change>) {
  (utterances, marks) = (utterances_of(lines), marks_of(changes))
  expect turns_of(utterances, marks: marks) == Model.new(marks).turns_of(utterances)
}
