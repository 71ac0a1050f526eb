import ./helpers { audible_runs, played }

// Returns each frame as it is when it's judged.
fn judged(levels: [Level]) -> List<track.Frame> {
  var line = Line.new(), frames = List<track.Frame>()
  for at, level in levels {
    line.add(level)
    if at + 1 >= window_frames { frames.push(line.track.frames.last_items(window_frames)[0]) }
  }

  line.finish()
  frames + line.track.frames.last_items(levels.size - frames.size)
}

// Returns what these levels count as, when they follow three seconds of a room at 40.
fn trimmed(levels: [Level]) -> List<Level> {
  judged(played([(40, 150)]) + levels)[150..].map(frame => frame.level)
}

test "a fade is zeros for as long as it's below the room's wavering" {
  expect trimmed([41, 40, 37, 30, 0, 25, 37, 40, 41]) == [41, 40, 0, 0, 0, 0, 0, 40, 41]
}

test "a quieter room between zeros isn't a fade" {
  quieter = played([(0, 1), (20, 11), (0, 1)])
  expect trimmed(quieter) == quieter
}

test "a word's rise out of a mute is only a fade if it reaches the room within 100 ms" {
  mute = played([(0, 150)])
  expect trimmed(mute + [20, 30, 33, 35, 37, 38, 41])[150..] == [0, 0, 0, 0, 0, 38, 41]
  word = mute + [20, 25, 30, 33, 35, 36, 41]
  expect trimmed(word) == word
}

test "a fade that's still going on three seconds after an unmute doesn't make the room audible" {
  opening = played([(40, 150), (0, 200), (25, 1), (40, each(140..155))])
  expect audible_runs(judged(opening + [36, 33, 30, 25, 15] + played([(0, 200)]))).is_empty()
}

test "a lull is zeros if it takes up to 200 ms, and otherwise a quieter room" {
  expect trimmed([41, 30, 20, 30, 41]) == [41, 0, 0, 0, 41]
  expect trimmed(played([(25, 10), (40, 1)])) == played([(0, 10), (40, 1)])
  expect trimmed(played([(37, 1), (25, 9), (37, 1), (40, 1)])) == played([(0, 11), (40, 1)])

  longer = played([(25, each(11, 12, 40)), (40, 1)])
  expect trimmed(longer) == longer
}

test "a lull that a mute cuts into doesn't make the room audible" {
  lull = played([(25, each(1..=10))])
  (mute, hiss) = (played([(0, 200)]), played([(40, 30)]))
  expect audible_runs(judged(played([(40, 150)]) + mute + lull + hiss + lull + mute)).is_empty()
}

test "a lull under long speech doesn't replace the room" {
  sentence = played([(62, 10), (68, 10), (25, 3), (58, 10), (64, 10), (40, 3)])
  speech = List.filled(6, sentence).join([])
  runs = audible_runs(judged(played([(40, 150)]) + speech + played([(0, 200), (40, 10), (0, 200)])))
  expect runs.last() == (403, 423)
}

test "a steady sound of just under three seconds is heard from its first frame" {
  length = each(135..150)
  expect audible_runs(judged(played([(40, 200), (50, length), (each(20, 40), 200)])))
    == [(200, 200 + length)]
}

test "soft speech is heard from the first pause of over 200 ms after a fan stops" {
  syllables = played([(36, 1), (43, 7), (36, 1), (20, 2), (40, 1), (46, 6), (40, 1), (20, 2)])
  speech = List.filled(10, syllables).join([])
  frames = judged(played([(40, 200)]) + speech + played([(20, 9)]) + speech)
  expect frames.last_items(speech.size).all(frame => frame.is_audible() == (frame.measured > 20))
}

test "shallow lulls never make a new room audible, however many there are" {
  expect audible_runs(judged(List.filled(20, played([(40, 10), (33, 10)])).join([]))).is_empty()
}

test "a room that wavers by 2 dB is found before the first words, though they have a lull" {
  hiss = List<Level>.filled_by(40, at => 38 + 2 * at % 5)
  words = played([(62, 10), (40, 2), (68, 10), (25, 3), (58, 10), (40, 2), (64, 10)])
  expect audible_runs(judged(hiss + words + hiss + hiss + hiss))[0] == (40, 50)
}

test "a fan that starts on a line with lulls isn't speech" {
  fan = List.filled(10, played([(45, 40), (each(10, 25, 30), 3)])).join([])
  expect audible_runs(judged(played([(30, 200)]) + fan)).is_empty()
}

test "drawn-out sounds whose gaps come down to the pause level are speech" {
  (level, length) = each((Level(50), Size(10)), (50, 45), (65, 45))
  sounds = List.filled(10, played([(level, length), (30, 5)])).join([])
  frames = judged(played([(30, 50)]) + sounds)
  expect frames.all(frame => frame.is_audible() == (frame.measured == level))
}

test "uneven speech whose gaps come down to the pause level is heard, though it holds a vowel" {
  phrase = played([(45, 40), (30, 4), (each(50, 58, 70), 6), (45, 10), (30, 4)])
  frames = judged(played([(30, 200)]) + List.filled(10, phrase).join([]))
  expect frames.all(frame => frame.is_audible() == (frame.measured > 30))
}

type Edge = Int where 0 <= it <= 5
type Zeros = Int where 1 <= it <= 200
type Open = Int where 25 <= it <= 140
type Pieces = List<(Zeros, Edge, Open, Edge)> where it.size <= 8

test "a room is heard between fades as soon as it would be between plain zeros" (pieces: Pieces) {
  var line = Line.new(), plain = Track.new()
  for (zeros, fade_in, open, fade_out) in pieces + pieces {
    rise = List<Level>.filled_by(fade_in, at => 15 + 5 * at)
    fall = List<Level>.filled_by(fade_out, at => 35 - 5 * at)
    for level in played([(0, zeros)]) + rise + played([(40, open)]) + fall + [0] {
      line.add(level)
      plain.add(if level == 40 { level } else { 0 })
    }

    expect line.track.room.remembered() == plain.room.remembered()
  }
}

// A syllable rises from its dip to its top, and falls again.
type Dip = Int where 40 <= it <= 70
type Rise = Int where 10 <= it <= 25
type Steps = Int where 4 <= it <= 7
data Syllable { dip: Dip, rise: Rise, steps: Steps }
type Syllables = List<Syllable> where it.size <= 4

fn Syllable.levels(self) -> List<Level> {
  edge = List<Level>.filled_by(@steps, at => @dip + @rise * at / @steps)
  edge + [@dip + @rise] + edge.reversed()
}

test "behind a gate, a fluent sentence costs nothing of the words after it" (
  first: Syllable,
  others: Syllables,
  zeros: Zeros,
  word: Syllables,
) {
  syllables = List.filled(25, [first] + others).join([]).first_items(25)
  sentence = played([(0, 10)]) + syllables.flat_map(each => each.levels())
  answer = played([(0, zeros)]) + word.flat_map(each => each.levels()) + played([(0, 150)])
  for frame in judged(sentence + answer)[sentence.size..] {
    expect frame.is_audible() == (frame.measured > 0)
  }
}

test "a room that was only heard in the gaps of speech isn't audible between fading mutes" {
  speech = List.filled(15, played([(62, 6), (68, 6), (40, 3)])).join([])
  opening = played([(0, 200), (25, 1), (33, 1), (40, each(10, 60)), (33, 1), (25, 1), (0, 200)])
  expect audible_runs(judged(speech + [33, 25] + opening)).last() == (210, 222)
}

test "over a room that has been heard, all of fluent speech is audible, however high its dips" (
  first: Syllable,
  others: Syllables,
) {
  syllables = List.filled(40, [first] + others).join([]).first_items(40)
  speech = syllables.flat_map(each => each.levels())
  bare_room = played([(30, 150)])
  expect audible_runs(judged(bare_room + speech + bare_room)) == [(150, 150 + speech.size)]
}

type ClickLength = Int where 1 <= it <= 4
type ClickGap = Int where 5 <= it <= 12

test "behind a gate, typing costs nothing of the words after it" (
  level: Dip,
  length: ClickLength,
  gap: ClickGap,
  word: Syllables,
) {
  typing = List.filled(160 / length, played([(level, length), (0, gap)])).join([])
  answer = word.flat_map(each => each.levels()) + played([(0, 150)])
  for frame in judged(typing + answer)[typing.size..] {
    expect frame.is_audible() == (frame.measured > 0)
  }
}
