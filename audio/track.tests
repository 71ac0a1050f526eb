import random
import ./helpers { audible_runs, played }

// Returns each frame as it is when its background is final.
fn final_frames(levels: [Level]) -> List<Frame> {
  var track = Track.new(), frames = List<Frame>()
  for at, level in levels {
    track.add(level)
    expect track.frames.size <= 300
    if at + 1 >= window_frames { frames.push(track.frames[track.frames.size - window_frames]) }
  }

  track.finish()
  frames.extend(track.frames.last_items(levels.size - frames.size))
  frames
}

fn tracked(parts: [(Level, Size)]) -> List<Frame> { final_frames(played(parts)) }

test "steady noise is never audible, however loud or short the lesson" {
  expect audible_runs(tracked([(each(0, 20, 50, 90), each(1, 50, 149, 150, 400))])).is_empty()
}

test "a voice has to stand out from its own room" {
  expect audible_runs(tracked([(40, 100), (49, 20), (40, 100), (50, 20), (40, 100)]))
    == [(220, 240)]
  expect audible_runs(tracked([(5, 100), (29, 20), (5, 100), (30, 20), (5, 100)])) == [(220, 240)]
}

test "speech is heard from the first frame and up to the last" {
  expect audible_runs(tracked([(65, 100), (35, 200), (65, 100)])) == [(0, 100), (300, 400)]
}

test "a fan that starts and stops isn't speech, and speech over it is" {
  expect audible_runs(tracked([
    (20, 200),
    (50, 100),
    (65, 20),
    (50, 100),
    (20, 50),
    (35, 20),
    (20, 200),
  ])) == [(300, 320), (470, 490)]
}

test "a long speech doesn't become the background" {
  parts = List.filled(20, [(Level(65), Size(45)), (30, 5)]).flat_map(pair => pair)
  expect audible_runs(tracked(parts)) == List.filled_by(20, at => (50 * at, 50 * at + 45))
}

test "muting and lost packets don't make the room's noise audible" {
  expect audible_runs(tracked([(45, 200), (0, 400), (45, 40), (0, 3), (45, 60), (0, 10), (45, 90)]))
    .is_empty()
}

test "a word is heard on a channel that's cut to zero around it" {
  expect audible_runs(tracked([(0, 200), (60, 30), (0, 200)])) == [(200, 230)]
}

type RoomLevel = Int where 20 <= it <= 80
type WordLength = Int where 0 <= it <= 40
type Length = Int where 1 <= it <= 200

// Some zeros, and then the room, in which a word may be said. The lengths are in frames.
data Opening { zeros: Length, before: WordLength, word: WordLength, after: Length }
type Openings = List<Opening> where it.size <= 12

// A channel's levels, and whether a word is being said in each.
type Script { room: RoomLevel, rng: random.Rng, levels: List<Level> = [], is_word: List<Bool> = [] }

// The room's noise wavers by up to 2 dB.
fn Script.add_noise(edit self, frames: Size) {
  for _ in 0..frames { @levels.push(@room + @rng.below(3)) }
  @is_word.grow_by(frames, false)
}

// This word is only just loud enough to be heard over all of that noise.
fn Script.add_word(edit self, frames: Size) {
  @levels.grow_by(frames, @room + 12)
  @is_word.grow_by(frames, true)
}

// Zeros can take half of the frame before them, and so make it 3 dB quieter.
fn Script.add_zeros(edit self, frames: Size) {
  if edit @levels.last() is some(level) { level -= @rng.below(4) }
  @levels.grow_by(frames, 0)
  @is_word.grow_by(frames, false)
}

test "once a room has been heard, just the words are audible, wherever the zeros fall" (
  room: RoomLevel,
  first_stretch: Length,
  openings: Openings,
  seed: u64,
) {
  // The room's first three seconds may be broken up too.
  var script = Script { room, rng: random.new(seed) }
  for heard in 0..150 by first_stretch {
    if heard > 0 { script.add_zeros(first_stretch) }
    script.add_noise(min(first_stretch, 150 - heard))
  }

  from = script.levels.size
  for opening in openings {
    script.add_zeros(opening.zeros)
    script.add_noise(opening.before)
    script.add_word(opening.word)
    script.add_noise(opening.after)
  }

  audible = final_frames(script.levels).map(frame => frame.is_audible())
  expect audible[from..] == script.is_word[from..]
}

type Signal = Int where 1 <= it <= 120
type Parts = List<(Signal, Length)> where it.size <= 6

// This follows the words of NOTES.md, for levels without zeros.
fn is_fluent_speech(levels: [Level]) -> Bool {
  low = levels.min() else 0
  var swells = false
  for end in 1..=levels.size {
    for (length, db) in [(25, 3), (50, 5)] {
      if end >= length and levels[end - length..end].all(level => level <= low + db) {
        return false
      }
    }

    if end < 5 { continue }
    sides = [levels[..end - 5].min() else 120, levels[end..].min() else 120]
    if levels[end - 5..end].all(level => sides.all(side => level > side + 3)) { swells = true }
  }

  swells and levels.any(level => level >= low + 10)
}

test "without zeros, a background is the highest level that's held for three seconds" (
  parts: Parts,
) {
  levels = played(parts.map(((level, count)) => (Level(level), Size(count))))
  width = min(150, levels.size)
  var held = List<Int>(), heard: Int? = none
  for start in 0..=levels.size - width {
    // Fluent speech holds no more than the room that has been heard.
    low = levels[start..start + width].min() else 0
    is_speech = is_fluent_speech(levels[start..start + width])
    heard = if is_speech { heard.map(level => min(level, low)) } else { low }
    held.push(heard else low)
  }

  for at, frame in final_frames(levels) {
    expect frame.background == held[max(at - width + 1, 0)..min(at + 1, held.size)].max()
  }
}

test "a quieter room is followed in a brief stretch, and doesn't replace the one that was heard" {
  quieter = [(Level(35), Size(30)), (46, 20), (35, 30)]
  expect audible_runs(tracked([(50, 150), (0, 200)] + quieter + [(0, 200), (50, 60), (0, 200)]))
    == [(380, 400)]
}

test "a fan that stops soon after a mute isn't speech" {
  expect audible_runs(tracked([(50, 150), (0, 200), (50, each(3, 20, 149)), (20, each(10, 200))]))
    .is_empty()
}

test "a soft word is heard from its start when a fan stopped during the mute" {
  expect audible_runs(tracked([
    (50, 150),
    (0, 200),
    (36, 1),
    (46, 20),
    (36, 1),
    (each(0, 20), 200),
  ])) == [(350, 372)]
}

test "a room is heard under unbroken speech" {
  expect audible_runs(tracked([(65, 70), (40, 5), (65, 75), (0, 200), (40, 20), (0, 200)]))
    == [(0, 70), (75, 150)]
}

test "a room is heard in a pause, when speech is broken by lost packets" {
  expect audible_runs(tracked([
    (65, 60),
    (0, 2),
    (40, 5),
    (65, 60),
    (40, 25),
    (0, 200),
    (40, 20),
    (0, 200),
  ])) == [(0, 60), (67, 127)]
}

test "a sender that cuts out all but speech has no room, so its soft words are heard" {
  syllables =
    List.filled(30, [(Level(45), Size(2)), (62, 8), (45, 2), (0, 2)]).flat_map(parts => parts)
  expect audible_runs(tracked(syllables + [(0, 180), (46, 20), (0, 200)])).last() == (600, 620)
}

test "a steady sound that's new is speech unless it fills two seconds of three" {
  before = each(Level(0), 30)
  expect audible_runs(tracked([(before, 150), (0, 200), (50, 99), (0, 200)])) == [(350, 449)]
  expect audible_runs(tracked([(before, 150), (0, 200), (50, 100), (0, 200)])).is_empty()
}

test "a louder room is remembered once it has been heard for three seconds in all" {
  pieces = List.filled(5, [(Level(0), Size(200)), (50, 50)]).flat_map(parts => parts)
  expect audible_runs(tracked([(30, 150)] + pieces)) == [(350, 400), (600, 650)]
}

test "the end of a long stretch isn't a click, though the rest is over three seconds old" {
  expect audible_runs(tracked([
    (40, 140),
    (0, each(145..=150)),
    (40, 10),
    (0, 200),
    (40, 20),
    (0, 200),
  ])).is_empty()
}
