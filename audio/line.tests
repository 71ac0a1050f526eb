// Plays each level for a number of frames.
fn played(parts: [(Level, Size)]) -> List<Level> {
  parts.flat_map(((level, count)) => List.filled(count, level))
}

// Returns each frame as it is when it's judged.
fn judged_frames(levels: [Level]) -> List<track.Frame> {
  var line = Line.new(), frames = List<track.Frame>()
  for at, level in levels {
    line.add(level)
    if at + 1 >= steady_frames { frames.push(line.track.frames.last_items(steady_frames)[0]) }
  }

  line.finish()
  frames + line.track.frames.last_items(levels.size - frames.size)
}

// Returns what these levels count as, when they follow three seconds of a room at 40.
fn trimmed(levels: [Level]) -> List<Level> {
  judged_frames(played([(40, 150)]) + levels)[150..].map(frame => frame.level)
}

fn audible_runs(levels: [Level]) -> List<(Int, Int)> {
  var runs = List<(Int, Int)>()
  for at, frame in judged_frames(levels) {
    if not frame.is_audible() { continue }
    if edit runs.last() is some(run) and run.1 == at { run.1 += 1 } else { runs.push((at, at + 1)) }
  }

  runs
}

test "a fade is zeros for as long as it's below the room's wavering" {
  expect trimmed([41, 40, 37, 30, 0, 25, 37, 40, 41]) == [41, 40, 0, 0, 0, 0, 0, 40, 41]
}

test "a quieter room between zeros isn't a fade" {
  quieter = played([(0, 1), (20, 11), (0, 1)])
  expect trimmed(quieter) == quieter
}

test "a word's rise out of a mute is only a fade if it reaches the room within 100 ms" {
  mute = played([(0, 150)])
  expect trimmed(mute + [20, 30, 33, 35, 37, 38, 41])[150..] == [0, 0, 0, 0, 0, 38, 41]
  word = mute + [20, 25, 30, 33, 35, 36, 41]
  expect trimmed(word) == word
}

test "a fade that's still going on three seconds after an unmute doesn't make the room audible" {
  opening = played([(40, 150), (0, 200), (25, 1), (40, each(140..155))])
  expect audible_runs(opening + [36, 33, 30, 25, 15] + played([(0, 200)])).is_empty()
}
