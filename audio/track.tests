// Plays each level for a number of frames, and returns the runs of audible frames.
fn audible_runs(parts: [(Level, Size)]) -> List<(Int, Int)> {
  var track = Track.new(), frames = List<Frame>()
  levels = parts.flat_map(((level, count)) => List.filled(count, level))
  for at, level in levels {
    track.add(level)
    expect track.frames.size <= 300
    if at + 1 >= steady_frames { frames.push(track.frames[track.frames.size - steady_frames]) }
  }

  track.finish()
  frames.extend(track.frames.last_items(levels.size - frames.size))

  var runs = List<(Int, Int)>()
  for at, frame in frames {
    if not frame.is_audible() { continue }
    if edit runs.last() is some(run) and run.1 == at { run.1 += 1 } else { runs.push((at, at + 1)) }
  }

  runs
}

test "steady noise is never audible, however loud or short the lesson" {
  expect audible_runs([(each(0, 20, 50, 90), each(1, 50, 149, 150, 400))]).is_empty()
}

test "a voice has to stand out from its own room" {
  expect audible_runs([(40, 100), (49, 20), (40, 100), (50, 20), (40, 100)]) == [(220, 240)]
  expect audible_runs([(5, 100), (29, 20), (5, 100), (30, 20), (5, 100)]) == [(220, 240)]
}

test "speech is heard from the first frame and up to the last" {
  expect audible_runs([(65, 100), (35, 200), (65, 100)]) == [(0, 100), (300, 400)]
}

test "a fan that starts and stops isn't speech, and speech over it is" {
  expect audible_runs([(20, 200), (50, 100), (65, 20), (50, 100), (20, 50), (35, 20), (20, 200)])
    == [(300, 320), (470, 490)]
}

test "a long speech doesn't become the background" {
  parts = List.filled(20, [(Level(65), Size(45)), (30, 5)]).flat_map(pair => pair)
  expect audible_runs(parts) == List.filled_by(20, at => (50 * at, 50 * at + 45))
}

test "muting and lost packets don't make the room's noise audible" {
  expect audible_runs([(45, 200), (0, 400), (45, 40), (0, 3), (45, 60), (0, 10), (45, 90)])
    .is_empty()
}

test "a word is heard on a channel that's cut to zero around it" {
  expect audible_runs([(0, 200), (60, 30), (0, 200)]) == [(200, 230)]
}
