// What this folder's tests share.

import ./meter { Level }
import ./track { Frame }

// Plays each level for a number of frames.
pub fn played(parts: [(Level, Size)]) -> List<Level> {
  parts.flat_map(((level, count)) => List.filled(count, level))
}

// Returns the start and end of each run of audible frames.
pub fn audible_runs(frames: [Frame]) -> List<(Int, Int)> {
  var runs = List<(Int, Int)>()
  for at, frame in frames {
    if not frame.is_audible() { continue }
    if edit runs.last() is some(run) and run.1 == at { run.1 += 1 } else { runs.push((at, at + 1)) }
  }

  runs
}
