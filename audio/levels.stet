// The lengths and margins that the rest of this folder shares, and some plain questions about a run
// of levels. Read this first, after meter.stet.
//
// Each module here imports only those before it: meter, levels, fluency, room, stretch, track,
// noise, lulls, line, clicks, words, echo, repeats and detector.

import ./meter { Level, frames_per_second }

// Noise is told from speech by three seconds at a time.
pub const window_frames = 3 * frames_per_second

// Speech doesn't stay at its quietest for this long.
pub const pause_frames = frames_per_second / 2

// This much of a bare room is enough to recognize it by.
pub const rest_frames = 10

// A lull takes at most 200 ms, and one that starts partway through a frame touches one more.
pub const lull_frames = 10
pub const longest_dip = lull_frames + 1

// A click of 50 ms can touch this many frames, since the meter's filter rings on after it.
pub const click_frames = 4

// A lull is more than this far below the noise. Anything less is the noise's own wavering.
pub const waver_db = 3

// A room is known by its quietest frame, and its usual level is about this far above that.
pub const usual_db = 1

// A bare room's frames are less than this far apart, even if a dropout took half of one.
pub const spread_db = 6

// A sound has to be this far above the background to be a voice.
pub const voice_margin_db = 10

// Nothing below -60 dBFS is a voice, however clean the channel is.
pub const quietest_voice = 30

// Returns the quietest of these levels that has a signal, or none if they're all zeros.
pub fn quietest_signal(levels: [Level]) -> Level? {
  claim (result is none) == every level in levels { level == 0 }
  claim if result is some(quietest) {
    quietest > 0
      and levels.has(quietest)
      and every level in levels { level == 0 or level >= quietest }
  }

  quietest_signal_of(levels, level => level)
}

// Does the same for anything that has a level, which saves copying the levels out.
pub fn quietest_signal_of<T>(items: [T], level_of: pure fn(T) -> Level) -> Level? {
  claim (result is none) == every item in items { level_of(item) == 0 }
  claim if result is some(quietest) {
    quietest > 0
      and (any item in items { level_of(item) == quietest })
      and every item in items { level_of(item) == 0 or level_of(item) >= quietest }
  }

  // Zeros count as too loud to be a level, which keeps branches out of a loop that runs very often.
  too_loud = 121
  var quietest = too_loud
  for item in items {
    level = level_of(item)
    quietest = min(quietest, if level == 0 { too_loud } else { level })
  }

  Level.of(quietest)
}

pub spec fn has_pause(levels: [Level], frames: Int, ceiling: Int) -> Bool {
  any start in 0..levels.size { pauses_at(levels, start, frames, ceiling) }
}

spec fn pauses_at(levels: [Level], start: Int, frames: Int, ceiling: Int) -> Bool {
  0 <= start <= levels.size - frames
    and every at in start..start + frames { 0 < levels[at] <= ceiling }
}

// Returns whether the signal stays at or below the ceiling for this many frames in a row.
pub fn pauses(levels: [Level], frames: Size, ceiling: Int) -> Bool {
  claim if frames > 0 { result == has_pause(levels, frames, ceiling) }

  var run = 0
  for at, level in levels {
    invariant 0 <= run <= at and every near in at - run..at { 0 < levels[near] <= ceiling }
    invariant run == at or not (0 < levels[at - run - 1] <= ceiling)

    // No pause has been passed over.
    invariant if frames > 0 {
      every start in 0..=at - frames { not pauses_at(levels, start, frames, ceiling) }
    }

    run = if 0 < level <= ceiling { run + 1 } else { 0 }
    prove if run >= frames { pauses_at(levels, at + 1 - frames, frames, ceiling) }
    if run >= frames { return true }
  }

  false
}

// Returns whether these frames from `start` are all this close to the noise.
pub spec fn holds_from(levels: [Level], start: Int, frames: Int, noise: Int, db: Int) -> Bool {
  0 <= start <= levels.size - frames
    and every at in start..start + frames { noise - db <= levels[at] <= noise + db }
}

// Returns whether some of these frames in a row are all this close to the noise.
pub fn holds(levels: [Level], noise: Int, frames: Size, within_db: Size) -> Bool {
  claim if result {
    any start in 0..levels.size { holds_from(levels, start, frames, noise, within_db) }
  }

  claim if frames > 0 and holds_from(levels, 0, frames, noise, within_db) { result }

  var run = 0
  for at, level in levels {
    invariant if frames > 0 and holds_from(levels, 0, frames, noise, within_db) {
      run == at < frames
    }

    invariant 0 <= run <= at
      and every near in at - run..at { noise - within_db <= levels[near] <= noise + within_db }

    run = if noise - within_db <= level <= noise + within_db { run + 1 } else { 0 }
    if run > 0 and run == frames {
      prove holds_from(levels, at + 1 - frames, frames, noise, within_db)
      return true
    }
  }

  false
}
