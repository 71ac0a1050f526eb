// Recognizes fluent speech, whose quietest moments needn't be its room.
//
// Its syllables may run together, or the room may ring on between them. Either way they rise and
// fall without coming to rest, while a noise under them would hold steady in a pause.

import ./clicks { click_frames }
import ./meter { Level, frames_per_second }
import ./noise { waver_db }
import ./room { pause_frames, spread_db }
import ./track { voice_margin_db }

// A room that rings doesn't fade by this much in 40 ms.
const drop_db = 15

// Returns whether these levels are fluent speech.
pub fn is_fluent(levels: [Level]) -> Bool {
  var quietest: Level = 120
  for level in levels {
    quietest = min(quietest, if level == 0 { 120 } else { level })
  }

  // A noise that wavers more has to hold for longer, or ringing speech would pass for it.
  levels.any(level => level >= quietest + voice_margin_db)
    and not pauses(levels, pause_frames, quietest + waver_db)
    and not pauses(levels, frames_per_second, quietest + spread_db - 1)
    and has_syllable(levels)
}

// Returns whether the signal stays at or below the ceiling for this many frames in a row.
pub fn pauses(levels: [Level], frames: Size, ceiling: Int) -> Bool {
  var run = 0
  for level in levels {
    run = if 0 < level <= ceiling { run + 1 } else { 0 }
    if run >= frames { return true }
  }

  false
}

// Returns whether a voice falls straight to this level and stays there for 60 ms, as it does onto a
// room's noise. It doesn't where syllables run together, or ring on.
pub fn stops_at(levels: [Level], floor: Level) -> Bool {
  for at in 0..levels.size - 4 {
    is_voice = levels[at] >= floor + drop_db
    if is_voice and levels[at + 2..at + 5].all(level => level <= floor + waver_db) { return true }
  }

  false
}

// Returns whether the sound swells for longer than a click, and then falls again. Neither typing
// nor a fan that's speeding up does that.
fn has_syllable(levels: [Level]) -> Bool {
  for start in 0..levels.size - click_frames {
    end = start + click_frames + 1
    floor = (levels[start..end].min() else 0) - waver_db
    if dips_below(levels[..start], floor) and dips_below(levels[end..], floor) { return true }
  }

  false
}

fn dips_below(levels: [Level], floor: Int) -> Bool { levels.any(level => 0 < level < floor) }
