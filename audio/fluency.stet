// Recognizes fluent speech, whose quietest moments needn't be its room.
//
// Its syllables may run together, or the room may ring on between them. Either way they rise and
// fall without coming to rest, while a noise under them would hold steady in a pause.

import ./levels {
  click_frames, has_pause, pause_frames, pauses, quietest_signal, spread_db, voice_margin_db,
  waver_db,
}
import ./meter { Level, frames_per_second }

// A room that rings doesn't fade by this much in 40 ms.
const drop_db = 15

// Returns whether these levels range over 10 dB, have a syllable and never pause. The numbers are
// those in NOTES.md, and not the code's constants, so that a slip in one of those is caught.
pub spec fn is_speech(levels: [Level]) -> Bool {
  opaque
  any low in levels {
    low > 0
      and (every level in levels { level == 0 or level >= low })
      and (any level in levels { level >= low + 10 })
      and not has_pause(levels, 25, low + 3)
      and not has_pause(levels, 50, low + 5)
      and any start in 0..levels.size { swells_at(levels, start) }
  }
}

// Returns whether the 100 ms from `start` are over 3 dB above an earlier signal and a later one.
spec fn swells_at(levels: [Level], start: Int) -> Bool {
  if start < 0 or start + 5 > levels.size { return false }
  floor = (levels[start..start + 5].min() else 0) - 3
  (any level in levels[..start] { 0 < level < floor })
    and any level in levels[start + 5..] { 0 < level < floor }
}

// Returns whether these levels are fluent speech.
pub fn is_fluent(levels: [Level]) -> Bool {
  claim result == is_speech(levels)

  quietest = quietest_signal(levels) else return false

  // A noise that wavers more has to hold for longer, or ringing speech would pass for it.
  levels.any(level => level >= quietest + voice_margin_db)
    and not pauses(levels, pause_frames, quietest + waver_db)
    and not pauses(levels, frames_per_second, quietest + spread_db - 1)
    and has_syllable(levels)
}

// Returns whether a voice falls straight to this level and stays there for 60 ms, as it does onto a
// room's noise. It doesn't where syllables run together, or ring on.
pub fn stops_at(levels: [Level], floor: Level) -> Bool {
  for at in 0..levels.size - 4 {
    is_voice = levels[at] >= floor + drop_db
    if is_voice and levels[at + 2..at + 5].all(level => level <= floor + waver_db) { return true }
  }

  false
}

// Returns whether the sound swells for longer than a click, and then falls again. Neither typing
// nor a fan that's speeding up does that.
fn has_syllable(levels: [Level]) -> Bool {
  claim result == any start in 0..levels.size { swells_at(levels, start) }

  for start in 0..levels.size - click_frames {
    end = start + click_frames + 1
    floor = (levels[start..end].min() else 0) - waver_db
    if dips_below(levels[..start], floor) and dips_below(levels[end..], floor) { return true }
  }

  false
}

fn dips_below(levels: [Level], floor: Int) -> Bool { levels.any(level => 0 < level < floor) }
