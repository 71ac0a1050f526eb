// Counts the fades around a mute or a dropout as part of its zeros.
//
// Many senders fade out and in so that the cut doesn't click. Those frames would pass for a quieter
// room, which the real room's noise would then stand out from.

import ./meter { Level }

// A fade takes at most this many frames, which is 100 ms.
pub const fade_frames = 5

// A fade in ends at the room's level, or this little below it.
const waver_db = 2

pub type Fades {
  // The latest level, if it was zeros or part of a fade in.
  rising_from: Level? = none,
  // The first level after the latest zeros. A word rises from its onset just as a fade does.
  pub readonly onset: Level? = none,
}

pub fn Fades.new() -> Fades { Fades {} }

// Takes the next level and those that follow it. Returns 0 if it's part of a fade between the room
// and zeros, and otherwise the level itself.
pub fn Fades.trim(edit self, level: Level, following: Deque<Level>, room: Level) -> Level {
  // Nothing is lost that's as loud as the room, or before a room has been heard.
  claim result == level or (result == 0 and level < room)

  if @rising_from == 0 and level > 0 { @onset = level }

  top = room - waver_db
  is_fading_in = @rising_from is some(before) and before < level < top and reaches(top, following)
  @rising_from = if level == 0 or is_fading_in { level } else { none }
  if is_fading_in or (level < room and falls_to_zeros(level, following)) { 0 } else { level }
}

fn reaches(top: Int, following: Deque<Level>) -> Bool {
  for at in 0..fade_frames {
    next = following.get(at) else return false
    if next >= top { return true }
  }

  false
}

fn falls_to_zeros(level: Level, following: Deque<Level>) -> Bool {
  var before = level
  for at in 0..fade_frames {
    next = following.get(at) else return false
    if next == 0 { return true }
    if next >= before { return false }
    before = next
  }

  false
}
