// The terms in which the claims about a side's steady noise are written. None of this is built. The
// numbers are those in NOTES.md, and not the code's constants, so that a slip in one is caught.

part of noise

// Counts the frames before `end` that are within 1 dB of both this noise and the frame before.
pub spec fn steady_before(levels: [Level], end: Int, noise: Int) -> Int {
  if end < 2 or end > levels.size { return 0 }
  (before, level) = (Int(levels[end - 2]), Int(levels[end - 1]))
  steady_before(levels, end - 1, noise)
    + Int(noise - 1 <= level <= noise + 1 and before - 1 <= level <= before + 1)
}

// Returns whether the sound is steady at this level for 440 ms in all, or keeps within 1 dB of it
// for 300 ms in a row, or within 2 dB for 500 ms.
pub spec fn is_sustained(levels: [Level], noise: Int) -> Bool {
  steady_before(levels, levels.size, noise) >= 22 or any start in 0..levels.size {
    holds_from(levels, start, 15, noise, 1) or holds_from(levels, start, 25, noise, 2)
  }
}

// Returns the pause level once these levels have been heard, given what it was before the last one.
// It's the level that was last held in a pause, which is one within 6 dB of the remembered room.
// Until a room is remembered, it's the first level that was held, or 0.
pub spec fn next_pause_level(pause: Int, levels: [Level], room: Int) -> Int {
  last = levels.last_items(12)
  if last.is_empty() { return pause }
  level = (last.sum() + last.size / 2) / last.size
  is_holding = holds_from(levels, levels.size - 15, 15, level, 1)
    or holds_from(levels, levels.size - 25, 25, level, 2)
  is_pause = (room == 0 and pause == 0) or room - 6 < level < room + 6
  if level > 3 and is_holding and is_pause { level } else { pause }
}

// Returns whether a sound that holds a level well above the pause level is speech all the same. Its
// gaps go no lower than a pause does, and it's uneven, or else it comes right down to that level
// from over 18 dB above.
pub spec fn is_speech_over(levels: [Level], held: Int, pause: Int) -> Bool {
  is_uneven = any level in levels { level > held + 4 }
  falls_far = held > pause + 18 and any level in levels { 0 < level <= pause + 3 }
  0 < pause <= held - 6
    and (every level in levels { level == 0 or level >= pause - 3 })
    and (is_uneven or falls_far)
}
