// The terms in which the claims about lulls are written. None of this is built. The numbers are
// those in NOTES.md, and not the code's constants, so that a slip in one of those is caught.

part of lulls

// Returns whether the twelve frames from `start` aren't all a signal that's below the floor.
spec fn is_broken(levels: [Level], start: Int, floor: Int) -> Bool {
  any at, level in levels { start <= at < start + 12 and not (0 < level < floor) }
}

// Returns whether no dip below the floor touches more frames than 200 ms can.
spec fn has_no_long_dip(levels: [Level], floor: Int) -> Bool {
  every start in 0..levels.size - 11 { is_broken(levels, start, floor) }
}

// Returns whether these frames from `start` are all this close to the noise.
pub spec fn holds_from(levels: [Level], start: Int, frames: Int, noise: Int, db: Int) -> Bool {
  0 <= start <= levels.size - frames
    and every at in start..start + frames { noise - db <= levels[at] <= noise + db }
}

// Counts the frames before `end` that are within 1 dB of both this noise and the frame before.
pub spec fn steady_before(levels: [Level], end: Int, noise: Int) -> Int {
  if end < 2 or end > levels.size { return 0 }
  (before, level) = (Int(levels[end - 2]), Int(levels[end - 1]))
  steady_before(levels, end - 1, noise)
    + Int(noise - 1 <= level <= noise + 1 and before - 1 <= level <= before + 1)
}

// Returns whether the sound is steady at this level for 440 ms in all, or keeps within 1 dB of it
// for 300 ms in a row, or within 2 dB for 500 ms.
pub spec fn is_held(levels: [Level], noise: Int) -> Bool {
  steady_before(levels, levels.size, noise) >= 22 or any start in 0..levels.size {
    holds_from(levels, start, 15, noise, 1) or holds_from(levels, start, 25, noise, 2)
  }
}

// Returns the known room once these levels have been heard, given what it was before the last one.
// It's the level that was last held in a pause, which is one within 6 dB of the remembered room.
// Until a room is remembered, it's the first level that was held, or 0.
pub spec fn next_known_room(known: Int, levels: [Level], room: Int) -> Int {
  last = levels.last_items(12)
  if last.is_empty() { return known }
  level = (last.sum() + last.size / 2) / last.size
  is_holding = holds_from(levels, levels.size - 15, 15, level, 1)
    or holds_from(levels, levels.size - 25, 25, level, 2)
  is_pause = (room == 0 and known == 0) or room - 6 < level < room + 6
  if level > 3 and is_holding and is_pause { level } else { known }
}

spec fn known_room(history: [Level], rooms: [Level]) -> Int {
  if history.is_empty() or rooms.size != history.size { return 0 }
  now = history.size - 1
  next_known_room(known_room(history[..now], rooms[..now]), history.last_items(150), rooms[now])
}

// Returns whether a sound that holds a level well above the known room is speech all the same. Its
// gaps go no lower than that room, and it's uneven, or else it comes right down to the room from
// over 18 dB above.
pub spec fn is_speech_over(levels: [Level], held: Int, known: Int) -> Bool {
  is_uneven = any level in levels { level > held + 4 }
  falls_far = held > known + 18 and any level in levels { 0 < level <= known + 3 }
  0 < known <= held - 6
    and (every level in levels { level == 0 or level >= known - 3 })
    and (is_uneven or falls_far)
}

// Returns whether these levels may have a new and louder noise under them.
pub spec fn is_new_noise(levels: [Level], noise: Int, room: Int, known: Int) -> Bool {
  noise >= room + 6 and is_held(levels, noise) and not is_speech_over(levels, noise, known)
}

// Returns whether frame `at` of these three seconds is below the remembered room, or over 3 dB
// below a new noise, and they only ever dip that far briefly. Its own dip has to be seen to begin,
// and unless it `is_open`, to end.
spec fn is_lull_in(
  levels: [Level],
  at: Int,
  noise: Int,
  room: Int,
  known: Int,
  is_open: Bool,
) -> Bool {
  floor = noise - 3
  0 <= at < levels.size
    and 0 < levels[at] < floor
    and (floor <= room or is_new_noise(levels, noise, room, known))
    and has_no_long_dip(levels, floor)
    and (levels.size < 150 or any before in 0..at { not (0 < levels[before] < floor) })
    and (is_open or any after in at..levels.size { not (0 < levels[after] < floor) })
}

// The three seconds that end with frame `now`.
spec fn Lulls.window(self, now: Int) -> [Level] {
  if 0 <= now < @history.size { @history[max(now - 149, 0)..now + 1] } else { [] }
}

spec fn Lulls.known_room_at(self, now: Int) -> Int {
  if 0 <= now < min(@history.size, @rooms.size) {
    known_room(@history[..now + 1], @rooms[..now + 1])
  } else {
    0
  }
}

spec fn Lulls.is_lull_at(self, at: Int, now: Int, is_open: Bool) -> Bool {
  room = @rooms.get(now) else 0
  any noise in 0..=121 {
    is_lull_in(@window(now), at - max(now - 149, 0), noise, room, @known_room_at(now), is_open)
  }
}

// Returns whether frame `at` of the lesson is in a lull, or in a fade beside zeros.
pub spec fn Lulls.is_lull(self, at: Int) -> Bool {
  any now in 0..@history.size { @is_lull_at(at, now, false) }
}

// Returns whether frame `at` is in a lull that the lesson's end would cut short.
pub spec fn Lulls.is_cut_short(self, at: Int) -> Bool { @is_lull_at(at, @history.size - 1, true) }

// The number of the oldest frame that's still kept.
pub spec fn Lulls.first_kept(self) -> Int { @history.size - @levels.size }

// What holds between calls.
pub spec fn Lulls.is_valid(self) -> Bool {
  @levels.size == @found.size == min(@history.size, 150)
    and @rooms.size == @history.size
    and @levels == @history[@first_kept()..]
    and @noise.bare_room == known_room(@history, @rooms)
    and (every at, is_found in @found {
      if is_found { @is_lull(@first_kept() + at) }
    })
    and @unfinished <= min(11, @levels.size)
    and every at in @history.size - @unfinished..@history.size { @is_cut_short(at) }
}

// Returns whether the three seconds up to frame `now` go no lower than a known room, and rise over
// 4 dB above any louder level that they hold, as uneven speech does.
spec fn Lulls.is_uneven_speech(self, now: Int) -> Bool {
  (levels, known) = (@window(now), @known_room_at(now))
  known > 0
    and (every level in levels { level == 0 or level >= known - 3 })
    and every held in (@rooms.get(now) else 0) + 6..=121 {
      if is_held(levels, held) {
        held >= known + 6 and any level in levels { level > held + 4 }
      }
    }
}

// Neither such speech nor its gaps are lulls, so the claim that speech is a voice covers it.
pub proof fn Lulls.spares_uneven_speech(self, at: Int) {
  require @is_valid() and 0 <= at < @history.size
  require every now in at..min(at + 150, @history.size) {
    @is_uneven_speech(now) and @history[at] >= @rooms[now]
  }

  claim not @is_lull(at) and not @is_cut_short(at)
}
