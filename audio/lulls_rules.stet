// The terms in which the claims about lulls are written. None of this is built. The numbers are
// those in NOTES.md, and not the code's constants, so that a slip in one of those is caught.

part of lulls

// Returns whether the twelve frames from `start` aren't all a signal that's below the floor.
spec fn is_broken(levels: [Level], start: Int, floor: Int) -> Bool {
  any at, level in levels { start <= at < start + 12 and not (0 < level < floor) }
}

// Returns whether no dip below the floor touches more frames than 200 ms can.
spec fn has_no_long_dip(levels: [Level], floor: Int) -> Bool {
  every start in 0..levels.size - 11 { is_broken(levels, start, floor) }
}

// Returns whether these frames from `start` are all this close to the noise.
pub spec fn holds_from(levels: [Level], start: Int, frames: Int, noise: Int, db: Int) -> Bool {
  0 <= start <= levels.size - frames
    and every at in start..start + frames { noise - db <= levels[at] <= noise + db }
}

// Counts the frames before `end` that are within 1 dB of both this noise and the frame before.
pub spec fn steady_before(levels: [Level], end: Int, noise: Int) -> Int {
  if end < 2 or end > levels.size { return 0 }
  (before, level) = (Int(levels[end - 2]), Int(levels[end - 1]))
  steady_before(levels, end - 1, noise)
    + Int(noise - 1 <= level <= noise + 1 and before - 1 <= level <= before + 1)
}

// Returns whether the sound is steady at this level for 440 ms in all, or keeps within 1 dB of it
// for 300 ms in a row, or within 2 dB for 500 ms.
pub spec fn is_held(levels: [Level], noise: Int) -> Bool {
  steady_before(levels, levels.size, noise) >= 22 or any start in 0..levels.size {
    holds_from(levels, start, 15, noise, 1) or holds_from(levels, start, 25, noise, 2)
  }
}

// Returns whether frame `at` of these three seconds is below the remembered room, or over 3 dB
// below a noise that's held in them, and they only ever dip that far briefly. Its own dip has to be
// seen to begin, and unless it `is_open`, to end.
spec fn is_lull_in(levels: [Level], at: Int, noise: Int, room: Int, is_open: Bool) -> Bool {
  floor = noise - 3
  0 <= at < levels.size
    and 0 < levels[at] < floor
    and (floor <= room or is_held(levels, noise))
    and has_no_long_dip(levels, floor)
    and (levels.size < 150 or any before in 0..at { not (0 < levels[before] < floor) })
    and (is_open or any after in at..levels.size { not (0 < levels[after] < floor) })
}

// The three seconds that end with frame `now`.
spec fn Lulls.window(self, now: Int) -> [Level] {
  if 0 <= now < @history.size { @history[max(now - 149, 0)..now + 1] } else { [] }
}

spec fn Lulls.is_lull_at(self, at: Int, now: Int, is_open: Bool) -> Bool {
  any noise in 0..=121 {
    is_lull_in(@window(now), at - max(now - 149, 0), noise, @rooms.get(now) else 0, is_open)
  }
}

// Returns whether frame `at` of the lesson is in a lull, or in a fade beside zeros.
pub spec fn Lulls.is_lull(self, at: Int) -> Bool {
  any now in 0..@history.size { @is_lull_at(at, now, false) }
}

// Returns whether frame `at` is in a lull that the lesson's end would cut short.
pub spec fn Lulls.is_cut_short(self, at: Int) -> Bool { @is_lull_at(at, @history.size - 1, true) }

// The number of the oldest frame that's still kept.
pub spec fn Lulls.first_kept(self) -> Int { @history.size - @levels.size }

// What holds between calls.
pub spec fn Lulls.is_valid(self) -> Bool {
  @levels.size == @found.size == min(@history.size, 150)
    and @rooms.size == @history.size
    and @levels == @history[@first_kept()..]
    and (every at, is_found in @found {
      if is_found { @is_lull(@first_kept() + at) }
    })
    and @unfinished <= min(11, @levels.size)
    and every at in @history.size - @unfinished..@history.size { @is_cut_short(at) }
}
