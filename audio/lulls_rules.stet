// The terms in which the claims about lulls are written. None of this is built. The numbers are
// those in README.md and NOTES.md, and not the code's constants, so that a slip in one is caught.

part of lulls

// Returns whether the twelve frames from `start` aren't all a signal that's below the floor.
spec fn is_broken(levels: [Level], start: Int, floor: Int) -> Bool {
  any at, level in levels { start <= at < start + 12 and not (0 < level < floor) }
}

// Returns whether no dip below the floor touches more frames than 200 ms can.
spec fn has_no_long_dip(levels: [Level], floor: Int) -> Bool {
  every start in 0..levels.size - 11 { is_broken(levels, start, floor) }
}

spec fn last_pause_level(history: [Level], rooms: [Level]) -> Int {
  if history.is_empty() or rooms.size != history.size { return 0 }
  now = history.size - 1
  next_pause_level(
    last_pause_level(history[..now], rooms[..now]),
    history.last_items(150),
    rooms[now],
  )
}

// Returns whether these levels may have a new and louder noise under them.
pub spec fn is_new_noise(levels: [Level], noise: Int, room: Int, pause: Int) -> Bool {
  noise >= room + 6 and is_sustained(levels, noise) and not is_speech_over(levels, noise, pause)
}

// Returns whether frame `at` of these three seconds is below the remembered room, or over 3 dB
// below a new noise, and they only ever dip that far briefly. Its own dip has to be seen to begin,
// and unless it `is_open`, to end.
spec fn is_lull_in(
  levels: [Level],
  at: Int,
  noise: Int,
  room: Int,
  pause: Int,
  is_open: Bool,
) -> Bool {
  floor = noise - 3
  0 <= at < levels.size
    and 0 < levels[at] < floor
    and (floor <= room or is_new_noise(levels, noise, room, pause))
    and has_no_long_dip(levels, floor)
    and (levels.size < 150 or any before in 0..at { not (0 < levels[before] < floor) })
    and (is_open or any after in at..levels.size { not (0 < levels[after] < floor) })
}

// The three seconds that end with frame `now`.
spec fn Lulls.window(self, now: Int) -> [Level] {
  if 0 <= now < @history.size { @history[max(now - 149, 0)..now + 1] } else { [] }
}

spec fn Lulls.pause_level_at(self, now: Int) -> Int {
  if 0 <= now < min(@history.size, @rooms.size) {
    last_pause_level(@history[..now + 1], @rooms[..now + 1])
  } else {
    0
  }
}

spec fn Lulls.is_lull_at(self, at: Int, now: Int, is_open: Bool) -> Bool {
  room = @rooms.get(now) else 0
  any noise in 0..=121 {
    is_lull_in(@window(now), at - max(now - 149, 0), noise, room, @pause_level_at(now), is_open)
  }
}

// Returns whether frame `at` of the lesson is in a lull, or in a fade beside zeros.
pub spec fn Lulls.is_lull(self, at: Int) -> Bool {
  any now in 0..@history.size { @is_lull_at(at, now, false) }
}

// Returns whether frame `at` is in a lull that the lesson's end would cut short.
pub spec fn Lulls.is_cut_short(self, at: Int) -> Bool { @is_lull_at(at, @history.size - 1, true) }

// The number of the oldest frame that's still kept.
pub spec fn Lulls.first_kept(self) -> Int { @history.size - @levels.size }

// What holds between calls.
pub spec fn Lulls.is_valid(self) -> Bool {
  @levels.size == @without_lulls.size == min(@history.size, 150)
    and @rooms.size == @history.size
    and @levels == @history[@first_kept()..]
    and @noise.pause_level == last_pause_level(@history, @rooms)
    and (every at, level in @without_lulls { level == @levels[at] or @is_lull(@first_kept() + at) })
    and @unfinished <= min(11, @levels.size)
    and every at in @history.size - @unfinished..@history.size { @is_cut_short(at) }
}

// Returns whether the three seconds up to frame `now` go no lower than the pause level, and rise
// over 4 dB above any louder level that they hold, as uneven speech does.
spec fn Lulls.is_uneven_speech(self, now: Int) -> Bool {
  (levels, pause) = (@window(now), @pause_level_at(now))
  pause > 0
    and (every level in levels { level == 0 or level >= pause - 3 })
    and every held in (@rooms.get(now) else 0) + 6..=121 {
      if is_sustained(levels, held) {
        held >= pause + 6 and any level in levels { level > held + 4 }
      }
    }
}

// Neither such speech nor its gaps are lulls, so the claim that speech is a voice covers it.
pub proof fn Lulls.spares_uneven_speech(self, at: Int) {
  require @is_valid() and 0 <= at < @history.size
  require every now in at..min(at + 150, @history.size) {
    @is_uneven_speech(now) and @history[at] >= @rooms[now]
  }

  claim not @is_lull(at) and not @is_cut_short(at)
}
