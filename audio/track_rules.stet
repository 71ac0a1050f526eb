// The terms in which the claims about a track are written. None of this is built. The numbers are
// those in README.md and NOTES.md, and not the code's constants, so that a slip in one is caught.

part of track

// Returns whether frame `at` is within the three seconds from `start`, two of which have a signal,
// and is less than 10 dB above all of that signal.
pub spec fn is_steady(levels: [Level], at: Int, start: Int) -> Bool {
  end = start + 150
  0 <= start <= at < end <= levels.size
    and levels[start..end].count(level => level > 0) >= 100
    and every near in start..end { levels[near] == 0 or levels[at] < levels[near] + 10 }
}

// Returns whether frame `at` is steady, either as it was measured or with zeros for the lulls, in
// three seconds that aren't fluent speech.
pub spec fn Track.is_steady_noise(self, at: Int, start: Int) -> Bool {
  (is_steady(@measured, at, start) or is_steady(@history, at, start))
    and start + 150 <= @history.size
    and not is_speech(@history[start..start + 150])
}

// Returns whether frame `at` is less than 10 dB above a floor that no signal within three seconds
// of it goes below, and that the remembered room stays within 6 dB of. Zeros may fall anywhere.
pub spec fn Track.is_remembered_room(self, at: Int, floor: Int) -> Bool {
  end = min(at + 150, @history.size)
  0 <= at < end <= @rooms.size
    and @history[at] < floor + 10
    and (every near in max(at - 149, 0)..end { @history[near] == 0 or @history[near] >= floor })
    and every later in at..end { floor <= @rooms[later] < floor + 6 }
}

// Returns whether frame `at` is nothing but its room's steady noise.
pub spec fn Track.is_noise(self, at: Int) -> Bool {
  (any start in 0..=at { @is_steady_noise(at, start) })
    or any floor in 1..=120 { @is_remembered_room(at, floor) }
}

// Returns whether frame `near` has a signal that's at least 10 dB below that of frame `at`.
pub spec fn is_dip(levels: [Level], near: Int, at: Int) -> Bool {
  0 <= near < levels.size and 0 <= at < levels.size and 0 < levels[near] <= levels[at] - 10
}

// Returns whether frame `at` is between two dips that are at most three seconds apart, as speech
// is.
pub spec fn is_between_dips(levels: [Level], at: Int, before: Int) -> Bool {
  is_dip(levels, before, at) and any after in at..=before + 150 { is_dip(levels, after, at) }
}

// Returns whether frame `at` stands out from its room, and is at least -60 dBFS.
pub spec fn Track.stands_out(self, at: Int) -> Bool {
  any before in 0..at { is_between_dips(@history, at, before) and @history[at] >= 30 }
}

// The frames before this one aren't in a brief stretch that has yet to end.
pub spec fn Track.settled(self) -> Int {
  if @stretch.length < window_frames { @history.size - @stretch.length } else { @history.size }
}

// The number of the oldest frame that's still kept.
pub spec fn Track.first_kept(self) -> Int { @history.size - @frames.size }

pub spec fn Track.frame(self, at: Int) -> Frame {
  @frames.get(at - @first_kept()) else Frame { level: 0 }
}

spec fn Track.matches_history(self) -> Bool {
  min(@history.size, window_frames) <= @frames.size <= @history.size
    and @measured.size == @history.size
    and (every at, level in @history { level == 0 or level == @measured[at] })
    and every at in @first_kept()..@history.size {
      @frame(at).level == @history[at] and @frame(at).measured == @measured[at]
    }
}

// Returns whether the frames are as they were, but for recent backgrounds that have risen no higher
// than the quietest signal of the last three seconds.
spec fn Track.only_raises(self, before: Track) -> Bool {
  @history == before.history
    and @measured == before.measured
    and @rooms == before.rooms
    and @frames.size == before.frames.size
    and every at, frame in @frames {
      was = before.frames[at]
      is_under_all = every recent in @frames.last_items(150) {
        recent.level == 0 or frame.background <= recent.level
      }

      frame.level == was.level
        and frame.measured == was.measured
        and frame.background >= was.background
        and (frame.background == was.background or (at >= @frames.size - 150 and is_under_all))
    }
}

// Returns whether each room was a level that the side really had, and none was ever forgotten.
spec fn Track.remembers_room(self) -> Bool {
  @rooms.size == @history.size
    and @room.remembered() == (@rooms.last() else 0)
    and (@room.remembered() > 0 or @room.signal.size >= min(@stretch.length, 150))
    and (every level in @room.signal { level > 0 and @history.has(level) })
    and (every level in @rooms { level == 0 or @history.has(level) })
    and every later in 0..@rooms.size {
      every at in 0..later { @rooms[at] == 0 or @rooms[later] > 0 }
    }
}

// Returns whether no background has risen into a sound that has a dip on both sides, or that may
// yet.
spec fn Track.spares_speech(self) -> Bool {
  every at in @first_kept()..@history.size {
    every before in 0..at {
      is_recent = is_dip(@history, before, at) and @history.size - before <= 150
      if is_recent or is_between_dips(@history, at, before) {
        @frame(at).background <= @history[at] - 10
      }
    }
  }
}

// Returns whether no frame before `end` is audible if it's only the remembered room's noise.
spec fn Track.hides_room(self, end: Int) -> Bool {
  every at in @first_kept()..end {
    every floor in 1..=120 {
      if @is_remembered_room(at, floor) { not @frame(at).is_audible() }
    }
  }
}

// What holds between calls.
pub spec fn Track.is_valid(self) -> Bool {
  @matches_history()
    and @remembers_room()
    and @spares_speech()
    and @stretch.length <= @history.size
    and (every at in @history.size - @stretch.length..@history.size { @history[at] > 0 })
    and (every at in @first_kept()..@history.size {
      every start in 0..=at {
        if @is_steady_noise(at, start) { not @frame(at).is_audible() }
      }
    })
    and @hides_room(@settled())
}

// On a side that sends only its room's noise and zeros, every frame is noise once the room has been
// heard.
pub proof fn a_bare_room_is_noise(track: Track, floor: Int, at: Int) {
  require track.is_valid() and 0 <= at < track.history.size and track.rooms[at] > 0
  require floor > 0, every level in track.history { level == 0 or floor <= level < floor + 6 }
  claim track.is_noise(at)
}
