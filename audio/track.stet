// One channel's recent levels, and the background noise under each of them.
//
// A frame's background is the highest level that the channel stays at or above for some three
// seconds around it. Speech dips to the room's level more often than that, and steady noise
// doesn't. Since this looks ahead as well as back, a fan that starts or stops is followed from
// that very frame. But fluent speech may never dip that far, so it's measured against the room that
// was last heard.
//
// Mutes and dropouts cut the signal into stretches, which may be too brief for that. So the room's
// remembered level is also the background of such a stretch unless it's now quieter.

part track_rules

import ./fluency { is_fluent, is_speech }
import ./levels {
  pauses, quietest_signal_of, quietest_voice, rest_frames, voice_margin_db, waver_db, window_frames,
}
import ./meter { Level }
import ./room { Room }
import ./stretch { Stretch }

// A frame's background is final once three seconds, including itself, have been added. A track
// keeps as much behind such a frame as ahead of it.
pub const kept_frames = 2 * window_frames

pub data Frame {
  // This is 0 in a lull, whatever was measured.
  level: Level,
  measured: Level = 0,
  background: Level = 0,
  // It has no signal though the side sends its room, so it says nothing about what was there.
  is_muted: Bool = false,
}

pub fn Frame.is_audible(self) -> Bool {
  @level >= max(@background + voice_margin_db, quietest_voice)
}

pub fn Frame.is_lull(self) -> Bool { @level < @measured }

pub type Track {
  pub readonly frames: List<Frame> = [],
  pub readonly room: Room = Room.new(),
  stretch: Stretch = Stretch.new(),
  // Every level that has been added. The claims number frames by their place in this.
  pub readonly measured: ProofOnly<List<Level>> = proof_only([]),
  // The same, with zeros for the lulls.
  pub readonly history: ProofOnly<List<Level>> = proof_only([]),
  // The room that was remembered just after each of them.
  pub readonly rooms: ProofOnly<List<Level>> = proof_only([]),
}
  // No more than six seconds are kept.
  claim @frames.size <= 6000 / meter.frame_ms

pub fn Track.new() -> Track {
  claim result.is_valid() and result.history.is_empty()

  Track {}
}

// Adds a frame. One that's part of a lull counts as zeros.
pub fn Track.add(edit self, measured: Level, is_lull: Bool = false) {
  proved require @is_valid()
  claim @is_valid() and @measured == old @measured + [measured]
  claim @history == old @history + [if is_lull { 0 } else { measured }]
  claim @frames.size == min(old @frames.size + 1, kept_frames)

  // Zeros leave the room as it was.
  claim if measured == 0 or is_lull {
    @stretch.length == 0 and identical(@room, old @room)
  } else {
    @stretch.length == old @stretch.length + 1
  }

  // After three seconds without any it has been heard, but fluent speech never makes it louder.
  claim if is_speech(@room.signal) {
    @room.remembered() <= old @room.remembered()
  } else if @stretch.length >= 150 {
    @room.remembered() > 0
  }

  level: Level = if is_lull { 0 } else { measured }
  if level == 0 { @settle_stretch() }
  @stretch.add(measured, is_lull)
  if @frames.size == kept_frames { @frames.remove(0) }
  @frames.push(Frame { level, measured, is_muted: level == 0 and @room.is_sent() })
  @measured = proof_only(@measured + [measured])
  @history = proof_only(@history + [level])
  prove every start in 0..@history.size - 150 {
    @history[start..start + 150] == (old @history)[start..start + 150]
  }

  prove every start in 0..@history.size - 150 {
    every at in start..@history.size {
      if @is_steady_noise(at, start) { (old self).is_steady_noise(at, start) }
    }
  }

  if level > 0 { @hear(level) }
  @rooms = proof_only(@rooms + [@room.remembered()])
  prove every start in 0..@history.size - 150 {
    every at in @first_kept()..@history.size {
      if @is_steady_noise(at, start) { not @frame(at).is_audible() }
    }
  }

  if @frames.size >= window_frames { @raise_background() }
  prove if @stretch.length >= 150 {
    every at in @history.size - 150..@history.size {
      every floor in 1..=120 {
        if @is_remembered_room(at, floor) {
          floor <= @room.remembered() and is_steady(@history, at, @history.size - 150)
        }
      }
    }
  }
}

// Lets go of all but the last three seconds, which are all that further frames depend on.
pub fn Track.forget(edit self) {
  proved require @is_valid()
  claim @is_valid() and @measured == old @measured and @history == old @history
  claim @frames.size <= 150

  @frames.remove_range(0, max(@frames.size - window_frames, 0))
}

// Makes every frame's background final. A lesson that's shorter than three seconds is taken whole.
pub fn Track.finish(edit self) {
  proved require @is_valid()
  claim @is_valid() and @history == old @history and @settled() == @history.size
  claim @measured == old @measured and @frames.size == old @frames.size

  @settle_stretch()
  @stretch.end()
  if @frames.size < window_frames { @raise_background() }
}

// Tells the room of the newest frame, which has this signal.
fn Track.hear(edit self, level: Level) {
  claim @only_raises(old self) and @stretch == old @stretch

  // Behind a noise gate, even typing would pass for a room that's heard in pieces.
  if @stretch.click_before() is some(frames) { @room.take_back(frames) }
  @room.hear(level, is_unbroken: @stretch.length >= window_frames)

  // This can't wait for the stretch's end, since a fan may have stopped by then.
  if @stretch.is_brief() and @stretch.is_at_rest(@last_levels(@stretch.length)) {
    @raise_stretch(min(@room.remembered(), @quietest_recent()))
  }
}

// Gives the stretch that's about to end the room's level, if it was too brief to show its own.
fn Track.settle_stretch(edit self) {
  proved require @is_valid()
  claim @only_raises(old self) and @stretch == old @stretch and identical(@room, old @room)
  claim @is_valid() and @hides_room(@history.size)

  if not @stretch.is_brief() { return }
  if @room.level_under(@last_levels(@stretch.length), @quietest_recent()) is some(level) {
    @raise_stretch(level)
  }
}

fn Track.last_levels(self, count: Size) -> List<Level> {
  @frames.last_items(count).map(frame => frame.level)
}

// Returns the quietest signal of the last three seconds, in which a stretch has to be under way.
fn Track.quietest_recent(self) -> Level {
  spec recent = @frames.last_items(window_frames)
  claim every frame in recent { frame.level == 0 or result <= frame.level }
  claim result > 0 and any frame in recent { frame.level == result }

  quietest_signal_of(@frames.last_items(window_frames), frame => frame.level)
    else panic("no stretch is under way")
}

fn Track.raise_stretch(edit self, level: Level) {
  raise_to(edit @frames[@frames.size - @stretch.length..], level)
}

// Raises the background of the last three seconds to the level that they hold.
fn Track.raise_background(edit self) {
  proved require @matches_history()
  claim @only_raises(old self) and @stretch == old @stretch and identical(@room, old @room)
  claim if @history.size >= 150 {
    start = @history.size - 150
    every at in start..@history.size {
      (if @is_steady_noise(at, start) { not @frame(at).is_audible() })
        and if is_steady(@history, at, start) and @frame(at).is_audible() {
          @frame(at).background >= @room.remembered()
        }
    }
  }

  // Fluent speech is measured against the room that has been heard, and not against itself.
  claim if @room.remembered() > 0 and is_speech(@history.last_items(150)) {
    every at, frame in @frames {
      frame.background <= max((old @frames)[at].background, @room.remembered())
    }
  }

  first = max(@frames.size - window_frames, 0)
  var level = steady_level(@frames[first..], frame => frame.level)

  // Many shallow lulls mustn't leave less to go on than if they hadn't been noticed.
  if level == 0 {
    level = steady_level(@frames[first..], frame => frame.measured)
  }

  prove @history[@first_kept() + first..] == @frames[first..].map(frame => frame.level)
  prove @measured[@first_kept() + first..] == @frames[first..].map(frame => frame.measured)
  if level > @room.remembered() and @has_only_speech(@last_levels(window_frames), level) {
    prove is_speech(@history[max(@history.size - 150, 0)..@history.size])
    level = @room.remembered()
  }

  if level > 0 { raise_to(edit @frames[first..], level) }
}

// Returns whether these levels are all speech, down to the quietest.
fn Track.has_only_speech(self, levels: [Level], quietest: Level) -> Bool {
  if @room.remembered() > 0 { return is_fluent(levels) }

  // With no room to go by, its dips may be noise unless the sender cuts out the gaps.
  levels.has(0) and not pauses(levels, rest_frames, quietest + waver_db) and is_fluent(levels)
}

fn raise_to(edit frames: [Frame], level: Level) {
  claim every at, frame in frames {
    before = (old frames)[at]
    frame == Frame { ..before, background: max(before.background, level) }
  }

  for edit frame in frames { frame.background = max(frame.background, level) }
}

// Frames with no signal are passed over, or each lost packet would make the room's noise sound like
// speech. But where over a third have none, the channel is muted or its sender cuts out all but
// speech, so the rest say nothing about the room.
fn steady_level(frames: [Frame], level_of: pure fn(Frame) -> Level) -> Level {
  claim every frame in frames { level_of(frame) == 0 or result <= level_of(frame) }
  claim if frames.size > 0 and 3 * frames.count(frame => level_of(frame) > 0) >= 2 * frames.size {
    result > 0 and any frame in frames { level_of(frame) == result }
  }

  if 3 * frames.count(frame => level_of(frame) > 0) < 2 * frames.size { return 0 }
  quietest_signal_of(frames, level_of) else 0
}
