// Remembers how loud one side's room is, through mutes and dropouts of any length.

import ./fluency { is_fluent, stops_at }
import ./levels {
  holds, longest_dip, pause_frames, pauses, rest_frames, spread_db, waver_db, window_frames,
}
import ./meter { Level }

pub type Room {
  // This is 0 until a room has been heard.
  pub readonly level: Level = 0,
  // The level in the latest gaps of unbroken, fluent speech, or 0 once a room has been heard. That
  // may have been the room, or just a consonant.
  pub readonly gaps: Level = 0,
  // Whether the side seems to send its room, and not only speech. If so, its zeros are mutes.
  pub readonly is_sent: Bool = false,
  // The latest levels that had a signal, up to three seconds' worth.
  pub readonly signal: List<Level> = [],
}
  // No more than three seconds are kept.
  claim @signal.size <= 3000 / meter.frame_ms

pub fn Room.new() -> Room { Room {} }

// Takes the level of a frame that has a signal, and whether all of the last three seconds had one.
pub fn Room.hear(edit self, level: Level, is_unbroken: Bool) {
  claim @signal == (old @signal + [level]).last_items(@signal.size) and not @signal.is_empty()
  claim if old @level == 0 and level > 0 { @signal.size == min(old @signal.size + 1, 150) }

  // The room is only ever replaced by the quietest of the latest three seconds of signal.
  claim @level == old @level or (@signal.size == 150 and @level == @signal.min())

  // Fluent speech never shows a room, or a louder one. Any other three seconds without zeros do.
  claim if fluency.is_speech(@signal) {
    @level <= old @level
  } else if is_unbroken and @signal.size == 150 {
    @level == @signal.min()
  }

  // A quieter room needs three seconds of its own, so that a lull doesn't replace the one we know.
  if @is_above(level) and not @signal.any(earlier => @is_above(earlier)) { @signal.clear() }
  if @signal.size == window_frames { @signal.remove(0) }
  @signal.push(level)

  // Zeros may be a sender cutting out all but speech, so among them it takes a pause to show that
  // there's a room at all.
  if @signal.size < window_frames or not (is_unbroken or is_resting(@signal, pause_frames)) {
    return
  }

  lowest = quietest(@signal)
  if lowest <= @level or not is_fluent(@signal) {
    (@level, @gaps, @is_sent) = (lowest, 0, true)
  } else if @level == 0 and is_unbroken {
    // The newest levels may be a fade into zeros.
    speech = @signal[..window_frames - longest_dip]
    if stops_at(speech, quietest(speech)) { @gaps = quietest(speech) }
    if @gaps > 0 or pauses(@signal, rest_frames, lowest + waver_db) { @is_sent = true }
  }
}

// Takes back this many of the latest levels, which turned out not to be the room's.
pub fn Room.take_back(edit self, frames: Size) { @signal.truncate(max(@signal.size - frames, 0)) }

// Returns the room's level. Until one has been heard, that's taken to be where the gaps of speech
// were, for as long as these recent levels have a pause just there.
pub fn Room.likely_level(self, levels: [Level]) -> Level {
  if @gaps == 0 { return @level }
  if [@gaps, @gaps + 1].any(noise => holds(levels, noise, rest_frames, 1)) { @gaps } else { 0 }
}

// Returns whether the room is too loud for this level to be its noise.
pub fn Room.is_above(self, level: Level) -> Bool { level <= @level - spread_db }

// Returns whether the last few of these levels are all close to the quietest, as a bare room's are.
// An onset that they rose from counts as one of the earlier levels.
pub fn is_resting(levels: [Level], last: Size, onset: Level? = none) -> Bool {
  ceiling = min(quietest(levels), onset else levels[0]) + spread_db
  levels.last_items(last).all(level => level < ceiling)
}

fn quietest(levels: [Level]) -> Level { levels.min() else panic("no levels have been heard") }
