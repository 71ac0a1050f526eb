// Remembers how loud one side's room is, through mutes and dropouts of any length.
//
// A side has four levels that stand for its room, each with its own job. Two are kept here, and
// never both at once:
// - The remembered room is the quietest level of three seconds that were the room's. A voice is
//   measured against it wherever the sound itself doesn't show the room.
// - The guessed room stands in for it until there is one, but only where a pause bears it out.
//
// A Room is wound back whenever a lull is found, so it never hears one. The two that help to find
// lulls are in noise.stet, which is told one of these as `Room.level_for_lulls`:
// - The recent noise follows any level that's held for a moment, so it has a new fan long before
//   the remembered room does. It may also be a drawn-out vowel.
// - The pause level only follows those that are held near the remembered room. A sound whose dips
//   stop there is speech with gaps, and not a fan with lulls.

import ./fluency { is_fluent, stops_at }
import ./levels {
  holds, longest_dip, pause_frames, pauses, rest_frames, spread_db, usual_db, waver_db,
  window_frames,
}
import ./meter { Level }

// What's known of the room. It only ever moves down this list, though a level may change.
type Knowledge =
  // The side may be cutting out all but speech.
  | nothing
  // It has paused without falling to zeros, so it sends its room.
  | sent
  // This is the level in the latest gaps of unbroken, fluent speech. That may have been the room,
  // or just a consonant.
  | guessed(Level)
  | remembered(Level)

pub type Room {
  knowledge: Knowledge = :nothing,
  // The latest levels that had a signal, up to three seconds' worth.
  pub readonly signal: List<Level> = [],
}
  // No more than three seconds are kept.
  claim @signal.size <= 3000 / meter.frame_ms

pub fn Room.new() -> Room { Room {} }

// Returns the remembered room. Until one has been heard that's 0, which is below any signal.
pub fn Room.remembered(self) -> Level {
  if @knowledge is :remembered(level) { level } else { 0 }
}

// Returns whether the side seems to send its room, and not only speech. If so, its zeros are mutes.
pub fn Room.is_sent(self) -> Bool { @knowledge is not :nothing }

// Takes the level of a frame that has a signal, and whether all of the last three seconds had one.
pub fn Room.hear(edit self, level: Level, is_unbroken: Bool) {
  claim @signal == (old @signal + [level]).last_items(@signal.size) and not @signal.is_empty()
  claim if old @remembered() == 0 and level > 0 { @signal.size == min(old @signal.size + 1, 150) }

  // The room is only ever replaced by the quietest of the latest three seconds of signal.
  claim @remembered() == old @remembered()
    or (@signal.size == 150 and @remembered() == @signal.min())

  // Fluent speech never shows a room, or a louder one. Any other three seconds without zeros do.
  claim if fluency.is_speech(@signal) {
    @remembered() <= old @remembered()
  } else if is_unbroken and @signal.size == 150 {
    @remembered() == @signal.min()
  }

  // A quieter room needs three seconds of its own, so that a lull doesn't replace the one we know.
  if @is_above(level) and not @signal.any(earlier => @is_above(earlier)) { @signal.clear() }
  if @signal.size == window_frames { @signal.remove(0) }
  @signal.push(level)

  // Zeros may be a sender cutting out all but speech, so among them it takes a pause to show that
  // there's a room at all.
  if @signal.size < window_frames or not (is_unbroken or is_resting(@signal, pause_frames)) {
    return
  }

  lowest = quietest(@signal)
  if lowest <= @remembered() or not is_fluent(@signal) {
    @knowledge = :remembered(lowest)
  } else if @remembered() == 0 and is_unbroken {
    @guess_from_speech(lowest)
  }
}

// Learns what it can from three seconds of unbroken, fluent speech, which go down to `lowest`.
fn Room.guess_from_speech(edit self, lowest: Level) {
  // The newest levels may be a fade into zeros.
  speech = @signal[..window_frames - longest_dip]
  gaps = quietest(speech)
  if stops_at(speech, gaps) {
    @knowledge = :guessed(gaps)
  } else if not @is_sent() and pauses(@signal, rest_frames, lowest + waver_db) {
    @knowledge = :sent
  }
}

// Takes back this many of the latest levels, which turned out not to be the room's.
pub fn Room.take_back(edit self, frames: Size) { @signal.truncate(max(@signal.size - frames, 0)) }

// Returns the room that lulls in these recent levels are looked for under, or 0 if there's none.
// A guess only counts for as long as they have a pause just there.
pub fn Room.level_for_lulls(self, levels: [Level]) -> Level {
  :guessed(gaps) = @knowledge else return @remembered()
  if [gaps, gaps + usual_db].any(noise => holds(levels, noise, rest_frames, 1)) { gaps } else { 0 }
}

// Returns the room's level under a brief stretch that has ended, if that can be told. It's never
// above the quietest signal of the last three seconds, which is `lowest`.
pub fn Room.level_under(self, stretch: [Level], lowest: Level) -> Level? {
  match @knowledge {
    :nothing | :sent => none
    :guessed(gaps) => {
      level = min(gaps, lowest)
      if pauses(stretch, rest_frames, level + waver_db) { level } else { none }
    }
    // A level that's quieter than the room, and didn't rest, may only be a dip in a word.
    :remembered(level) => if @is_above(lowest) { none } else { min(level, lowest) }
  }
}

// Returns whether the room is too loud for this level to be its noise.
fn Room.is_above(self, level: Level) -> Bool { level <= @remembered() - spread_db }

// Returns whether the last few of these levels are all close to the quietest, as a bare room's are.
// An onset that they rose from counts as one of the earlier levels.
pub fn is_resting(levels: [Level], last: Size, onset: Level? = none) -> Bool {
  ceiling = min(quietest(levels), onset else levels[0]) + spread_db
  levels.last_items(last).all(level => level < ceiling)
}

fn quietest(levels: [Level]) -> Level { levels.min() else panic("no levels have been heard") }
