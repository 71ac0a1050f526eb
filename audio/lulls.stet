// Finds the lulls in a side's last three seconds, in which its sound briefly fell below its room's
// steady noise. The fades on each side of zeros are lulls too.
//
// A lull would pass for a quieter room, which the real room's noise would then stand out from.

part lulls_rules

import ./levels { longest_dip, lull_frames, quietest_signal, usual_db, waver_db, window_frames }
import ./meter { Level }
import ./noise { Noise, is_more_than_a_word, is_speech_over, is_sustained, next_pause_level }

// A fade takes at most 100 ms.
const fade_frames = 5

pub type Lulls {
  // The last three seconds, and the same with zeros for the lulls that have been found.
  pub readonly levels: List<Level> = [],
  without_lulls: List<Level> = [],
  // How many of the newest frames are a lull if the sound comes back in time.
  pub readonly unfinished: Size = 0,
  noise: Noise = Noise.new(),
  // Every level that has been added, and the room that was remembered just before each.
  pub readonly history: ProofOnly<List<Level>> = proof_only([]),
  rooms: ProofOnly<List<Level>> = proof_only([]),
}
  // No more than three seconds are kept.
  claim @levels.size <= 3000 / meter.frame_ms

pub fn Lulls.new() -> Lulls {
  claim result.is_valid() and result.history.is_empty()

  Lulls {}
}

// Adds the next level, and returns whether it found any more lulls, finished or not.
pub fn Lulls.add(edit self, level: Level, room: Level) -> Bool {
  proved require @is_valid()
  claim @is_valid() and @history == old @history + [level]
  claim every at in 0..old @history.size {
    if (old self).is_lull(at) { @is_lull(at) }
  }

  if @levels.size == window_frames {
    @levels.remove(0)
    @without_lulls.remove(0)
  }

  @levels.push(level)
  @without_lulls.push(level)
  @unfinished = 0
  @history = proof_only(@history + [level])
  @rooms = proof_only(@rooms + [room])
  prove every at in 0..old @history.size {
    if (old self).is_lull(at) { @is_lull(at) }
  }

  @noise.listen(@levels, room)

  // The noise may be the room's, or the recent one, or a new one that's heard now. Each is only
  // tried if something that's not yet in a lull is far enough below it.
  lowest = quietest_signal(@without_lulls) else return false
  usual = room + usual_db
  var has_found = is_below(lowest, usual) and @find_below(usual, room)
  recent = @noise.recent_over(room)
  if is_below(lowest, recent) and @find_below(recent, room) { has_found = true }
  if is_below(lowest, level) and @noise.may_be_new(@levels, room) and @find_below(level, room) {
    @noise.accept(level)
    has_found = true
  }

  has_found
}

// Returns whether this one of `levels` has been found to be in a lull.
pub fn Lulls.is_found(self, at: Size) -> Bool { @without_lulls[at] < @levels[at] }

// Takes the dips below this level for lulls, if it's the steady noise. Returns whether it is.
fn Lulls.find_below(edit self, noise: Int, room: Level) -> Bool {
  proved require @is_valid() and @rooms.last() == room and 0 <= noise <= 121
  proved require noise <= room + 3 or noise >= room + 6
  claim @is_valid() and @history == old @history and @rooms == old @rooms

  if not (has_only_brief_dips(@levels, noise) and @noise.is_under(@levels, noise, room)) {
    return false
  }

  // A dip at either end may be part of a longer one, unless the lesson began with it.
  var first = @levels.find_where(level => not is_below(level, noise)) else return false
  if @levels.size < window_frames { first = 0 }
  last = @levels.find_last_where(level => not is_below(level, noise)) else return false

  for at in first..last {
    if is_below(@levels[at], noise) { @without_lulls[at] = 0 }
  }

  @unfinished = max(@unfinished, @levels.size - 1 - last)
  true
}

// Returns whether this is a signal that's further below the noise than its own wavering goes.
fn is_below(level: Level, noise: Int) -> Bool { 0 < level < noise - waver_db }

fn has_only_brief_dips(levels: [Level], noise: Int) -> Bool {
  claim if result { has_no_long_dip(levels, noise - 3) }

  var end = levels.size
  for at, level in reverse levels {
    invariant at <= end <= min(at + 11, levels.size)

    if is_below(level, noise) {
      if end - at > longest_dip { return false }
      continue
    }

    if end < levels.size and end - at - 1 > fade_frames {
      // The extra frame has to be only partly in the lull.
      is_partial = max(levels[at + 1], levels[end - 1]) >= noise - 2 * waver_db
      if end - at - 1 > lull_frames and not is_partial { return false }

      // Beside zeros, it's either a lull that a mute cut into, or a quieter room around a word.
      if (level == 0 or levels[end] == 0) and not is_more_than_a_word(levels, noise) {
        return false
      }
    }

    end = at
  }

  true
}
