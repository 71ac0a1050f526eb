// Decides which levels are a side's steady noise, so that brief dips below them are lulls.
//
// Fluent speech dips briefly too, between its syllables. But noise keeps to one level between its
// dips, while syllables rise, fall and differ. A remembered room needs little evidence of that. A
// new one needs more, since mistaking speech for a room would silence it.
//
// room.stet says how the two levels here relate to the room's. Below, `room` is always
// `Room.level_for_lulls`.

part noise_rules, survey

import ./levels { holds, holds_from, longest_dip, quietest_signal, waver_db, window_frames }
import ./meter { Level }

// A syllable doesn't keep within 1 dB of one level for this many frames in a row, or within 2 dB
// for the second number, as a noise that wavers more does.
const hold_frames = 15
const loose_hold_frames = 25

// A level is worth surveying as a new noise once it has lasted this long.
const new_noise_frames = 5

// A pause has at least this many steady frames.
const pause_steady = 8

// A voice at its usual strength is this far above the noise.
const clear_db = 18

// Two rooms are different if they're this far apart.
const apart_db = 6

pub type Noise {
  // The level that the side last held or stayed down at, or 0.
  recent: Level = 0,
  // The level that it last held in a pause, or 0. That's one close to its room, or else the first.
  pub readonly pause_level: Level = 0,
}

pub fn Noise.new() -> Noise { Noise {} }

// Takes the last three seconds, each time that a level has been added to them.
pub fn Noise.listen(edit self, levels: [Level], room: Level) {
  claim @pause_level == next_pause_level(old @pause_level, levels, room)

  if @recent == 0 { @recent = room }

  last = levels.last_items(longest_dip + 1)
  level = (last.sum() + last.size / 2) / last.size
  is_holding = holds(levels.last_items(hold_frames), level, hold_frames, 1)
    or holds(levels.last_items(loose_hold_frames), level, loose_hold_frames, 2)
  if level > waver_db and is_holding {
    @recent = level
    if (room == 0 and @pause_level == 0) or (level - room).abs() < apart_db { @pause_level = level }
  } else if last.all(each => 0 < each < @recent - waver_db) {
    @recent = last.min() else level
  }
}

// Returns the recent noise. If that's the same room, a lull still has to be below the room.
pub fn Noise.recent_over(self, room: Level) -> Level {
  if @recent < room + apart_db { min(@recent, room + waver_db) } else { @recent }
}

// Returns whether the newest level has lasted for a moment, and isn't a noise that we know.
pub fn Noise.may_be_new(self, levels: [Level], room: Level) -> Bool {
  level = levels[levels.size - 1]
  level >= room + apart_db
    and level != @recent
    and levels.last_items(new_noise_frames).all(each => is_near(each, level))
}

// Remembers a level that turned out to be the noise, though it wasn't held for long.
pub fn Noise.accept(edit self, level: Level) { @recent = level }

// Returns whether `noise` is the steady noise under these levels, whose dips below it are all
// brief.
pub fn Noise.is_under(self, levels: [Level], noise: Int, room: Level) -> Bool {
  claim if result and noise - 3 > room {
    is_sustained(levels, noise) and not is_speech_over(levels, noise, @pause_level)
  }

  heard = survey(levels, noise)
  if noise - waver_db <= room {
    if heard.is_bare() { return true }

    // Speech since a longer dip is over a quieter room, which may not have been heard yet.
    return @recent >= noise - apart_db and heard.may_be_over_noise()
  }

  heard.shows_new_noise(noise) and not @is_voice_over_room(levels, noise, heard)
}

// Returns whether this sound only dips as far as the pause level, as a drawn-out voice does.
// A fan's lulls could happen to end there too, so it's believed if it's alone and not much louder.
fn Noise.is_voice_over_room(self, levels: [Level], noise: Int, heard: Survey) -> Bool {
  lowest = quietest_signal(levels) else return false
  if @pause_level == 0 or noise < @pause_level + apart_db or lowest < @pause_level - waver_db {
    return false
  }

  not heard.is_bare() or (lowest <= @pause_level + waver_db and noise > @pause_level + clear_db)
}

// Returns whether these levels have more than one soft word that happens to be as loud as `noise`.
pub fn is_more_than_a_word(levels: [Level], noise: Int) -> Bool {
  count_steady(levels, noise) >= pause_steady or levels.any(level => level >= noise + clear_db)
}

fn is_near(level: Int, other: Int) -> Bool { other - 1 <= level <= other + 1 }

// Counts the frames that are within 1 dB of both the noise and the frame before.
fn count_steady(levels: [Level], noise: Int) -> Int {
  claim result == steady_before(levels, levels.size, noise)

  var count = 0
  for at, level in levels {
    count += Int(at > 0 and is_near(level, noise) and is_near(level, levels[at - 1]))
  }

  count
}
