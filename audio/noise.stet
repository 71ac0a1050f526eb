// Decides which levels are a side's steady noise, so that brief dips below them are lulls.
//
// Fluent speech dips briefly too, between its syllables. But noise keeps to one level between its
// dips, while syllables rise, fall and differ. A remembered room needs little evidence of that. A
// new one needs more, since mistaking speech for a room would silence it.

part noise_rules

import ./levels { holds, holds_from, longest_dip, quietest_signal, waver_db, window_frames }
import ./meter { Level }

// A syllable doesn't keep within 1 dB of one level for this many frames in a row, or within 2 dB
// for the second number, as a noise that wavers more does.
const hold_frames = 15
const loose_hold_frames = 25

// Two syllables don't have this many steady frames between them.
const min_steady = 22

// A pause has at least this many.
const pause_steady = 8

// How far above the noise its own peaks reach, and a voice, and a voice at its usual strength.
const bare_db = 4
const voice_db = 10
const clear_db = 18

// Two rooms are different if they're this far apart.
const apart_db = 6

// This is -34 dBFS. A sound that's as loud is more likely to be a voice than a room.
const voice_level = 56

pub type Noise {
  // The level that the side last held or stayed down at, or 0.
  latest: Level = 0,
  // The level that it last held while that was also its room's, or 0.
  pub readonly bare_room: Level = 0,
}

pub fn Noise.new() -> Noise { Noise {} }

// Takes the last three seconds, each time that a level has been added to them.
pub fn Noise.listen(edit self, levels: [Level], room: Level) {
  claim @bare_room == next_known_room(old @bare_room, levels, room)

  if @latest == 0 { @latest = room }

  last = levels.last_items(longest_dip + 1)
  level = (last.sum() + last.size / 2) / last.size
  is_holding = holds(levels.last_items(hold_frames), level, hold_frames, 1)
    or holds(levels.last_items(loose_hold_frames), level, loose_hold_frames, 2)
  if level > waver_db and is_holding {
    @latest = level
    if (room == 0 and @bare_room == 0) or (level - room).abs() < apart_db { @bare_room = level }
  } else if last.all(each => 0 < each < @latest - waver_db) {
    @latest = last.min() else level
  }
}

// Returns the level that was last held. If that was the same room, a lull has to be below the room.
pub fn Noise.held(self, room: Level) -> Level {
  if @latest < room + apart_db { min(@latest, room + waver_db) } else { @latest }
}

// Returns whether the newest level has lasted for a moment, and isn't a noise that we know.
pub fn Noise.may_be_new(self, levels: [Level], room: Level) -> Bool {
  level = levels[levels.size - 1]
  level >= room + apart_db
    and level != @latest
    and levels.last_items(5).all(each => is_near(each, level))
}

// Remembers a level that turned out to be the noise, though it wasn't held for long.
pub fn Noise.accept(edit self, level: Level) { @latest = level }

// Returns whether `noise` is the steady noise under these levels, whose dips below it are all
// brief.
pub fn Noise.is_under(self, levels: [Level], noise: Int, room: Level) -> Bool {
  claim if result and noise - 3 > room {
    is_held(levels, noise) and not is_speech_over(levels, noise, @bare_room)
  }

  heard = survey(levels, noise)
  if noise - waver_db <= room {
    if heard.is_bare() { return true }

    // Speech since a longer dip is over a quieter room, which may not have been heard yet.
    return @latest >= noise - apart_db and heard.may_be_over_noise()
  }

  heard.shows_new_noise(noise) and not @is_voice_over_room(levels, noise, heard)
}

// Returns whether this sound only dips as far as a room that we know, as a drawn-out voice does.
// A fan's lulls could happen to end there too, so it's believed if it's alone and not much louder.
fn Noise.is_voice_over_room(self, levels: [Level], noise: Int, heard: Survey) -> Bool {
  lowest = quietest_signal(levels) else return false
  if @bare_room == 0 or noise < @bare_room + apart_db or lowest < @bare_room - waver_db {
    return false
  }

  not heard.is_bare() or (lowest <= @bare_room + waver_db and noise > @bare_room + clear_db)
}

// Returns whether these levels have more than one soft word that happens to be as loud as `noise`.
pub fn is_more_than_a_word(levels: [Level], noise: Int) -> Bool {
  count_steady(levels, noise) >= pause_steady or levels.any(level => level >= noise + clear_db)
}

// What some levels are like if they're taken for a noise with lulls, which cut them into pieces.
data Survey {
  peak_db: Int,
  is_held: Bool,
  steady_frames: Int,
  pieces: Size,
  piece_frames: Size = 0,
  // The pieces that aren't the noise alone. A phrase comes to rest at it, and a syllable doesn't.
  phrases: Size = 0,
  syllables: Size = 0,
  // The dips that have the noise on both sides.
  dips_in_noise: Size = 0,
}

fn survey(levels: [Level], noise: Int) -> Survey {
  claim if result.is_held or result.steady_frames >= min_steady { is_held(levels, noise) }
  claim every level in levels { level <= noise + result.peak_db }

  // A shorter piece is all edge, and says nothing of its level.
  pieces = levels.split_where(level => level < noise - waver_db).filter(piece => piece.size > 3)
  var heard = Survey {
    peak_db: (levels.max() else 0) - noise,
    is_held: holds(levels, noise, hold_frames, 1) or holds(levels, noise, loose_hold_frames, 2),
    steady_frames: count_steady(levels, noise),
    pieces: pieces.size,
  }

  for at, piece in pieces {
    heard.piece_frames += piece.size
    if at > 0 {
      edges = pieces[at - 1].last_items(6) + piece.first_items(6)
      heard.dips_in_noise += Int(edges.all(level => level < noise + waver_db))
    }

    // The noise alone is within 1 dB of its level on average.
    if piece.sum(level => level - noise).abs() <= piece.size { continue }

    // The lesson's first frames have no earlier noise to be judged by, if they sink into a lull.
    if at == 0 and levels.size < window_frames and sinks_from(piece, noise) { continue }
    steady = count_steady(piece, noise)
    if steady >= pause_steady or (steady >= 2 and piece.any(level => level >= noise + voice_db)) {
      heard.phrases += 1
    } else {
      heard.syllables += 1
    }
  }

  heard
}

// Returns whether the piece begins at the noise and never rises, as a syllable would.
fn sinks_from(piece: [Level], noise: Int) -> Bool {
  is_near(piece[0], noise) and piece.reversed().is_sorted()
}

fn Survey.is_bare(self) -> Bool { @peak_db <= bare_db }

// Soft speech that dips below a room at every syllable, and seldom rests at it, is over a quieter
// one. Clear speech is heard either way.
fn Survey.may_be_over_noise(self) -> Bool {
  @peak_db >= clear_db or @syllables <= @phrases or @piece_frames >= hold_frames * @pieces
}

fn Survey.shows_new_noise(self, noise: Int) -> Bool {
  if noise >= voice_level {
    return @is_held and @is_bare() and @syllables + @phrases == 0
  }

  is_steady = @steady_frames >= min_steady
  if @peak_db < voice_db {
    // Syllables that all have one level are still brief and rounded.
    is_flat = @piece_frames >= 9 * @pieces or 3 * @steady_frames >= 2 * @piece_frames
    return is_steady and is_flat and @syllables == 0 and (@phrases == 0 or @is_held)
  }

  // A line that has many lulls under speech has them in the pauses too.
  (@is_held or (is_steady and @dips_in_noise >= 2))
    and @pieces <= 3 + 4 * @dips_in_noise
    and @syllables <= @phrases + 1
}

fn is_near(level: Int, other: Int) -> Bool { other - 1 <= level <= other + 1 }

// Counts the frames that are within 1 dB of both the noise and the frame before.
fn count_steady(levels: [Level], noise: Int) -> Int {
  claim result == steady_before(levels, levels.size, noise)

  var count = 0
  for at, level in levels {
    count += Int(at > 0 and is_near(level, noise) and is_near(level, levels[at - 1]))
  }

  count
}
