// Takes some levels for a noise with lulls, which cut them into pieces, and says how well that
// fits.

part of noise

// A piece of up to this many frames is all edge, and says nothing of its level.
const edge_frames = 3

// A dip is in the noise if this many frames on each side of it are.
const beside_dip_frames = 6

// Two syllables don't have this many steady frames between them.
const min_steady = 22

// Syllables that all have one level are still brief and rounded. So noise has pieces that last this
// long on average, or else is steady for two thirds of them.
const flat_piece_frames = 9

// A line that has many lulls under speech has them in the pauses too, and the gaps between
// syllables don't. So a few pieces may be chance, but each few more need a dip that's in the noise.
const chance_pieces = 3
const pieces_per_dip_in_noise = 4

// How far above the noise its own peaks reach, and a voice.
const bare_db = 4
const voice_db = 10

// This is -34 dBFS. A sound that's as loud is more likely to be a voice than a room.
const voice_level = 56

// A phrase is speech that comes to rest at the noise, and a syllable doesn't.
type PieceKind = noise | phrase | syllable

data Survey {
  // How far the loudest frame is above the noise.
  peak_db: Int,
  // Whether the noise is held for longer than a syllable could be.
  is_held: Bool,
  steady_frames: Int,
  pieces: Size,
  piece_frames: Int,
  phrases: Size,
  syllables: Size,
  dips_in_noise: Size,
}

fn survey(levels: [Level], noise: Int) -> Survey {
  claim if result.is_held or result.steady_frames >= min_steady { is_sustained(levels, noise) }
  claim every level in levels { level <= noise + result.peak_db }

  pieces =
    levels.split_where(level => level < noise - waver_db).filter(piece => piece.size > edge_frames)
  kinds = List.filled_by(pieces.size, at => {
    kind_of(pieces[at], noise, opens_lesson: at == 0 and levels.size < window_frames)
  })

  Survey {
    peak_db: (levels.max() else 0) - noise,
    is_held: holds(levels, noise, hold_frames, 1) or holds(levels, noise, loose_hold_frames, 2),
    steady_frames: count_steady(levels, noise),
    pieces: pieces.size,
    piece_frames: pieces.sum(piece => piece.size),
    phrases: kinds.count(kind => kind is :phrase),
    syllables: kinds.count(kind => kind is :syllable),
    dips_in_noise: count_dips_in_noise(pieces, noise),
  }
}

fn kind_of(piece: [Level], noise: Int, opens_lesson: Bool) -> PieceKind {
  // The noise alone is within 1 dB of its level on average. At the lesson's start there may be too
  // little of it for that before it sinks into a lull.
  if piece.sum(level => level - noise).abs() <= piece.size { return :noise }
  if opens_lesson and sinks_from(piece, noise) { return :noise }

  // Beside a real voice, even a moment at the noise is a rest.
  steady = count_steady(piece, noise)
  is_resting =
    steady >= pause_steady or (steady >= 2 and piece.any(level => level >= noise + voice_db))
  if is_resting { :phrase } else { :syllable }
}

// Returns whether the piece begins at the noise and never rises, as a syllable would.
fn sinks_from(piece: [Level], noise: Int) -> Bool {
  is_near(piece[0], noise) and piece.reversed().is_sorted()
}

// Counts the dips between these pieces that have the noise on both sides.
fn count_dips_in_noise(pieces: [[Level]], noise: Int) -> Size {
  var count = 0
  for at in 1..pieces.size {
    sides = [
      pieces[at - 1].last_items(beside_dip_frames),
      pieces[at].first_items(beside_dip_frames),
    ]
    count += Int(sides.all(side => side.all(level => level < noise + waver_db)))
  }

  count
}

fn Survey.is_bare(self) -> Bool { @peak_db <= bare_db }

// Soft speech that dips below a room at every syllable, and seldom rests at it, is over a quieter
// one. Clear speech is heard either way.
fn Survey.may_be_over_noise(self) -> Bool {
  @peak_db >= clear_db or @syllables <= @phrases or @piece_frames >= hold_frames * @pieces
}

// Returns whether there's enough evidence for a noise that's louder than the room.
fn Survey.shows_new_noise(self, noise: Int) -> Bool {
  if noise >= voice_level {
    @is_held and @is_bare() and @syllables + @phrases == 0
  } else if @peak_db < voice_db {
    @shows_noise_alone()
  } else {
    @shows_noise_under_speech()
  }
}

fn Survey.shows_noise_alone(self) -> Bool {
  is_flat = @piece_frames >= flat_piece_frames * @pieces or 3 * @steady_frames >= 2 * @piece_frames
  @steady_frames >= min_steady and is_flat and @syllables == 0 and (@phrases == 0 or @is_held)
}

// Lulls may have cut the pauses too short to be held, and then two of them have to show that.
fn Survey.shows_noise_under_speech(self) -> Bool {
  (@is_held or (@steady_frames >= min_steady and @dips_in_noise >= 2))
    and @pieces <= chance_pieces + pieces_per_dip_in_noise * @dips_in_noise
    and @syllables <= @phrases + 1
}
