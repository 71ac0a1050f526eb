// Recognizes one channel's sound when it leaks into the other.
//
// Echoes reach us through codecs and loudspeakers, which change a waveform but keep the rise and
// fall of its syllables. So this compares levels: the target channel has an echo if its level
// follows the source's, at a fixed delay and some decibels lower.
//
// A word that's said back follows it just as well. So this only recognizes an echo that begins
// while its source is still speaking, and leaves later ones to repeats.stet.

import ./clicks { ClickFree }
import ./meter { Level, frames_per_second }
import ./track { Frame }
import ./words { Sound, Word, is_speaking, words_of }

// A second covers a round trip over a slow connection.
pub const max_delay = frames_per_second

// A fit needs this many frames of the source's voice, and has to reach this `strength`.
const min_evidence = 20
const min_strength = 8.5

// A word that reaches this strength has come back, though that's too little to show an echo.
const min_word_strength = 4.5

// The true delay may be this many frames away from the fitted one.
pub const jitter = 2

// A room rings on after each sound, and fades by at least this much in each frame.
const fade_db = 2
const tail_frames = 25

// A sound's echo is over within this many frames.
pub const longest_echo = max_delay + tail_frames

// Some sounds leak better than others, so a voice has to be this far above the expected echo.
const margin_db = 6

// Someone who is speaking just before and after a frame probably is in it too. So they need only be
// this far above what the echo's jitter and ringing could leave there.
const mid_speech_margin_db = 3

// One direction in which sound may leak, from the source's side into the target's microphone.
pub data Path { source: ClickFree, target: ClickFree }

pub fn Path.reversed(take self) -> Path { Path { source: take @target, target: take @source } }

// The delay is in frames. An echo is always quieter than its source, which is how the two are told
// apart when there's no delay. `source_level` is the median of the sounds whose echo was heard.
pub data Echo { delay: Size, loss_db: Int, source_level: Level }
  where delay <= max_delay and loss_db > 0

// Returns whether this level is what the echo would leave in frame `at`: it's quieter than the
// source's voice or room one delay earlier, and less than 6 dB above what's expected.
pub spec fn Echo.predicts(self, level: Int, source: [Frame], at: Int) -> Bool {
  source.get(at - @delay) is some(sound)
    and level < sound.measured
    and level < sound.measured - @loss_db + 6
}

// Returns whether the echo of the source could by itself be as loud as this level in frame `at`.
// The source's room leaks as its voice does, and isn't steady in the target if the source mutes.
pub fn Echo.explains(
  self,
  level: Level,
  source: [Frame],
  at: Size,
  is_mid_speech: Bool = false,
) -> Bool {
  claim if @predicts(level, source, at) { result }

  // Nobody is silenced unless the other side has just been louder.
  claim if result {
    any near in 0..source.size { at - 75 <= near <= at + 2 and source[near].measured > level }
  }

  direct = at - @delay
  for earlier in max(direct - tail_frames, 0)..min(direct + jitter + 1, source.size) {
    faded_db = fade_db * max(direct - jitter - earlier, 0)
    spare_db = if is_mid_speech and earlier != direct { mid_speech_margin_db } else { margin_db }
    ceiling = source[earlier].measured - faded_db - max(@loss_db - spare_db, 0)
    if level < ceiling { return true }
  }

  false
}

// Returns whether one of the sounds has something audible this many frames after it, at a moment
// when the source is still speaking.
pub spec fn is_heard_during(sounds: [Sound], target: [Frame], delay: Int) -> Bool {
  any sound in sounds {
    at = sound.at + delay
    target.get(at) is some(heard) and heard.is_audible() and is_speaking(sounds, at)
  }
}

// Returns what's known at frame `at` of the echo that these sounds of the source leave in the
// target. A known echo is kept unless it's contradicted, since none can be measured in silence or
// while both people talk.
pub fn revise(known: Echo?, sounds: [Sound], path: Path, at: Size) -> Echo? {
  // What's only heard after the source has stopped never shows an echo, or changes one.
  claim if result is some(found) {
    found == known or is_heard_during(sounds, path.target.frames, found.delay)
  }

  words = words_of(sounds)
  if fit(sounds, words, known, path) is some(echo) { return echo }
  echo = try known

  // A word that comes back late doesn't end the echo by being softer than it was.
  if words.any(word => word.length() <= echo.delay and comes_back(word, path.target, echo.delay)) {
    return echo
  }

  // Looking ahead here would forget an echo while its last second was still to be judged.
  if echo.is_gone(sounds, path.target.frames[..at]) { none } else { echo }
}

// Returns the echo that fits best, of those that begin while their source is still speaking.
fn fit(sounds: [Sound], words: [Word], known: Echo?, path: Path) -> Echo? {
  proved require every word in words { word.is_among(sounds) }
  claim if result is some(found) { is_heard_during(sounds, path.target.frames, found.delay) }

  prove every word in words {
    every last in word.sounds {
      every at in word.start()..=last.at { is_speaking(sounds, at) }
    }
  } by {
    word.is_unbroken(sounds)
  }

  var best: Size? = none, best_strength = min_strength
  for delay in 0..=max_delay {
    invariant if best is some(chosen) { is_heard_during(sounds, path.target.frames, chosen) }

    found = match_at(sounds, path.target, delay)
    if found.frames < min_evidence or found.strength() <= best_strength { continue }
    if overlaps(words, delay, known, path) {
      (best, best_strength) = (delay, found.strength())
    } else if known is some(echo) and echo.is_near(delay) {
      // Late sounds can't change the known echo, but another delay has to fit better than they do.
      (best, best_strength) = (none, found.strength())
    }
  }

  measure(sounds, path.target.frames, try best)
}

fn Echo.is_near(self, delay: Size) -> Bool { (delay - @delay).abs() <= jitter }

// Returns whether a word began to come back at this delay while the source was still speaking it,
// or speaking another that came back too.
pub fn overlaps(words: [Word], delay: Size, known: Echo?, path: Path) -> Bool {
  claim if result {
    any word in words {
      any sound in word.sounds {
        sound.is_heard(path.target.frames, delay) and any spoken in words {
          any last in spoken.sounds { spoken.start() <= sound.at + delay <= last.at }
        }
      }
    }
  }

  for word in words {
    back = back_from(word, delay, known, path) else continue
    for spoken in words {
      is_during = spoken.start() <= back < spoken.end_of_heard(path.target.frames, delay)
      if is_during and comes_back(spoken, path.target, delay) { return true }
    }
  }

  false
}

// Returns the frame in which the word began to come back at this delay, if it did. Its known echo
// at another delay may run on into the listener's answer, and isn't the beginning of that.
fn back_from(word: Word, delay: Size, known: Echo?, path: Path) -> Size? {
  claim if result is some(at) {
    any sound in word.sounds {
      sound.at + delay == at and sound.is_heard(path.target.frames, delay)
    }
  }

  Path { source, target } = path
  if not comes_back(word, target, delay) { return none }
  has_other =
    known is some(echo) and not echo.is_near(delay) and comes_back(word, target, echo.delay)
  other = if has_other { known } else { none }
  for sound in word.sounds {
    if not sound.is_heard(target.frames, delay) { continue }
    at = sound.at + delay
    level = target.frames[at].level
    if not (other is some(echo) and echo.explains(level, source.frames, at)) { return at }
  }

  none
}

fn comes_back(word: Word, target: ClickFree, delay: Size) -> Bool {
  match_at(word.sounds, target, delay).strength() > min_word_strength
}

// Returns the echo that these sounds have at this delay, or none if it's no quieter than they are.
pub fn measure(sounds: [Sound], target: [Frame], delay: Size) -> Echo? {
  var losses = List<Int>(), sources = List<Int>()
  for sound in sounds {
    if target.get(sound.at + delay) is some(heard) and heard.is_audible() {
      losses.push(sound.level - heard.level)
      sources.push(sound.level)
    }
  }

  loss_db = try median(losses)
  if loss_db > 0 { Echo { delay, loss_db, source_level: try median(sources) } } else { none }
}

fn median(values: [Int]) -> Int? { values.sorted().get(values.size / 2) }

// How closely the target's levels follow the source's, and in how many frames both had a signal.
pub data Match { correlation: F64, frames: Size }

// Returns how surely they follow. It's Fisher's z score of their correlation, so a few syllables
// have to match far more closely than a sentence does.
pub fn Match.strength(self) -> F64 {
  // A perfect match would score infinity, and then its length wouldn't count.
  if @frames <= 3 { 0.0 } else { (0.999 * @correlation).atanh() * F64(@frames - 3).sqrt() }
}

// Clicks on top of an echo would spoil its match, so this is tried without any that may be there.
pub fn match_at(sounds: [Sound], target: ClickFree, delay: Size) -> Match {
  all = sums_of(sounds, target.frames, delay, counts: _ => true)
  whole = all.to_match()
  peaks = target.peaks else return whole

  // This slice is all of the frames, and only saves checking each index twice.
  of_peaks = sums_of(sounds, target.frames[..peaks.size], delay, counts: at => peaks[at])
  if of_peaks.n == 0 { return whole }

  rest = all.minus(of_peaks).to_match()
  if rest.strength() > whole.strength() { rest } else { whole }
}

// What it takes to correlate n levels of the source, x, with those of the target, y.
type Sums { n: Int, x: Int, y: Int, xx: Int, yy: Int, xy: Int }

// Pairs the sounds with the target's signal, in the frames that count.
fn sums_of(sounds: [Sound], target: [Frame], delay: Size, counts: pure fn(Size) -> Bool) -> Sums {
  var n = 0, x = 0, y = 0, xx = 0, yy = 0, xy = 0
  for sound in sounds {
    heard = target.get(sound.at + delay) else break
    if not counts(sound.at + delay) or heard.level == 0 { continue }
    n += 1
    x += sound.level
    y += heard.level
    xx += sound.level * sound.level
    yy += heard.level * heard.level
    xy += sound.level * heard.level
  }

  Sums { n, x, y, xx, yy, xy }
}

fn Sums.minus(self, part: Sums) -> Sums {
  Sums { n, x, y, xx, yy, xy } = part
  Sums { n: @n - n, x: @x - x, y: @y - y, xx: @xx - xx, yy: @yy - yy, xy: @xy - xy }
}

fn Sums.to_match(self) -> Match {
  spread = F64(@n * @xx - @x * @x) * F64(@n * @yy - @y * @y)
  correlation = if spread == 0.0 { 0.0 } else { F64(@n * @xy - @x * @y) / spread.sqrt() }
  Match { correlation, frames: @n }
}

// Returns whether echoes that should have been audible are mostly missing, as they are once someone
// puts on headphones. Speech on top of an echo only makes it louder, so it can't cause this.
fn Echo.is_gone(self, sounds: [Sound], target: [Frame]) -> Bool {
  is_all_zeros = target.all(frame => frame.level == 0 and not frame.is_muted)
  var due = 0, missing = 0
  for sound in sounds {
    heard = target.get(sound.at + @delay) else break
    faintest = sound.level - @loss_db - margin_db
    if heard.is_muted or faintest <= heard.background { continue }

    // A noise gate may cut out most of an echo that's still there. So zeros only count if nothing
    // has come through lately, and for a sound as loud as those whose echo did.
    if heard.level == 0 and not (is_all_zeros and sound.level >= @source_level) { continue }
    due += 1
    missing += Int(heard.level < faintest)
  }

  due >= min_evidence and 2 * missing > due
}
