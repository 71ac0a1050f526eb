// Recognizes one channel's sound when it leaks into the other.
//
// Echoes reach us through codecs and loudspeakers, which change a waveform but keep the rise and
// fall of its syllables. So this compares levels: the target channel has an echo if its level
// follows the source's, at a fixed delay and some decibels lower.

import ./meter { Level, frames_per_second }
import ./track { Frame }

// A second covers a round trip over a slow connection.
const max_delay = frames_per_second

// A fit needs this many frames of the source's voice, and has to reach this `match_strength`.
const min_evidence = 20
const min_strength = 8.5

// The true delay may be this many frames away from the fitted one.
const jitter = 2

// A room rings on after each sound, and fades by at least this much in each frame.
const fade_db = 2
const tail_frames = 25

// A sound's echo is over within this many frames.
pub const longest_echo = max_delay + tail_frames

// Some sounds leak better than others, so a voice has to be this far above the expected echo.
const margin_db = 6

// The delay is in frames. An echo is always quieter than its source, which is how the two are told
// apart when there's no delay. `source_level` is the median of the sounds whose echo was heard.
pub data Echo { delay: Size, loss_db: Int, source_level: Level }
  where delay <= max_delay and loss_db > 0

// Returns whether this level is what the echo would leave in frame `at`: it's quieter than an
// audible source one delay earlier, and less than 6 dB above what's expected.
pub spec fn Echo.predicts(self, level: Int, source: [Frame], at: Int) -> Bool {
  source.get(at - @delay) is some(sound)
    and sound.is_audible()
    and level < sound.level
    and level < sound.level - @loss_db + 6
}

// Returns whether the echo of the source could by itself be as loud as this level in frame `at`.
pub fn Echo.explains(self, level: Level, source: [Frame], at: Size) -> Bool {
  claim if @predicts(level, source, at) { result }

  // Nobody is silenced unless the other side has just been louder.
  claim if result {
    any near in 0..source.size { at - 75 <= near <= at + 2 and source[near].level > level }
  }

  direct = at - @delay
  for earlier in max(direct - tail_frames, 0)..min(direct + jitter + 1, source.size) {
    faded_db = fade_db * max(direct - jitter - earlier, 0)
    ceiling = source[earlier].level - faded_db - max(@loss_db - margin_db, 0)
    if source[earlier].is_audible() and level < ceiling { return true }
  }

  false
}

// A frame in which the source's own voice is heard.
pub data Sound { at: Size, level: Level }

// Returns what's known at frame `at` of the echo that these sounds leave in the target. A known
// echo is kept unless it's contradicted, since none can be measured in silence or while both people
// talk.
pub fn revise(known: Echo?, sounds: [Sound], target: [Frame], at: Size) -> Echo? {
  if fit(sounds, target) is some(echo) { return echo }

  // Looking ahead here would forget an echo while its last second was still to be judged.
  if known is some(echo) and echo.is_gone(sounds, target[..at]) { none } else { known }
}

fn fit(sounds: [Sound], target: [Frame]) -> Echo? {
  var best: Size? = none, best_strength = min_strength
  for delay in 0..=max_delay {
    strength = match_strength(sounds, target, delay)
    if strength > best_strength { (best, best_strength) = (delay, strength) }
  }

  delay = try best
  var losses = List<Int>(), sources = List<Int>()
  for sound in sounds {
    if target.get(sound.at + delay) is some(heard) and heard.is_audible() {
      losses.push(sound.level - heard.level)
      sources.push(sound.level)
    }
  }

  loss_db = try median(losses)
  if loss_db > 0 { Echo { delay, loss_db, source_level: try median(sources) } } else { none }
}

fn median(values: [Int]) -> Int? { values.sorted().get(values.size / 2) }

// Returns how surely the target follows the sounds at this delay. It's Fisher's z score of their
// levels' correlation, so a few syllables have to match far more closely than a sentence does.
fn match_strength(sounds: [Sound], target: [Frame], delay: Size) -> F64 {
  var n = 0, sum_x = 0, sum_y = 0, sum_xx = 0, sum_yy = 0, sum_xy = 0
  for sound in sounds {
    heard = target.get(sound.at + delay) else break
    (x, y) = (sound.level, heard.level)
    if y == 0 { continue }
    n += 1
    sum_x += x
    sum_y += y
    sum_xx += x * x
    sum_yy += y * y
    sum_xy += x * y
  }

  spread = F64(n * sum_xx - sum_x * sum_x) * F64(n * sum_yy - sum_y * sum_y)
  if n < min_evidence or spread == 0.0 { return 0.0 }

  // A perfect match would score infinity, and then its length wouldn't count.
  correlation = 0.999 * F64(n * sum_xy - sum_x * sum_y) / spread.sqrt()
  correlation.atanh() * F64(n - 3).sqrt()
}

// Returns whether echoes that should have been audible are mostly missing, as they are once someone
// puts on headphones. Speech on top of an echo only makes it louder, so it can't cause this.
fn Echo.is_gone(self, sounds: [Sound], target: [Frame]) -> Bool {
  is_all_zeros = target.all(frame => frame.level == 0)
  var due = 0, missing = 0
  for sound in sounds {
    heard = target.get(sound.at + @delay) else break
    faintest = sound.level - @loss_db - margin_db
    if heard.is_muted or faintest <= heard.background { continue }

    // A noise gate may cut out most of an echo that's still there. So zeros only count if nothing
    // has come through lately, and for a sound as loud as those whose echo did.
    if heard.level == 0 and not (is_all_zeros and sound.level >= @source_level) { continue }
    due += 1
    missing += Int(heard.level < faintest)
  }

  due >= min_evidence and 2 * missing > due
}
