// Recognizes an echo that only begins once its word has ended.
//
// Loudness can't tell one such echo from the listener saying the word back. But an echo keeps exact
// time, and people seldom do, so it's shown by three words in a row that come back at one delay.

import ./echo { Echo, Match, jitter, match_at, max_delay, measure, overlaps }
import ./meter { frame_ms }
import ./track { Frame }
import ./words { Word }

// The three delays may be this many frames apart.
const max_spread = 40 / frame_ms

// A word's copy follows it at least this closely. One that has rung around a room seldom does less.
const min_correlation = 0.75

// A sound begins after this many frames of quiet, which is more than most gaps between syllables.
const quiet_frames = 6

// An echo that has been shown, and the frame of the lesson in which its third word is over.
data Pending { echo: Echo, from: Int }

pub type Repeats {
  // For each of the last two words, the echoes that its late copies would be. It may have several,
  // since one short word is much like the next.
  earlier: List<Echo> = [],
  latest: List<Echo> = [],
  // The frame of the lesson at which the latest word ended. Each word is offered many times.
  followed_until: Int = 0,
  shown: Pending? = none,
}

pub fn Repeats.new() -> Repeats { Repeats {} }

// Looks for late copies of each new word that has ended by frame `at`, which is frame `now` of the
// lesson.
pub fn Repeats.follow(
  edit self,
  words: [Word],
  known: Echo?,
  source: [Frame],
  target: [Frame],
  at: Size,
  now: Size,
) {
  for word in words {
    if word.end() <= at and now - at + word.start() >= @followed_until {
      @add(late_copies(word, known, source, target), now - at + word.end(), known?.delay else 0)
    }
  }
}

// Takes the copies of the next word. In a steady rhythm, each word may also fit its neighbor's
// echo, so the delay that's nearest to the usual one is chosen.
fn Repeats.add(edit self, take copies: List<Echo>, end: Int, usual_delay: Size) {
  agreed = common_echoes(@earlier, @latest, copies)
  if @shown is none and agreed.min_by(each => (each.delay - usual_delay).abs()) is some(found) {
    @shown = Pending { echo: found, from: end + found.delay + max_spread }
  }

  @earlier = replace(edit @latest, copies)
  @followed_until = end
}

// Returns an echo that three words have shown, once. It waits for the third to finish coming back,
// since that began before the echo was known.
pub fn Repeats.take_shown(edit self, now: Size) -> Echo? {
  shown = try @shown
  if now < shown.from { return none }
  @shown = none
  shown.echo
}

// Returns the echoes that three words have in common. Each is the middle of the three, so that one
// word which the listener did say back can't make it louder.
fn common_echoes(first: [Echo], second: [Echo], third: [Echo]) -> List<Echo> {
  var common = List<Echo>()
  for a in first {
    for b in second {
      for c in third {
        spread = max(max(a.delay, b.delay), c.delay) - min(min(a.delay, b.delay), c.delay)
        if spread > max_spread { continue }
        common.push(Echo {
          delay: middle(a.delay, b.delay, c.delay),
          loss_db: middle(a.loss_db, b.loss_db, c.loss_db),
          source_level: middle(a.source_level, b.source_level, c.source_level),
        })
      }
    }
  }

  common
}

fn middle(a: Int, b: Int, c: Int) -> Int { max(min(a, b), min(max(a, b), c)) }

// Returns what the word's echo would be, for each copy of it that began after it had ended.
fn late_copies(word: Word, known: Echo?, source: [Frame], target: [Frame]) -> List<Echo> {
  // Only one echo is followed, and one that's still there mustn't give way to a punctual student.
  if known is some(leak) and overlaps([word], leak.delay, known, source, target) { return [] }

  // One sound fits the word at many delays, and only its best counts, even if that's too late.
  reach = word.length()
  strengths = List.filled_by(max_delay + reach + 1, delay => {
    // Between zeros, any one syllable would match any other. So most of the word has to be there.
    found = match_at(word.sounds, target, delay)
    if 5 * found.frames >= 3 * word.sounds.size { found.strength() } else { 0.0 }
  })

  min_strength = Match { correlation: min_correlation, frames: word.sounds.size }.strength()
  var copies = List<Echo>()
  for delay in 0..=max_delay {
    nearby = strengths[max(delay - reach, 0)..delay + reach + 1]
    if strengths[delay] <= min_strength or nearby.any(each => each > strengths[delay]) { continue }
    if begins_late(word, target, delay) and measure(word.sounds, target, delay) is some(found) {
      copies.push(found)
    }
  }

  copies
}

// Returns whether what's heard of the word at this delay is a sound that began after it had ended.
// Someone who was talking already is bound to have a syllable that's like the word.
fn begins_late(word: Word, target: [Frame], delay: Size) -> Bool {
  first = word.sounds.first_where(sound => sound.is_heard(target, delay)) else return false
  back = first.at + delay
  lead_in = target[..max(back - jitter, 0)].last_items(quiet_frames)
  back >= word.end_of_heard(target, delay) and not lead_in.any(frame => frame.is_audible())
}
