// Recognizes an echo that only begins once its word has ended.
//
// Loudness can't tell one such echo from the listener saying the word back. But an echo keeps exact
// time, and people seldom do, so it's shown by three words in a row that come back at one delay.

import ./clicks { ClickFree }
import ./echo { Echo, Match, Path, jitter, match_at, max_delay, measure, overlaps }
import ./meter { frame_ms }
import ./words { Word }

// The three delays may be this many frames apart.
const max_spread = 40 / frame_ms

// A word's copy follows it at least this closely. One that has rung around a room seldom does less.
const min_correlation = 0.75

// A sound begins after this many frames of quiet, which is more than most gaps between syllables.
const quiet_frames = 6

// An echo that has been shown, and the frame of the lesson in which its third word is over.
data Pending { echo: Echo, from: Int }

// A word, by the frames of the lesson, and the echoes that its late copies would be. It may have
// several, since one short word is much like the next.
pub data Said { start: Int = 0, end: Int = 0, copies: List<Echo> = [] }

pub type Repeats {
  earlier: Said = Said {},
  latest: Said = Said {},
  shown: Pending? = none,
  // Every word that has been followed, after two empty ones.
  pub readonly said: ProofOnly<List<Said>> = proof_only([Said {}, Said {}]),
}
  claim @said.size >= 2 and @said[@said.size - 2] == @earlier and @said[@said.size - 1] == @latest
  // No word is counted twice, though each is offered many times.
  claim every at in 1..@said.size { @said[at - 1].end <= @said[at].start }
  claim if @shown is some(pending) { shows(@said, pending.echo, pending.from) }

// Returns whether three words in a row had come back by frame `now`, within 40 ms of each other and
// of this echo's delay.
pub spec fn shows(said: [Said], echo: Echo, now: Int) -> Bool {
  any at in 2..said.size {
    said[at].end + echo.delay <= now
      and agree(said[at - 2].copies, said[at - 1].copies, said[at].copies, echo)
  }
}

spec fn agree(first: [Echo], second: [Echo], third: [Echo], echo: Echo) -> Bool {
  any soonest in echo.delay - 2..=echo.delay {
    has_delay(first, soonest) and has_delay(second, soonest) and has_delay(third, soonest)
  }
}

spec fn has_delay(copies: [Echo], soonest: Int) -> Bool {
  any each in copies { soonest <= each.delay <= soonest + 2 }
}

pub fn Repeats.new() -> Repeats { Repeats {} }

// Looks for late copies of each new word that has ended by frame `at`, which is frame `now` of the
// lesson.
pub fn Repeats.follow(edit self, words: [Word], known: Echo?, path: Path, at: Size, now: Size) {
  for word in words {
    (start, end) = (now - at + word.start(), now - at + word.end())
    if @latest.end <= start and end <= now {
      copies = late_copies(word, known, path)
      @add(Said { start, end, copies }, usual_delay: known?.delay else 0)
    }
  }
}

// Takes the next word. In a steady rhythm, each word may also fit its neighbor's echo, so the delay
// that's nearest to the usual one is chosen.
fn Repeats.add(edit self, take word: Said, usual_delay: Size) {
  proved require @latest.end <= word.start
  claim @said == old @said + [word]

  agreed = common_echoes(@earlier.copies, @latest.copies, word.copies)
  if @shown is none and agreed.min_by(each => (each.delay - usual_delay).abs()) is some(found) {
    @shown = Pending { echo: found, from: word.end + found.delay + max_spread }
  }

  @said = proof_only(@said + [word])
  @earlier = replace(edit @latest, word)
}

// Returns an echo that three words have shown, once. It waits for the third to finish coming back,
// since that began before the echo was known.
pub fn Repeats.take_shown(edit self, now: Size) -> Echo? {
  claim @said == old @said and if result is some(found) { shows(@said, found, now) }

  shown = try @shown
  if now < shown.from { return none }
  @shown = none
  shown.echo
}

// Returns the echoes that three words have in common. Each is the middle of the three, so that one
// word which the listener did say back can't make it louder.
fn common_echoes(first: [Echo], second: [Echo], third: [Echo]) -> List<Echo> {
  claim every found in result { agree(first, second, third, found) }

  var common = List<Echo>()
  for a in first {
    for b in second {
      for c in third {
        soonest = min(min(a.delay, b.delay), c.delay)
        if max(max(a.delay, b.delay), c.delay) - soonest > max_spread { continue }
        prove has_delay(first, soonest) and has_delay(second, soonest) and has_delay(third, soonest)
        common.push(Echo {
          delay: middle(a.delay, b.delay, c.delay),
          loss_db: middle(a.loss_db, b.loss_db, c.loss_db),
          source_level: middle(a.source_level, b.source_level, c.source_level),
        })
      }
    }
  }

  common
}

fn middle(a: Int, b: Int, c: Int) -> Int { max(min(a, b), min(max(a, b), c)) }

// Returns what the word's echo would be, for each copy of it that began after it had ended.
fn late_copies(word: Word, known: Echo?, path: Path) -> List<Echo> {
  claim every found in result {
    any sound in word.sounds { sound.is_heard(path.target.frames, found.delay) }
  }

  // Only one echo is followed, and one that's still there mustn't give way to a punctual student.
  if known is some(leak) and overlaps([word], leak.delay, known, path) { return [] }

  // One sound fits the word at many delays, and only its best counts, even if that's too late.
  reach = word.length()
  strengths = List.filled_by(max_delay + reach + 1, delay => {
    // Between zeros, any one syllable would match any other. So most of the word has to be there.
    found = match_at(word.sounds, path.target, delay)
    if 5 * found.frames >= 3 * word.sounds.size { found.strength() } else { 0.0 }
  })

  min_strength = Match { correlation: min_correlation, frames: word.sounds.size }.strength()
  var copies = List<Echo>()
  for delay in 0..=max_delay {
    nearby = strengths[max(delay - reach, 0)..delay + reach + 1]
    if strengths[delay] <= min_strength or nearby.any(each => each > strengths[delay]) { continue }
    if not begins_late(word, path.target, delay) { continue }
    if measure(word.sounds, path.target.frames, delay) is some(found) { copies.push(found) }
  }

  copies
}

// Returns whether what's heard of the word at this delay is a sound that began after it had ended.
// Someone who was talking already is bound to have a syllable that's like the word.
fn begins_late(word: Word, target: ClickFree, delay: Size) -> Bool {
  first = word.sounds.first_where(sound => sound.is_heard(target.frames, delay)) else return false
  back = first.at + delay
  if back < word.end_of_heard(target.frames, delay) { return false }

  onset = max(back - jitter, 0)
  for at in max(onset - quiet_frames, 0)..onset {
    if target.frames[at].is_audible() and not target.may_be_click(at) { return false }
  }

  true
}
