// Tells a click, such as a keystroke, from a short syllable.
//
// Whole frames can't. A click of 50 ms may touch four, and a soft syllable of 100 ms may only be
// audible in three. So a sound that's as brief as that is timed by the quarters of its frames.

import ./levels { click_frames, quietest_voice, spread_db }
import ./meter { Level, Quarters, quarters_per_frame }
import ./track { Frame }

// A click of 50 ms can touch this many quarters, and the 70 ms beside it fill at least this many.
// Each allows for a quarter in which the meter's filter rings on.
const click_quarters = 12
const quiet_quarters = 12

// A sound is timed by its loud part, since a room's noise wavers widely in 5 ms. That's what is
// close to its peak, or within its range and also clear of the room.
const close_db = 8
const range_db = 25
const clear_db = 15

// A click on top of another sound sticks out by at least this much.
const peak_db = 3

// Returns whether frame `at` is one of at most four audible frames in a row.
pub spec fn is_click_length(frames: [Frame], at: Int) -> Bool {
  not is_quiet(frames, at) and any before in at - 4..at {
    any after in at + 1..=before + 5 { is_quiet(frames, before) and is_quiet(frames, after) }
  }
}

spec fn is_quiet(frames: [Frame], at: Int) -> Bool {
  not (frames.get(at) is some(frame) and frame.is_audible())
}

// A side's frames with each click muted, so that it says nothing about an echo.
pub data ClickFree {
  frames: List<Frame>,
  // Whoever made a click may have made more on top of other sounds. So if there was one, this says
  // which frames are a brief peak.
  peaks: List<Bool>?,
}

// Returns whether frame `at` may still have a click, on top of another sound.
pub fn ClickFree.may_be_click(self, at: Size) -> Bool { @peaks is some(peaks) and peaks[at] }

pub fn without_clicks(frames: [Frame], quarters: [Quarters]) -> ClickFree {
  claim result.frames.size == frames.size
  claim every at, frame in result.frames {
    frame == frames[at]
      or (frame.level == 0 and frame.measured == 0 and is_click_length(frames, at))
  }

  var left = copy frames, is_typing = false
  for at, frame in frames {
    if frame.is_audible() and is_click(frames, quarters, at) {
      left[at] = Frame { level: 0, is_muted: true }
      is_typing = true
    }
  }

  if not is_typing { return ClickFree { frames: left, peaks: none } }
  peaks = List.filled_by(left.size, at => left[at].is_audible() and is_peak(frames, at))
  ClickFree { frames: left, peaks }
}

// Returns whether this frame sticks out from those around it, for no longer than a click does.
fn is_peak(frames: [Frame], at: Size) -> Bool {
  brief_run(frames, at, near => frames[near].level > frames[at].level - peak_db) is not none
}

// Returns whether the sound in frame `at` is a click, with a bare room or zeros around it.
pub fn is_click(frames: [Frame], quarters: [Quarters], at: Size) -> Bool {
  is_click_over_echo(frames, quarters, at, no_echo)
}

fn no_echo(_level: Level, _at: Size) -> Bool { false }

// Does the same where an echo may be around it too. `is_echo` says whether a level in some frame
// could be that.
pub fn is_click_over_echo(
  frames: [Frame],
  quarters: [Quarters],
  at: Size,
  is_echo: pure fn(Level, Size) -> Bool,
) -> Bool {
  run = brief_run(
    frames,
    at,
    near => frames[near].is_audible() and not is_echo(frames[near].level, near),
  )
  (start, end) = run else return false
  peak = peak_of(quarters[start..end])
  is_sharp(quarters, start, end, (level, near) => {
    is_loud(level, peak, frames[near].background) and not is_echo(level, near)
  })
}

// Returns the start and end of the frames around `at` that pass the test, unless they're too many
// for a click.
fn brief_run(frames: [Frame], at: Size, passes: pure fn(Size) -> Bool) -> (Size, Size)? {
  var start = at, end = at + 1
  while end - start <= click_frames and start > 0 and passes(start - 1) { start -= 1 }
  while end - start <= click_frames and end < frames.size and passes(end) { end += 1 }
  if end - start <= click_frames { (start, end) } else { none }
}

fn peak_of(quarters: [Quarters]) -> Level {
  var peak: Level = 0
  for levels in quarters {
    for level in levels { peak = max(peak, level) }
  }

  peak
}

fn is_loud(level: Level, peak: Level, background: Level) -> Bool {
  (level > peak - close_db and level >= background + spread_db)
    or (level > peak - range_db and level >= max(background, quietest_voice) + clear_db)
}

// Returns whether the loud part of the sound in these frames is brief, with none like it nearby.
fn is_sharp(
  quarters: [Quarters],
  start: Size,
  end: Size,
  counts: pure fn(Level, Size) -> Bool,
) -> Bool {
  // The sound's own edges may be in frames that they're too brief to make audible.
  var own = List<Int>(), others = List<Int>()
  reach = 1 + quiet_quarters / quarters_per_frame
  for at in max(start - reach, 0)..min(end + reach, quarters.size) {
    for part, level in quarters[at] {
      if not counts(level, at) { continue }
      quarter = at * quarters_per_frame + part
      if start - 1 <= at <= end { own.push(quarter) } else { others.push(quarter) }
    }
  }

  first = own.first() else return false
  last = own[own.size - 1]
  last - first < click_quarters
    and not others.any(other => first - quiet_quarters <= other <= last + quiet_quarters)
}
