// Follows a stretch, which is a run of frames that have a signal, and what came just before it.
// Mutes, dropouts and lulls all make gaps between stretches.

import ./levels { click_frames, rest_frames, window_frames }
import ./meter { Level }
import ./room { is_resting }

// A new stretch can be a bare room after this many frames, if it has rested for all of them.
const first_rest_frames = 3

// How the sound came back after the latest zeros.
type Onset =
  // It hasn't yet.
  | awaited
  // This was its first level, which may have been in a fade.
  | at(Level)
  // There have been no zeros, or a lull has cut the sound since.
  | unrelated

pub type Stretch {
  // How many of the newest frames in a row have a signal, so this is 0 in a gap.
  pub readonly length: Size = 0,
  onset: Onset = :unrelated,
  // The length of the latest gap, and that of the stretch before it, if it too began after a gap.
  gap: Size = 0,
  previous: Size? = none,
}

pub fn Stretch.new() -> Stretch { Stretch {} }

// Takes the next frame, which is part of a gap if it's zeros or a lull.
pub fn Stretch.add(edit self, measured: Level, is_lull: Bool) {
  if measured == 0 {
    @onset = :awaited
  } else if @onset is :awaited {
    @onset = :at(measured)
  } else if is_lull and @length > 0 {
    @onset = :unrelated
  }

  if measured == 0 or is_lull {
    @end()
    @gap += 1
  } else {
    @length += 1
  }
}

// Ends the stretch, if one is under way.
pub fn Stretch.end(edit self) {
  if @length == 0 { return }
  @previous = if @gap > 0 { @length } else { none }
  (@length, @gap) = (0, 0)
}

// Returns whether one is under way, and is too short to show its own background.
pub fn Stretch.is_brief(self) -> Bool { 0 < @length < window_frames }

// Returns whether it's a bare room by now, given its levels. A sound that rose from a quieter onset
// may be a word, however steady it has been since.
pub fn Stretch.is_at_rest(self, levels: [Level]) -> Bool {
  onset: Level? = if @onset is :at(level) { level } else { none }
  @length >= first_rest_frames and is_resting(levels, rest_frames, onset)
}

// As a stretch begins, returns the length of the one before, if that may have been a click. It has
// to be brief, within the last three seconds, and shorter than the gap after it.
pub fn Stretch.click_before(self) -> Size? {
  click = try @previous
  is_click = click <= click_frames and click < @gap and click + @gap < window_frames
  if @length == 1 and is_click { click } else { none }
}
