// One channel's levels, judged as if its lulls had been zeros.
//
// A lull is only known once the sound is back, or once enough of the noise around it has been
// heard. Waiting for that would hold up the totals. So each frame is added to the track at once,
// and the last three seconds are played again whenever one of them turns out differently.

part line_rules

import ./levels { longest_dip, voice_margin_db, window_frames }
import ./lulls { Lulls }
import ./meter { Level }
import ./track { Track, is_between_dips, is_dip }

pub type Line {
  pub readonly track: Track = Track.new(),
  // The track as it was before the frames that may yet turn out to be lulls.
  settled: Track = Track.new(),
  lulls: Lulls = Lulls.new(),
}
  // Between them, `settled` and `lulls` hold the same six seconds as the track.
  claim @settled.frames.size <= 3000 / meter.frame_ms

pub fn Line.new() -> Line {
  claim result.is_valid() and result.track.measured.is_empty()

  Line {}
}

pub fn Line.add(edit self, level: Level) {
  proved require @is_valid()
  claim @is_valid() and @track.measured == old @track.measured + [level]

  if @lulls.levels.size == window_frames {
    oldest = @track.frames[@track.frames.size - window_frames]
    @settled.add(oldest.measured, oldest.is_lull())
    @settled.forget()
  }

  has_found = @lulls.add(level, @track.room.level_for_lulls(@lulls.levels))
  size = @lulls.levels.size
  sure = size - @unfinished()
  spec first = @lulls.first_kept()
  prove @settled.history == @track.history[..first] and @settled.measured == @lulls.history[..first]

  // If nothing was found, only a lull that was unfinished can have changed.
  var from = size - 1
  frames = @track.frames.last_items(size - 1)
  unchanged = if has_found { 0 } else { max(frames.size - longest_dip, 0) }
  for at in unchanged..frames.size {
    invariant from == 0
      or (from == size - 1 and only_hides_lulls(@track, @lulls, first + at, first + sure))

    if frames[at].is_lull() != (@lulls.is_found(at) or at >= sure) { from = 0 }
  }

  if from == 0 { @track = copy @settled }
  spec frames_before = @track.frames.size
  for at in from..size {
    invariant @track.is_valid() and @track.measured == @lulls.history[..first + at]
    invariant @track.frames.size == min(frames_before + at - from, 300)

    @track.add(@lulls.levels[at], is_lull: @lulls.is_found(at) or at >= sure)
  }
}

// Returns how many of the newest frames count as a lull for now. But the frame that's judged next
// may have begun a sound that they end, so it gets the benefit of the doubt if it rose from a dip.
fn Line.unfinished(self) -> Size {
  next = @lulls.levels.first() else return 0
  has_risen =
    @settled.frames.last_items(longest_dip).any(frame => 0 < frame.level <= next - voice_margin_db)
  if has_risen { 0 } else { @lulls.unfinished }
}

// Makes every frame's background final. A lull that the lesson ends in stays one.
pub fn Line.finish(edit self) {
  proved require @is_valid()
  claim @is_valid() and @track.measured == old @track.measured
  claim @track.settled() == @track.history.size

  @track.finish()
}
