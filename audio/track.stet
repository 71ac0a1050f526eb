// One channel's recent levels, and the background noise under each of them.
//
// A frame's background is the highest level that the channel stays at or above for some three
// seconds around it. Speech dips to the room's level more often than that, and steady noise
// doesn't. Since this looks ahead as well as back, a fan that starts or stops is followed from
// that very frame.

import ./meter { Level, frames_per_second }

// A frame's background is final once this many frames, including itself, have been added.
pub const steady_frames = 3 * frames_per_second

// A track remembers this many frames, which is as far behind a final frame as ahead of it.
pub const kept_frames = 2 * steady_frames

// A sound has to be this far above the background to be a voice.
const voice_margin_db = 10

// Nothing below -60 dBFS is a voice, however clean the channel is.
const quietest_voice = 30

pub data Frame { level: Level, background: Level = 0 }

pub fn Frame.is_audible(self) -> Bool {
  @level >= max(@background + voice_margin_db, quietest_voice)
}

pub type Track { pub readonly frames: List<Frame> = [] }

pub fn Track.new() -> Track { Track {} }

pub fn Track.add(edit self, level: Level) {
  if @frames.size == kept_frames { @frames.remove(0) }
  @frames.push(Frame { level })
  if @frames.size >= steady_frames {
    raise_background(edit @frames[@frames.size - steady_frames..])
  }
}

// Makes every frame's background final. A lesson that's shorter than three seconds is taken whole.
pub fn Track.finish(edit self) {
  if @frames.size < steady_frames { raise_background(edit @frames) }
}

fn raise_background(edit frames: [Frame]) {
  quietest = steady_level(frames)
  for edit frame in frames { frame.background = max(frame.background, quietest) }
}

// Frames with no signal are passed over, or each lost packet would make the room's noise sound like
// speech. But where over a third have none, the channel is muted or its sender cuts out all but
// speech, so the rest say nothing about the room.
fn steady_level(frames: [Frame]) -> Level {
  var quietest: Level = 0, with_signal = 0
  for frame in frames {
    if frame.level == 0 { continue }
    if with_signal == 0 or frame.level < quietest { quietest = frame.level }
    with_signal += 1
  }

  if 3 * with_signal >= 2 * frames.size { quietest } else { 0 }
}
