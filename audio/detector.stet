// Decides whose own voice is in each frame.

import ../conversation/speech { Voices }
import ./meter { Level }
import ./track { Track, steady_frames }

pub type Detector {
  tutor: Track = Track.new(),
  student: Track = Track.new(),
  // How many of the newest frames haven't been judged, since that depends on what follows them.
  pub readonly waiting: Size = 0,
}

pub fn Detector.new() -> Detector { Detector {} }

// Adds both channels' levels for one frame, and judges the oldest waiting frame if it's ready.
pub fn Detector.add(edit self, tutor: Level, student: Level) -> Voices? {
  @tutor.add(tutor)
  @student.add(student)
  @waiting += 1
  if @waiting < steady_frames { none } else { @judge_next() }
}

// Judges the frames that are still waiting.
pub fn Detector.finish(edit self) -> List<Voices> {
  @tutor.finish()
  @student.finish()
  var judged = List<Voices>()
  while @waiting > 0 { judged.push(@judge_next()) }
  judged
}

fn Detector.judge_next(edit self) -> Voices {
  at = @tutor.frames.size - @waiting
  @waiting -= 1
  Voices { tutor: @tutor.frames[at].is_audible(), student: @student.frames[at].is_audible() }
}
