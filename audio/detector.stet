// Decides whose own voice is in each frame.

import ../conversation/speech { Voices }
import ./echo { Echo, Sound }
import ./meter { Level }
import ./track { Track, kept_frames, steady_frames }

// Echoes are measured once in this many frames. That takes in the frames that are still waiting, so
// even the lesson's first sentence has its echo discounted.
const fit_interval = 10

// It goes back this far too. Any earlier frame could be an echo of one that's no longer kept.
const fit_history = kept_frames - steady_frames - echo.longest_echo

// One channel, and how the other leaks into it.
type Side { track: Track = Track.new(), echo: Echo? = none }

fn Side.has_own_voice(self, other: Side, at: Size) -> Bool {
  frame = @track.frames[at]
  if not frame.is_audible() { return false }
  not (@echo is some(leak) and leak.explains(frame.level, other.track.frames, at))
}

// Returns whether frame `at` of the lesson is what this side's known echo predicts.
spec fn Side.is_echo(self, other: Side, at: Int) -> Bool {
  @echo is some(leak)
    and leak.predicts(@track.frame(at).level, other.track.frames, at - @track.first_kept())
}

// Only the other's own voice is compared with this channel. When both sides leak, the rest of what
// they send is an echo of this side, which would spoil the match.
fn Side.measure_echo(edit self, other: Side, at: Size) {
  var sounds = List<Sound>()
  for near in max(at - fit_history, 0)..other.track.frames.size {
    level = other.track.frames[near].level
    if other.has_own_voice(self, near) { sounds.push(Sound { at: near, level }) }
  }

  @echo = echo.revise(@echo, sounds, @track.frames, at)
}

pub type Detector {
  tutor: Side = Side {},
  student: Side = Side {},
  pub readonly judged: Size = 0,
  // How many of the newest frames haven't been judged, since that depends on what follows them.
  pub readonly waiting: Size = 0,
}
  claim @tutor.track.is_valid() and @tutor.track.history.size == @judged + @waiting
  claim @student.track.is_valid() and @student.track.history.size == @judged + @waiting

// Returns whether these may be the voices in frame `at`.
spec fn Detector.allows(self, voices: Voices, at: Int) -> Bool {
  is_fair(voices.tutor, @tutor.track, @student.track, at)
    and is_fair(voices.student, @student.track, @tutor.track, at)
}

// Nobody is credited with their room's noise. A sound that stands out is always heard, unless the
// other side was louder between 1.5 seconds before it and 40 ms after.
spec fn is_fair(is_voice: Bool, own: Track, other: Track, at: Int) -> Bool {
  if is_voice { return not own.is_noise(at) }
  not own.stands_out(at) or any near in 0..other.history.size {
    at - 75 <= near <= at + 2 and other.history[near] > (own.history.get(at) else 0)
  }
}

pub fn Detector.new() -> Detector { Detector {} }

// Returns the levels of the tutor's room and the student's, or 0 for one that hasn't been heard.
pub fn Detector.rooms(self) -> (Level, Level) {
  (@tutor.track.room.level, @student.track.room.level)
}

// Adds both channels' levels for one frame, and judges the oldest waiting frame if it's ready.
// `onsets` has each side's first level after its latest zeros.
pub fn Detector.add(
  edit self,
  tutor: Level,
  student: Level,
  onsets: (Level?, Level?) = (none, none),
) -> Voices? {
  claim (result is not none) == (old @waiting + 1 >= steady_frames)
  claim @judged == old @judged + Int(result is not none)
  claim @judged + @waiting == old (@judged + @waiting) + 1
  claim @tutor.track.history == old @tutor.track.history + [tutor]
  claim @student.track.history == old @student.track.history + [student]
  claim if result is some(voices) { @allows(voices, old @judged) }

  @tutor.track.add(tutor, onsets.0)
  @student.track.add(student, onsets.1)
  @waiting += 1
  if @waiting < steady_frames { none } else { @judge_next() }
}

// Judges the frames that are still waiting.
pub fn Detector.finish(edit self) -> List<Voices> {
  claim result.size == old @waiting
  claim @tutor.track.history == old @tutor.track.history
  claim @student.track.history == old @student.track.history
  claim every at, voices in result { @allows(voices, old @judged + at) }

  @tutor.track.finish()
  @student.track.finish()
  var voices = List<Voices>()
  while @waiting > 0 { voices.push(@judge_next()) }
  voices
}

fn Detector.judge_next(edit self) -> Voices {
  proved require @judged < @tutor.track.settled() and @judged < @student.track.settled()
  claim @judged == old @judged + 1 and @waiting == old @waiting - 1
  claim identical(@tutor.track, old @tutor.track) and identical(@student.track, old @student.track)
  claim @allows(result, old @judged)

  // Nobody is credited with an echo that has been recognized.
  claim not (result.tutor and @tutor.is_echo(@student, old @judged))
  claim not (result.student and @student.is_echo(@tutor, old @judged))

  at = @tutor.track.frames.size - @waiting
  if @judged % fit_interval == 0 {
    @tutor.measure_echo(@student, at)
    @student.measure_echo(@tutor, at)
  }

  @waiting -= 1
  @judged += 1
  Voices { tutor: @tutor.has_own_voice(@student, at), student: @student.has_own_voice(@tutor, at) }
}
