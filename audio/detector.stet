// Decides whose own voice is in each frame.
//
// An audible frame is a voice by itself if it's above the known echo and isn't a click. Failing
// that, it may still be part of a voice that it runs into. Both go by the frames as they are, while
// the echo is measured without either side's clicks.

part detector_rules

import ../conversation/speech { Voices, shortest_sound_ms }
import ./clicks { ClickFree, is_click, is_click_length, is_click_over_echo }
import ./echo { Echo, Path }
import ./levels { window_frames }
import ./line { Line }
import ./meter { Level, Loudness, Quarters, frame_ms }
import ./repeats { Repeats }
import ./track { Frame, Track, kept_frames }
import ./words { Sound, words_of }

// Echoes are measured once in this many frames. That takes in the frames that are still waiting, so
// even the lesson's first sentence has its echo discounted.
const fit_interval = 10

// It goes back this far too. Any earlier frame could be an echo of one that's no longer kept.
const fit_history = kept_frames - window_frames - echo.longest_echo

// A word lasts about this long.
const word_frames = 25

// One channel, and how the other leaks into it.
type Side {
  line: Line = Line.new(),
  // The quarters of each of the track's frames.
  quarters: List<Quarters> = [],
  echo: Echo? = none,
  repeats: Repeats = Repeats.new(),
}
  // No more than six seconds are kept.
  claim @quarters.size <= 6000 / frame_ms

fn Side.add(edit self, loudness: Loudness) {
  proved require @line.is_valid()
  claim @line.is_valid() and @line.track.measured == old @line.track.measured + [loudness.level]

  @line.add(loudness.level)
  if @quarters.size == kept_frames { @quarters.remove(0) }
  @quarters.push(loudness.quarters)
}

fn Side.without_clicks(self) -> ClickFree { clicks.without_clicks(@line.track.frames, @quarters) }

// Returns whether the known echo of the other side could leave this level in the frame.
fn Side.may_be_echo(self, other: Side, level: Level, at: Size) -> Bool {
  @echo is some(leak) and leak.explains(level, other.line.track.frames, at)
}

// Returns whether this side's own voice is in the frame.
fn Side.is_voice(self, other: Side, at: Size) -> Bool {
  @is_voice_by_itself(other, at) or @is_part_of_voice(other, at)
}

// Returns whether the frame has a sound that's no echo, and no click on top of one either.
fn Side.is_voice_by_itself(self, other: Side, at: Size) -> Bool {
  claim if result {
    @is_above_echo(other, at)
  } else {
    not @is_above_echo(other, at)
      or is_between_gaps(@line.track.frames, other.line.track.frames, at)
  }

  if not @is_above_echo(other, at) { return false }
  frames = @line.track.frames[..]
  not is_click_over_echo(frames, @quarters, at, (level, near) => @may_be_echo(other, level, near))
}

// Returns whether the frame is audible, and louder than any known echo could make it.
fn Side.is_above_echo(self, other: Side, at: Size) -> Bool {
  frame = @line.track.frames[at]
  frame.is_audible() and not @may_be_echo(other, frame.level, at)
}

// What's discounted by itself mustn't cut pieces out of a voice. That goes for a click's echo,
// which may ring for as long as a syllable, and for a brief peak above an echo.
fn Side.is_part_of_voice(self, other: Side, at: Size) -> Bool {
  frames = @line.track.frames[..]
  leak = @echo else return false
  if not frames[at].is_audible() or is_click(frames, @quarters, at) { return false }

  follows = @runs_into_voice(other, at, step: -1)
  precedes = @runs_into_voice(other, at, step: 1)
  if not (follows or precedes) { return false }
  source = other.without_clicks().frames
  not leak.explains(frames[at].level, source, at, is_mid_speech: follows and precedes)
}

// Returns whether the sound in this frame goes on, backward or forward, to frames that are a voice
// by themselves for long enough to be talk.
fn Side.runs_into_voice(self, other: Side, at: Size, step: Int) -> Bool {
  var voice_ms = 0
  for steps in 1..=word_frames {
    near = at + step * steps
    if not (@line.track.frames.get(near) is some(frame) and frame.is_audible()) { break }
    voice_ms = if @is_voice_by_itself(other, near) { voice_ms + frame_ms } else { 0 }
    if voice_ms >= shortest_sound_ms { return true }
  }

  false
}

// Only the other's own voice is compared with this channel. When both sides leak, the rest of what
// they send is an echo of this side, which would spoil the match.
fn Side.sounds_of(self, other: Side, source: [Frame], at: Size) -> List<Sound> {
  claim every sound in result { source.get(sound.at) is some(frame) and frame.is_audible() }

  var sounds = List<Sound>()
  for near in max(at - fit_history, 0)..source.size {
    level = source[near].level
    if source[near].is_audible() and not other.may_be_echo(self, level, near) {
      sounds.push(Sound { at: near, level })
    }
  }

  sounds
}

// Revises the echo that comes along this path, from the other side to this one. The frame that's
// judged next is at `at` in the tracks, and is frame `now` of the lesson.
fn Side.measure_echo(edit self, other: Side, path: Path, at: Size, now: Size) {
  // One word that's said back never shows an echo, or changes one. It takes three in a row, or a
  // sound that's heard while the other side is still speaking.
  claim if @echo is some(leak) and leak != old @echo {
    repeats.shows(@repeats.said, leak, now)
      or echo.is_heard_during(
        (old self).sounds_of(other, path.source.frames, at),
        path.target.frames,
        leak.delay,
      )
  }

  sounds = @sounds_of(other, path.source.frames, at)
  @repeats.follow(words_of(sounds), @echo, path, at, now)
  if @repeats.take_shown(now) is some(late) { @echo = late }
  @echo = echo.revise(@echo, sounds, path, at)
}

pub type Detector {
  tutor: Side = Side {},
  student: Side = Side {},
  pub readonly judged: Size = 0,
  // How many of the newest frames haven't been judged, since that depends on what follows them.
  pub readonly waiting: Size = 0,
}
  claim @tutor.line.is_valid() and @tutor.line.track.measured.size == @judged + @waiting
  claim @student.line.is_valid() and @student.line.track.measured.size == @judged + @waiting

pub fn Detector.new() -> Detector { Detector {} }

// Adds both channels' levels for one frame, and judges the oldest waiting frame if it's ready.
pub fn Detector.add(edit self, tutor: Loudness, student: Loudness) -> Voices? {
  proved require @waiting < window_frames
  claim (result is not none) == (old @waiting + 1 >= window_frames)
  claim @judged == old @judged + Int(result is not none)
  claim @judged + @waiting == old (@judged + @waiting) + 1
  claim @tutor.line.track.measured == old @tutor.line.track.measured + [tutor.level]
  claim @student.line.track.measured == old @student.line.track.measured + [student.level]
  claim if result is some(voices) { @allows(voices, old @judged, is_over: false) }

  @tutor.add(tutor)
  @student.add(student)
  @waiting += 1
  if @waiting < window_frames { none } else { @judge_next() }
}

// Judges the frames that are still waiting.
pub fn Detector.finish(edit self) -> List<Voices> {
  claim result.size == old @waiting
  claim @tutor.line.track.measured == old @tutor.line.track.measured
  claim @student.line.track.measured == old @student.line.track.measured
  claim every at, voices in result { @allows(voices, old @judged + at, is_over: true) }

  @tutor.line.finish()
  @student.line.finish()
  var voices = List<Voices>()
  while @waiting > 0 { voices.push(@judge_next()) }
  voices
}

fn Detector.judge_next(edit self) -> Voices {
  proved require @judged < @tutor.line.track.settled() and @judged < @student.line.track.settled()
  claim @judged == old @judged + 1 and @waiting == old @waiting - 1
  claim identical(@tutor.line, old @tutor.line) and identical(@student.line, old @student.line)
  claim @allows(result, old @judged, is_over: true)
  claim if old @waiting == 150 { @allows(result, old @judged, is_over: false) }

  // Nobody is credited with an echo that has been recognized.
  claim not (result.tutor and @tutor.is_echo(@student, old @judged))
  claim not (result.student and @student.is_echo(@tutor, old @judged))

  at = @tutor.line.track.frames.size - @waiting
  if @judged % fit_interval == 0 {
    into_tutor = Path { source: @student.without_clicks(), target: @tutor.without_clicks() }
    @tutor.measure_echo(@student, into_tutor, at, @judged)
    @student.measure_echo(@tutor, into_tutor.reversed(), at, @judged)
  }

  proof @tutor.line.keeps_speech(@judged, true)
  proof @tutor.line.keeps_speech(@judged, false)
  proof @student.line.keeps_speech(@judged, true)
  proof @student.line.keeps_speech(@judged, false)
  @waiting -= 1
  @judged += 1
  Voices { tutor: @tutor.is_voice(@student, at), student: @student.is_voice(@tutor, at) }
}
