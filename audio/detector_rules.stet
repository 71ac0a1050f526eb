// The terms in which the claims about voices are written. None of this is built. The numbers are
// those in README.md, and not the code's constants, so that a slip in one of those is caught.

part of detector

// Returns whether these may be the voices in frame `at`.
spec fn Detector.allows(self, voices: Voices, at: Int, is_over: Bool) -> Bool {
  is_fair(voices.tutor, @tutor.line, @student.line.track, at, is_over)
    and is_fair(voices.student, @student.line, @tutor.line.track, at, is_over)
}

// Nobody is credited with their room's noise. A sound that stands out is always heard, unless the
// other side was just louder, or it's as brief as a click.
spec fn is_fair(is_voice: Bool, own: Line, other: Track, at: Int, is_over: Bool) -> Bool {
  if is_voice { return not own.track.is_noise(at) }
  not own.stands_out(at, is_over)
    or is_outdone(own.track, other, at)
    or is_between_gaps(own.track.frames, other.frames, at - own.track.first_kept())
}

// Returns whether the other side was louder between 1.5 seconds before frame `at` and 40 ms after.
spec fn is_outdone(own: Track, other: Track, at: Int) -> Bool {
  any near in 0..other.measured.size {
    at - 75 <= near <= at + 2 and other.measured[near] > (own.measured.get(at) else 0)
  }
}

// Returns whether frame `at` is one of at most four between two that are quiet or may be an echo.
spec fn is_between_gaps(own: [Frame], other: [Frame], at: Int) -> Bool {
  any before in at - 4..at {
    any after in at + 1..=before + 5 { is_gap(own, other, before) and is_gap(own, other, after) }
  }
}

spec fn is_gap(own: [Frame], other: [Frame], at: Int) -> Bool {
  frame = own.get(at) else return true
  not frame.is_audible() or any near in 0..other.size {
    at - 75 <= near <= at + 2 and other[near].measured > frame.level
  }
}

// Returns whether frame `at` of the lesson is what this side's known echo predicts, of a sound
// that's too long to be a click.
spec fn Side.is_echo(self, other: Side, at: Int) -> Bool {
  (source, kept_at) = (other.line.track.frames, at - @line.track.first_kept())
  @echo is some(leak)
    and leak.predicts(@line.track.frame(at).level, source, kept_at)
    and not is_click_length(source, kept_at - leak.delay)
}
