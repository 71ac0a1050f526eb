// Divides the lesson's time by who was speaking.

import ./timeline { Ms, Span, Speaker }

// How `length_ms` of the lesson were spent. The other four fields add up to it exactly.
pub data TalkTime {
  length_ms: Ms = 0,
  tutor_only_ms: Ms = 0,
  student_only_ms: Ms = 0,
  shared_ms: Ms = 0,
  silent_ms: Ms = 0,
}

pub spec fn TalkTime.adds_up(self) -> Bool {
  @tutor_only_ms + @student_only_ms + @shared_ms + @silent_ms == @length_ms
}

// How long this person spoke for, alone or not.
pub spec fn TalkTime.spoken_ms(self, speaker: Speaker) -> Int {
  @shared_ms + if speaker is :tutor { @tutor_only_ms } else { @student_only_ms }
}

// Returns whether this is the earlier time and a stretch more, in which each person spoke only
// during their span.
pub spec fn TalkTime.continues(self, before: TalkTime, tutor: Span, student: Span) -> Bool {
  tutor_ms = common_ms(before.length_ms, @length_ms, tutor, tutor)
  student_ms = common_ms(before.length_ms, @length_ms, student, student)
  @length_ms >= before.length_ms
    and @spoken_ms(:tutor) == before.spoken_ms(:tutor) + tutor_ms
    and @spoken_ms(:student) == before.spoken_ms(:student) + student_ms
    and @shared_ms == before.shared_ms + common_ms(before.length_ms, @length_ms, tutor, student)
}

// How much of the time from `start_ms` to `end_ms` is in both spans.
spec fn common_ms(start_ms: Int, end_ms: Int, one: Span, other: Span) -> Int {
  max(
    min(end_ms, min(one.end_ms, other.end_ms)) - max(start_ms, max(one.start_ms, other.start_ms)),
    0,
  )
}

// Counts the time from `length_ms` up to `end_ms`, in which each person spoke only during their
// span.
pub fn TalkTime.count_until(edit self, end_ms: Ms, tutor: Span, student: Span) {
  require end_ms >= @length_ms
  claim @length_ms == end_ms and @continues(old self, tutor, student)
  claim if (old self).adds_up() { @adds_up() }

  @add(TalkTime.during(Span { start_ms: @length_ms, end_ms }, tutor, student))
}

// Returns how a stretch was spent, in which each person spoke only during their span.
pub fn TalkTime.during(stretch: Span, tutor: Span, student: Span) -> TalkTime {
  tutor_ms = stretch.overlap(tutor).length_ms()
  student_ms = stretch.overlap(student).length_ms()
  shared_ms = stretch.overlap(tutor).overlap(student).length_ms()

  TalkTime {
    length_ms: stretch.length_ms(),
    tutor_only_ms: tutor_ms - shared_ms,
    student_only_ms: student_ms - shared_ms,
    shared_ms,
    silent_ms: stretch.length_ms() - (tutor_ms + student_ms - shared_ms),
  }
}

pub fn TalkTime.add(edit self, more: TalkTime) {
  @length_ms += more.length_ms
  @tutor_only_ms += more.tutor_only_ms
  @student_only_ms += more.student_only_ms
  @shared_ms += more.shared_ms
  @silent_ms += more.silent_ms
}
