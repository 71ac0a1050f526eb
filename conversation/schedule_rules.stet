// The terms in which the claims about activities are written. None of this is built.

part of schedule

// Returns whether this moment is in that activity, which includes its start and not its end.
pub spec fn Schedule.includes(self, activity: Int, ms: Int) -> Bool {
  0 <= activity < @marks.size
    and @marks[activity].start_ms <= ms
    and (activity + 1 == @marks.size or ms < @marks[activity + 1].start_ms)
}

// The number of the activity that includes this moment.
pub spec fn Schedule.activity_of(self, ms: Int) -> Int {
  opaque

  claim 0 <= result < @marks.size and (ms < 0 or @includes(result, ms))

  @marks.find_last_where(mark => mark.start_ms <= ms) else 0
}

pub spec fn Schedule.kind_at(self, ms: Int) -> ActivityKind { @marks[@activity_of(ms)].kind }

pub spec fn Schedule.longest_pause_at(self, ms: Int) -> Ms? {
  @marks[@activity_of(ms)].longest_pause_ms
}

// How much of this activity comes before a time.
pub spec fn Schedule.elapsed_ms(self, activity: Int, ms: Int) -> Int {
  end_ms = @marks.get(activity + 1)?.start_ms else ms
  max(min(end_ms, ms) - (@marks.get(activity)?.start_ms else ms), 0)
}

// Returns whether no moment of this wait is in a break.
pub spec fn Schedule.is_clear(self, start_ms: Int, end_ms: Int) -> Bool {
  every ms in max(start_ms, 0)..end_ms { @kind_at(ms) is not :break }
}

// Returns whether both schedules say the same of every moment before this one.
pub spec fn Schedule.agrees_before(self, other: Schedule, end_ms: Int) -> Bool {
  every ms in 0..end_ms {
    @activity_of(ms) == other.activity_of(ms)
      and @kind_at(ms) == other.kind_at(ms)
      and @longest_pause_at(ms) == other.longest_pause_at(ms)
  }
}

// Returns whether this is the earlier schedule with the mark added, in place of any at its start.
pub spec fn Schedule.is_marked(self, before: Schedule, mark: Mark) -> Bool {
  kept = before.marks.size - Int(mark.start_ms == before.marks.last()?.start_ms)
  @marks == before.marks[..kept] + [mark]
}
