// The lesson's activities, as the caller has marked them.

part schedule_rules

import ./timeline { Ms, Speaker }

pub type ActivityKind = conversation | questions | drill | break

// Returns whether this person's brief sounds can be answers, which take the turn.
pub table has_brief_answers(kind: ActivityKind, speaker: Speaker) -> Bool {
  :conversation or :break | _        => false
  :questions              | :tutor   => false
  :questions              | :student => true
  :drill                  | _        => true
}

// The start of an activity, which lasts until the next one's.
pub data Mark {
  start_ms: Ms,
  name: Text,
  kind: ActivityKind,
  // This takes the place of the lesson's setting, for pauses that begin in the activity.
  longest_pause_ms: Ms? = none,
}

pub type Schedule { pub readonly marks: List<Mark> }
  // Every moment is in exactly one activity.
  claim not @marks.is_empty() and @marks[0].start_ms == 0
  claim every later in 0..@marks.size {
    every earlier in 0..later { @marks[earlier].start_ms < @marks[later].start_ms }
  }

pub fn Schedule.new() -> Schedule {
  claim result.marks == [Mark { start_ms: 0, name: "", kind: :conversation }]

  Schedule { marks: [Mark { start_ms: 0, name: "", kind: :conversation }] }
}

pub fn Schedule.latest_start_ms(self) -> Ms { @marks[@marks.size - 1].start_ms }

// Adds a mark, which replaces the latest one if they start together.
pub fn Schedule.add(edit self, take mark: Mark) {
  proved require mark.start_ms >= @latest_start_ms()
  claim @is_marked(old self, mark) and @agrees_before(old self, mark.start_ms)

  if mark.start_ms == @latest_start_ms() {
    @marks[@marks.size - 1] = mark
  } else {
    @marks.push(mark)
  }
}

// Returns the number of the activity that this moment is in.
pub fn Schedule.activity_at(self, ms: Ms) -> Size {
  claim @includes(result, ms) and result == @activity_of(ms)

  @marks.partition_point(mark => mark.start_ms <= ms) - 1
}

pub fn Schedule.mark_at(self, ms: Ms) -> read Mark {
  claim result.kind == @kind_at(ms) and result.longest_pause_ms == @longest_pause_at(ms)

  @marks[@activity_at(ms)]
}

// Returns this time, or the activity's end if that's sooner.
pub fn Schedule.cut_off(self, activity: Size, ms: Ms) -> Ms {
  if @marks.get(activity + 1) is some(next) { min(next.start_ms, ms) } else { ms }
}

// Returns whether a wait takes in any of a break. If it doesn't end after it starts, there's no
// wait.
pub fn Schedule.has_break_in(self, start_ms: Ms, end_ms: Ms) -> Bool {
  claim result == not @is_clear(start_ms, end_ms)

  if end_ms <= start_ms { return false }
  (first, last) = (@activity_at(start_ms), @activity_at(end_ms - 1))

  // Each of these activities has a moment in the wait.
  prove every at in first..last + 1 {
    ms = max(@marks[at].start_ms, start_ms)
    ms < end_ms
      and @activity_of(ms) == at
      and (@marks[at].kind is not :break or not @is_clear(start_ms, end_ms))
  }

  @marks[first..last + 1].any(mark => mark.kind is :break)
}
