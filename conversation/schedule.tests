test "an activity includes its start, and lasts until the next" {
  var schedule = Schedule.new()
  schedule.add(Mark { start_ms: 10, name: "Verbs", kind: :drill })
  schedule.add(Mark { start_ms: 11, name: "Verbs", kind: :drill })
  expect [0, 9, 10, 11, Int.max_value()].map(ms => schedule.activity_at(ms)) == [0, 0, 1, 2, 2]
}

test "a mark replaces one with the same start, even the lesson's first" {
  var schedule = Schedule.new()
  for (start_ms, name) in [(0, "A"), (0, "B"), (5, "C"), (5, "D")] {
    schedule.add(Mark { start_ms, name, kind: :questions })
  }

  expect schedule.marks.map(mark => (mark.start_ms, mark.name)) == [(0, "B"), (5, "D")]
}
