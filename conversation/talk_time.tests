fn span_between(ends: (u8, u8)) -> Span {
  Span { start_ms: min(ends.0, ends.1), end_ms: max(ends.0, ends.1) }
}

test "overlapping speech is shared, and belongs to neither alone" {
  var time = TalkTime {}
  time.count_until(100, span_between((10, 50)), span_between((45, 70)))
  expect time == TalkTime {
    length_ms: 100,
    tutor_only_ms: 35,
    student_only_ms: 20,
    shared_ms: 5,
    silent_ms: 40,
  }
}

test "agrees with counting each millisecond" (steps: List<u8>, a: (u8, u8), b: (u8, u8)) {
  (tutor, student) = (span_between(a), span_between(b))
  var time = TalkTime {}, model = TalkTime {}
  for end_ms in steps.sorted() {
    time.count_until(end_ms, tutor, student)
    for ms in model.length_ms..Int(end_ms) {
      model.length_ms += 1
      match (tutor.start_ms <= ms < tutor.end_ms, student.start_ms <= ms < student.end_ms) {
        (true, true) => model.shared_ms += 1
        (true, false) => model.tutor_only_ms += 1
        (false, true) => model.student_only_ms += 1
        (false, false) => model.silent_ms += 1
      }
    }

    expect time == model
  }
}
