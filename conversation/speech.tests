// Each character is 20 ms, and # is voice.
fn listen(tutor: Str, student: Str) -> (List<Utterance>, TalkTime) {
  var speech = Speech.new(), utterances = List<Utterance>()
  for at in 0..tutor.size {
    released_ms = speech.released_until_ms()
    voices = Voices { tutor: tutor[at] == '#', student: student[at] == '#' }
    ready = speech.advance(20 * (at + 1), voices)
    expect ready.all(utterance => utterance.span.start_ms >= released_ms)
    utterances.append(ready)
  }

  utterances.append(speech.finish())
  (utterances, speech.talk_time)
}

fn outline(tutor: Str, student: Str) -> Text {
  listen(tutor, student).0
    .map(each => "{each.speaker.name} {each.span.start_ms}-{each.span.end_ms}")
    .join(", ")
}

test outline {
  "..##..#...", ".........."                   => ""
  "..###.....", ".......###"                   => "tutor 40-100, student 140-200"
  "###............###.", "..................." => "tutor 0-360"
  "###.............###", "..................." => "tutor 0-60, tutor 320-380"
  "###......##.....###", "..................." => "tutor 0-60, tutor 320-380"
  ".###...............", "###################" => "student 0-380, tutor 20-80"
  "###................", "###################" => "student 0-380, tutor 0-60"
}

// Erases clicks and then fills the gaps between words, with the whole track in view.
fn smoothed(track: Str) -> Text {
  var out =
    track.split('.').map(run => (if run.size < 3 { "." } else { "#" }).repeat(run.size)).join(".")
  for gap in 1..=12 {
    out = out.replace("#{".".repeat(gap)}#", "#".repeat(gap + 2))
  }

  out
}

type Run = Int where 0 <= it <= 15

fn track_of(runs: [(Run, Run)]) -> Text {
  runs.map(((quiet, voiced)) => ".".repeat(quiet) + "#".repeat(voiced)).join("")
}

test "agrees with smoothing whole tracks" (a: List<(Run, Run)>, b: List<(Run, Run)>) {
  size = max(track_of(a).size, track_of(b).size)
  tracks = [track_of(a).pad_end(size, '.'), track_of(b).pad_end(size, '.')]
  (utterances, time) = listen(tracks[0], tracks[1])
  (tutor, student) = (smoothed(tracks[0]), smoothed(tracks[1]))

  var drawn = List.filled(2, List.filled(size, u8('.')))
  for Utterance { speaker, span } in utterances {
    drawn[Int(speaker)][span.start_ms / 20..span.end_ms / 20].fill('#')
  }

  expect drawn[0] == tutor.bytes and drawn[1] == student.bytes
  expect utterances.map(utterance => utterance.span.start_ms).is_sorted()

  pairs = List.filled_by(size, at => (tutor[at] == '#', student[at] == '#'))
  expect time == TalkTime {
    length_ms: 20 * size,
    tutor_only_ms: 20 * pairs.count(pair => pair == (true, false)),
    student_only_ms: 20 * pairs.count(pair => pair == (false, true)),
    shared_ms: 20 * pairs.count(pair => pair == (true, true)),
    silent_ms: 20 * pairs.count(pair => pair == (false, false)),
  }
}
