// Who speaks, and when.

pub type Speaker = tutor | student

pub fn Speaker.other(self) -> Speaker {
  claim result != self

  if self is :tutor { :student } else { :tutor }
}

// A length of time, or a time since the lesson began, in milliseconds.
pub type Ms = Int where it >= 0

// A stretch of the lesson. It includes its start and not its end.
pub data Span { start_ms: Ms, end_ms: Ms } where start_ms <= end_ms

pub const empty_span = Span { start_ms: 0, end_ms: 0 }

pub fn Span.length_ms(self) -> Ms {
  claim @start_ms + result == @end_ms

  @end_ms - @start_ms
}

pub spec fn total_ms(spans: [Span]) -> Int { spans.sum(span => span.end_ms - span.start_ms) }

// Returns the part that both spans cover, which may be empty.
pub fn Span.overlap(self, other: Span) -> Span {
  start_ms = max(@start_ms, other.start_ms)
  Span { start_ms, end_ms: max(start_ms, min(@end_ms, other.end_ms)) }
}

// Speech by one person, with no gap longer than those between words.
pub data Utterance { speaker: Speaker, span: Span }

// Returns whether this utterance may come after the earlier one: it didn't begin sooner, and nobody
// talks over themselves.
pub spec fn Utterance.follows(self, earlier: Utterance) -> Bool {
  earlier.span.start_ms <= @span.start_ms
    and (earlier.speaker != @speaker or earlier.span.end_ms <= @span.start_ms)
}

pub spec fn in_order(utterances: [Utterance]) -> Bool {
  every later in 0..utterances.size {
    every earlier in 0..later { utterances[later].follows(utterances[earlier]) }
  }
}

pub spec fn said_ms(utterances: [Utterance], speaker: Speaker) -> Int {
  utterances.sum(each => if each.speaker == speaker {
    each.span.end_ms - each.span.start_ms
  } else {
    0
  })
}
