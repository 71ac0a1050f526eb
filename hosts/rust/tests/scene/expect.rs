//! Compares a review with what its scene calls for. Expected times are in seconds.

use super::Scene;
use lesson_review::Review;
use std::ops::Range;
use stet_talktime::Speaker::{self, Student, Tutor};
use stet_talktime::{Opening, Span};

/// How far off one stretch of speech may be timed, unless a test says otherwise.
pub const TOLERANCE_S: f64 = 0.06;

/// A turn that the scene calls for.
#[derive(Clone)]
pub struct Expected {
    speaker: Speaker,
    time: Range<f64>,
    delay_s: Option<f64>,
    activity: usize,
    hesitations: Vec<Range<f64>>,
    murmurs: Vec<Range<f64>>,
}

pub fn unprompted(speaker: Speaker, time: Range<f64>) -> Expected {
    Expected { speaker, time, delay_s: None, activity: 0, hesitations: vec![], murmurs: vec![] }
}

pub fn reply(speaker: Speaker, time: Range<f64>, delay_s: f64) -> Expected {
    Expected { delay_s: Some(delay_s), ..unprompted(speaker, time) }
}

impl Expected {
    pub fn with_hesitations(self, times: &[Range<f64>]) -> Expected {
        Expected { hesitations: times.to_vec(), ..self }
    }

    pub fn with_murmurs(self, times: &[Range<f64>]) -> Expected {
        Expected { murmurs: times.to_vec(), ..self }
    }

    pub fn in_activity(self, activity: usize) -> Expected {
        Expected { activity, ..self }
    }

    fn swapped(&self) -> Expected {
        Expected { speaker: if self.speaker == Tutor { Student } else { Tutor }, ..self.clone() }
    }
}

#[track_caller]
pub fn assert_near(ms: i64, seconds: f64, tolerance_s: f64) {
    let off_s = (ms as f64 / 1000.0 - seconds).abs();
    assert!(off_s <= tolerance_s, "{ms} ms isn't within {tolerance_s} s of {seconds} s");
}

#[track_caller]
pub fn assert_span(span: &Span, time: Range<f64>, tolerance_s: f64) {
    assert_near(span.start_ms, time.start, tolerance_s);
    assert_near(span.end_ms, time.end, tolerance_s);
}

/// Returns how long this person talked, alone or not.
pub fn talk_ms(review: &Review, speaker: Speaker) -> i64 {
    let time = &review.totals.time;
    time.shared_ms + if speaker == Tutor { time.tutor_only_ms } else { time.student_only_ms }
}

#[track_caller]
fn assert_spans(spans: &[Span], times: &[Range<f64>], tolerance_s: f64) {
    assert_eq!(spans.len(), times.len(), "{spans:?} should be {times:?}");
    for (span, time) in spans.iter().zip(times) {
        assert_span(span, time.clone(), tolerance_s);
    }
}

/// Expects just these turns. A reply's delay has its own tolerance, since it depends on two times.
#[track_caller]
pub fn assert_turns(
    review: &Review,
    script: &[Expected],
    tolerance_s: f64,
    delay_tolerance_s: f64,
) {
    assert_eq!(review.turns.len(), script.len(), "the number of turns");
    for (turn, expected) in review.turns.iter().zip(script) {
        assert_eq!((turn.speaker, turn.activity), (expected.speaker, expected.activity));
        match (&turn.opening, expected.delay_s) {
            (Opening::Reply(ms), Some(delay_s)) => assert_near(*ms, delay_s, delay_tolerance_s),
            (opening, delay_s) => assert_eq!((opening, delay_s), (&Opening::Unprompted, None)),
        }
        assert_span(&turn.span, expected.time.clone(), tolerance_s);
        assert_spans(&turn.hesitations, &expected.hesitations, tolerance_s);
        assert_spans(&turn.murmurs, &expected.murmurs, tolerance_s);
    }
}

/// Expects just these turns, and no other talk time for the student. Then it expects the same with
/// the two sides swapped.
#[track_caller]
pub fn assert_turns_both_ways(scene: &Scene, script: &[Expected]) {
    let swapped: Vec<_> = script.iter().map(Expected::swapped).collect();
    for (scene, script, student) in [(scene, script, Student), (&scene.swapped(), &swapped, Tutor)]
    {
        let review = scene.review(&[]);
        assert_turns(&review, script, TOLERANCE_S, TOLERANCE_S);
        let own = review.turns.iter().filter(|turn| turn.speaker == student);
        assert_eq!(talk_ms(&review, student), own.map(|turn| turn.speech_ms).sum::<i64>());
    }
}
