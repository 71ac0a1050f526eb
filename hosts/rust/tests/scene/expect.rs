//! Compares a review with what its scene calls for. Expected times are in seconds.

use lesson_review::Review;
use std::ops::Range;
use stet_talktime::Span;
use stet_talktime::Speaker::{self, Tutor};

/// How far off one stretch of speech may be timed, unless a test says otherwise.
pub const TOLERANCE_S: f64 = 0.06;

#[track_caller]
pub fn assert_near(ms: i64, seconds: f64, tolerance_s: f64) {
    let off_s = (ms as f64 / 1000.0 - seconds).abs();
    assert!(off_s <= tolerance_s, "{ms} ms isn't within {tolerance_s} s of {seconds} s");
}

#[track_caller]
pub fn assert_span(span: &Span, time: Range<f64>, tolerance_s: f64) {
    assert_near(span.start_ms, time.start, tolerance_s);
    assert_near(span.end_ms, time.end, tolerance_s);
}

/// Returns how long this person talked, alone or not.
pub fn talk_ms(review: &Review, speaker: Speaker) -> i64 {
    let time = &review.totals.time;
    time.shared_ms + if speaker == Tutor { time.tutor_only_ms } else { time.student_only_ms }
}
