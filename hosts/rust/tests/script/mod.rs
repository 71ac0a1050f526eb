//! Compares a lesson's review with the script that it was made from.

use lesson_review::synthetic::{review_of, Microphone, Rng};
use std::ops::Range;
use stet_talktime::{Opening, Speaker};

pub const RATE: usize = 8000;

/// A turn that the script calls for, with its times in seconds.
pub struct Expected {
    pub speaker: Speaker,
    pub time: Range<f64>,
    pub delay_s: Option<f64>,
    pub hesitations: Vec<Range<f64>>,
}

pub fn unprompted(speaker: Speaker, time: Range<f64>) -> Expected {
    Expected { speaker, time, delay_s: None, hesitations: vec![] }
}

pub fn reply(speaker: Speaker, time: Range<f64>, delay_s: f64) -> Expected {
    Expected { delay_s: Some(delay_s), ..unprompted(speaker, time) }
}

pub fn is_near(ms: i64, seconds: f64) -> bool {
    (ms as f64 / 1000.0 - seconds).abs() <= 0.06
}

/// Expects just these turns, no murmurs, and no other talk time for the student. It tries several
/// seeds, and then the same with the two sides swapped.
pub fn check(
    seconds: f64,
    tutor_speaks: &[Range<f64>],
    make_student: impl Fn(&mut Microphone, &Microphone, &mut Rng),
    script: &[Expected],
) {
    for (seed, is_swapped) in (0..10).flat_map(|seed| [(seed, false), (seed, true)]) {
        let mut rng = Rng::new(seed);
        let [mut tutor, mut student] = [(); 2].map(|_| Microphone::new(RATE, seconds));
        for time in tutor_speaks {
            tutor.add_speech(time.clone(), -24.0, &mut rng);
        }
        tutor.add_noise(0.0..seconds, -64.0, &mut rng);
        make_student(&mut student, &tutor, &mut rng);

        let (first, second) = if is_swapped { (&student, &tutor) } else { (&tutor, &student) };
        let review = review_of(first, second).unwrap();
        let context = format!("seed {seed}, swapped {is_swapped}, gave\n{review}");
        assert_eq!(review.turns.len(), script.len(), "{context}");

        let mut student_ms = 0;
        for (turn, expected) in review.turns.iter().zip(script) {
            let opens_right = match (&turn.opening, expected.delay_s) {
                (Opening::Reply(ms), Some(delay_s)) => is_near(*ms, delay_s),
                (opening, delay_s) => *opening == Opening::Unprompted && delay_s.is_none(),
            };
            assert!(opens_right && turn.murmurs.is_empty(), "{context}");
            assert_eq!(turn.speaker != expected.speaker, is_swapped, "{context}");
            assert_eq!(turn.hesitations.len(), expected.hesitations.len(), "{context}");

            let pauses = turn.hesitations.iter().zip(&expected.hesitations);
            for (span, time) in pauses.chain([(&turn.span, &expected.time)]) {
                assert!(is_near(span.start_ms, time.start), "{context}");
                assert!(is_near(span.end_ms, time.end), "{context}");
            }
            if expected.speaker == Speaker::Student {
                student_ms += turn.speech_ms;
            }
        }

        let time = &review.totals.time;
        let alone_ms = if is_swapped { time.tutor_only_ms } else { time.student_only_ms };
        assert_eq!(alone_ms + time.shared_ms, student_ms, "{context}");
    }
}
