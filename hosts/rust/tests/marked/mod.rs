//! Records and reviews lessons of synthetic speech, with marks.

use lesson_review::synthetic::{Microphone, Rng};
use lesson_review::{review_with_marks, Review};
use std::ops::Range;
use stet_talktime::{ActivityKind, Mark};

pub const SEEDS: Range<u64> = 0..5;

pub type Times<'a> = &'a [Range<f64>];

pub fn mark(start_ms: i64, name: &str, kind: ActivityKind) -> Mark {
    Mark { start_ms, name: name.into(), kind, longest_pause_ms: None }
}

pub fn record(seconds: f64, tutor: Times, student: Times, seed: u64) -> [Microphone; 2] {
    let mut rng = Rng::new(seed);
    [(tutor, -24.0, -64.0), (student, -28.0, -58.0)].map(|(times, speech_db, hiss_db)| {
        let mut microphone = Microphone::new(8000, seconds);
        for time in times {
            microphone.add_speech(time.clone(), speech_db, &mut rng);
        }
        microphone.add_noise(0.0..seconds, hiss_db, &mut rng);
        microphone
    })
}

pub fn review([tutor, student]: &[Microphone; 2], marks: &[Mark]) -> Review {
    review_with_marks(8000, &tutor.pcm()[..], &student.pcm()[..], marks).unwrap()
}
