//! How the library's calls and refusals look from Rust.

use lesson_review::review;
use std::{sync::Mutex, thread};
use stet_talktime::{stet, Lesson, Refusal, Settings, Shortfall, Speaker};

fn new_lesson() -> Lesson {
    Lesson::new(8000, &Settings::with_defaults()).unwrap()
}

/// Twenty seconds at 8 kHz, with four buzzing syllables in each of the given seconds.
fn buzzing(seconds: &[usize]) -> Vec<i16> {
    let sample = |at: usize| ((at % 40) as i16 - 20) * if at % 2000 < 1500 { 100 } else { 2 };
    (0..160_000).map(|at| if seconds.contains(&(at / 8000)) { sample(at) } else { 0 }).collect()
}

#[test]
fn values_out_of_range_are_rejected() {
    assert!(Lesson::new(0, &Settings::with_defaults()).is_err());
    let settings = Settings { longest_pause_ms: -1, ..Settings::with_defaults() };
    assert!(Lesson::new(8000, &settings).is_err());
}

#[test]
fn a_refused_finish_says_what_is_missing_and_keeps_the_lesson() {
    let mut lesson = new_lesson();
    lesson.push(Speaker::Tutor, &[0; 800]).unwrap();
    let Err(stet::Error::Failed(Refusal::MissingAudio(missing))) = lesson.finish() else {
        panic!("the lesson finished without the student's audio");
    };
    assert_eq!(missing, Shortfall { speaker: Speaker::Student, samples: 800 });

    lesson.push(missing.speaker, &vec![0; missing.samples]).unwrap();
    assert_eq!(lesson.finish().unwrap().totals.time.silent_ms, 100);
}

#[test]
fn the_caller_reports_streams_that_end_badly() {
    let error = |tutor: &[u8], student: &[u8]| review(8000, tutor, student).err().unwrap();
    assert_eq!(error(&[0; 2], &[0; 9002]).to_string(), "the tutor's audio is 4,500 samples short");
    assert_eq!(error(&[0; 3], &[0; 3]).to_string(), "the audio ends in the middle of a sample");
}

#[test]
fn each_side_can_push_from_its_own_thread() {
    let sides = [(Speaker::Tutor, buzzing(&[1, 2, 12])), (Speaker::Student, buzzing(&[4, 6, 15]))];
    let mut alone = new_lesson();
    for (speaker, samples) in &sides {
        alone.push(*speaker, samples).unwrap();
    }

    let shared = Mutex::new(new_lesson());
    thread::scope(|scope| {
        for (speaker, samples) in &sides {
            scope.spawn(|| {
                for chunk in samples.chunks(77) {
                    shared.lock().unwrap().push(*speaker, chunk).unwrap();
                }
            });
        }
    });

    let totals = shared.into_inner().unwrap().finish().unwrap().totals;
    assert_eq!(totals, alone.finish().unwrap().totals);
    assert_eq!((totals.tutor.turns, totals.student.turns), (2, 2));
}
