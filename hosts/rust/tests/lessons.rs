//! Whole lessons of synthetic speech, compared with the scripts that they were made from.

use lesson_review::synthetic::{review_of, sample_lesson, Leak, Microphone, Rng};
use lesson_review::Review;
use stet_talktime::{Lesson, Opening, Settings, Speaker};

const SEEDS: std::ops::Range<u64> = 0..10;

fn is_near(ms: i64, seconds: f64, tolerance_s: f64) -> bool {
    (ms as f64 / 1000.0 - seconds).abs() <= tolerance_s
}

/// Whether the review has the sample lesson's turns, with each time within the tolerance.
fn follows_the_script(review: &Review, tolerance_s: f64) -> bool {
    // Speaker, start, end, reply delay, hesitations and murmurs.
    let script = [
        (Speaker::Tutor, 1.0, 5.0, None, 0, 0),
        (Speaker::Student, 6.2, 18.5, Some(1.2), 1, 1),
        (Speaker::Tutor, 19.0, 27.0, Some(0.5), 0, 1),
        (Speaker::Student, 28.0, 36.0, Some(1.0), 0, 0),
        (Speaker::Tutor, 35.6, 38.0, Some(-0.4), 0, 0),
    ];

    let time = &review.totals.time;
    assert_eq!(time.tutor_only_ms + time.student_only_ms + time.shared_ms + time.silent_ms, 40_000);
    review.turns.len() == script.len()
        && is_near(time.tutor_only_ms + time.shared_ms, 14.4, 5.0 * tolerance_s)
        && is_near(time.student_only_ms + time.shared_ms, 19.2, 5.0 * tolerance_s)
        && review.turns.iter().zip(script).all(|(turn, expected)| {
            let (speaker, start, end, delay, hesitations, murmurs) = expected;
            let opens_right = match (&turn.opening, delay) {
                (Opening::Reply(ms), Some(delay)) => is_near(*ms, delay, 2.0 * tolerance_s),
                (opening, delay) => *opening == Opening::Unprompted && delay.is_none(),
            };
            opens_right
                && turn.speaker == speaker
                && is_near(turn.span.start_ms, start, tolerance_s)
                && is_near(turn.span.end_ms, end, tolerance_s)
                && (turn.hesitations.len(), turn.murmurs.len()) == (hesitations, murmurs)
        })
}

/// Changes the sample lesson's audio, and expects the same review for each seed.
fn check(
    rate: usize,
    tolerance_s: f64,
    change: impl Fn(&mut Microphone, &mut Microphone, &mut Rng),
) {
    for seed in SEEDS {
        let mut rng = Rng::new(seed);
        let (mut tutor, mut student) = sample_lesson(rate, &mut rng);
        change(&mut tutor, &mut student, &mut rng);
        let review = review_of(&tutor, &student).unwrap();
        assert!(follows_the_script(&review, tolerance_s), "seed {seed} gave\n{review}");
    }
}

#[test]
fn a_clean_lesson_at_any_sample_rate() {
    for rate in [8000, 11_025, 44_100] {
        check(rate, 0.04, |_, _, _| {});
    }
}

#[test]
fn a_fan_starts_and_stops() {
    check(16_000, 0.1, |_, student, rng| student.add_noise(3.0..26.0, -46.0, rng));
}

#[test]
fn one_microphone_is_very_quiet() {
    check(16_000, 0.1, |_, student, _| student.samples.iter_mut().for_each(|x| *x *= 0.1));
}

#[test]
fn packets_are_lost_and_a_side_mutes() {
    check(16_000, 0.1, |tutor, student, rng| {
        for second in 0..39 {
            let start = second as f64 + rng.between(0.0, 0.9);
            let lost = student.indexes(start..start + 0.02);
            student.samples[lost].fill(0.0);
        }
        let muted = tutor.indexes(12.0..18.0);
        tutor.samples[muted].fill(0.0);
    });
}

#[test]
fn the_sender_cuts_out_all_but_speech() {
    check(16_000, 0.1, |_, student, _| {
        for packet in student.samples.chunks_mut(160) {
            if packet.iter().all(|x| x.abs() < 0.01) {
                packet.fill(0.0);
            }
        }
    });
}

#[test]
fn typing_is_not_speech() {
    check(16_000, 0.04, |tutor, _, rng| {
        for key in 0..30 {
            let start = 11.0 + 0.2 * key as f64 + rng.between(0.0, 0.05);
            tutor.add_noise(start..start + 0.01, -30.0, rng);
        }
    });
}

fn leak(delay_s: f64, loss_db: f64) -> Leak {
    Leak { delay_s, loss_db, reverb_s: 0.3 }
}

#[test]
fn both_sides_echo() {
    for delay_s in [0.003, 0.13, 0.41, 0.95] {
        check(8000, 0.2, |tutor, student, _| {
            let students_own = student.clone();
            student.add_echo(tutor, 0.0..40.0, leak(delay_s, 20.0));
            tutor.add_echo(&students_own, 0.0..40.0, leak(delay_s, 22.0));
        });
    }
}

#[test]
fn the_delay_changes_and_then_headphones_go_on() {
    check(8000, 0.15, |tutor, student, _| {
        student.add_echo(tutor, 0.0..15.0, leak(0.15, 18.0));
        student.add_echo(tutor, 15.0..30.0, leak(0.6, 24.0));
    });
}

#[test]
fn a_listener_is_not_credited_with_an_echo_of_any_strength() {
    for loss_db in (4..44).step_by(2) {
        let mut rng = Rng::new(loss_db);
        let (tutor, _) = sample_lesson(8000, &mut rng);
        let mut student = Microphone::new(8000, 40.0);
        student.add_noise(0.0..40.0, -60.0, &mut rng);
        student.add_echo(&tutor, 0.0..40.0, leak(0.3, loss_db as f64));
        let review = review_of(&tutor, &student).unwrap();
        let time = &review.totals.time;
        assert_eq!(time.student_only_ms + time.shared_ms, 0, "{loss_db} dB gave\n{review}");
    }
}

#[test]
fn a_quiet_student_is_not_taken_for_an_echo() {
    for seed in SEEDS {
        // They ignore each other for two minutes, so the student is often talked over.
        let mut rng = Rng::new(seed);
        let [(tutor, _), (student, spoken_s)] = [-20.0, -36.0].map(|level_db| {
            let (mut microphone, mut at, mut spoken_s) = (Microphone::new(8000, 120.0), 0.5, 0.0);
            microphone.add_noise(0.0..120.0, -66.0, &mut rng);
            while at < 115.0 {
                let length = rng.between(0.3, 3.0);
                microphone.add_speech(at..at + length, level_db, &mut rng);
                spoken_s += length;
                at += length + rng.between(0.4, 3.0);
            }
            (microphone, spoken_s)
        });

        let time = review_of(&tutor, &student).unwrap().totals.time;
        let heard_ms = time.student_only_ms + time.shared_ms;
        assert!(is_near(heard_ms, spoken_s, 0.02 * spoken_s), "{heard_ms} ms of {spoken_s} s");
    }
}

#[test]
fn an_hour_at_48_khz_with_one_side_arriving_only_at_the_end() {
    let (tutor, mut student) = sample_lesson(48_000, &mut Rng::new(1));
    student.add_echo(&tutor, 0.0..40.0, leak(0.25, 18.0));

    let mut lesson = Lesson::new(48_000, &Settings::with_defaults()).unwrap();
    for (speaker, microphone) in [(Speaker::Tutor, tutor), (Speaker::Student, student)] {
        assert_eq!(lesson.totals().unwrap().time.length_ms, 0);
        let samples = microphone.quantized();
        for _ in 0..90 {
            lesson.push(speaker, &samples).unwrap();
        }
    }

    let totals = lesson.finish().unwrap().totals;
    assert_eq!(totals.time.length_ms, 3_600_000);
    assert_eq!((totals.student.turns, totals.student.hesitations), (180, 90));
    assert_eq!((totals.tutor.murmurs, totals.student.murmurs), (90, 90));
}
