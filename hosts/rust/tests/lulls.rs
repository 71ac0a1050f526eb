//! Lessons on a bad line, which hides a lost packet by turning the sound down for a moment.

mod script;

use lesson_review::synthetic::{review_of, Microphone, Rng};
use script::{check, reply, unprompted, Expected, RATE};
use stet_talktime::Speaker;

/// Returns this side's talk time in seconds, which has to be the same as tutor and as student.
fn talk_s(side: &Microphone, other: &Microphone) -> f64 {
    let as_student = review_of(other, side).unwrap().totals.time;
    let as_tutor = review_of(side, other).unwrap().totals.time;
    let talk_ms = as_student.student_only_ms + as_student.shared_ms;
    assert_eq!(talk_ms, as_tutor.tutor_only_ms + as_tutor.shared_ms);
    talk_ms as f64 / 1000.0
}

#[test]
fn hiss_between_lulls_is_not_an_interjection() {
    let student = |student: &mut Microphone, _: &Microphone, rng: &mut Rng| {
        student.add_noise(0.0..60.0, -50.0, rng);
        for start in (6..=56).step_by(2).map(f64::from) {
            student.turn_down(start..start + 0.06, 15.0);
        }
    };
    check(60.0, &[1.0..58.0], student, &[unprompted(Speaker::Tutor, 1.0..58.0)]);
}

#[test]
fn hiss_between_a_lull_and_a_mute_is_not_a_reply() {
    for start in [5.3, 5.305, 5.31, 5.315] {
        let student = |student: &mut Microphone, _: &Microphone, rng: &mut Rng| {
            student.add_noise(0.0..6.5, -50.0, rng);
            student.turn_down(start..start + 0.2, 15.0);
        };
        let turn =
            Expected { hesitations: vec![5.0..7.5], ..unprompted(Speaker::Tutor, 1.0..12.0) };
        check(14.0, &[1.0..5.0, 7.5..12.0], student, &[turn]);
    }
}

#[test]
fn a_reply_among_lulls_ends_with_its_speech() {
    let student = |student: &mut Microphone, _: &Microphone, rng: &mut Rng| {
        student.add_noise(0.0..20.0, -50.0, rng);
        student.add_speech(6.5..11.5, -28.0, rng);
        for start in (6..=18).step_by(2).map(f64::from) {
            student.turn_down(start..start + 0.06, 15.0);
        }
    };
    let script = [
        unprompted(Speaker::Tutor, 1.0..5.0),
        reply(Speaker::Student, 6.5..11.5, 1.5),
        reply(Speaker::Tutor, 13.0..17.0, 1.5),
    ];
    check(20.0, &[1.0..5.0, 13.0..17.0], student, &script);
}

#[test]
fn soft_words_are_heard_after_a_fan_stops() {
    let student = |student: &mut Microphone, _: &Microphone, rng: &mut Rng| {
        student.add_noise(0.0..6.0, -50.0, rng);
        student.add_noise(6.0..16.0, -70.0, rng);
        student.add_speech(6.5..8.5, -48.0, rng);
    };
    let script = [unprompted(Speaker::Tutor, 1.0..3.0), reply(Speaker::Student, 6.5..8.5, 3.5)];
    check(16.0, &[1.0..3.0], student, &script);
}

#[test]
fn soft_speech_from_the_unmute_is_soon_heard_though_a_fan_has_stopped() {
    for seed in 0..10 {
        let mut rng = Rng::new(seed);
        let [silent, mut speaking] = [(); 2].map(|_| Microphone::new(RATE, 25.0));
        speaking.add_noise(0.0..6.0, -50.0, &mut rng);
        speaking.add_noise(10.0..25.0, -70.0, &mut rng);
        speaking.add_speech(10.0..20.0, -48.0, &mut rng);

        // Its first few syllables may pass for the fan with lulls.
        let talk_s = talk_s(&speaking, &silent);
        assert!((8.5..=10.0).contains(&talk_s), "seed {seed} gave {talk_s} s");
    }
}

#[test]
fn fluent_speech_is_heard_from_the_first_sample() {
    for (speech_db, noise_db) in [(-28.0, -50.0), (-46.0, -70.0)] {
        let student = |student: &mut Microphone, _: &Microphone, rng: &mut Rng| {
            student.add_noise(0.0..34.0, noise_db, rng);
            student.add_speech(0.0..30.0, speech_db, rng);
        };
        check(34.0, &[], student, &[unprompted(Speaker::Student, 0.0..30.0)]);
    }
}

#[test]
fn hiss_is_not_a_turn_when_dropouts_fade_from_the_start() {
    let student = |student: &mut Microphone, _: &Microphone, rng: &mut Rng| {
        student.add_noise(0.0..60.0, -50.0, rng);
        for start in (0..60).map(|second| second as f64 + 0.5) {
            student.mute_softly(start..start + 0.04, 0.04);
        }
    };
    check(60.0, &[1.0..58.0], student, &[unprompted(Speaker::Tutor, 1.0..58.0)]);
}

#[test]
fn a_pause_is_found_when_speech_and_lulls_begin_before_the_room_is_heard() {
    let student = |student: &mut Microphone, _: &Microphone, rng: &mut Rng| {
        student.add_noise(0.0..16.0, -50.0, rng);
        student.add_speech(0.0..6.0, -28.0, rng);
        student.add_speech(7.5..12.0, -28.0, rng);
        for start in (0..22).map(|lull| 0.7 * lull as f64 + 0.2) {
            student.turn_down(start..start + 0.06, 15.0);
        }
    };
    let turn = Expected { hesitations: vec![6.0..7.5], ..unprompted(Speaker::Student, 0.0..12.0) };
    check(16.0, &[], student, &[turn]);
}

#[test]
fn talk_time_is_right_when_a_twentieth_of_the_packets_are_lost() {
    for seed in 0..10 {
        let mut rng = Rng::new(seed);
        let [mut tutor, mut student] = [(); 2].map(|_| Microphone::new(RATE, 120.0));
        tutor.add_noise(0.0..120.0, -64.0, &mut rng);
        student.add_noise(0.0..120.0, -50.0, &mut rng);
        for start in (0..120).step_by(20).map(f64::from) {
            tutor.add_speech(start + 1.0..start + 13.0, -24.0, &mut rng);
            student.add_speech(start + 14.0..start + 19.0, -28.0, &mut rng);
        }

        student.lose_packets(0.05, &mut rng);
        let talk_s = talk_s(&student, &tutor);
        assert!((28.5..=31.0).contains(&talk_s), "seed {seed} gave {talk_s} s");
    }
}
