//! Lessons in which someone types.

mod scene;

use scene::expect::{assert_near, assert_span, talk_ms, TOLERANCE_S};
use scene::{every, loudspeaker, scenes, Scene};
use stet_talktime::ActivityKind::{Conversation, Questions};
use stet_talktime::Speaker::{Student, Tutor};

/// Expects the tutor to keep one turn, while someone types and the student says nothing.
fn check_notes(type_notes: impl Fn(&mut Scene)) {
    for mut scene in scenes(60.0, 0..5) {
        scene.speak(Tutor, 4.0..20.0);
        scene.speak(Tutor, 22.0..40.0);
        scene.add_hiss();
        type_notes(&mut scene);

        let review = scene.review_as(Conversation);
        let tutor = &review.totals.tutor;
        assert_eq!(talk_ms(&review, Student), 0);
        assert_eq!((tutor.turns, tutor.hesitations), (1, 1));
        assert_near(talk_ms(&review, Tutor), 34.0, TOLERANCE_S);
    }
}

#[test]
fn even_typing_is_not_talk_wherever_it_begins() {
    for first in every(0.005, 4.0, 4) {
        check_notes(|scene| scene.type_at(Student, every(0.2, first, 250), 0.03, -35.0));
    }
}

#[test]
fn uneven_typing_is_not_talk() {
    for click_s in [0.025, 0.04, 0.05] {
        check_notes(|scene| scene.type_unevenly(Student, 4.0..58.0, click_s, -35.0));
    }
}

#[test]
fn typing_behind_a_noise_gate_is_not_talk() {
    for level_db in [-45.0, -35.0] {
        check_notes(|scene| {
            scene.type_unevenly(Student, 4.0..58.0, 0.05, level_db);
            scene.gate(Student);
        });
    }
}

#[test]
fn typing_over_a_known_echo_is_not_talk() {
    check_notes(|scene| {
        scene.leak(Student, 0.2, 12.0);
        scene.type_unevenly(Student, 10.0..58.0, 0.04, -25.0);
    });
}

#[test]
fn loud_typing_does_not_hide_a_new_echo() {
    check_notes(|scene| {
        scene.leak(Student, 0.2, 20.0);
        scene.type_unevenly(Student, 1.0..58.0, 0.04, -25.0);
    });
}

#[test]
fn the_ringing_echo_of_typing_is_not_talk() {
    check_notes(|scene| {
        scene.type_unevenly(Tutor, 41.0..58.0, 0.05, -25.0);
        scene.student.add_echo(&scene.tutor, 0.0..60.0, loudspeaker(0.2, 8.0));
    });
}

#[test]
fn a_listeners_typing_is_no_murmur_at_high_sample_rates() {
    for (rate, seed) in [44_100, 384_000].into_iter().flat_map(|rate| [(rate, 0), (rate, 1)]) {
        let mut scene = Scene::at_rate(rate, 20.0, seed);
        scene.speak(Student, 4.0..16.0);
        scene.type_at(Tutor, every(0.203, 4.0, 60), 0.04, -35.0);
        scene.add_hiss();

        let review = scene.review_as(Conversation);
        let [turn] = &review.turns[..] else { panic!("{review}") };
        assert_eq!(turn.speaker, Student);
        assert_span(&turn.span, 4.0..16.0, TOLERANCE_S);
        assert!(turn.murmurs.is_empty());
        assert_eq!(talk_ms(&review, Tutor), 0);
    }
}

#[test]
fn speech_in_short_syllables_is_heard() {
    for (length, step) in [(0.06, 0.101), (0.08, 0.161)] {
        for mut scene in scenes(20.0, 0..5) {
            for start in every(step, 4.0, 60) {
                scene.add_syllable(Student, start..start + length, -30.0);
            }
            scene.add_hiss();

            let review = scene.review_as(Conversation);
            assert_near(talk_ms(&review, Student), 59.0 * step + length, TOLERANCE_S);
        }
    }
}

#[test]
fn an_answer_of_one_short_syllable_is_a_reply_wherever_it_begins() {
    for level_db in [-30.0, -46.0] {
        for mut scene in scenes(100.0, 0..5) {
            for (asked, wait) in every(4.0, 6.0, 20).zip(every(0.001, 1.0, 20)) {
                scene.speak(Tutor, asked..asked + 1.5);
                let start = asked + 1.5 + wait;
                scene.add_syllable(Student, start..start + 0.1, level_db);
            }
            scene.add_hiss();

            let review = scene.review_as(Questions);
            assert_eq!(review.totals.student.replies, 20);
        }
    }
}
