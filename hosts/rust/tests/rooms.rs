//! Lessons with fans, noise gates and rooms that ring.

mod scene;

use lesson_review::Review;
use scene::expect::{assert_near, assert_span, talk_ms, TOLERANCE_S};
use scene::{every, scenes, Scene};
use stet_talktime::ActivityKind::{Conversation, Questions};
use stet_talktime::Opening;
use stet_talktime::Speaker::{Student, Tutor};

/// Adds a tutor who has a fan and uses push-to-talk, and whose sound all leaks to the student.
fn review_with_leaking_fan(mut scene: Scene) -> Review {
    scene.add_noise(Tutor, 0.0..10.0, -42.0);
    scene.speak(Tutor, 4.0..9.0);
    for start in every(6.0, 12.0, 10) {
        scene.add_noise(Tutor, start..start + 2.2, -42.0);
        scene.speak(Tutor, start + 0.8..start + 1.4);
    }
    scene.add_noise(Student, 0.0..80.0, -64.0);
    scene.leak(Student, 0.2, 10.0);
    scene.review_as(Conversation)
}

#[test]
fn a_silent_student_is_not_credited_with_the_tutors_fan() {
    for review in scenes(80.0, 0..5).map(review_with_leaking_fan) {
        assert_eq!(talk_ms(&review, Student), 0);
        assert_eq!((review.totals.tutor.turns, review.totals.tutor.murmurs), (11, 0));
        assert!((10_500..=11_300).contains(&talk_ms(&review, Tutor)));
    }
}

#[test]
fn a_student_is_heard_over_the_tutors_fan() {
    for mut scene in scenes(80.0, 0..5) {
        scene.speak_at(Student, 28.0..33.0, -24.0);
        let review = review_with_leaking_fan(scene);
        assert_eq!(review.totals.student.turns, 1);
        assert!((4500..=5500).contains(&talk_ms(&review, Student)));
    }
}

/// Adds twenty questions, each of which the student answers with a soft word.
fn add_soft_answers(scene: &mut Scene) {
    for asked in every(4.0, 18.0, 20) {
        scene.speak(Tutor, asked..asked + 1.5);
        for (start, level_db) in [(asked + 2.5, -36.0), (asked + 2.75, -40.0)] {
            scene.add_syllable(Student, start..start + 0.25, level_db);
        }
    }
}

fn check_behind_gate(mut scene: Scene, student_s: f64) {
    scene.add_hiss();
    scene.gate(Student);
    let review = scene.review_as(Questions);
    let (tutor, student) = (&review.totals.tutor, &review.totals.student);
    assert_eq!((student.turns, tutor.turns, tutor.hesitations), (21, 20, 0));
    assert_near(talk_ms(&review, Student), student_s, 0.5);
}

#[test]
fn soft_answers_are_heard_behind_a_gate_after_a_fluent_sentence() {
    for mut scene in scenes(100.0, 0..5) {
        for start in every(0.25, 6.0, 16) {
            scene.add_syllable(Student, start..start + 0.25, -24.0);
        }
        add_soft_answers(&mut scene);
        check_behind_gate(scene, 14.0);
    }
}

#[test]
fn soft_answers_are_heard_behind_a_gate_after_a_sentence_whose_gaps_the_room_fills() {
    for mut scene in scenes(100.0, 0..5) {
        scene.speak(Student, 4.0..12.0);
        add_soft_answers(&mut scene);
        scene.ring(Student, 0.3);
        check_behind_gate(scene, 18.0);
    }
}

#[test]
fn no_soft_answer_is_lost_behind_a_gate_though_the_room_rings_for_a_second() {
    for seed in 0..20 {
        let mut scene = Scene::new(100.0, seed);
        scene.speak_at(Student, 4.0..12.0, -24.0);
        add_soft_answers(&mut scene);
        scene.ring(Student, 1.0);
        scene.add_hiss();
        scene.gate(Student);

        let review = scene.review_as(Questions);
        assert_eq!(review.totals.student.replies, 20);
    }
}

#[test]
fn soft_answers_are_heard_behind_a_gate_after_even_typing() {
    for mut scene in scenes(100.0, 0..5) {
        scene.type_at(Student, every(0.2, 0.05, 70), 0.04, -35.0);
        scene.speak(Student, 15.0..16.0);
        add_soft_answers(&mut scene);
        check_behind_gate(scene, 11.0);
    }
}

#[test]
fn a_student_is_heard_in_full_in_a_room_that_rings() {
    for reverb_s in [0.6, 0.8, 1.0] {
        for mut scene in scenes(80.0, 0..5) {
            for start in every(15.0, 5.0, 5) {
                scene.speak(Student, start..start + 10.0);
            }
            scene.ring(Student, reverb_s);
            scene.add_hiss();

            let review = scene.review_as(Conversation);
            let student = &review.totals.student;
            assert_eq!((student.turns, student.hesitations), (5, 0));
            assert!((48_500..=53_000).contains(&talk_ms(&review, Student)));
        }
    }
}

#[test]
fn a_fan_that_starts_in_a_ringing_room_is_noise_even_under_typing() {
    for is_typing in [false, true] {
        for mut scene in scenes(60.0, 0..5) {
            scene.speak(Student, 5.0..15.0);
            scene.ring(Student, 0.8);
            scene.add_hiss();
            scene.add_noise(Student, 20.0..60.0, -38.0);
            if is_typing {
                scene.type_unevenly(Student, 18.0..58.0, 0.05, -20.0);
            }

            let review = scene.review_as(Conversation);
            assert_eq!(review.totals.student.turns, 1);
            assert!((9500..=10_700).contains(&talk_ms(&review, Student)));
        }
    }
}

#[test]
fn a_tutor_whose_room_rings_has_one_turn_and_gets_a_reply() {
    for seed in 0..5 {
        let mut scene = Scene::at_rate(48_000, 30.0, seed);
        scene.speak(Tutor, 5.0..15.0);
        scene.ring(Tutor, 0.8);
        scene.speak(Student, 17.0..22.0);
        scene.add_hiss();

        let review = scene.review_as(Conversation);
        let [asked, answer] = &review.turns[..] else { panic!("{review}") };
        assert_eq!((asked.speaker, answer.speaker), (Tutor, Student));
        assert!(asked.hesitations.is_empty());
        assert!((4940..=5060).contains(&asked.span.start_ms));
        assert!((15_000..=15_600).contains(&asked.span.end_ms));
        assert_span(&answer.span, 17.0..22.0, TOLERANCE_S);
        assert!(matches!(answer.opening, Opening::Reply(_)));
    }
}
