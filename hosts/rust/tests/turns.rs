//! The order in which turns are returned, and how the settings divide them.

mod scene;

use scene::expect::{assert_near, assert_span, TOLERANCE_S};
use scene::{scenes, Scene};
use stet_talktime::ActivityKind::Conversation;
use stet_talktime::Speaker::{Student, Tutor};
use stet_talktime::{Lesson, Opening, Settings, Turn};

/// Returns the turns in the order that the library gives them, which the small caller doesn't keep.
fn returned_turns(scene: &Scene, settings: &Settings) -> Vec<Turn> {
    let mut lesson = Lesson::new(8000, settings).unwrap();
    let [tutor, student] = scene.samples();
    let first = lesson.push(Tutor, &tutor).unwrap();
    let second = lesson.push(Student, &student).unwrap();
    [first.turns, second.turns, lesson.finish().unwrap().turns].concat()
}

#[test]
fn an_interjection_is_returned_before_the_turn_around_it_and_printed_after() {
    for mut scene in scenes(20.0, 0..5) {
        scene.speak(Tutor, 4.0..14.0);
        scene.speak(Student, 7.0..9.0);
        scene.add_hiss();

        let turns = returned_turns(&scene, &Settings::with_defaults());
        let [inner, outer] = &turns[..] else { panic!("{turns:?}") };
        assert_eq!((inner.speaker, &inner.opening), (Student, &Opening::Interjection));
        assert_eq!((outer.speaker, &outer.opening), (Tutor, &Opening::Unprompted));
        assert_span(&inner.span, 7.0..9.0, TOLERANCE_S);
        assert_span(&outer.span, 4.0..14.0, TOLERANCE_S);

        let review = scene.review_as(Conversation);
        assert_near(review.totals.time.shared_ms, 2.0, TOLERANCE_S);
        for person in [&review.totals.tutor, &review.totals.student] {
            assert_eq!((person.replies, person.murmurs), (0, 0));
        }

        let printed = review.to_string();
        let lines: Vec<_> = printed.lines().collect();
        assert!(lines[0].ends_with("Tutor speaks"), "{printed}");
        assert!(lines[1].ends_with("Student interjects"), "{printed}");
    }
}

#[test]
fn a_gap_between_words_is_no_pause_though_every_setting_is_zero() {
    let zero = Settings { longest_murmur_ms: 0, shortest_hesitation_ms: 0, longest_pause_ms: 0 };
    for mut scene in scenes(12.0, 0..5) {
        for time in [4.0..5.0, 5.16..6.0, 6.4..7.0] {
            scene.speak(Student, time);
        }
        scene.add_hiss();

        let turns = returned_turns(&scene, &zero);
        assert_eq!(turns.len(), 2, "{turns:?}");
        for (turn, time) in turns.iter().zip([4.0..6.0, 6.4..7.0]) {
            assert_eq!((turn.speaker, &turn.opening), (Student, &Opening::Unprompted));
            assert_span(&turn.span, time, TOLERANCE_S);
            assert!(turn.hesitations.is_empty(), "{turns:?}");
        }
    }
}
