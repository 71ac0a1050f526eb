//! The order in which turns are returned, and how the settings divide them.

mod scene;

use scene::{scenes, spans, Scene};
use stet_talktime::ActivityKind::Conversation;
use stet_talktime::Speaker::{Student, Tutor};
use stet_talktime::{Lesson, Opening, Settings, Turn};

/// Returns the turns in the order that the library gives them, which the small caller doesn't keep.
fn returned_turns(scene: &Scene, settings: &Settings) -> Vec<Turn> {
    let mut lesson = Lesson::new(8000, settings).unwrap();
    let first = lesson.push(Tutor, &scene.tutor.quantized()).unwrap();
    let second = lesson.push(Student, &scene.student.quantized()).unwrap();
    [first.turns, second.turns, lesson.finish().unwrap().turns].concat()
}

#[test]
fn an_interjection_is_returned_before_the_turn_around_it_and_printed_after() {
    for mut scene in scenes(20.0) {
        scene.speak(Tutor, 4.0..14.0);
        scene.speak(Student, 7.0..9.0);
        scene.add_hiss();

        let turns = returned_turns(&scene, &Settings::with_defaults());
        let [inner, outer] = &turns[..] else { panic!("{turns:?}") };
        assert_eq!((inner.speaker, &inner.opening), (Student, &Opening::Interjection));
        assert_eq!((outer.speaker, &outer.opening), (Tutor, &Opening::Unprompted));
        assert!(spans(&inner.span, 7.0..9.0) && spans(&outer.span, 4.0..14.0), "{turns:?}");

        let review = scene.review(Conversation);
        assert!((review.totals.time.shared_ms - 2000).abs() <= 60, "{review}");
        for person in [&review.totals.tutor, &review.totals.student] {
            assert_eq!((person.replies, person.murmurs), (0, 0), "{review}");
        }

        let printed = review.to_string();
        let lines: Vec<_> = printed.lines().collect();
        assert!(lines[0].ends_with("Tutor speaks"), "{printed}");
        assert!(lines[1].ends_with("Student interjects"), "{printed}");
    }
}

#[test]
fn a_gap_between_words_is_no_pause_though_every_setting_is_zero() {
    let zero = Settings { longest_murmur_ms: 0, shortest_hesitation_ms: 0, longest_pause_ms: 0 };
    for mut scene in scenes(12.0) {
        for time in [4.0..5.0, 5.16..6.0, 6.4..7.0] {
            scene.speak(Student, time);
        }
        scene.add_hiss();

        let turns = returned_turns(&scene, &zero);
        assert_eq!(turns.len(), 2, "{turns:?}");
        for (turn, time) in turns.iter().zip([4.0..6.0, 6.4..7.0]) {
            assert_eq!((turn.speaker, &turn.opening), (Student, &Opening::Unprompted));
            assert!(spans(&turn.span, time) && turn.hesitations.is_empty(), "{turns:?}");
        }
    }
}
