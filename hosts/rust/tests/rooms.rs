//! Lessons with fans, noise gates and rooms that ring.

mod scene;

use lesson_review::Review;
use scene::{every, scenes, talk_s, Scene};
use stet_talktime::ActivityKind::Conversation;
use stet_talktime::Speaker::{Student, Tutor};

/// Adds a tutor who has a fan and uses push-to-talk, and whose sound all leaks to the student.
fn review_with_leaking_fan(mut scene: Scene) -> Review {
    scene.add_noise(Tutor, 0.0..10.0, -42.0);
    scene.speak(Tutor, 4.0..9.0);
    for start in every(6.0, 12.0, 10) {
        scene.add_noise(Tutor, start..start + 2.2, -42.0);
        scene.speak(Tutor, start + 0.8..start + 1.4);
    }
    scene.add_noise(Student, 0.0..80.0, -64.0);
    scene.leak(0.2, 10.0);
    scene.review(Conversation)
}

#[test]
fn a_silent_student_is_not_credited_with_the_tutors_fan() {
    for review in scenes(80.0).map(review_with_leaking_fan) {
        assert_eq!(talk_s(&review, Student), 0.0, "{review}");
        assert_eq!((review.totals.tutor.turns, review.totals.tutor.murmurs), (11, 0), "{review}");
        assert!((10.5..=11.3).contains(&talk_s(&review, Tutor)), "{review}");
    }
}

#[test]
fn a_student_is_heard_over_the_tutors_fan() {
    for mut scene in scenes(80.0) {
        scene.student.add_speech(28.0..33.0, -24.0, &mut scene.rng);
        let review = review_with_leaking_fan(scene);
        assert_eq!(review.totals.student.turns, 1, "{review}");
        assert!((4.5..=5.5).contains(&talk_s(&review, Student)), "{review}");
    }
}
