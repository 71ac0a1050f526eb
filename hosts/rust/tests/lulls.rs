//! Lessons on a bad line, which hides a lost packet by turning the sound down for a moment.

mod scene;

use scene::expect::{assert_turns_both_ways, reply, talk_ms, unprompted};
use scene::{every, scenes, Scene};
use std::ops::RangeInclusive;
use stet_talktime::Speaker::{Student, Tutor};

/// Expects this much talk from the student, and just the same if they had been the tutor.
fn assert_students_talk(scene: &Scene, allowed_ms: RangeInclusive<i64>) {
    let heard_ms = talk_ms(&scene.review(&[]), Student);
    assert!(allowed_ms.contains(&heard_ms), "{heard_ms} ms");
    assert_eq!(talk_ms(&scene.swapped().review(&[]), Tutor), heard_ms);
}

#[test]
fn hiss_between_lulls_is_not_an_interjection() {
    for mut scene in scenes(60.0, 0..10) {
        scene.speak_over_hiss(Tutor, &[1.0..58.0]);
        scene.add_noise(Student, 0.0..60.0, -50.0);
        for start in every(2.0, 6.0, 26) {
            scene.student.turn_down(start..start + 0.06, 15.0);
        }
        assert_turns_both_ways(&scene, &[unprompted(Tutor, 1.0..58.0)]);
    }
}

#[test]
fn hiss_between_a_lull_and_a_mute_is_not_a_reply() {
    for start in [5.3, 5.305, 5.31, 5.315] {
        for mut scene in scenes(14.0, 0..10) {
            scene.speak_over_hiss(Tutor, &[1.0..5.0, 7.5..12.0]);
            scene.add_noise(Student, 0.0..6.5, -50.0);
            scene.student.turn_down(start..start + 0.2, 15.0);

            let turn = unprompted(Tutor, 1.0..12.0).with_hesitations(&[5.0..7.5]);
            assert_turns_both_ways(&scene, &[turn]);
        }
    }
}

#[test]
fn a_reply_among_lulls_ends_with_its_speech() {
    for mut scene in scenes(20.0, 0..10) {
        scene.speak_over_hiss(Tutor, &[1.0..5.0, 13.0..17.0]);
        scene.add_noise(Student, 0.0..20.0, -50.0);
        scene.speak_at(Student, 6.5..11.5, -28.0);
        for start in every(2.0, 6.0, 7) {
            scene.student.turn_down(start..start + 0.06, 15.0);
        }

        let script = [
            unprompted(Tutor, 1.0..5.0),
            reply(Student, 6.5..11.5, 1.5),
            reply(Tutor, 13.0..17.0, 1.5),
        ];
        assert_turns_both_ways(&scene, &script);
    }
}

#[test]
fn soft_words_are_heard_after_a_fan_stops() {
    for mut scene in scenes(16.0, 0..10) {
        scene.speak_over_hiss(Tutor, &[1.0..3.0]);
        scene.add_noise(Student, 0.0..6.0, -50.0);
        scene.add_noise(Student, 6.0..16.0, -70.0);
        scene.speak_at(Student, 6.5..8.5, -48.0);

        let script = [unprompted(Tutor, 1.0..3.0), reply(Student, 6.5..8.5, 3.5)];
        assert_turns_both_ways(&scene, &script);
    }
}

#[test]
fn soft_speech_from_the_unmute_is_soon_heard_though_a_fan_has_stopped() {
    for mut scene in scenes(25.0, 0..10) {
        scene.add_noise(Student, 0.0..6.0, -50.0);
        scene.add_noise(Student, 10.0..25.0, -70.0);
        scene.speak_at(Student, 10.0..20.0, -48.0);

        // Its first few syllables may pass for the fan with lulls.
        assert_students_talk(&scene, 8500..=10_000);
    }
}

#[test]
fn fluent_speech_is_heard_from_the_first_sample() {
    for (speech_db, noise_db) in [(-28.0, -50.0), (-46.0, -70.0)] {
        for mut scene in scenes(34.0, 0..10) {
            scene.speak_over_hiss(Tutor, &[]);
            scene.add_noise(Student, 0.0..34.0, noise_db);
            scene.speak_at(Student, 0.0..30.0, speech_db);
            assert_turns_both_ways(&scene, &[unprompted(Student, 0.0..30.0)]);
        }
    }
}

#[test]
fn hiss_is_not_a_turn_when_dropouts_fade_from_the_start() {
    for mut scene in scenes(60.0, 0..10) {
        scene.speak_over_hiss(Tutor, &[1.0..58.0]);
        scene.add_noise(Student, 0.0..60.0, -50.0);
        for start in every(1.0, 0.5, 60) {
            scene.student.mute_softly(start..start + 0.04, 0.04);
        }
        assert_turns_both_ways(&scene, &[unprompted(Tutor, 1.0..58.0)]);
    }
}

#[test]
fn a_pause_is_found_when_speech_and_lulls_begin_before_the_room_is_heard() {
    for mut scene in scenes(16.0, 0..10) {
        scene.speak_over_hiss(Tutor, &[]);
        scene.add_noise(Student, 0.0..16.0, -50.0);
        scene.speak_at(Student, 0.0..6.0, -28.0);
        scene.speak_at(Student, 7.5..12.0, -28.0);
        for start in every(0.7, 0.2, 22) {
            scene.student.turn_down(start..start + 0.06, 15.0);
        }

        let turn = unprompted(Student, 0.0..12.0).with_hesitations(&[6.0..7.5]);
        assert_turns_both_ways(&scene, &[turn]);
    }
}

#[test]
fn talk_time_is_right_when_a_twentieth_of_the_packets_are_lost() {
    for mut scene in scenes(120.0, 0..10) {
        scene.add_noise(Tutor, 0.0..120.0, -64.0);
        scene.add_noise(Student, 0.0..120.0, -50.0);
        for start in every(20.0, 0.0, 6) {
            scene.speak(Tutor, start + 1.0..start + 13.0);
            scene.speak_at(Student, start + 14.0..start + 19.0, -28.0);
        }

        scene.student.lose_packets(0.05, &mut scene.rng);
        assert_students_talk(&scene, 28_500..=31_000);
    }
}
