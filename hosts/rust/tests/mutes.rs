//! Lessons in which one side's audio is cut by zeros, as it is by mutes and dropouts.

mod scene;

use scene::expect::{assert_near, assert_turns_both_ways, reply, talk_ms, unprompted, TOLERANCE_S};
use scene::{every, loudspeaker, scenes};
use stet_talktime::Speaker::{Student, Tutor};

#[test]
fn hiss_between_two_mutes_is_not_an_interjection() {
    for mut scene in scenes(30.0, 0..10) {
        scene.speak_over_hiss(Tutor, &[1.0..28.0]);
        scene.add_noise(Student, 0.0..30.0, -50.0);
        scene.student.mute(10.0..12.0);
        scene.student.mute(13.0..15.0);
        assert_turns_both_ways(&scene, &[unprompted(Tutor, 1.0..28.0)]);
    }
}

#[test]
fn unmuting_in_silence_does_not_end_the_others_turn() {
    for mut scene in scenes(15.0, 0..10) {
        scene.speak_over_hiss(Tutor, &[1.0..5.0, 7.5..12.0]);
        scene.add_noise(Student, 0.0..15.0, -50.0);
        scene.student.mute(4.0..5.5);
        scene.student.mute(7.0..15.0);

        let turn = unprompted(Tutor, 1.0..12.0).with_hesitations(&[5.0..7.5]);
        assert_turns_both_ways(&scene, &[turn]);
    }
}

#[test]
fn a_word_on_push_to_talk_is_timed_by_the_word() {
    for mut scene in scenes(80.0, 0..10) {
        scene.speak_over_hiss(Tutor, &[1.0..3.0, 61.0..65.0, 72.0..76.0]);
        scene.add_noise(Student, 0.0..80.0, -50.0);
        scene.speak_at(Student, 67.0..67.5, -28.0);
        scene.student.mute(4.0..66.4);
        scene.student.mute(68.2..80.0);

        let script = [
            unprompted(Tutor, 1.0..3.0),
            unprompted(Tutor, 61.0..65.0),
            reply(Student, 67.0..67.5, 2.0),
            reply(Tutor, 72.0..76.0, 4.5),
        ];
        assert_turns_both_ways(&scene, &script);
    }
}

#[test]
fn hiss_on_a_bad_line_is_not_talk() {
    for mut scene in scenes(30.0, 0..10) {
        scene.speak_over_hiss(Tutor, &[1.0..28.0]);
        scene.add_noise(Student, 0.0..30.0, -50.0);
        for start in every(0.4, 5.0, 50) {
            scene.student.mute(start..start + 0.2);
        }
        assert_turns_both_ways(&scene, &[unprompted(Tutor, 1.0..28.0)]);
    }
}

#[test]
fn a_sender_that_cuts_out_all_but_speech_is_heard() {
    for mut scene in scenes(15.0, 0..10) {
        scene.speak_over_hiss(Tutor, &[1.0..3.0]);
        scene.speak_at(Student, 4.0..4.4, -28.0);
        scene.speak_at(Student, 9.0..12.0, -28.0);

        let script = [
            unprompted(Tutor, 1.0..3.0),
            reply(Student, 4.0..4.4, 1.0),
            unprompted(Student, 9.0..12.0),
        ];
        assert_turns_both_ways(&scene, &script);
    }
}

#[test]
fn a_room_that_is_quieter_after_a_mute_is_followed() {
    for mut scene in scenes(18.0, 0..10) {
        scene.speak_over_hiss(Tutor, &[1.0..3.0]);
        scene.add_noise(Student, 0.0..5.0, -42.0);
        scene.add_noise(Student, 10.0..18.0, -68.0);
        scene.speak_at(Student, 11.0..13.0, -44.0);

        let script = [unprompted(Tutor, 1.0..3.0), reply(Student, 11.0..13.0, 8.0)];
        assert_turns_both_ways(&scene, &script);
    }
}

#[test]
fn an_echo_that_was_recognized_before_a_mute_is_not_speech_after_it() {
    for mut scene in scenes(20.0, 0..10) {
        scene.speak_over_hiss(Tutor, &[1.0..15.0]);
        scene.add_noise(Student, 0.0..20.0, -60.0);
        scene.student.add_echo(&scene.tutor, 0.0..20.0, loudspeaker(0.2, 15.0));
        scene.speak_at(Student, 16.0..16.5, -28.0);
        scene.student.mute(8.0..14.8);
        scene.student.mute(17.0..20.0);

        let script = [unprompted(Tutor, 1.0..15.0), reply(Student, 16.0..16.5, 1.0)];
        assert_turns_both_ways(&scene, &script);
    }
}

#[test]
fn hiss_is_not_talk_when_dropouts_decode_to_a_constant() {
    for mut scene in scenes(30.0, 0..10) {
        scene.speak_over_hiss(Tutor, &[1.0..28.0]);
        scene.add_noise(Student, 0.0..30.0, -50.0);
        for second in 5..29 {
            let start = second as f64 + scene.rng.between(0.0, 0.3);
            let lost = scene.student.indexes(start..start + 0.06);

            // A-law has no zero, so its silence decodes to 8.
            scene.student.samples[lost].fill(8.0 / 32768.0);
        }
        assert_turns_both_ways(&scene, &[unprompted(Tutor, 1.0..28.0)]);
    }
}

#[test]
fn a_word_between_mutes_that_fade_is_timed_by_the_word() {
    for fade_s in [0.02, 0.05, 0.1] {
        for mut scene in scenes(20.0, 0..10) {
            scene.speak_over_hiss(Tutor, &[1.0..5.0, 7.5..12.0]);
            scene.add_noise(Student, 0.0..20.0, -50.0);
            scene.speak_at(Student, 14.0..14.5, -28.0);
            for time in [4.0..5.51, 7.01..13.41, 15.21..19.0] {
                scene.student.mute_softly(time, fade_s);
            }

            let script = [
                unprompted(Tutor, 1.0..12.0).with_hesitations(&[5.0..7.5]),
                reply(Student, 14.0..14.5, 2.0),
            ];
            assert_turns_both_ways(&scene, &script);
        }
    }
}

#[test]
fn an_echo_that_a_noise_gate_chops_up_is_not_speech() {
    for mut scene in scenes(30.0, 0..10) {
        // The first sentence's echo gets through the gate, and only the softer ones' peaks do.
        scene.speak_at(Tutor, 1.0..5.0, -16.0);
        scene.speak(Tutor, 6.0..28.0);
        scene.student.add_echo(&scene.tutor, 0.0..30.0, loudspeaker(0.3, 15.0));
        scene.gate_by_peak(Student, 0.025);
        assert_eq!(talk_ms(&scene.review(&[]), Student), 0);
    }
}

#[test]
fn a_word_that_begins_at_the_unmute_is_heard_though_a_fan_has_stopped() {
    for level_db in -46..=-28 {
        for mut scene in scenes(15.0, 0..10) {
            scene.add_noise(Student, 0.0..5.0, -40.0);
            scene.add_noise(Student, 10.0..15.0, -68.0);
            scene.speak_at(Student, 10.0..10.4, level_db as f64);

            println!("At {level_db} dB:");
            for review in [scene.review(&[]), scene.swapped().review(&[])] {
                let [turn] = &review.turns[..] else { panic!("{review}") };

                // A word that rises to the fan's level within 100 ms begins just as a fade does.
                assert!((10_000..=10_100).contains(&turn.span.start_ms));
                assert_near(turn.span.end_ms, 10.4, TOLERANCE_S);
            }
        }
    }
}
