//! Lessons in which one side's audio is cut by zeros, as it is by mutes and dropouts.

mod script;

use lesson_review::synthetic::{review_of, Leak, Microphone, Rng};
use script::{check, is_near, reply, unprompted, Expected, RATE};
use stet_talktime::Speaker;

#[test]
fn hiss_between_two_mutes_is_not_an_interjection() {
    let student = |student: &mut Microphone, _: &Microphone, rng: &mut Rng| {
        student.add_noise(0.0..30.0, -50.0, rng);
        student.mute(10.0..12.0);
        student.mute(13.0..15.0);
    };
    check(30.0, &[1.0..28.0], student, &[unprompted(Speaker::Tutor, 1.0..28.0)]);
}

#[test]
fn unmuting_in_silence_does_not_end_the_others_turn() {
    let student = |student: &mut Microphone, _: &Microphone, rng: &mut Rng| {
        student.add_noise(0.0..15.0, -50.0, rng);
        student.mute(4.0..5.5);
        student.mute(7.0..15.0);
    };
    let turn = Expected { hesitations: vec![5.0..7.5], ..unprompted(Speaker::Tutor, 1.0..12.0) };
    check(15.0, &[1.0..5.0, 7.5..12.0], student, &[turn]);
}

#[test]
fn a_word_on_push_to_talk_is_timed_by_the_word() {
    let student = |student: &mut Microphone, _: &Microphone, rng: &mut Rng| {
        student.add_noise(0.0..80.0, -50.0, rng);
        student.add_speech(67.0..67.5, -28.0, rng);
        student.mute(4.0..66.4);
        student.mute(68.2..80.0);
    };
    let script = [
        unprompted(Speaker::Tutor, 1.0..3.0),
        unprompted(Speaker::Tutor, 61.0..65.0),
        reply(Speaker::Student, 67.0..67.5, 2.0),
        reply(Speaker::Tutor, 72.0..76.0, 4.5),
    ];
    check(80.0, &[1.0..3.0, 61.0..65.0, 72.0..76.0], student, &script);
}

#[test]
fn hiss_on_a_bad_line_is_not_talk() {
    let student = |student: &mut Microphone, _: &Microphone, rng: &mut Rng| {
        student.add_noise(0.0..30.0, -50.0, rng);
        for dropout in 0..50 {
            let start = 5.0 + 0.4 * dropout as f64;
            student.mute(start..start + 0.2);
        }
    };
    check(30.0, &[1.0..28.0], student, &[unprompted(Speaker::Tutor, 1.0..28.0)]);
}

#[test]
fn a_sender_that_cuts_out_all_but_speech_is_heard() {
    let student = |student: &mut Microphone, _: &Microphone, rng: &mut Rng| {
        student.add_speech(4.0..4.4, -28.0, rng);
        student.add_speech(9.0..12.0, -28.0, rng);
    };
    let script = [
        unprompted(Speaker::Tutor, 1.0..3.0),
        reply(Speaker::Student, 4.0..4.4, 1.0),
        unprompted(Speaker::Student, 9.0..12.0),
    ];
    check(15.0, &[1.0..3.0], student, &script);
}

#[test]
fn a_room_that_is_quieter_after_a_mute_is_followed() {
    let student = |student: &mut Microphone, _: &Microphone, rng: &mut Rng| {
        student.add_noise(0.0..5.0, -42.0, rng);
        student.add_noise(10.0..18.0, -68.0, rng);
        student.add_speech(11.0..13.0, -44.0, rng);
    };
    let script = [unprompted(Speaker::Tutor, 1.0..3.0), reply(Speaker::Student, 11.0..13.0, 8.0)];
    check(18.0, &[1.0..3.0], student, &script);
}

#[test]
fn an_echo_that_was_recognized_before_a_mute_is_not_speech_after_it() {
    let student = |student: &mut Microphone, tutor: &Microphone, rng: &mut Rng| {
        student.add_noise(0.0..20.0, -60.0, rng);
        student.add_echo(tutor, 0.0..20.0, Leak { delay_s: 0.2, loss_db: 15.0, reverb_s: 0.3 });
        student.add_speech(16.0..16.5, -28.0, rng);
        student.mute(8.0..14.8);
        student.mute(17.0..20.0);
    };
    let script = [unprompted(Speaker::Tutor, 1.0..15.0), reply(Speaker::Student, 16.0..16.5, 1.0)];
    check(20.0, &[1.0..15.0], student, &script);
}

#[test]
fn hiss_is_not_talk_when_dropouts_decode_to_a_constant() {
    let student = |student: &mut Microphone, _: &Microphone, rng: &mut Rng| {
        student.add_noise(0.0..30.0, -50.0, rng);
        for second in 5..29 {
            let start = second as f64 + rng.between(0.0, 0.3);
            let lost = student.indexes(start..start + 0.06);

            // A-law has no zero, so its silence decodes to 8.
            student.samples[lost].fill(8.0 / 32768.0);
        }
    };
    check(30.0, &[1.0..28.0], student, &[unprompted(Speaker::Tutor, 1.0..28.0)]);
}

#[test]
fn a_word_between_mutes_that_fade_is_timed_by_the_word() {
    for fade_s in [0.02, 0.05, 0.1] {
        let student = |student: &mut Microphone, _: &Microphone, rng: &mut Rng| {
            student.add_noise(0.0..20.0, -50.0, rng);
            student.add_speech(14.0..14.5, -28.0, rng);
            for time in [4.0..5.51, 7.01..13.41, 15.21..19.0] {
                student.mute_softly(time, fade_s);
            }
        };
        let script = [
            Expected { hesitations: vec![5.0..7.5], ..unprompted(Speaker::Tutor, 1.0..12.0) },
            reply(Speaker::Student, 14.0..14.5, 2.0),
        ];
        check(20.0, &[1.0..5.0, 7.5..12.0], student, &script);
    }
}

#[test]
fn an_echo_that_a_noise_gate_chops_up_is_not_speech() {
    for seed in 0..10 {
        // The first sentence's echo gets through the gate, and only the peaks of the softer ones do.
        let mut rng = Rng::new(seed);
        let [mut tutor, mut student] = [(); 2].map(|_| Microphone::new(RATE, 30.0));
        tutor.add_speech(1.0..5.0, -16.0, &mut rng);
        tutor.add_speech(6.0..28.0, -24.0, &mut rng);
        student.add_echo(&tutor, 0.0..30.0, Leak { delay_s: 0.3, loss_db: 15.0, reverb_s: 0.3 });
        for packet in student.samples.chunks_mut(RATE / 100) {
            if packet.iter().all(|x| x.abs() < 0.025) {
                packet.fill(0.0);
            }
        }

        let review = review_of(&tutor, &student).unwrap();
        let time = &review.totals.time;
        assert_eq!(time.student_only_ms + time.shared_ms, 0, "seed {seed} gave\n{review}");
    }
}

#[test]
fn a_word_that_begins_at_the_unmute_is_heard_though_a_fan_has_stopped() {
    for (seed, level_db) in (0..10).flat_map(|seed| (-46..=-28).map(move |db| (seed, db))) {
        let mut rng = Rng::new(seed);
        let [silent, mut speaking] = [(); 2].map(|_| Microphone::new(RATE, 15.0));
        speaking.add_noise(0.0..5.0, -40.0, &mut rng);
        speaking.add_noise(10.0..15.0, -68.0, &mut rng);
        speaking.add_speech(10.0..10.4, level_db as f64, &mut rng);

        for review in [review_of(&silent, &speaking), review_of(&speaking, &silent)] {
            let review = review.unwrap();
            let context = format!("seed {seed}, at {level_db} dB, gave\n{review}");
            let [turn] = &review.turns[..] else { panic!("{context}") };

            // A word that rises to the fan's level within 100 ms begins just as a fade does.
            assert!((10_000..=10_100).contains(&turn.span.start_ms), "{context}");
            assert!(is_near(turn.span.end_ms, 10.4), "{context}");
        }
    }
}
