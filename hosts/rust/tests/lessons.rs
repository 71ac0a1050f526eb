//! Whole lessons of synthetic speech, compared with the scripts that they were made from.

mod scene;

use scene::expect::{assert_near, assert_turns, reply, talk_ms, unprompted};
use scene::{every, loudspeaker, scenes, Scene};
use stet_talktime::Speaker::{Student, Tutor};
use stet_talktime::{Lesson, Settings};

/// Changes the sample lesson's audio, and expects its turns all the same, for each of ten seeds.
fn check(rate: usize, tolerance_s: f64, change: impl Fn(&mut Scene)) {
    let script = [
        unprompted(Tutor, 1.0..5.0),
        reply(Student, 6.2..18.5, 1.2).with_hesitations(&[12.0..13.5]).with_murmurs(&[10.0..10.4]),
        reply(Tutor, 19.0..27.0, 0.5).with_murmurs(&[22.0..22.4]),
        reply(Student, 28.0..36.0, 1.0),
        reply(Tutor, 35.6..38.0, -0.4),
    ];
    for seed in 0..10 {
        let mut scene = Scene::sample_lesson(rate, seed);
        change(&mut scene);

        let review = scene.review(&[]);
        assert_turns(&review, &script, tolerance_s, 2.0 * tolerance_s);
        assert_near(talk_ms(&review, Tutor), 14.4, 5.0 * tolerance_s);
        assert_near(talk_ms(&review, Student), 19.2, 5.0 * tolerance_s);

        let time = &review.totals.time;
        let sum_ms = time.tutor_only_ms + time.student_only_ms + time.shared_ms + time.silent_ms;
        assert_eq!(sum_ms, 40_000);
    }
}

#[test]
fn a_clean_lesson_at_any_sample_rate() {
    for rate in [8000, 11_025, 44_100] {
        check(rate, 0.04, |_| {});
    }
}

#[test]
fn a_fan_starts_and_stops() {
    check(16_000, 0.1, |scene| scene.add_noise(Student, 3.0..26.0, -46.0));
}

#[test]
fn one_microphone_is_very_quiet() {
    check(16_000, 0.1, |scene| scene.student.samples.iter_mut().for_each(|x| *x *= 0.1));
}

#[test]
fn packets_are_lost_and_a_side_mutes() {
    check(16_000, 0.1, |scene| {
        for second in every(1.0, 0.0, 39) {
            let start = second + scene.rng.between(0.0, 0.9);
            scene.student.mute(start..start + 0.02);
        }
        scene.tutor.mute(12.0..18.0);
    });
}

#[test]
fn the_sender_cuts_out_all_but_speech() {
    check(16_000, 0.1, |scene| scene.gate_by_peak(Student, 0.01));
}

#[test]
fn typing_is_not_speech() {
    check(16_000, 0.04, |scene| {
        for key in every(0.2, 11.0, 30) {
            let start = key + scene.rng.between(0.0, 0.05);
            scene.add_noise(Tutor, start..start + 0.01, -30.0);
        }
    });
}

#[test]
fn both_sides_echo() {
    for delay_s in [0.003, 0.13, 0.41, 0.95] {
        check(8000, 0.2, |Scene { tutor, student, .. }| {
            let students_own = student.clone();
            student.add_echo(tutor, 0.0..40.0, loudspeaker(delay_s, 20.0));
            tutor.add_echo(&students_own, 0.0..40.0, loudspeaker(delay_s, 22.0));
        });
    }
}

#[test]
fn the_delay_changes_and_then_headphones_go_on() {
    check(8000, 0.15, |Scene { tutor, student, .. }| {
        student.add_echo(tutor, 0.0..15.0, loudspeaker(0.15, 18.0));
        student.add_echo(tutor, 15.0..30.0, loudspeaker(0.6, 24.0));
    });
}

#[test]
fn a_listener_is_not_credited_with_an_echo_of_any_strength() {
    for loss_db in (4..44).step_by(2) {
        let mut scene = Scene::sample_lesson(8000, loss_db);
        scene.student.mute(0.0..40.0);
        scene.add_noise(Student, 0.0..40.0, -60.0);
        scene.student.add_echo(&scene.tutor, 0.0..40.0, loudspeaker(0.3, loss_db as f64));
        assert_eq!(talk_ms(&scene.review(&[]), Student), 0, "at {loss_db} dB");
    }
}

#[test]
fn a_quiet_student_is_not_taken_for_an_echo() {
    for mut scene in scenes(120.0, 0..10) {
        // They ignore each other for two minutes, so the student is often talked over.
        let [_, spoken_s] = [(Tutor, -20.0), (Student, -36.0)].map(|(speaker, level_db)| {
            let (mut at, mut spoken_s) = (0.5, 0.0);
            scene.add_noise(speaker, 0.0..120.0, -66.0);
            while at < 115.0 {
                let length = scene.rng.between(0.3, 3.0);
                scene.speak_at(speaker, at..at + length, level_db);
                spoken_s += length;
                at += length + scene.rng.between(0.4, 3.0);
            }
            spoken_s
        });

        assert_near(talk_ms(&scene.review(&[]), Student), spoken_s, 0.02 * spoken_s);
    }
}

#[test]
fn an_hour_at_48_khz_with_one_side_arriving_only_at_the_end() {
    let Scene { tutor, mut student, .. } = Scene::sample_lesson(48_000, 1);
    student.add_echo(&tutor, 0.0..40.0, loudspeaker(0.25, 18.0));

    let mut lesson = Lesson::new(48_000, &Settings::with_defaults()).unwrap();
    for (speaker, microphone) in [(Tutor, tutor), (Student, student)] {
        assert_eq!(lesson.totals().unwrap().time.length_ms, 0);
        let samples = microphone.quantized();
        for _ in 0..90 {
            lesson.push(speaker, &samples).unwrap();
        }
    }

    let totals = lesson.finish().unwrap().totals;
    assert_eq!(totals.time.length_ms, 3_600_000);
    assert_eq!((totals.student.turns, totals.student.hesitations), (180, 90));
    assert_eq!((totals.tutor.murmurs, totals.student.murmurs), (90, 90));
}
