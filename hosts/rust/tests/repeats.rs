//! "Repeat after me" drills, and the late echoes that they could be taken for.

mod scene;

use lesson_review::synthetic::Rng;
use lesson_review::Review;
use scene::expect::{assert_near, assert_span, talk_ms, TOLERANCE_S};
use scene::{every, mark, scenes, voice_db, Scene};
use std::ops::Range;
use stet_talktime::ActivityKind::Drill;
use stet_talktime::Opening;
use stet_talktime::Speaker::{self, Student, Tutor};

/// How long the student waits after each word, by turns.
const QUICK: [f64; 3] = [0.15, 0.3, 0.45];

/// When a word is said.
type Word = Range<f64>;

/// Adds a word of two syllables. At a looseness of 1, each is up to 25% and 4 dB off.
fn say(scene: &mut Scene, speaker: Speaker, start: f64, looseness: f64) -> Word {
    let mut end = start;
    for level_db in [voice_db(speaker), voice_db(speaker) - 4.0] {
        let length = 0.25 * (1.0 + looseness * scene.rng.between(-0.25, 0.25));
        let off_db = looseness * scene.rng.between(-4.0, 4.0);
        scene.add_syllable(speaker, end..end + length, level_db + off_db);
        end += length;
    }
    start..end
}

/// The tutor says twenty words, one every three seconds.
fn say_words(scene: &mut Scene, from: f64) -> Vec<Word> {
    every(3.0, from, 20).map(|start| say(scene, Tutor, start, 0.0)).collect()
}

/// The same from 13 s, after a sentence.
fn say_words_after_a_sentence(scene: &mut Scene) -> Vec<Word> {
    let words = say_words(scene, 13.0);
    scene.speak(Tutor, 4.0..9.0);
    words
}

fn say_back(scene: &mut Scene, words: &[Word], waits: [f64; 3], looseness: f64) -> Vec<Word> {
    let starts = words.iter().zip(waits.iter().cycle()).map(|(word, wait)| word.end + wait);
    starts.map(|start| say(scene, Student, start, looseness)).collect()
}

/// The hiss has a seed of its own, so it's the same whatever else a drill has in it.
fn with_hiss(mut scene: Scene) -> Scene {
    scene.rng = Rng::new(100 + scene.seed);
    scene.add_hiss();
    scene
}

fn review_as_drill(scene: &Scene) -> Review {
    scene.review(&[mark(0, "Repeat", Drill)])
}

/// Expects each word to be a turn, each answer a reply, and nothing else from the student. Then it
/// expects the same with the two sides swapped.
fn assert_replies(scene: Scene, words: &[Word], answers: &[Word]) {
    let scene = with_hiss(scene);
    for (scene, asker, answerer) in [(&scene, Tutor, Student), (&scene.swapped(), Student, Tutor)] {
        let Review { mut turns, totals, .. } = review_as_drill(scene);
        turns.retain(|turn| turn.span.end_ms > (1000.0 * words[0].start) as i64);
        assert_eq!(turns.len(), 40);

        for ((pair, word), answer) in turns.chunks(2).zip(words).zip(answers) {
            for (turn, speaker, time) in [(&pair[0], asker, word), (&pair[1], answerer, answer)] {
                assert_eq!(turn.speaker, speaker);
                assert_span(&turn.span, time.clone(), TOLERANCE_S);
                assert_near(turn.speech_ms, time.end - time.start, TOLERANCE_S);
            }
            let Opening::Reply(ms) = pair[1].opening else { panic!("{:?}", pair[1]) };
            assert_near(ms, answer.start - word.end, TOLERANCE_S);
        }

        let answered = if answerer == Tutor { &totals.tutor } else { &totals.student };
        assert_eq!((answered.turns, totals.time.shared_ms), (20, 0));
        for person in [&totals.tutor, &totals.student] {
            assert_eq!((person.hesitations, person.murmurs), (0, 0));
        }
    }
}

/// Expects nothing from the student after the third word.
fn assert_echo_is_soon_known(scene: Scene) {
    for turn in &review_as_drill(&with_hiss(scene)).turns {
        let own = (turn.speaker == Student).then_some(&turn.span);
        assert!(turn.murmurs.iter().chain(own).all(|span| span.end_ms < 13_000));
    }
}

#[test]
fn words_that_are_said_straight_back_are_replies() {
    for mut scene in scenes(66.0, 0..5) {
        let words = say_words(&mut scene, 4.0);
        let answers = say_back(&mut scene, &words, QUICK, 0.0);
        assert_replies(scene, &words, &answers);
    }
}

#[test]
fn words_that_are_said_back_loosely_are_replies() {
    for mut scene in scenes(66.0, 0..5) {
        let words = say_words(&mut scene, 4.0);
        let answers = say_back(&mut scene, &words, QUICK, 1.0);
        assert_replies(scene, &words, &answers);
    }
}

#[test]
fn words_that_are_said_back_are_heard_just_the_same_without_a_mark() {
    for mut scene in scenes(66.0, 0..5) {
        let words = say_words(&mut scene, 4.0);
        say_back(&mut scene, &words, QUICK, 0.0);
        let scene = with_hiss(scene);

        let unmarked = scene.review(&[]).totals.time;
        assert_eq!(unmarked, review_as_drill(&scene).totals.time);
        assert_near(unmarked.student_only_ms, 10.0, 20.0 * TOLERANCE_S);
    }
}

#[test]
fn words_that_are_said_back_do_not_replace_a_known_echo() {
    for mut scene in scenes(75.0, 0..5) {
        let words = say_words_after_a_sentence(&mut scene);
        let answers = say_back(&mut scene, &words, QUICK, 0.0);
        scene.leak(Student, 0.1, 20.0);
        assert_replies(scene, &words, &answers);
    }
}

#[test]
fn the_echo_of_an_answer_does_not_make_the_word_before_it_longer() {
    for mut scene in scenes(66.0, 0..5) {
        let words = say_words(&mut scene, 4.0);
        let answers = say_back(&mut scene, &words, QUICK, 0.0);
        scene.leak(Tutor, 0.02, 12.0);
        assert_replies(scene, &words, &answers);
    }
}

#[test]
fn a_student_who_waits_longer_is_heard() {
    for mut scene in scenes(66.0, 0..5) {
        let words = say_words(&mut scene, 4.0);
        let answers = say_back(&mut scene, &words, [0.65, 0.8, 0.95], 0.0);
        assert_replies(scene, &words, &answers);
    }
}

#[test]
fn a_student_is_heard_though_the_tutor_types() {
    for (click_s, level_db) in [(0.01, -45.0), (0.04, -35.0)] {
        for mut scene in scenes(66.0, 0..5) {
            let words = say_words(&mut scene, 4.0);
            let answers = say_back(&mut scene, &words, QUICK, 0.0);
            scene.type_at(Tutor, every(0.2, words[0].start + 0.05, 300), click_s, level_db);
            assert_replies(scene, &words, &answers);
        }
    }
}

#[test]
fn a_student_is_heard_though_loud_typing_leaks_to_them() {
    for mut scene in scenes(75.0, 0..5) {
        let words = say_words_after_a_sentence(&mut scene);
        let answers = say_back(&mut scene, &words, [0.2, 0.4, 0.6], 0.0);
        scene.type_at(Tutor, every(0.2, words[0].start + 0.05, 300), 0.01, -20.0);
        scene.leak(Student, 0.1, 12.0);
        assert_replies(scene, &words, &answers);
    }
}

#[test]
fn a_late_echo_of_lone_words_is_known_by_the_fourth() {
    for mut scene in scenes(66.0, 0..5) {
        say_words(&mut scene, 4.0);
        scene.leak(Student, 0.8, 12.0);
        assert_echo_is_soon_known(scene);
    }
}

#[test]
fn a_late_echo_is_known_by_the_fourth_word_though_the_student_types() {
    for level_db in [-45.0, -35.0] {
        for mut scene in scenes(66.0, 0..5) {
            let words = say_words(&mut scene, 4.0);
            scene.leak(Student, 0.8, 12.0);
            scene.type_at(Student, every(0.2, words[0].start + 0.05, 300), 0.01, level_db);
            assert_echo_is_soon_known(scene);
        }
    }
}

#[test]
fn a_late_echo_that_a_sentence_showed_is_never_speech() {
    for mut scene in scenes(75.0, 0..5) {
        say_words_after_a_sentence(&mut scene);
        scene.leak(Student, 0.8, 12.0);
        assert_eq!(talk_ms(&review_as_drill(&with_hiss(scene)), Student), 0);
    }
}
