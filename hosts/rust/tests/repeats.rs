//! "Repeat after me" drills, and the late echoes that they could be taken for.

use lesson_review::synthetic::{Microphone, Rng};
use lesson_review::{review_with_marks, Review};
use std::ops::Range;
use stet_talktime::Speaker::{self, Student, Tutor};
use stet_talktime::{ActivityKind, Mark, Opening};

const RATE: usize = 8000;
const SEEDS: Range<u64> = 0..5;

/// How long the student waits after each word, by turns.
const QUICK: [f64; 3] = [0.15, 0.3, 0.45];

struct Drill {
    tutor: Microphone,
    student: Microphone,
    /// Who says each word, and when.
    script: Vec<(Speaker, Range<f64>)>,
    rng: Rng,
}

impl Drill {
    /// The tutor says twenty words, one every three seconds.
    fn new(seconds: f64, from: f64, seed: u64) -> Drill {
        let [tutor, student] = [(); 2].map(|_| Microphone::new(RATE, seconds));
        let mut drill = Drill { tutor, student, script: vec![], rng: Rng::new(seed) };
        for word in 0..20 {
            drill.say(Tutor, from + 3.0 * word as f64, 0.0);
        }
        drill
    }

    /// The same from 13 s, after a sentence.
    fn after_a_sentence(seed: u64) -> Drill {
        let mut drill = Drill::new(75.0, 13.0, seed);
        drill.tutor.add_speech(4.0..9.0, -24.0, &mut drill.rng);
        drill
    }

    /// Adds a word of two syllables. At a looseness of 1, each is up to 25% and 4 dB off.
    fn say(&mut self, speaker: Speaker, start: f64, looseness: f64) {
        let (microphone, level_db) = match speaker {
            Tutor => (&mut self.tutor, -24.0),
            Student => (&mut self.student, -30.0),
        };
        let mut end = start;
        for syllable_db in [level_db, level_db - 4.0] {
            let length = 0.25 * (1.0 + looseness * self.rng.between(-0.25, 0.25));
            let off_db = looseness * self.rng.between(-4.0, 4.0);
            microphone.add_vowel(end..end + length, syllable_db + off_db, &mut self.rng);
            end += length;
        }
        self.script.push((speaker, start..end));
    }

    fn said_back(mut self, waits: [f64; 3], looseness: f64) -> Drill {
        for (word, (_, time)) in self.script.clone().into_iter().enumerate() {
            self.say(Student, time.end + waits[word % 3], looseness);
        }
        self.script.sort_by(|a, b| a.1.start.total_cmp(&b.1.start));
        self
    }

    /// Adds 300 clicks, five to a second, from just after the first word begins.
    fn with_typing(mut self, typist: Speaker, click_s: f64, level_db: f64) -> Drill {
        let microphone = if typist == Tutor { &mut self.tutor } else { &mut self.student };
        for click in 0..300 {
            let start = self.script[0].1.start + 0.05 + 0.2 * click as f64;
            microphone.add_noise(start..start + click_s, level_db, &mut self.rng);
        }
        self
    }

    fn with_leak(mut self, into: Speaker, delay_s: f64, loss_db: f64) -> Drill {
        let (source, target) = match into {
            Tutor => (&self.student, &mut self.tutor),
            Student => (&self.tutor, &mut self.student),
        };
        let late = target.samples.iter_mut().skip((delay_s * RATE as f64) as usize);
        for (heard, sample) in late.zip(&source.samples) {
            *heard += sample * 10f64.powf(-loss_db / 20.0);
        }
        self
    }

    fn recordings(&self, seed: u64) -> [Vec<u8>; 2] {
        let mut rng = Rng::new(100 + seed);
        [(self.tutor.clone(), -64.0), (self.student.clone(), -58.0)].map(|(mut side, hiss_db)| {
            side.add_noise(0.0..(side.samples.len() / RATE) as f64, hiss_db, &mut rng);
            side.pcm()
        })
    }

    /// Expects each word to be a turn, each answer a reply, and nothing else from the student.
    fn check(&self, seed: u64) {
        let [tutor, student] = self.recordings(seed);
        for is_swapped in [false, true] {
            let review =
                if is_swapped { review(&student, &tutor) } else { review(&tutor, &student) };
            let context = format!("seed {seed}, swapped {is_swapped}, gave\n{review}");
            let from_ms = (1000.0 * self.script[0].1.start) as i64;
            let turns: Vec<_> = review.turns.iter().filter(|t| t.span.end_ms > from_ms).collect();
            assert_eq!(turns.len(), 40, "{context}");

            for (at, (turn, (speaker, time))) in turns.iter().zip(&self.script).enumerate() {
                assert_eq!(turn.speaker != *speaker, is_swapped, "{context}");
                assert!(is_near(turn.span.start_ms, time.start), "{context}");
                assert!(is_near(turn.span.end_ms, time.end), "{context}");
                assert!(is_near(turn.speech_ms, time.end - time.start), "{context}");
                if *speaker == Student {
                    let Opening::Reply(ms) = turn.opening else { panic!("{context}") };
                    assert!(is_near(ms, time.start - self.script[at - 1].1.end), "{context}");
                }
            }

            let totals = &review.totals;
            let answerer = if is_swapped { &totals.tutor } else { &totals.student };
            assert_eq!((answerer.turns, totals.time.shared_ms), (20, 0), "{context}");
            for person in [&totals.tutor, &totals.student] {
                assert_eq!((person.hesitations, person.murmurs), (0, 0), "{context}");
            }
        }
    }

    /// Expects nothing from the student after the third word.
    fn check_late_echo(&self, seed: u64) {
        let [tutor, student] = self.recordings(seed);
        let review = review(&tutor, &student);
        for turn in &review.turns {
            let own = (turn.speaker == Student).then_some(&turn.span);
            assert!(turn.murmurs.iter().chain(own).all(|span| span.end_ms < 13_000), "{review}");
        }
    }
}

fn is_near(ms: i64, seconds: f64) -> bool {
    (ms as f64 / 1000.0 - seconds).abs() <= 0.06
}

fn review(tutor: &[u8], student: &[u8]) -> Review {
    let kind = ActivityKind::Drill;
    let mark = Mark { start_ms: 0, name: "Repeat".into(), kind, longest_pause_ms: None };
    review_with_marks(RATE as i64, tutor, student, &[mark]).unwrap()
}

#[test]
fn words_that_are_said_straight_back_are_replies() {
    for seed in SEEDS {
        Drill::new(66.0, 4.0, seed).said_back(QUICK, 0.0).check(seed);
    }
}

#[test]
fn so_are_looser_copies() {
    for seed in SEEDS {
        Drill::new(66.0, 4.0, seed).said_back(QUICK, 1.0).check(seed);
    }
}

#[test]
fn they_are_heard_just_the_same_without_a_mark() {
    for seed in SEEDS {
        let [tutor, student] = Drill::new(66.0, 4.0, seed).said_back(QUICK, 0.0).recordings(seed);
        let unmarked = review_with_marks(RATE as i64, &tutor[..], &student[..], &[]).unwrap();
        assert_eq!(unmarked.totals.time, review(&tutor, &student).totals.time);
        assert!((unmarked.totals.time.student_only_ms - 10_000).abs() <= 20 * 60, "{unmarked}");
    }
}

#[test]
fn they_do_not_replace_a_known_echo() {
    for seed in SEEDS {
        let drill = Drill::after_a_sentence(seed).said_back(QUICK, 0.0);
        drill.with_leak(Student, 0.1, 20.0).check(seed);
    }
}

#[test]
fn their_own_echo_does_not_make_the_word_before_them_longer() {
    for seed in SEEDS {
        let drill = Drill::new(66.0, 4.0, seed).said_back(QUICK, 0.0);
        drill.with_leak(Tutor, 0.02, 12.0).check(seed);
    }
}

#[test]
fn a_student_who_waits_longer_is_heard() {
    for seed in SEEDS {
        Drill::new(66.0, 4.0, seed).said_back([0.65, 0.8, 0.95], 0.0).check(seed);
    }
}

#[test]
fn a_student_is_heard_though_the_tutor_types() {
    for seed in SEEDS {
        for (click_s, level_db) in [(0.01, -45.0), (0.04, -35.0)] {
            let drill = Drill::new(66.0, 4.0, seed).said_back(QUICK, 0.0);
            drill.with_typing(Tutor, click_s, level_db).check(seed);
        }
    }
}

#[test]
fn a_student_is_heard_though_loud_typing_leaks_to_them() {
    for seed in SEEDS {
        let drill = Drill::after_a_sentence(seed).said_back([0.2, 0.4, 0.6], 0.0);
        drill.with_typing(Tutor, 0.01, -20.0).with_leak(Student, 0.1, 12.0).check(seed);
    }
}

#[test]
fn a_late_echo_of_lone_words_is_known_by_the_fourth() {
    for seed in SEEDS {
        Drill::new(66.0, 4.0, seed).with_leak(Student, 0.8, 12.0).check_late_echo(seed);
    }
}

#[test]
fn so_it_is_if_the_student_types() {
    for seed in SEEDS {
        for level_db in [-45.0, -35.0] {
            let drill = Drill::new(66.0, 4.0, seed).with_leak(Student, 0.8, 12.0);
            drill.with_typing(Student, 0.01, level_db).check_late_echo(seed);
        }
    }
}

#[test]
fn a_late_echo_that_a_sentence_showed_is_never_speech() {
    for seed in SEEDS {
        let drill = Drill::after_a_sentence(seed).with_leak(Student, 0.8, 12.0);
        let [tutor, student] = drill.recordings(seed);
        let review = review(&tutor, &student);
        let time = &review.totals.time;
        assert_eq!(time.student_only_ms + time.shared_ms, 0, "{review}");
    }
}
