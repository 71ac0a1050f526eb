//! Builds a lesson in which the tutor speaks at -24 dBFS over a hiss of -64, and the student at -30
//! over -58.

// Each test file uses only some of this.
#![allow(dead_code)]

use lesson_review::synthetic::{Leak, Microphone, Rng};
use lesson_review::{review_with_marks, Review};
use std::ops::Range;
use stet_talktime::Speaker::{self, Student, Tutor};
use stet_talktime::{ActivityKind, Mark, Span};

const RATE: usize = 8000;

pub struct Scene {
    pub tutor: Microphone,
    pub student: Microphone,
    pub rng: Rng,
    seconds: f64,
}

/// Returns five silent lessons, each of which draws its own voices.
pub fn scenes(seconds: f64) -> impl Iterator<Item = Scene> {
    (0..5).map(move |seed| Scene::new(seconds, seed))
}

/// Returns `count` times, which are `step` apart.
pub fn every(step: f64, first: f64, count: usize) -> impl Iterator<Item = f64> {
    (0..count).map(move |at| first + step * at as f64)
}

pub fn talk_s(review: &Review, speaker: Speaker) -> f64 {
    let time = &review.totals.time;
    let alone_ms = if speaker == Tutor { time.tutor_only_ms } else { time.student_only_ms };
    (alone_ms + time.shared_ms) as f64 / 1000.0
}

/// Returns whether the span begins and ends within 60 ms of these seconds.
pub fn spans(span: &Span, time: Range<f64>) -> bool {
    [(span.start_ms, time.start), (span.end_ms, time.end)]
        .iter()
        .all(|(ms, seconds)| (*ms as f64 / 1000.0 - seconds).abs() <= 0.06)
}

fn voice_db(speaker: Speaker) -> f64 {
    match speaker {
        Tutor => -24.0,
        Student => -30.0,
    }
}

impl Scene {
    pub fn new(seconds: f64, seed: u64) -> Scene {
        Scene::at_rate(RATE, seconds, seed)
    }

    pub fn at_rate(rate: usize, seconds: f64, seed: u64) -> Scene {
        let [tutor, student] = [(); 2].map(|_| Microphone::new(rate, seconds));
        Scene { tutor, student, rng: Rng::new(seed), seconds }
    }

    fn side(&mut self, speaker: Speaker) -> (&mut Microphone, &mut Rng) {
        (if speaker == Tutor { &mut self.tutor } else { &mut self.student }, &mut self.rng)
    }

    pub fn speak(&mut self, speaker: Speaker, time: Range<f64>) {
        let (microphone, rng) = self.side(speaker);
        microphone.add_speech(time, voice_db(speaker), rng);
    }

    pub fn add_noise(&mut self, speaker: Speaker, time: Range<f64>, level_db: f64) {
        let (microphone, rng) = self.side(speaker);
        microphone.add_noise(time, level_db, rng);
    }

    pub fn add_hiss(&mut self) {
        self.add_noise(Tutor, 0.0..self.seconds, -64.0);
        self.add_noise(Student, 0.0..self.seconds, -58.0);
    }

    /// Adds clicks that begin 0.12 to 0.25 seconds apart.
    pub fn type_unevenly(&mut self, speaker: Speaker, time: Range<f64>, click_s: f64, db: f64) {
        let mut start = time.start;
        while start < time.end {
            self.add_noise(speaker, start..start + click_s, db);
            start += self.rng.between(0.12, 0.25);
        }
    }

    /// Has all that the tutor sends come through the student's microphone.
    pub fn leak(&mut self, delay_s: f64, loss_db: f64) {
        let late =
            self.student.samples.iter_mut().skip((delay_s * self.tutor.rate as f64) as usize);
        for (heard, sample) in late.zip(&self.tutor.samples) {
            *heard += sample * 10f64.powf(-loss_db / 20.0);
        }
    }

    /// Has this side's sound so far ring in a room that takes this long to fade by 60 dB.
    pub fn ring(&mut self, speaker: Speaker, reverb_s: f64) {
        let (seconds, (microphone, _)) = (self.seconds, self.side(speaker));
        let dry = std::mem::replace(microphone, Microphone::new(microphone.rate, seconds));
        microphone.add_echo(&dry, 0.0..seconds, Leak { delay_s: 0.0, loss_db: 0.0, reverb_s });
    }

    /// Sets each 20 ms to zeros if it's at -50 dBFS or less, as a noise gate does.
    pub fn gate(&mut self, speaker: Speaker) {
        let (microphone, _) = self.side(speaker);
        for packet in microphone.samples.chunks_mut(microphone.rate / 50) {
            if packet.iter().map(|x| x * x).sum::<f64>() <= 1e-5 * packet.len() as f64 {
                packet.fill(0.0);
            }
        }
    }

    pub fn review(&self, kind: ActivityKind) -> Review {
        let mark = Mark { start_ms: 0, name: String::new(), kind, longest_pause_ms: None };
        let (tutor, student) = (self.tutor.pcm(), self.student.pcm());
        review_with_marks(self.tutor.rate as i64, &tutor[..], &student[..], &[mark]).unwrap()
    }
}
