//! Builds a lesson of synthetic speech, and reviews it. Start here for any test that needs audio.
//!
//! Times are in seconds. Unless a test says otherwise, the audio is at 8 kHz, the tutor speaks at
//! -24 dBFS over a hiss of -64, and the student at -30 over -58. Every sound is drawn from the
//! scene's one `rng`, so adding them in another order gives other audio.

// Each test file uses only some of this.
#![allow(dead_code)]

pub mod expect;

use lesson_review::synthetic::{sample_lesson, Leak, Microphone, Rng};
use lesson_review::{review_with_marks, Review};
use std::ops::Range;
use stet_talktime::Speaker::{self, Student, Tutor};
use stet_talktime::{ActivityKind, Mark};

const RATE: usize = 8000;

pub struct Scene {
    pub tutor: Microphone,
    pub student: Microphone,
    pub rng: Rng,
    pub seed: u64,
    seconds: f64,
}

/// Returns a silent lesson for each seed.
pub fn scenes(seconds: f64, seeds: Range<u64>) -> impl Iterator<Item = Scene> {
    seeds.map(move |seed| Scene::new(seconds, seed))
}

/// Returns `count` times, which are `step` apart.
pub fn every(step: f64, first: f64, count: usize) -> impl Iterator<Item = f64> {
    (0..count).map(move |at| first + step * at as f64)
}

pub fn mark(start_ms: i64, name: &str, kind: ActivityKind) -> Mark {
    Mark { start_ms, name: name.into(), kind, longest_pause_ms: None }
}

/// Returns the leak of a loudspeaker in an ordinary room, for `Microphone::add_echo`.
pub fn loudspeaker(delay_s: f64, loss_db: f64) -> Leak {
    Leak { delay_s, loss_db, reverb_s: 0.3 }
}

pub fn voice_db(speaker: Speaker) -> f64 {
    match speaker {
        Tutor => -24.0,
        Student => -30.0,
    }
}

fn hiss_db(speaker: Speaker) -> f64 {
    match speaker {
        Tutor => -64.0,
        Student => -58.0,
    }
}

impl Scene {
    pub fn new(seconds: f64, seed: u64) -> Scene {
        Scene::at_rate(RATE, seconds, seed)
    }

    pub fn at_rate(rate: usize, seconds: f64, seed: u64) -> Scene {
        let [tutor, student] = [(); 2].map(|_| Microphone::new(rate, seconds));
        Scene { tutor, student, rng: Rng::new(seed), seed, seconds }
    }

    /// Returns the demo's forty seconds, without its echo.
    pub fn sample_lesson(rate: usize, seed: u64) -> Scene {
        let mut rng = Rng::new(seed);
        let (tutor, student) = sample_lesson(rate, &mut rng);
        Scene { tutor, student, rng, seed, seconds: 40.0 }
    }

    fn side(&mut self, speaker: Speaker) -> (&mut Microphone, &mut Rng) {
        (if speaker == Tutor { &mut self.tutor } else { &mut self.student }, &mut self.rng)
    }

    pub fn speak(&mut self, speaker: Speaker, time: Range<f64>) {
        self.speak_at(speaker, time, voice_db(speaker));
    }

    pub fn speak_at(&mut self, speaker: Speaker, time: Range<f64>, level_db: f64) {
        let (microphone, rng) = self.side(speaker);
        microphone.add_speech(time, level_db, rng);
    }

    pub fn add_syllable(&mut self, speaker: Speaker, time: Range<f64>, level_db: f64) {
        let (microphone, rng) = self.side(speaker);
        microphone.add_vowel(time, level_db, rng);
    }

    pub fn add_noise(&mut self, speaker: Speaker, time: Range<f64>, level_db: f64) {
        let (microphone, rng) = self.side(speaker);
        microphone.add_noise(time, level_db, rng);
    }

    /// Adds each side's usual hiss.
    pub fn add_hiss(&mut self) {
        for speaker in [Tutor, Student] {
            self.add_noise(speaker, 0.0..self.seconds, hiss_db(speaker));
        }
    }

    /// Adds speech at these times and then the usual hiss, to just this side.
    pub fn speak_over_hiss(&mut self, speaker: Speaker, times: &[Range<f64>]) {
        for time in times {
            self.speak(speaker, time.clone());
        }
        self.add_noise(speaker, 0.0..self.seconds, hiss_db(speaker));
    }

    /// Adds all of a clean lesson, in which the student is a little louder, at -28 dBFS.
    pub fn with_dialogue(mut self, tutor: &[Range<f64>], student: &[Range<f64>]) -> Scene {
        self.speak_over_hiss(Tutor, tutor);
        for time in student {
            self.speak_at(Student, time.clone(), -28.0);
        }
        self.add_noise(Student, 0.0..self.seconds, hiss_db(Student));
        self
    }

    /// Adds a click at each of these times.
    pub fn type_at(
        &mut self,
        speaker: Speaker,
        starts: impl Iterator<Item = f64>,
        click_s: f64,
        level_db: f64,
    ) {
        for start in starts {
            self.add_noise(speaker, start..start + click_s, level_db);
        }
    }

    /// Adds clicks that begin 0.12 to 0.25 seconds apart.
    pub fn type_unevenly(&mut self, speaker: Speaker, time: Range<f64>, click_s: f64, db: f64) {
        let mut start = time.start;
        while start < time.end {
            self.add_noise(speaker, start..start + click_s, db);
            start += self.rng.between(0.12, 0.25);
        }
    }

    /// Has all that the other side sends so far come through this one's microphone, unchanged but
    /// for being later and quieter. `loudspeaker` gives a leak that rings too.
    pub fn leak(&mut self, into: Speaker, delay_s: f64, loss_db: f64) {
        let (source, target) = match into {
            Tutor => (&self.student, &mut self.tutor),
            Student => (&self.tutor, &mut self.student),
        };
        let late = target.samples.iter_mut().skip((delay_s * source.rate as f64) as usize);
        for (heard, sample) in late.zip(&source.samples) {
            *heard += sample * 10f64.powf(-loss_db / 20.0);
        }
    }

    /// Has this side's sound so far ring in a room that takes this long to fade by 60 dB.
    pub fn ring(&mut self, speaker: Speaker, reverb_s: f64) {
        let (seconds, (microphone, _)) = (self.seconds, self.side(speaker));
        let dry = std::mem::replace(microphone, Microphone::new(microphone.rate, seconds));
        microphone.add_echo(&dry, 0.0..seconds, Leak { delay_s: 0.0, loss_db: 0.0, reverb_s });
    }

    /// Sets each 20 ms to zeros if it's at -50 dBFS or less, as a noise gate does.
    pub fn gate(&mut self, speaker: Speaker) {
        let (microphone, _) = self.side(speaker);
        for packet in microphone.samples.chunks_mut(microphone.rate / 50) {
            if packet.iter().map(|x| x * x).sum::<f64>() <= 1e-5 * packet.len() as f64 {
                packet.fill(0.0);
            }
        }
    }

    /// Sets each 10 ms to zeros if no sample reaches this share of full scale.
    pub fn gate_by_peak(&mut self, speaker: Speaker, peak: f64) {
        let (microphone, _) = self.side(speaker);
        for packet in microphone.samples.chunks_mut(microphone.rate / 100) {
            if packet.iter().all(|x| x.abs() < peak) {
                packet.fill(0.0);
            }
        }
    }

    /// Returns the same lesson with each person at the other's microphone.
    pub fn swapped(&self) -> Scene {
        let (tutor, student) = (self.student.clone(), self.tutor.clone());
        Scene { tutor, student, rng: Rng::new(self.seed), ..*self }
    }

    /// Returns the tutor's samples and the student's, for a test that pushes them itself.
    pub fn samples(&self) -> [Vec<i16>; 2] {
        [self.tutor.quantized(), self.student.quantized()]
    }

    /// Also prints the seed and the review, so a test that fails ends with those that it failed on.
    pub fn review(&self, marks: &[Mark]) -> Review {
        let (rate, tutor, student) = (self.tutor.rate as i64, self.tutor.pcm(), self.student.pcm());
        let review = review_with_marks(rate, &tutor[..], &student[..], marks).unwrap();
        println!("Seed {} at {rate} Hz gave:\n{review}", self.seed);
        review
    }

    /// Reviews the whole lesson as one activity of this kind.
    pub fn review_as(&self, kind: ActivityKind) -> Review {
        self.review(&[mark(0, "", kind)])
    }
}
