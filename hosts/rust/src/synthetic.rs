//! Makes speech-like audio from a script, for the demo and the tests. A voice is a run of syllables
//! with random pitches, vowels and consonants, so that no two stretches are alike.

use std::{f64::consts::TAU, ops::Range};

pub struct Rng(u64);

impl Rng {
    pub fn new(seed: u64) -> Rng {
        Rng(seed.wrapping_add(1).wrapping_mul(0x9E37_79B9_7F4A_7C15))
    }

    pub fn between(&mut self, low: f64, high: f64) -> f64 {
        self.0 = self.0.wrapping_mul(6364136223846793005).wrapping_add(1442695040888963407);
        low + (high - low) * (self.0 >> 11) as f64 / (1u64 << 53) as f64
    }
}

/// How one side's sound reaches the other's microphone: late, quieter, and through a small
/// loudspeaker in a room.
#[derive(Clone, Copy, Debug)]
pub struct Leak {
    pub delay_s: f64,
    pub loss_db: f64,
    /// How long the room takes to fade by 60 dB.
    pub reverb_s: f64,
}

/// What one microphone hears. Times are in seconds, and levels in dB of full scale.
#[derive(Clone)]
pub struct Microphone {
    pub rate: usize,
    pub samples: Vec<f64>,
}

impl Microphone {
    pub fn new(rate: usize, seconds: f64) -> Microphone {
        Microphone { rate, samples: vec![0.0; (seconds * rate as f64) as usize] }
    }

    pub fn indexes(&self, time: Range<f64>) -> Range<usize> {
        let index = |seconds: f64| (seconds * self.rate as f64) as usize;
        index(time.start)..index(time.end)
    }

    /// Adds a hiss with a rumble under it.
    pub fn add_noise(&mut self, time: Range<f64>, level_db: f64, rng: &mut Rng) {
        let (indexes, mut rumble) = (self.indexes(time), 0.0);
        let noise = indexes.clone().map(|_| {
            let hiss = rng.between(-1.0, 1.0);
            rumble = 0.95 * rumble + 0.4 * hiss;
            hiss + rumble
        });
        self.mix(indexes.start, &noise.collect::<Vec<_>>(), level_db);
    }

    pub fn add_speech(&mut self, time: Range<f64>, level_db: f64, rng: &mut Rng) {
        let mut at = time.start;
        while at < time.end {
            let is_last = time.end - at < 0.42;
            let end = if is_last { time.end } else { at + rng.between(0.09, 0.26) };
            self.add_vowel(at..end, level_db + rng.between(-5.0, 5.0), rng);
            at = end + rng.between(0.0, 0.09);
            if !is_last && rng.between(0.0, 1.0) < 0.4 {
                let hiss: Vec<_> = self.indexes(end..at).map(|_| rng.between(-1.0, 1.0)).collect();
                self.mix(self.indexes(end..at).start, &hiss, level_db - rng.between(10.0, 20.0));
            }
        }
    }

    /// Adds one syllable, which swells and fades.
    pub fn add_vowel(&mut self, time: Range<f64>, level_db: f64, rng: &mut Rng) {
        let (indexes, rate) = (self.indexes(time), self.rate as f64);
        let (size, pitch) = (indexes.len(), rng.between(95.0, 230.0));
        let buzz: Vec<_> = (0..size).map(|at| (at as f64 * pitch / rate).fract() - 0.5).collect();
        let low = resonate(&buzz, rng.between(300.0, 800.0) / rate, 120.0 / rate);
        let mut vowel = resonate(&low, rng.between(900.0, 2300.0) / rate, 200.0 / rate);
        for (at, sample) in vowel.iter_mut().enumerate() {
            *sample *= (0.5 * TAU * at as f64 / size as f64).sin().powf(0.7);
        }
        self.mix(indexes.start, &vowel, level_db);
    }

    /// Adds the echo of what `source` heard during `time`.
    pub fn add_echo(&mut self, source: &Microphone, time: Range<f64>, leak: Leak) {
        let (indexes, rate) = (source.indexes(time), self.rate as f64);
        let original = &source.samples[indexes.clone()];
        let mut played = resonate(original, 900.0 / rate, 900.0 / rate);
        played.resize(played.len() + self.rate, 0.0);

        let mut heard = played.clone();
        for bounce_s in [0.0231, 0.0297, 0.0371, 0.0437] {
            let (lag, gain) =
                ((bounce_s * rate) as usize, amplitude(-60.0 * bounce_s / leak.reverb_s));
            let mut reflected = vec![0.0; played.len()];
            for at in lag..played.len() {
                reflected[at] = gain * (played[at - lag] + reflected[at - lag]);
                heard[at] += 0.4 * reflected[at];
            }
        }

        let scale = amplitude(-leak.loss_db) * (energy(original) / energy(&heard)).sqrt();
        self.add_scaled(indexes.start + (leak.delay_s * rate) as usize, &heard, scale);
    }

    /// Replaces the sound with zeros, as a mute or a dropout does.
    pub fn mute(&mut self, time: Range<f64>) {
        let indexes = self.indexes(time);
        self.samples[indexes].fill(0.0);
    }

    /// Mutes without a click, by fading out just before this time and in just after it.
    pub fn mute_softly(&mut self, time: Range<f64>, fade_s: f64) {
        for at in self.indexes(time.start - fade_s..time.end + fade_s) {
            let now = at as f64 / self.rate as f64;
            self.samples[at] *= ((time.start - now).max(now - time.end) / fade_s).clamp(0.0, 1.0);
        }
    }

    /// Makes all of the sound quieter for a moment, as a lull does.
    pub fn turn_down(&mut self, time: Range<f64>, by_db: f64) {
        let indexes = self.indexes(time);
        self.samples[indexes].iter_mut().for_each(|x| *x *= amplitude(-by_db));
    }

    /// Loses this share of the 20 ms packets, in bursts that average two. Through a burst the sound
    /// holds for 10 ms, and then falls to nothing at 60 ms.
    pub fn lose_packets(&mut self, share: f64, rng: &mut Rng) {
        let mut lost_s = 0.0;
        for packet in self.samples.chunks_mut(self.rate / 50) {
            let chance = if lost_s > 0.0 { 0.5 } else { 0.5 * share / (1.0 - share) };
            if rng.between(0.0, 1.0) >= chance {
                lost_s = 0.0;
                continue;
            }
            for sample in packet {
                *sample *= f64::clamp((0.06 - lost_s) / 0.05, 0.0, 1.0);
                lost_s += 1.0 / self.rate as f64;
            }
        }
    }

    fn mix(&mut self, start: usize, sound: &[f64], level_db: f64) {
        let scale = amplitude(level_db) * (sound.len() as f64 / energy(sound)).sqrt();
        self.add_scaled(start, sound, scale);
    }

    fn add_scaled(&mut self, start: usize, sound: &[f64], scale: f64) {
        for (sample, added) in self.samples.iter_mut().skip(start).zip(sound) {
            *sample += scale * added;
        }
    }

    /// Returns 16-bit samples, clipped as a real converter's would be.
    pub fn quantized(&self) -> Vec<i16> {
        self.samples.iter().map(|x| (x * 32768.0).round() as i16).collect()
    }

    pub fn pcm(&self) -> Vec<u8> {
        self.quantized().into_iter().flat_map(i16::to_le_bytes).collect()
    }
}

fn amplitude(db: f64) -> f64 {
    10f64.powf(db / 20.0)
}

fn energy(sound: &[f64]) -> f64 {
    sound.iter().map(|x| x * x).sum()
}

/// A two-pole filter. Its frequency and bandwidth are fractions of the sample rate.
fn resonate(sound: &[f64], frequency: f64, bandwidth: f64) -> Vec<f64> {
    let radius = (-0.5 * TAU * bandwidth).exp();
    let feedback = 2.0 * radius * (TAU * frequency).cos();
    let (mut last, mut earlier) = (0.0, 0.0);
    let filtered = sound.iter().map(|sample| {
        (last, earlier) = (sample + feedback * last - radius * radius * earlier, last);
        last
    });
    filtered.collect()
}

/// Forty seconds of a lesson, with a murmur from each side, a hesitation and an interruption.
pub fn sample_lesson(rate: usize, rng: &mut Rng) -> (Microphone, Microphone) {
    let (mut tutor, mut student) = (Microphone::new(rate, 40.0), Microphone::new(rate, 40.0));
    for time in [1.0..5.0, 10.0..10.4, 19.0..24.0, 24.4..27.0, 35.6..38.0] {
        tutor.add_speech(time, -24.0, rng);
    }
    for time in [6.2..12.0, 13.5..18.5, 22.0..22.4, 28.0..36.0] {
        student.add_speech(time, -26.0, rng);
    }

    tutor.add_noise(0.0..40.0, -66.0, rng);
    student.add_noise(0.0..40.0, -58.0, rng);
    (tutor, student)
}
