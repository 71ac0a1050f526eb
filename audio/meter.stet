// Reduces one channel's samples to the loudness of each frame. It keeps none of the samples.

import math { pi }

pub const frame_ms = 20
pub const frames_per_second = 1000 / frame_ms

// Samples per second, from a telephone's rate to a studio's.
pub type SampleRate = Int where 8000 <= it <= 384_000

// Decibels above one step of a 16-bit sample, so full scale is 90. Zero means that there's no
// signal at all, as when the microphone is muted or a packet was lost.
pub type Level = Int where 0 <= it <= 120

// A frame's quarters are measured too, to time the sounds that may be clicks.
pub const quarters_per_frame = 4
pub type Quarters = [Level; quarters_per_frame]
pub data Loudness { level: Level, quarters: Quarters }

// Rumble and mains hum lie below this frequency, and little of speech does.
const cutoff_hz = 150.0

// A one-pole high-pass filter, which subtracts a running average from its input. The average moves
// half of its step before that and half after, so that speech is as loud at any sample rate.
type HighPass { weight: F64, average: F64 = 0.0 }

fn HighPass.new(sample_rate: SampleRate) -> HighPass {
  slope = (pi * cutoff_hz / F64(sample_rate)).tan()
  HighPass { weight: slope / (1.0 + slope) }
}

fn HighPass.apply(edit self, sample: F64) -> F64 {
  difference = sample - @average
  @average += 2.0 * @weight * difference
  (1.0 - @weight) * difference
}

// In silence the average would decay to a subnormal float, which is very slow to work with.
fn HighPass.drop_residue(edit self) {
  if @average.abs() < 1.0e-9 { @average = 0.0 }
}

// The sum of some samples' squares.
type Energy { sum: F64 = 0.0, samples: Size = 0 }

fn Energy.add(edit self, sample: F64) {
  @sum += sample * sample
  @samples += 1
}

fn Energy.level(self) -> Level {
  (10.0 * (@sum / F64(@samples)).log10()).round().to_int_clamped(0, 120)
}

type Quarter = Int where 0 <= it < quarters_per_frame

// Sums over the part of a frame that has arrived.
type Frame {
  energy: Energy = Energy {},
  // The levels of the quarters that have ended, and the one that's under way.
  quarters: Quarters = [0; quarters_per_frame],
  quarter: Quarter = 0,
  quarter_energy: Energy = Energy {},
  zeros: Size = 0,
  // The latest sample, how many in a row have had its value, and the longest such run.
  latest: i16 = 0,
  run: Size = 0,
  longest_run: Size = 0,
}

fn Frame.add(edit self, sample: i16, filtered: F64) {
  @energy.add(filtered)
  @quarter_energy.add(filtered)
  @zeros += Int(sample == 0)
  @run = if sample == @latest { @run + 1 } else { 1 }
  @latest = sample
  @longest_run = max(@longest_run, @run)
}

fn Frame.level(self) -> Level {
  // What's left of a frame that a dropout cut into would pass for a quieter room. Not every
  // dropout is zeros: A-law's silence decodes to 8, and some decoders hold their last sample.
  if 2 * max(@zeros, @longest_run) > @energy.samples { 0 } else { @energy.level() }
}

pub type Meter {
  pub readonly sample_rate: SampleRate,
  // How many samples have arrived.
  pub readonly received: Size = 0,
  // How many of those made up whole frames.
  pub readonly frames: Size = 0,
  filters: [HighPass; 2],
  frame: Frame = Frame {},
}
  claim @frames * @sample_rate <= @received * frames_per_second < (@frames + 1) * @sample_rate
  claim 4 * @received * frames_per_second < (4 * @frames + @frame.quarter + 1) * @sample_rate

pub fn Meter.new(sample_rate: SampleRate) -> Meter {
  Meter { sample_rate, filters: [HighPass.new(sample_rate); 2] }
}

// Adds the loudness of each frame that these samples complete to `levels`.
pub fn Meter.push(edit self, samples: [i16], edit levels: Deque<Loudness>) {
  claim @sample_rate == old @sample_rate and @received == old @received + samples.size
  claim levels.size - old levels.size == @frames - old @frames

  for sample in samples {
    @frame.add(sample, filtered: @filters[1].apply(@filters[0].apply(F64(sample))))
    @received += 1

    // Frames are measured from the lesson's start, so they don't drift at a rate such as 11,025,
    // where a frame isn't a whole number of samples.
    quarters = @frames * quarters_per_frame + @frame.quarter + 1
    if @received * frames_per_second * quarters_per_frame < quarters * @sample_rate { continue }

    @frame.quarters[@frame.quarter] = replace(edit @frame.quarter_energy, Energy {}).level()
    if @frame.quarter + 1 < quarters_per_frame {
      @frame.quarter += 1
    } else {
      frame = replace(edit @frame, Frame {})
      levels.push_back(Loudness { level: frame.level(), quarters: frame.quarters })
      @frames += 1
      for edit filter in @filters { filter.drop_residue() }
    }
  }
}

// The frames cover all that has arrived, but for less than one more.
pub proof fn whole_frames(meter: Meter) {
  spec received_ms = meter.received * 1000 / meter.sample_rate
  claim frame_ms * meter.frames <= received_ms < frame_ms * (meter.frames + 1)
}
