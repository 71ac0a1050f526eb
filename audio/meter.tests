fn tone(hz: F64, peak: F64, rate: SampleRate, size: Size) -> List<i16> {
  List.filled_by(size, at => {
    i16(
      (peak * (2.0 * pi * hz * F64(at) / F64(rate)).sin()).round().to_int_clamped(-32_768, 32_767)
    )
  })
}

fn loudness_of(samples: [i16], rate: SampleRate = 8000) -> List<Loudness> {
  var meter = Meter.new(rate), levels = Deque<Loudness>()
  meter.push(samples, edit levels)
  levels.into_list()
}

fn levels_of(samples: [i16], rate: SampleRate = 8000) -> List<Level> {
  loudness_of(samples, rate).map(each => each.level)
}

test "each quarter of a frame has its own level, at any sample rate" {
  (rate, loud) = (each(8000, 11_025, 48_000), each(0..4))
  var samples = tone(1000.0, 1500.0, rate, rate.ceil_div(50))
  for edit sample in samples[loud * rate / 200..(loud + 1) * rate / 200] { sample *= 10 }
  for at, level in loudness_of(samples, rate)[0].quarters {
    // The filter rings on into the next quarter.
    expect (level - if at == loud { 80 } else { 60 }).abs() <= if at == loud + 1 { 6 } else { 1 }
  }
}

test "a tone has the same level at any sample rate" {
  rate = each(8000, 11_025, 48_000, 384_000)
  levels = levels_of(tone(1000.0, 1500.0, rate, rate.ceil_div(10)), rate)
  expect levels == [60, 60, 60, 60, 60]
}

test "mains hum is turned down, and a constant offset is ignored" {
  expect levels_of(tone(50.0, 1500.0, 8000, 480))[2] == 40
  expect levels_of(List.filled(480, each(i16(-32_768), 0, 900)))[2] == 0
}

test "the loudest possible signal has a level" {
  samples = List.filled_by(320, at => if at % 2 == 0 { i16(32_767) } else { -32_768 })
  expect levels_of(samples) == [90, 90]
}

test "a frame that's mostly a dropout has no signal" {
  var samples = tone(1000.0, 1500.0, 8000, 640)
  samples[170..340].fill(0)
  expect levels_of(samples) == [60, 0, 60, 60]
}

test "a frame has a signal unless more than half of it is zeros" {
  zeros = each(80, 81)
  samples = List.filled_by(160, at => if at < zeros { i16(0) } else { 1000 })
  expect (levels_of(samples)[0] > 0) == (zeros == 80)
}

type Offset = Int where 0 <= it <= 320

test "no dropout passes for a quieter room, whatever value it holds" (
  start: Offset,
  length: Offset,
  value: i16,
) {
  var samples = tone(1100.0, 1500.0, 8000, 800)
  samples[start..start + length].fill(value)
  for at, level in levels_of(samples) {
    lost = max(min(start + length, 160 * (at + 1)) - max(start, 160 * at), 0)
    expect level == 0 or level >= 57
    expect level > 0 or lost >= 75
  }
}

test "frames don't drift when they aren't a whole number of samples" {
  expect levels_of(List.filled(110_250, i16(0)), 11_025).size == 500
  expect levels_of(List.filled(110_249, i16(0)), 11_025).size == 499
}

test "chunks make no difference" (pattern: List<i16>, sizes: List<u8>) {
  samples = List.filled(40, pattern).join([])
  var meter = Meter.new(8000), levels = Deque<Loudness>(), at = 0
  for size in sizes {
    end = min(at + size, samples.size)
    meter.push(samples[at..end], edit levels)
    at = end
  }

  meter.push(samples[at..], edit levels)
  expect levels.into_list() == loudness_of(samples)
}
