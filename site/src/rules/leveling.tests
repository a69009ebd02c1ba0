import ../helpers/sounds { Wav, buzz, noise, read_wav, talk_with_knock }
import ./compressor { Settings, Timing }
import ./curve { Bend, Curve, curve_after, curve_of }
import ./episode { Episode, Marked }
import ./limits { Limits }
import ./meter { exact_readings, measure_file, measurement_of }
import ./suggest { suggest }
import ./wav { Rate, layout_in }

fn recording_of(wav: Wav) -> Recording {
  episode = Episode { name: "", step: 20, measurements: measure_file(wav.bytes()) }
  Marked { episode, pause_below: episode.first_threshold(none) }.recording()
}

fn gains_for(recording: Recording, settings: Settings) -> List<Int> {
  gains_of(recording, process(recording, settings))
}

// It's leveled in pieces of 333 frames, which cut through readings and glides.
fn leveled(wav: Wav, gains: [Int]) -> (Wav, Int) {
  bytes = wav.bytes()
  layout = layout_in(bytes)
  var out = layout.wrapping().0, held = 0
  for start in 0..layout.frames by 333 {
    piece = Piece { start, end: min(start + 333, layout.frames) }
    done =
      level(Grid(layout), gains, piece, bytes[layout.byte_at(start)..layout.byte_at(piece.end)])
    out.extend(done.bytes)
    held += done.held
  }

  (read_wav(out), held)
}

test "the gain glides inside the reading that has more of it" {
  wav = Wav { samples: buzz(823, 48_000) + buzz(3277, 48_000) }
  curve = curve_of([(-80, -68), (-32, -20), (0, -20)])
  gains =
    gains_for(recording_of(wav), Settings { curve, timing: Timing { attack: 1, release: 500 } })
  heights = leveled(wav, gains).0.samples.map(it => it.abs())
  expect heights[..=47_760].all(it => it == 3276) and heights[48_000..].all(it => it == 3277)
  for at in 47_761..48_000 { expect heights[at - 1] - heights[at] is 10 | 11 }
  expect heights[47_999] == 823
}

test "samples are held at either end of the scale, and counted" {
  (out, held) = leveled(Wav { samples: [3276, 3277, -3276, -3277, -32_768] }, [2000])
  expect out.samples == [32_760, 32_767, -32_760, -32_768, -32_768] and held == 3
  (most, least) = (Wav { samples: [-8_388_608, 1], bits: 24 }, [-8000])
  expect leveled(most, [8000]).0.samples == [-8_388_608, 10_000]
  expect leveled(most, least).0.samples == [-838, 0]
}

type Gain = Int where -8000 <= it <= 8000

test "any sound is leveled as a plain model levels it" (
  seed: u32,
  rate: Rate,
  is_stereo: Bool,
  is_deep: Bool,
  gains: [Gain; 5],
) {
  wav = noise(seed, rate, is_stereo, is_deep, 100)
  count = exact_readings(wav).size
  out = leveled(wav, gains[..count].map(it => Int(it))).0
  factors = gains.map(gain => (10.0).pow(F64(gain) / 2000.0))
  full_scale = F64(1 << (wav.bits - 1))
  expect out.samples.size == wav.samples.size
  for at, sample in wav.samples {
    time = 1000.0 * F64(at / wav.channels) / F64(rate)
    reading = at / wav.channels * 50 / rate
    (own, since) = (factors[reading], time - 20.0 * F64(reading))
    (neighbor, distance) = if since < 10.0 {
      (factors[max(reading - 1, 0)], since)
    } else {
      (factors[min(reading + 1, count - 1)], 20.0 - since)
    }

    // The glide may be up to three samples early or late.
    slack = 3000.0 / F64(rate)
    [least, most] = [distance - slack, distance + slack].map(it => {
      F64(sample.abs()) * (own - max(0.0, own - neighbor) * (1.0 - it / 5.0).clamp(0.0, 1.0))
    }) else panic("there are two")

    expect min(least, full_scale - 1.0) - 1.2 <= F64(out.samples[at].abs()) <= most + 1e-6
    expect out.samples[at] * sample >= 0
  }
}

test "a straight curve gives back every sample" (
  seed: u32,
  rate: Rate,
  is_stereo: Bool,
  is_deep: Bool,
  timing: Timing,
) {
  wav = noise(seed, rate, is_stereo, is_deep, 100)
  expect leveled(wav, gains_for(recording_of(wav), Settings { curve: Curve.straight(), timing }))
    == (wav, 0)
}

// Returns how many suggestions there were.
fn expect_within_limits(wav: Wav, limits: Limits) -> Int {
  recording = recording_of(wav)
  offers = suggest(recording, limits)
  for offer in offers {
    (out, held) = leveled(wav, gains_for(recording, offer.settings))
    expect held == 0
    for at, (level, peak) in exact_readings(out) {
      expect peak <= to_decibels(limits.ceiling)
      expect recording.readings[at].mark != :pause or level <= to_decibels(limits.noise)
    }
  }

  offers.size
}

test "a suggestion's sound is within both limits" (
  seed: u32,
  is_stereo: Bool,
  is_deep: Bool,
  limits: Limits,
) {
  _ = expect_within_limits(noise(seed, 8000, is_stereo, is_deep, 800), limits)
}

test "a suggestion keeps one loud sample under the ceiling" {
  expect expect_within_limits(talk_with_knock(), Limits { ceiling: -600, noise: -5000 }) > 0
}

// The pause is at -59.996 dB, which is measured as -60.
test "a suggestion keeps a pause under the noise limit though its level was rounded down" {
  wav = Wav { samples: buzz(8392, 1600) + buzz(265_000, 1600), rate: 8000, bits: 24 }
  expect expect_within_limits(wav, Limits { ceiling: 0, noise: -6000 }) > 0
}

test "no 16-bit sample passes a ceiling that its peak and its gain just reach" {
  ceiling = each(0, -50, -600, -1250, -2400)
  format = Format { rate: 8000, channels: 1, depth: :sixteen }
  for sample in -32_768..32_768 {
    // No curve has the gain to bring these up to the ceiling.
    if sample.abs() < 4 { continue }
    gain = ceiling - measurement_of([i32(sample)], 32_768.0).peak
    (scaled, held) = scale([i32(sample)], [factor_of(gain)], format)
    expect F64(scaled[0]).abs() <= 32_768.0 * (10.0).pow(F64(ceiling) / 2000.0) and held == 0
  }
}

test "no sample is over the ceiling once peaks are caught, whatever the curve and the timing" (
  seed: u32,
  rate: Rate,
  is_stereo: Bool,
  is_deep: Bool,
  bends: List<Bend>,
  timing: Timing,
  limits: Limits,
) {
  wav = noise(seed, rate, is_stereo, is_deep, 200)
  (recording, curve) = (recording_of(wav), curve_after(bends))
  setup = Setup { settings: Settings { curve, timing }, limits, catches_peaks: true }
  output = catch_peaks(recording, process(recording, setup.settings), setup)
  (out, held) = leveled(wav, gains_of(recording, output))
  expect held == 0
  if curve.is_straight() {
    expect out == wav
  } else {
    for (_, peak) in exact_readings(out) { expect peak <= to_decibels(limits.ceiling) }
  }
}

// Of the samples that measure as one peak, the largest comes out highest.
test "no 24-bit sample passes any ceiling that it's caught at" {
  set_time_limit(120s)
  format = Format { rate: 8000, channels: 1, depth: :twenty_four }
  for hundredths in -10_400..=0 {
    edge = (8_388_608.0 * (10.0).pow(F64(hundredths) / 2000.0)).floor().to_int_clamped()
    for height in [edge, min(edge + 1, 8_388_608)] {
      samples = [i32(-height), i32(min(height, 8_388_607))]
      peak = measurement_of(samples, 8_388_608.0).peak
      for ceiling in -2400..=0 by 50 {
        // No curve has the gain to bring it up to this ceiling.
        if ceiling - peak > 8000 { continue }
        factor = factor_of(ceiling - peak)
        (scaled, held) = scale(samples, [factor, factor], format)
        most = 8_388_608.0 * (10.0).pow(F64(ceiling) / 2000.0)
        expect held == 0 and scaled.all(it => F64(it).abs() <= most)
      }
    }
  }
}
