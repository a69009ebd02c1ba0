import ../helpers/sounds { Wav, left_only, noise, talk_with_knock }
import ./wav { Format, Rate, layout_in }

pub fn measure_file(bytes: [u8]) -> List<Measurement> {
  grid = Grid(layout_in(bytes))
  grid.pieces().flat_map(piece => {
    grid.measure(piece, bytes[grid.layout.byte_at(piece.start)..grid.layout.byte_at(piece.end)])
  })
}

// Each reading's level and peak in decibels, unrounded and worked out apart from the page's code.
pub fn exact_readings(wav: Wav) -> List<(F64, F64)> {
  var readings = List<List<F64>>()
  for at, sample in wav.samples {
    if at / wav.channels * 50 / wav.rate == readings.size { readings.push([]) }
    readings[readings.size - 1].push(F64(sample.abs()) / F64(1 << (wav.bits - 1)))
  }

  readings.map(sizes => {
    var power = 0.0, largest = 0.0
    for size in sizes { (power, largest) = (power + size * size, max(largest, size)) }
    (10.0 * (power / F64(sizes.size)).log10(), 20.0 * largest.log10())
  })
}

fn grid_of(frames: Int, rate: Rate = 48_000) -> Grid {
  Grid(Layout { format: Format { rate, channels: 2, depth: :twenty_four }, start: 44, frames })
}

test "readings are the shortest that make at most 36,000" {
  minute = 60 * 48_000
  grids = [1, 12 * minute, 12 * minute + 1, 30 * minute, 30 * minute + 1, 60 * minute].map(
    it => grid_of(it)
  )
  expect grids.map(grid => (grid.step, grid.count))
    == [(20, 1), (20, 36_000), (50, 14_401), (50, 36_000), (100, 18_001), (100, 36_000)]
  expect grid_of(44_101, rate: 44_100).count == 51
}

test "a reading needn't be a whole number of samples" {
  grid = grid_of(700, rate: 11_025)
  expect [0, 1, 2, 3, 4].map(reading => grid.first_frame(reading)) == [0, 221, 441, 662, 700]
}

test "one loud sample moves its reading's peak far more than its level" {
  found = measure_file(talk_with_knock().bytes())
  expect found.size == 150 and found[99] == Measurement { level: -3200, peak: -3200 }
  expect found[100] == Measurement { level: -3050, peak: -602 }
}

test "a level is over both channels, and a peak is of either" {
  expect measure_file(left_only().bytes())
    == List.filled(50, Measurement { level: -2301, peak: -1999 })
}

test "zeros are silence, and full scale is 0 dB" {
  expect measure_file(Wav { samples: [0] }.bytes())
    == [Measurement { level: -12_000, peak: -12_000 }]
  expect measure_file(Wav { samples: [-32_768] }.bytes()) == [Measurement { level: 0, peak: 0 }]
}

fn expect_measured_as_it_is(wav: Wav) {
  (found, exact) = (measure_file(wav.bytes()), exact_readings(wav))
  expect found.size == exact.size
  for at, (level, peak) in exact {
    expect F64(found[at].level).is_near(100.0 * max(level, -120.0), 0.501)
    expect -1e-6 < F64(found[at].peak) - 100.0 * max(peak, -120.0) < 1.0
  }
}

test "any sound is measured as a plain model measures it" (
  seed: u32,
  rate: Rate,
  is_stereo: Bool,
  is_deep: Bool,
) {
  expect_measured_as_it_is(noise(seed, rate, is_stereo, is_deep, 200))
}

test "a sound of several pieces is measured as one" {
  expect_measured_as_it_is(noise(u32(each(1..5)), 11_025, true, false, 20_000))
}
