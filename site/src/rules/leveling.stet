// Applies each reading's gain to its samples.
import ./catching { catch_peaks }
import ./compressor { gains_of, process }
import ./level { to_decibels }
import ./meter { Grid, Piece }
import ./recording { Recording }
import ./samples { decode, encode, same_samples_same_bytes, sample_in }
import ./setup { Setup }
import ./wav { Format }

// A sample is multiplied by its factor and divided by this. Whole numbers keep the rules exact.
const unity = 1 << 26

// No curve gives more than 80 dB.
type Factor = Int where 0 <= it <= 10_000 * unity

fn factor_of(gain: Int) -> Factor {
  claim if gain == 0 { result == unity }

  if gain == 0 { return unity }
  factor = (F64(unity) * (10.0).pow(to_decibels(gain) / 20.0)).floor()
  factor.to_int() else panic("a gain is between -80 and 80 dB")
}

// `held` is how many of the samples would have passed full scale.
pub data Leveled { bytes: List<u8>, held: Size }

// Levels any piece of the sound. `gains` has one for each of the grid's readings.
pub fn level(grid: Grid, gains: [Int], piece: Piece, bytes: [u8]) -> Leveled {
  require gains.size == grid.count and piece.end <= grid.layout.frames
  require bytes.size == piece.size() * grid.layout.format.frame_bytes()
  claim result.bytes.size == bytes.size
  claim if gains.all(gain => gain == 0) { result.bytes == bytes and result.held == 0 }

  // No sample gets more gain than its own reading.
  spec format = grid.layout.format
  claim every at in 0..piece.size() * format.channels {
    sample_in(result.bytes, at, format.depth).abs() * unity
      <= sample_in(bytes, at, format.depth).abs()
        * factor_of(gains[grid.reading_at(piece.start + at / format.channels)])
  }

  depth = grid.layout.format.depth
  (samples, held) = scale(decode(bytes, depth), factors_in(grid, gains, piece), grid.layout.format)
  leveled = encode(samples, depth)
  proof if gains.all(gain => gain == 0) {
    same_samples_same_bytes(bytes, leveled, depth, samples.size)
  }

  Leveled { bytes: leveled, held }
}

// Whatever the timing, the ceiling and the switch, a straight curve gives back every sample, and
// holds none.
pub proof fn straight_curve_changes_no_sample(
  recording: Recording,
  setup: Setup,
  grid: Grid,
  piece: Piece,
  bytes: [u8],
) {
  require setup.settings.curve.is_straight() and recording.readings.size == grid.count
  require piece.end <= grid.layout.frames
  require bytes.size == piece.size() * grid.layout.format.frame_bytes()
  claim if process(recording, setup.settings) returns compressed
      and catch_peaks(recording, compressed, setup) returns output
      and gains_of(recording, output) returns gains
      and level(grid, gains, piece, bytes) returns done {
    done.bytes == bytes and done.held == 0
  }
}

const glide_milliseconds = 5

// A factor for each frame. Where a neighbor has less gain, a reading's own glides to meet it.
fn factors_in(grid: Grid, gains: [Int], piece: Piece) -> List<Factor> {
  require gains.size == grid.count and piece.end <= grid.layout.frames
  claim result.size == piece.size()
  claim every at, factor in result {
    factor <= factor_of(gains[grid.reading_at(piece.start + at)])
  }

  claim if gains.all(gain => gain == 0) {
    every factor in result { factor == unity }
  }

  steps = grid.layout.format.rate * glide_milliseconds / 1000 - 1
  var factors = List<Factor>()
  for reading in grid.reading_at(piece.start)..=grid.reading_at(piece.end - 1) {
    invariant piece.start + factors.size == grid.first_frame(reading).clamp(piece.start, piece.end)

    own = factor_of(gains[reading])
    before = min(own, factor_of(gains[max(reading - 1, 0)]))
    after = min(own, factor_of(gains[min(reading + 1, gains.size - 1)]))
    (first, last) = (grid.first_frame(reading), grid.first_frame(reading + 1) - 1)
    for frame in max(first, piece.start)..min(last + 1, piece.end) {
      invariant piece.start + factors.size == frame

      prove grid.reading_at(frame) == reading
      factors.push(
        min(glide(before, own, frame - first, steps), glide(after, own, last - frame, steps))
      )
    }
  }

  factors
}

fn glide(from: Factor, to: Factor, step: Size, steps: Size) -> Factor {
  require from <= to
  claim from <= result <= to

  if step >= steps { to } else { from + (to - from) * step / steps }
}

// Rounding is toward zero, so it never takes a sample or a level over a limit.
fn scale(samples: [i32], factors: [Factor], format: Format) -> (List<i32>, Size) {
  require samples.size == factors.size * format.channels
  spec full = format.depth.full_scale
  claim result.0.size == samples.size
  claim every at, sample in samples {
    result.0[at] == (sample * factors[at / format.channels] / unity).clamp(-full, full - 1)
  }

  claim result.1 == range_list(0, samples.size).count(at => {
    not (-full <= samples[at] * factors[at / format.channels] / unity < full)
  })

  full_scale = format.depth.full_scale
  var scaled = List<i32>(), held = 0
  for at, sample in samples {
    wanted = Int(sample) * factors[at / format.channels] / unity
    if wanted < -full_scale or wanted >= full_scale { held += 1 }
    scaled.push(i32(wanted.clamp(-full_scale, full_scale - 1)))
  }

  (scaled, held)
}
