// Divides a sound into readings, and measures each one's level and peak.
import json { Json }
import ./level { Level, db, from_decibels, silence }
import ./recording { Step, max_readings }
import ./samples { decode }
import ./wav { Layout }

// How a file's sound is divided into `count` readings, of `step` milliseconds each.
pub type Grid { pub readonly layout: Layout, pub readonly step: Step, pub readonly count: Size }
  claim @step == 20 or @step == 50 or @step == 100
  claim @count == readings_in(@layout, @step) and 1 <= @count <= max_readings

// The last reading is the one that the last frame's time falls in.
fn readings_in(layout: Layout, step: Step) -> Int {
  (layout.frames - 1) * 1000 / (step * layout.format.rate) + 1
}

pub fn Grid.new(layout: Layout) -> Grid {
  claim result.layout == layout
  claim result.step == 20 or readings_in(layout, 20) > 36_000
  claim result.step <= 50 or readings_in(layout, 50) > 36_000

  step: Step = if readings_in(layout, 20) <= max_readings {
    20
  } else if readings_in(layout, 50) <= max_readings {
    50
  } else {
    100
  }

  Grid { layout, step, count: readings_in(layout, step) }
}

pub fn Grid.reading_at(self, frame: Size) -> Size {
  require frame < @layout.frames
  claim result < @count and @first_frame(result) <= frame < @first_frame(result + 1)

  // The frame's time is within the reading's. Both sides are multiplied by the rate.
  spec length = @step * @layout.format.rate
  claim result * length <= frame * 1000 < (result + 1) * length

  frame * 1000 / (@step * @layout.format.rate)
}

// For `count`, this is where the sound ends.
pub fn Grid.first_frame(self, reading: Size) -> Size {
  require reading <= @count
  claim result <= @layout.frames and (result == @layout.frames) == (reading == @count)

  min(@layout.frames, (reading * @step * @layout.format.rate).ceil_div(1000))
}

// The frames from `start` up to `end`.
pub data Piece { start: Size, end: Size } where start < end

pub fn Piece.size(self) -> Int { @end - @start }

// An hour of sound is too much to hold at once. Readings always end on a whole second.
const piece_seconds = 5

// The whole sound, in pieces that each have only whole readings.
pub fn Grid.pieces(self) -> List<Piece> {
  claim result[0].start == 0 and result[result.size - 1].end == @layout.frames
  claim every at in 1..result.size { result[at].start == result[at - 1].end }

  size = piece_seconds * @layout.format.rate
  List.filled_by(@layout.frames.ceil_div(size), at => Piece {
    start: at * size,
    end: min((at + 1) * size, @layout.frames),
  })
}

pub data Measurement { level: Level, peak: Level } where level <= peak

Measurement is Json

// Measures each reading in one of the grid's pieces.
pub fn Grid.measure(self, piece: Piece, bytes: [u8]) -> List<Measurement> {
  require bytes.size == piece.size() * @layout.format.frame_bytes()

  format = @layout.format
  samples = decode(bytes, format.depth)
  var found = List<Measurement>()
  for reading in @reading_at(piece.start)..=@reading_at(piece.end - 1) {
    start = (@first_frame(reading) - piece.start) * format.channels
    end = (@first_frame(reading + 1) - piece.start) * format.channels
    found.push(measurement_of(samples[start..end], F64(format.depth.full_scale)))
  }

  found
}

// The peak is rounded up, so that no sample is over a ceiling that its peak is within.
pub fn measurement_of(samples: [i32], full_scale: F64) -> Measurement {
  var squares = 0.0, height = 0.0
  for sample in samples {
    squares += F64(sample) * F64(sample)
    height = max(height, F64(sample).abs())
  }

  level = 20.0 * ((squares / F64(samples.size)).sqrt() / full_scale).log10()
  peak = 20.0 * (height / full_scale).log10()
  Measurement {
    level: max(silence, from_decibels(level)),
    peak: (peak * F64(db)).ceil().to_int_clamped(silence, 0),
  }
}
