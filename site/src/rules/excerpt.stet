// A file may change on disk at any time, so each part of it is measured again before it's leveled.
import ./leveling { Leveled, level }
import ./meter { Grid, Measurement, Piece }

// A piece of the sound. `whole` is the piece widened to whole readings, and `measurements` are what
// those gave when the file was opened.
pub type Excerpt {
  grid: Grid,
  piece: Piece,
  pub readonly whole: Piece,
  measurements: List<Measurement>,
}
  claim @whole.start <= @piece.start and @piece.end <= @whole.end <= @grid.layout.frames

// `measurements` are those of the whole file.
pub fn Excerpt.new(grid: Grid, measurements: [Measurement], piece: Piece) -> Excerpt {
  require piece.end <= grid.layout.frames and measurements.size == grid.count

  (first, end) = (grid.reading_at(piece.start), grid.reading_at(piece.end - 1) + 1)
  whole = Piece { start: grid.first_frame(first), end: grid.first_frame(end) }
  Excerpt { grid, piece, whole, measurements: measurements[first..end].list() }
}

// Levels the piece, given the bytes of `whole`. Returns none if those give other readings.
pub fn Excerpt.leveled(self, gains: [Int], bytes: [u8]) -> Leveled? {
  if @grid.measure(@whole, bytes) != @measurements { return none }
  frame_bytes = @grid.layout.format.frame_bytes()
  start = (@piece.start - @whole.start) * frame_bytes
  level(@grid, gains, @piece, bytes[start..start + @piece.size() * frame_bytes])
}
