// Reads a sound file a piece at a time. Whatever goes through all of it is done in a worker, so
// that an hour of sound doesn't hold up the page.
import browser
import worker
import ./rules/episode { Episode }
import ./rules/leveling { level }
import ./rules/meter { Grid, Measurement, Piece }
import ./rules/samples { decode }
import ./rules/wav { Layout, Refusal, Search }

// A file, with the readings that were measured from it.
pub type Sound { file: File, pub readonly grid: Grid, pub readonly episode: Episode }

// The browser won't read a file that has been changed or moved since it was chosen.
pub data Unreadable {}

pub data NoWorker {}

pub data NoRoom {}

pub const no_worker_message = "Part of this page didn't load. Reload it, and try again."

const window_bytes = 65_536

// Tells `report` what share of the work is done.
pub fn measure(file: File, report: fn(F64)) -> Sound {
  grid = Grid(await find_layout(file))
  var measurements = List<Measurement>()
  for piece in grid.pieces() {
    bytes = await read_piece(file, grid.layout, piece)
    measurements.append(await worker.run(() => grid.measure(piece, bytes)) else fail NoWorker {})
    report(F64(piece.end) / F64(grid.layout.frames))
  }

  Sound { file, grid, episode: Episode { name: Files.name(file), step: grid.step, measurements } }
}

// Returns the leveled file, and how many of its samples were held at full scale.
pub fn Sound.leveled(self, gains: [Int], report: fn(F64)) -> (File, Int) {
  grid = @grid
  (header, ending) = grid.layout.wrapping()
  var parts: List<Blob> = [blob_of(header)], held = 0
  for piece in grid.pieces() {
    bytes = await read_piece(@file, grid.layout, piece)
    done = await worker.run(() => level(grid, gains, piece, bytes)) else fail NoWorker {}
    parts.push(blob_of(done.bytes))
    held += done.held
    report(F64(piece.end) / F64(grid.layout.frames))
  }

  parts.push(blob_of(ending))
  file = File(parts, @episode.leveled_name(), type: "audio/wav")

  // A browser that has run out of room only says so when the file is read.
  _ = await read_range(file, 0, header.size) catch _ { fail NoRoom {} }
  (file, held)
}

// The leveled samples of `length` frames, which begin at `from` and go round and round `part`.
pub fn Sound.looped(self, gains: [Int], part: Piece, from: Size, length: Size) -> List<i32> {
  first = Piece { start: from, end: min(part.end, from + length) }
  var samples = await @samples_in(first, gains)
  if first.size() == length { return samples }
  again = await @samples_in(Piece { ..part, end: min(part.end, part.start + length) }, gains)
  count = length * @grid.layout.format.channels
  while samples.size < count {
    samples.extend(again[..min(again.size, count - samples.size)])
  }

  samples
}

fn Sound.samples_in(self, piece: Piece, gains: [Int]) -> List<i32> {
  bytes = await read_piece(@file, @grid.layout, piece)
  decode(level(@grid, gains, piece, bytes).bytes, @grid.layout.format.depth)
}

// The browser keeps this outside the page's memory, and on disk if it has to.
fn blob_of(bytes: [u8]) -> Blob { Blob([Uint8Array(bytes)]) }

fn find_layout(file: File) -> Layout {
  size = Files.size(file)
  var search = Search(size)
  loop {
    window = await read_range(file, search.at, min(size, search.at + window_bytes))
    if search.look_in(window) is some(layout) { return layout }
  }
}

fn read_piece(file: File, layout: Layout, piece: Piece) -> List<u8> {
  await read_range(file, layout.byte_at(piece.start), layout.byte_at(piece.end))
}

fn read_range(file: File, start: Int, end: Int) -> List<u8> {
  bytes = await Files.read_bytes(Files.slice(file, start, end)) else fail Unreadable {}
  if bytes.size != end - start { fail Unreadable {} }
  bytes
}
