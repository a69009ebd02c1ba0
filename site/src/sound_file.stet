// Reads a sound file a piece at a time. Whatever goes through all of it is done in a worker, so
// that an hour of sound doesn't hold up the page.
import browser
import worker
import ./rules/episode { Episode }
import ./rules/excerpt { Excerpt }
import ./rules/leveling { Leveled }
import ./rules/meter { Grid, Measurement, Piece }
import ./rules/samples { decode }
import ./rules/wav { Layout, Refusal, Search }

// A file, with the readings that were measured from it.
pub type Sound { file: File, pub readonly grid: Grid, pub readonly episode: Episode }

// The file has been changed or moved since it was chosen. The browser goes by its date alone, so
// it's checked here too.
pub data Unreadable {}

pub data NoWorker {}

pub data NoRoom {}

pub const no_worker_message = "Part of this page didn't load. Reload it, and try again."

const window_bytes = 65_536

// Measuring each piece again makes a download slower, and a second worker makes up for that.
const pieces_at_once = 2

// Tells `report` what share of the work is done.
pub fn measure(file: File, report: fn(F64)) -> Sound {
  grid = Grid(await find_layout(file))
  var measurements = List<Measurement>()
  for piece in grid.pieces() {
    bytes = await read_piece(file, grid.layout, piece)
    measurements.append(await worker.run(() => grid.measure(piece, bytes)) else fail NoWorker {})
    report(F64(piece.end) / F64(grid.layout.frames))
  }

  Sound { file, grid, episode: Episode { name: Files.name(file), step: grid.step, measurements } }
}

// Returns the leveled file, and how many of its samples were held at full scale.
pub fn Sound.leveled(self, gains: [Int], report: fn(F64)) -> (File, Int) {
  await @check_layout()
  if await size_on_disk(@file) != Files.size(@file) { fail Unreadable {} }
  grid = @grid
  (header, ending) = grid.layout.wrapping()
  var parts: List<Blob> = [blob_of(header)], held = 0
  for pieces in grid.pieces().chunks(pieces_at_once) {
    for done in await all_of(pieces, piece => await @level_in_worker(piece, gains)) {
      parts.push(blob_of(done.bytes))
      held += done.held
    }

    report(F64(pieces[pieces.size - 1].end) / F64(grid.layout.frames))
  }

  parts.push(blob_of(ending))
  file = File(parts, @episode.leveled_name(), type: "audio/wav")

  // A browser that has run out of room only says so when the file is read.
  _ = await read_range(file, 0, header.size) catch _ { fail NoRoom {} }
  (file, held)
}

fn Sound.level_in_worker(self, piece: Piece, gains: [Int]) -> Leveled {
  (excerpt, bytes) = await @read(piece)
  done = await worker.run(() => excerpt.leveled(gains, bytes)) else fail NoWorker {}
  done else fail Unreadable {}
}

// The leveled samples of `length` frames, which begin at `from` and go round and round `part`.
pub fn Sound.looped(self, gains: [Int], part: Piece, from: Size, length: Size) -> List<i32> {
  await @check_layout()
  first = Piece { start: from, end: min(part.end, from + length) }
  var samples = await @samples_in(first, gains)
  if first.size() == length { return samples }
  again = await @samples_in(Piece { ..part, end: min(part.end, part.start + length) }, gains)
  count = length * @grid.layout.format.channels
  while samples.size < count {
    samples.extend(again[..min(again.size, count - samples.size)])
  }

  samples
}

fn Sound.samples_in(self, piece: Piece, gains: [Int]) -> List<i32> {
  (excerpt, bytes) = await @read(piece)
  done = excerpt.leveled(gains, bytes) else fail Unreadable {}
  decode(done.bytes, @grid.layout.format.depth)
}

fn Sound.read(self, piece: Piece) -> (Excerpt, List<u8>) {
  excerpt = Excerpt(@grid, @episode.measurements, piece)
  bytes = await read_piece(@file, @grid.layout, excerpt.whole)
  (excerpt, bytes)
}

fn Sound.check_layout(self) {
  layout = await find_layout(@file) catch _ { fail Unreadable {} }
  if layout != @grid.layout { fail Unreadable {} }
}

// A file keeps the size that it had when it was chosen, and only reading it all shows if it has
// grown.
fn size_on_disk(file: File) -> Int {
  reader = file.stream().get_reader()
  var size = 0
  loop {
    chunk = (await reader.read() catch _ { fail Unreadable {} })?.as<Uint8Array>() else return size
    size += chunk.length
  }
}

// The browser keeps this outside the page's memory, and on disk if it has to.
fn blob_of(bytes: [u8]) -> Blob { Blob([Uint8Array(bytes)]) }

fn find_layout(file: File) -> Layout {
  size = Files.size(file)
  var search = Search(size)
  loop {
    window = await read_range(file, search.at, min(size, search.at + window_bytes))
    if search.look_in(window) is some(layout) { return layout }
  }
}

fn read_piece(file: File, layout: Layout, piece: Piece) -> List<u8> {
  await read_range(file, layout.byte_at(piece.start), layout.byte_at(piece.end))
}

fn read_range(file: File, start: Int, end: Int) -> List<u8> {
  bytes = await Files.read_bytes(Files.slice(file, start, end)) else fail Unreadable {}
  if bytes.size != end - start { fail Unreadable {} }
  bytes
}
