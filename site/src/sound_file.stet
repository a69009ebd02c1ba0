// Reads a sound file a piece at a time. For opening and downloading, the pieces are measured and
// leveled in workers, so that an hour of sound doesn't hold up the page.
import browser
import worker
import ./rules/episode { Episode }
import ./rules/excerpt { Excerpt }
import ./rules/leveling { Leveled }
import ./rules/meter { Grid, Measurement, Piece }
import ./rules/samples { decode }
import ./rules/wav { Layout, Refusal, Search }

// A file, with the readings that were measured from it.
pub type Sound { file: File, pub readonly grid: Grid, pub readonly episode: Episode }

// A file is `unreadable` if the browser won't give its bytes, as when it has been moved or its date
// has changed. One that keeps its date can still be read, so three checks find if it has `changed`:
// - `check_header` catches a sound that has another format, place or length.
// - `check_size` catches a file that has grown, as when a recording is finished. Only a download
//   does this, since it reads the whole file. Playing can't wait for that every second, and never
//   reaches what was added.
// - `level_piece` catches other samples, by measuring each piece again before it's leveled.
pub type FileProblem = unreadable | changed

pub data NoWorker {}

pub data NoRoom {}

pub const no_worker_message = "Part of this page didn't load. Reload it, and try again."

const window_bytes = 65_536

// Measuring each piece again makes a download slower, and a second worker makes up for that.
const pieces_at_once = 2

// Tells `report` what share of the work is done.
pub fn measure(file: File, report: fn(F64)) -> Sound {
  grid = Grid(await find_layout(file))
  var measurements = List<Measurement>()
  for piece in grid.pieces() {
    bytes = await read_piece(file, grid.layout, piece)
    measurements.append(await worker.run(() => grid.measure(piece, bytes)) else fail NoWorker {})
    report(F64(piece.end) / F64(grid.layout.frames))
  }

  Sound { file, grid, episode: Episode { name: Files.name(file), step: grid.step, measurements } }
}

// Returns the leveled file, and how many of its samples were held at full scale.
pub fn Sound.leveled(self, gains: [Int], report: fn(F64)) -> (File, Int) {
  await @check_header()
  await @check_size()
  grid = @grid
  (header, ending) = grid.layout.wrapping()
  var parts: List<Blob> = [blob_of(header)], held = 0
  for pieces in grid.pieces().chunks(pieces_at_once) {
    for done in await all_of(pieces, piece => await @level_piece(piece, gains, :worker)) {
      parts.push(blob_of(done.bytes))
      held += done.held
    }

    report(F64(pieces[pieces.size - 1].end) / F64(grid.layout.frames))
  }

  parts.push(blob_of(ending))
  file = File(parts, @episode.leveled_name(), type: "audio/wav")

  // A browser that has run out of room only says so when the file is read.
  _ = await read_range(file, 0, header.size) catch _ { fail NoRoom {} }
  (file, held)
}

// The leveled samples of `length` frames, which begin at `from` and go round and round `part`.
pub fn Sound.looped(self, gains: [Int], part: Piece, from: Size, length: Size) -> List<i32> {
  await @check_header()
  depth = @grid.layout.format.depth
  first = Piece { start: from, end: min(part.end, from + length) }
  var samples = decode((await @level_piece(first, gains, :page)).bytes, depth)
  if first.size() == length { return samples }
  from_start = Piece { ..part, end: min(part.end, part.start + length) }
  again = decode((await @level_piece(from_start, gains, :page)).bytes, depth)
  count = length * @grid.layout.format.channels
  while samples.size < count {
    samples.extend(again[..min(again.size, count - samples.size)])
  }

  samples
}

// Playing needs only a few seconds at a time, so it doesn't wait for a worker.
type Thread = page | worker

fn Sound.level_piece(self, piece: Piece, gains: [Int], thread: Thread) -> Leveled {
  excerpt = Excerpt(@grid, @episode.measurements, piece)
  bytes = await read_piece(@file, @grid.layout, excerpt.whole)
  done = match thread {
    :page => excerpt.leveled(gains, bytes)
    :worker => await worker.run(() => excerpt.leveled(gains, bytes)) else fail NoWorker {}
  }

  done else fail FileProblem.changed
}

fn Sound.check_header(self) {
  layout = await find_layout(@file) catch Refusal(_) { fail FileProblem.changed }
  if layout != @grid.layout { fail FileProblem.changed }
}

// `Files.size` stays as it was when the file was chosen, so the bytes have to be counted. That's
// done on the page and not in a worker, and for an hour of sound can hold it up for half a second.
fn Sound.check_size(self) {
  reader = @file.stream().get_reader()
  var size = 0
  loop {
    chunk = await reader.read() catch _ { fail FileProblem.unreadable }
    size += (chunk?.as<Uint8Array>() else break).length
  }

  if size != Files.size(@file) { fail FileProblem.changed }
}

// The browser keeps this outside the page's memory, and on disk if it has to.
fn blob_of(bytes: [u8]) -> Blob { Blob([Uint8Array(bytes)]) }

fn find_layout(file: File) -> Layout {
  size = Files.size(file)
  var search = Search(size)
  loop {
    window = await read_range(file, search.at, min(size, search.at + window_bytes))
    if search.look_in(window) is some(layout) { return layout }
  }
}

fn read_piece(file: File, layout: Layout, piece: Piece) -> List<u8> {
  await read_range(file, layout.byte_at(piece.start), layout.byte_at(piece.end))
}

fn read_range(file: File, start: Int, end: Int) -> List<u8> {
  bytes = await Files.read_bytes(Files.slice(file, start, end)) else fail FileProblem.unreadable
  if bytes.size != end - start { fail FileProblem.unreadable }
  bytes
}
