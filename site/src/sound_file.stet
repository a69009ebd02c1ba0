// Reads a sound file a piece at a time, in a worker, so that an hour of it doesn't hold up the
// page.
import worker
import ./rules/episode { Episode }
import ./rules/meter { Grid, Measurement, Piece }
import ./rules/wav { Layout, Refusal, Search }

// A file, with the readings that were measured from it.
pub type Sound { file: File, pub readonly grid: Grid, pub readonly episode: Episode }

// The browser won't read a file that has been changed or moved since it was chosen.
pub data Unreadable {}

pub data NoWorker {}

const window_bytes = 65_536

// Tells `report` what share of the work is done.
pub fn measure(file: File, report: fn(F64)) -> Sound {
  grid = Grid(await find_layout(file))
  var measurements = List<Measurement>()
  for piece in grid.pieces() {
    bytes = await read_piece(file, grid.layout, piece)
    measurements.append(await worker.run(() => grid.measure(piece, bytes)) else fail NoWorker {})
    report(F64(piece.end) / F64(grid.layout.frames))
  }

  Sound { file, grid, episode: Episode { name: Files.name(file), step: grid.step, measurements } }
}

fn find_layout(file: File) -> Layout {
  size = Files.size(file)
  var search = Search(size)
  loop {
    window = await read_range(file, search.at, min(size, search.at + window_bytes))
    if search.look_in(window) is some(layout) { return layout }
  }
}

fn read_piece(file: File, layout: Layout, piece: Piece) -> List<u8> {
  await read_range(file, layout.byte_at(piece.start), layout.byte_at(piece.end))
}

fn read_range(file: File, start: Int, end: Int) -> List<u8> {
  bytes = await Files.read_bytes(Files.slice(file, start, end)) else fail Unreadable {}
  if bytes.size != end - start { fail Unreadable {} }
  bytes
}
