import ../helpers/sounds { noise }
import ./meter { measure_file }
import ./wav { Rate, layout_in }

test "a piece is leveled as it was before, unless a reading that it touches has changed" (
  seed: u32,
  rate: Rate,
  is_stereo: Bool,
  is_deep: Bool,
  ends: (u16, u16),
  damage: (u16, u8),
) {
  original = noise(seed, rate, is_stereo, is_deep, 100).bytes()
  (grid, measurements) = (Grid(layout_in(original)), measure_file(original))
  layout = grid.layout
  var file = copy original
  file[layout.start + damage.0 % (layout.byte_at(layout.frames) - layout.start)] ^= damage.1

  (a, b) = (ends.0 % layout.frames, ends.1 % layout.frames)
  piece = Piece { start: min(a, b), end: max(a, b) + 1 }
  (first, end) = (piece.start * 50 / rate, (piece.end - 1) * 50 / rate + 1)
  is_same = measure_file(file)[first..end] == measurements[first..end]
  gains = List.filled_by(grid.count, at => 100 * (at % 3))
  due = level(grid, gains, piece, file[layout.byte_at(piece.start)..layout.byte_at(piece.end)])

  excerpt = Excerpt(grid, measurements, piece)
  bytes = file[layout.byte_at(excerpt.whole.start)..layout.byte_at(excerpt.whole.end)]
  if is_same {
    expect excerpt.leveled(gains, bytes) == due
  } else {
    expect excerpt.leveled(gains, bytes) is none
  }
}
