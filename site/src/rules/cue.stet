// Where the sound has got to, as it goes round and round one part of a file.
import ./meter { Piece }

// The file's frame `from` is played at `at`, on a clock that counts frames.
pub data Cue { part: Piece, from: Size, at: Int } where part.start <= from < part.end

// The same sound, taken up at a later time.
pub fn Cue.moved_to(self, time: Int) -> Cue {
  claim result.part == @part and result.at == max(@at, time)

  at = max(@at, time)
  Cue { part: @part, from: @part.start + (@from - @part.start + at - @at) % @part.size(), at }
}

// The same sound going round another part, or none if it isn't in that one.
pub fn Cue.within(self, part: Piece) -> Cue? {
  if part.start <= @from < part.end { Cue { ..self, part } } else { none }
}

test "a cue goes round its part, and waits for its time" {
  cue = Cue { part: Piece { start: 10, end: 20 }, from: 17, at: 100 }
  expect [90, 100, 102, 103, 124].map(time => cue.moved_to(time).from) == [17, 17, 19, 10, 11]
  expect cue.within(Piece { start: 17, end: 30 })?.from == 17
  expect cue.within(Piece { start: 0, end: 17 }) is none
}
