import ./level { db }

pub const pause = Mark.pause
pub const ana = Mark.speech(0)
pub const ben = Mark.speech(1)

// Each run is a mark, a level in decibels, and a number of readings, which are 10 ms apart.
pub fn recording_of(runs: [(Mark, Int, Int)]) -> Recording {
  readings = runs.flat_map(((mark, decibels, count)) => List.filled(count, Reading {
    level: decibels * db,
    mark,
  }))

  Recording { step: 10, speakers: ["Ana", "Ben"], readings }
}

test "a stretch ends where the mark changes, and not where the level does" {
  recording = recording_of([(pause, -60, 2), (ana, -20, 1), (ana, -10, 2), (ben, -10, 1)])
  expect recording.stretches() == [
    Stretch { start: 0, end: 2, mark: pause },
    Stretch { start: 2, end: 5, mark: ana },
    Stretch { start: 5, end: 6, mark: ben },
  ]
  expect recording_of([]).stretches().is_empty()
}

expect recording_of([]).time_of(6520) == "1:05.20"
expect recording_of([]).time_of(7) == "0:00.07"
