import ./level { db }

pub const pause = Mark.pause
pub const ana = Mark.speech(0)
pub const ben = Mark.speech(1)

// Each run is a mark, a level in decibels, and a number of readings.
pub fn recording_of(runs: [(Mark, Int, Int)], step: Step = 10) -> Recording {
  readings = runs.flat_map(((mark, decibels, count)) => List.filled(count, Reading {
    level: decibels * db,
    mark,
  }))

  Recording { step, speakers: ["Ana", "Ben"], readings }
}

test "a stretch ends where the mark changes, and not where the level does" {
  recording = recording_of([(pause, -60, 2), (ana, -20, 1), (ana, -10, 2), (ben, -10, 1)])
  expect recording.stretches() == [
    Stretch { start: 0, end: 2, mark: pause },
    Stretch { start: 2, end: 5, mark: ana },
    Stretch { start: 5, end: 6, mark: ben },
  ]
  expect recording_of([]).stretches().is_empty()
}

expect recording_of([]).time_of(6520) == "1:05.20"
expect recording_of([]).time_of(7) == "0:00.07"

test "a recording goes on at its average spacing, past both ends" {
  var recording = recording_of([(ana, -20, 3)])
  recording.set_times([0, 8000, 20_000])
  expect [-1, 0, 1, 2, 3].map(at => recording.time_at(at)) == [-10_000, 0, 8000, 20_000, 30_000]
  expect [-1, 0, 7999, 8000, 29_999, 30_000].map(time => recording.position_at(time))
    == [-1, 0, 0, 1, 2, 3]
}

// Every peak stands this many decibels over its level, as if the readings came from a sound file.
pub fn with_crest(recording: Recording, decibels: Int) -> Recording {
  readings = recording.readings.map(reading => Reading { ..reading, crest: decibels * db })
  Recording { ..recording, readings, is_measured: true }
}
