import ./recording { ana, ben, pause, recording_of }

test "a run goes on from one voice to the other, and is broken by a pause or a louder reading" {
  quiet = [(ana, -60, 2), (ben, -90, 2)].list()
  recording = recording_of([(pause, -95, 1)].list() + quiet, step: 100)
  expect possible_hiss(recording) == Span { start: 1, end: 5 }
  expect average_over(recording, Span { start: 1, end: 5 }) == -75 * db
  broken = [quiet[0], each((pause, -95, 1), (ana, -49, 1)), quiet[1]]
  expect possible_hiss(recording_of(broken, step: 100)) is none
}

test "a run is as long as its times say, and not as its number of readings" {
  var recording = recording_of([(ana, -60, 5), (ana, -20, 1), (ana, -60, 4)], step: 100)
  recording.set_times([0, 80, 160, 240, 320, 400, 520, 640, 760, 900].map(it => it * millisecond))
  expect possible_hiss(recording) == Span { start: 6, end: 10 }
}

expect possible_hiss(recording_of([])) is none
