import ./level { db }
import ./recording { ana, ben, pause, recording_of, with_crest }

fn summary_of(runs: [(Mark, Int, Int)]) -> Summary {
  recording = recording_of(runs)
  summarize(recording, recording.levels())
}

test "the gap is between the speakers' averages, and leaves out the pauses" {
  runs = [(pause, -62, 3), (ana, -20, 3), (pause, -54, 1), (ben, -35, 9), (ana, -4, 1)]
  expect summary_of(runs) == Summary {
    gap: 19 * db,
    voices: -2550,
    peak: -4 * db,
    pauses: Loudness { average: -60 * db, peak: -54 * db },
  }
}

test "one speaker has no gap, and unbroken speech has no pauses" {
  expect summary_of([(ben, -30, 2)])
    == Summary { gap: none, voices: -3000, peak: -3000, pauses: none }
  expect summary_of([]) == Summary { gap: none, voices: none, peak: none, pauses: none }
}

test "the gap is the difference between the averages as they're shown" {
  recording = recording_of([(ana, -20, 1), (ben, -30, 1)])
  expect summarize(recording, [-1764, -3566]).gap == 3570 - 1760
}

test "an average is the nearest tenth, and a half rounds up" {
  recording = recording_of([(ana, -20, 2), (ben, -30, 3)])
  expect voice_levels(recording, [-2004, -2006, -3005, -3005, -3006]) == [-2000, -3010]
  expect voice_levels(recording, [4, 6, 5, 5, 4]) == [10, 0]
}

test "of a sound's figures, only the highest peak goes by its peaks" {
  recording = recording_of([(ana, -20, 3), (pause, -60, 1), (ben, -35, 2)])
  expect summarize(with_crest(recording, 10), recording.levels())
    == Summary { ..summarize(recording, recording.levels()), peak: -10 * db }
}

test "a sound's pauses may reach a hundredth of a decibel over their level, and pasted ones can't" {
  pasted = recording_of([(ana, -20, 3), (pause, -60, 1)])
  reaches = [pasted, with_crest(pasted, 10)].map(it => summarize(it, it.levels()).reach(it, :noise))
  expect reaches == [some(-6000), some(-5999)]
}
