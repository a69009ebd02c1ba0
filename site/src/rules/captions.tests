import ./recording { ana, ben, pause, recording_of }

fn talk() -> Recording {
  recording_of([
    (ana, -20, 30),
    (pause, -60, 10),
    (ana, -20, 30),
    (pause, -60, 900),
    (ben, -30, 30),
  ])
}

fn shown(recording: Recording, end: Size) -> List<(Int, Int, Text)> {
  captions(recording, Span { start: 0, end }).map(it => (it.start, it.end, it.text))
}

test "pasted readings have a name for each turn" {
  expect shown(talk(), 1000) == [(0, 70, "Ana"), (970, 1000, "Ben")]
  expect shown(talk(), 100) == [(0, 70, "Ana")]
}

test "a script is shown a turn at a time, or from close up a word at a time" {
  var scripted = talk()
  (scripted.words[0], scripted.words[40], scripted.words[970]) = ("Hello", "there.", "Hi.")
  expect shown(scripted, 1000) == [(0, 70, "Hello there."), (970, 1000, "Hi.")]
  expect shown(scripted, 100) == [(0, 30, "Hello"), (40, 70, "there.")]
}
