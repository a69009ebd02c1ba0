import ./level { db }

test "each word of the script is one stretch of speech, above the hiss" (scene: Scene) {
  recording = perform(scene)
  spoken = recording.stretches().filter(stretch => stretch.mark != :pause)
  expect spoken.map(word => word.start) == recording.words.keys()
  expect recording.words.values().join(" ")
    == script_for(scene).lines.map(line => line.text).join(" ")
  for reading in recording.readings {
    is_hiss = (reading.level - from_decibels(scene.hiss)).abs() < db
    expect is_hiss == (reading.mark == :pause)
  }
}

expect is_shouted("NO") and is_shouted("WAY!") and not is_shouted("B") and not is_shouted("I'm")
