import ./level { db }
import ./recording { ana, ben, pause, recording_of }

test "a voice carries the hiss up with it, and a pause is only hiss" {
  recording = recording_of([(ana, -40, 1), (pause, -60, 1), (ben, -10, 1)])
  spoken = tone_at(recording, 0, -20 * db, -60 * db)
  expect spoken.voice.is_near(0.1, 1e-9) and spoken.hiss.is_near(0.01, 1e-9)
  quiet = tone_at(recording, 1, -40 * db, -60 * db)
  expect quiet.voice == 0.0 and quiet.hiss.is_near(0.01, 1e-9)
  clipped = tone_at(recording, 2, 30 * db, -60 * db)
  expect clipped.voice == 1.0 and clipped.pitch < 0.8 * spoken.pitch
}
