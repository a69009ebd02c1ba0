import ./conversation { Scene, perform }
import ./recording { ana, ben, pause, recording_of }

fn guess_at(recording: Recording) -> Recording {
  levels: List<Level> = recording.readings.map(reading => reading.level)
  mark_by_loudness(levels, recording.step, pause_threshold(levels))
}

test "a soft word inside a loud phrase stays with its speaker" {
  recording = recording_of([
    (ana, -18, 40),
    (pause, -64, 5),
    (ana, -33, 10),
    (pause, -64, 25),
    (ben, -35, 50),
  ])
  expect guess_at(recording).readings == recording.readings
  expect guess_at(recording).speakers == ["Louder voice", "Quieter voice"]
}

test "voices that are close are taken as one, and steady speech has no pauses" {
  close = guess_at(recording_of([(ana, -20, 40), (pause, -64, 40), (ben, -25, 40)]))
  expect close.speakers == ["Voice"] and close.stretches().map(it => it.mark) == [ana, pause, ana]
  expect guess_at(recording_of([(ana, -20, 9), (ana, -30, 9)])).stretches().size == 1
}

test "the pauses of a made-up conversation are found again" (scene: Scene) {
  recording = perform(scene)
  guessed = guess_at(recording)
  var wrong = 0
  for at, reading in recording.readings {
    if (reading.mark == :pause) != (guessed.readings[at].mark == :pause) { wrong += 1 }
  }

  expect wrong < recording.readings.size / 100 and guessed.speakers.size == 2
}

test "there are pauses only if the voices are 15 dB over the quietest readings" {
  expect pause_threshold([-2000, -2000, -3500]) == -2900
  expect pause_threshold([-2000, -2000, -3499]) == silence and pause_threshold([]) == silence
}

test "it takes a pause of 250 ms and a difference of 6 dB to make a second voice" {
  for (pause_count, quiet, voices) in [(5, -26, 2), (4, -26, 1), (5, -25, 1)] {
    runs = [(ana, -20, 10), (pause, -64, pause_count), (ben, quiet, 10)]
    expect guess_at(recording_of(runs, step: 50)).speakers.size == voices
  }
}

test "digital silence before the talk doesn't turn the hiss into a speaker" {
  recording = recording_of([
    (pause, -120, 20),
    (ana, -18, 40),
    (pause, -62, 40),
    (ben, -34, 40),
    (pause, -62, 40),
  ])
  expect guess_at(recording).readings == recording.readings
}

type Host = Int where -24 <= it <= -10
type Guest = Int where -42 <= it <= -24
type Hiss = Int where -100 <= it <= -50
type Length = Int where 10 <= it <= 60
type Silence = Int where 0 <= it <= 3000

test "however much is digital silence, the hiss is a pause and the voices aren't" (
  host: Host,
  guest: Guest,
  hiss: Hiss,
  length: Length,
  lead_in: Silence,
  is_gated: Bool,
) {
  // A gate leaves no hiss, so the quietest sound is a voice.
  room = if is_gated { -120 } else { hiss }
  recording = recording_of([
    (pause, -120, lead_in),
    (ana, host, 40),
    (pause, room, length),
    (ben, guest, length),
    (pause, room, 20),
  ])

  expect guess_at(recording).readings.map(it => it.mark == pause)
    == recording.readings.map(it => it.mark == pause)
}
