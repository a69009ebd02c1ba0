import ./compressor { Settings, Timing }
import ./curve { Curve, curve_of }
import ./level { db }
import ./limits { Limits }
import ./recording { ana, ben, pause, recording_of, with_crest }

// The switch is on, and the curve raises everything up to -6 dB by 6 dB.
pub fn catching_at(ceiling: Int) -> Setup {
  curve = curve_of([(-80, -74), (-6, 0), (0, 0)])
  Setup {
    settings: Settings { curve, timing: Timing { attack: 10, release: 500 } },
    limits: Limits { ceiling, noise: -50 * db },
    catches_peaks: true,
  }
}

fn outcome(recording: Recording, setup: Setup) -> (List<Int>, Caught) {
  compressed = process(recording, setup.settings)
  output = catch_peaks(recording, compressed, setup)
  (output, tally(compressed, output))
}

fn talk() -> Recording {
  recording_of([(ana, -20, 1), (ana, -8, 1), (ana, -12, 1), (ben, -32, 1)], step: 100)
}

test "a reading that's over the ceiling is caught, and one that's exactly at it isn't" {
  expect outcome(talk(), catching_at(-600))
    == ([-1400, -600, -600, -2600], Caught { count: 1, most_lost: 400 })
  expect outcome(talk(), Setup { ..catching_at(-600), catches_peaks: false })
    == ([-1400, -200, -600, -2600], Caught { count: 0, most_lost: 0 })
}

test "it's the peak that's put at the ceiling, in a pause as in a word" {
  recording = with_crest(recording_of([(pause, -30, 1), (ana, -25, 1), (ana, -40, 1)]), 20)
  expect outcome(recording, catching_at(-600))
    == ([-2600, -2600, -3400], Caught { count: 2, most_lost: 700 })
}

test "a straight curve changes nothing, but the least bend lets peaks be caught" {
  var setup = catching_at(-1000)
  setup.settings.curve = Curve.straight()
  expect outcome(talk(), setup).0 == talk().levels()
  setup.settings.curve.move_point(0, -8000, -7950)
  expect outcome(talk(), setup).0 == [-2000, -1000, -1200, -3200]
}

expect outcome(recording_of([]), catching_at(0)) == ([], Caught { count: 0, most_lost: 0 })
