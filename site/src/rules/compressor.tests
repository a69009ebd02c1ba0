import ./curve { Bend, curve_after, curve_of }
import ./level { db }
import ./recording { ana, recording_of }

// It leaves everything below -40 dB alone, and halves whatever is over that.
fn two_to_one(attack: Milliseconds, release: Milliseconds) -> Settings {
  Settings {
    curve: curve_of([(-80, -80), (-40, -40), (0, -20)]),
    timing: Timing { attack, release },
  }
}

test "a shout gets through at first, and is then turned down to the curve" {
  output = process(recording_of([(ana, -40, 1), (ana, -10, 60)]), two_to_one(50, 500))

  // After one attack time it hears 63.21% of the 30 dB, and takes off half of that.
  expect output[5] == -1000 - 948
  expect output[0] == -40 * db and output[60] == -25 * db
}

test "what follows a shout is held down until the compressor lets go" {
  output = process(recording_of([(ana, -10, 1), (ana, -40, 200)]), two_to_one(5, 200))

  // After one release time it still hears 36.79% of the 30 dB.
  expect output[20] == -4000 - 552
  expect output[0] == -25 * db and output[200] == -40 * db
}

test "the timing goes by the clock, and not by the number of readings" {
  fine = recording_of([(ana, -40, 1), (ana, -10, 5)])
  coarse = recording_of([(ana, -40, 1), (ana, -10, 1)], step: 50)
  expect process(fine, two_to_one(50, 500)).last() == process(coarse, two_to_one(50, 500)).last()
}

test "a straight curve changes nothing" (recording: Recording, timing: Timing) {
  expect process(recording, Settings { curve: Curve.straight(), timing }) == recording.levels()
}

test "a steady sound comes out where the curve says" (bends: List<Bend>, timing: Timing) {
  curve = curve_after(bends)
  for point in curve.points {
    steady = recording_of([(ana, point.input / db, 3)])
    level = steady.readings[0].level
    expect process(steady, Settings { curve, timing })
      == List.filled(3, level + curve.gain_at(level))
  }
}

// The lag as a formula: what's left of a jump shrinks by a factor of e in each attack or release
// time.
test "the compressor hears what the formula says" (recording: Recording, timing: Timing) {
  heard = follow(recording, timing)
  var model: F64? = none
  for at, reading in recording.readings {
    level = F64(reading.level)
    before = model else level
    lag = if level > before { timing.attack } else { timing.release }
    after = level + (before - level) / (F64(recording.step) / F64(lag)).exp()
    expect (F64(heard[at]) - after).abs() <= 0.501
    model = after
  }
}
