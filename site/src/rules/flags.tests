import ./compressor { Timing }
import ./curve { curve_of }
import ./recording { ana, ben, pause, recording_of, with_crest }

const usual_limits = Limits { ceiling: -6 * db, noise: -50 * db }

// No peak is caught.
fn flags_for(recording: Recording, curve: Curve, output: [Int]) -> List<Flag> {
  find_flags(recording, curve, output, output, usual_limits)
}

fn faults(recording: Recording, curve: Curve, timing: Timing) -> List<(Fault, Int)> {
  output = process(recording, Settings { curve, timing })
  flags_for(recording, curve, output).map(flag => (flag.fault, flag.stretch.start))
}

test "a slow release swallows the word after a shout, and a quick one doesn't" {
  recording = recording_of([(ana, -8, 30), (pause, -70, 10), (ben, -36, 30)])
  curve = curve_of([(-80, -80), (-40, -40), (0, -30)])
  expect faults(recording, curve, Timing { attack: 2, release: 1000 }) == [(:swallowed, 40)]
  expect faults(recording, curve, Timing { attack: 2, release: 50 }).is_empty()
}

test "a slow attack swallows a word where the curve turns the pauses down" {
  recording = recording_of([(pause, -65, 30), (ben, -30, 30)])
  curve = curve_of([(-80, -80), (-60, -80), (-40, -40), (0, 0)])
  expect faults(recording, curve, Timing { attack: 100, release: 100 }) == [(:swallowed, 30)]
  expect faults(recording, curve, Timing { attack: 2, release: 100 }).is_empty()
}

test "hiss has time to swell in a long pause, but not in a short one" {
  recording = recording_of([
    (ana, -20, 20),
    (pause, -60, 3),
    (ana, -20, 20),
    (pause, -60, 80),
    (ana, -20, 20),
  ])
  curve = curve_of([(-80, -66), (-40, -26), (0, -16)])
  expect faults(recording, curve, Timing { attack: 1, release: 200 }) == [(:hiss, 43)]
}

test "a level may touch its limit, but not pass it" {
  recording = recording_of([(ana, -6, 2), (pause, -50, 2), (ben, -5, 2), (pause, -47, 2)])
  found = flags_for(recording, Curve.straight(), recording.levels())
  expect found.map(flag => (flag.fault, flag.stretch.start, flag.amount))
    == [(:peak, 4, db), (:hiss, 6, 3 * db)]
}

test "a beginning is swallowed once its first 60 ms lose 4 dB" {
  recording = recording_of([(ana, -20, 8)])
  lost = [-2400, -2400, -2400, -2400, -2400, -2400, -2000, -2000]
  nearly = [-2400, -2400, -2400, -2400, -2400, -2300, -7000, -7000]
  expect flags_for(recording, Curve.straight(), lost).map(flag => flag.amount) == [4 * db]
  expect flags_for(recording, Curve.straight(), nearly).is_empty()
}

test "a straight curve swallows nothing" (recording: Recording, timing: Timing) {
  expect faults(recording, Curve.straight(), timing).all(((fault, _)) => fault != :swallowed)
}

test "a beginning is measured against the curve's gain at the word's loudest moment" {
  recording = recording_of([(ana, -40, 2), (ana, -20, 1), (pause, -70, 1), (ben, -40, 2)], step: 30)

  // The gain is 10 dB at -40 and 5 dB at -20, and Ana's first two readings get 0 and 1 dB.
  curve = curve_of([(-80, -70), (-40, -30), (0, 0)])
  found = flags_for(recording, curve, [-4000, -3900, -100, -7000, -3000, -3000])
  expect found.map(flag => (flag.fault, flag.stretch.start, flag.stretch.end, flag.amount))
    == [(:swallowed, 0, 3, 450), (:peak, 0, 3, 500)]
}

test "the ceiling goes by peaks, and the noise limit by levels" {
  recording = with_crest(recording_of([(ana, -16, 2), (pause, -50, 2), (ben, -14, 2)]), 10)
  found = flags_for(recording, Curve.straight(), recording.levels())
  expect found.map(flag => (flag.fault, flag.stretch.start, flag.amount)) == [(:peak, 4, 2 * db)]
}

test "a beginning is judged before peaks are caught, and the limits after" {
  recording = recording_of([(ana, -2, 1), (pause, -2, 1), (ben, -20, 1)])
  (compressed, output) = ([-200, -200, -2500], [-600, -600, -2500])
  found = find_flags(recording, Curve.straight(), compressed, output, usual_limits)
  expect found.map(flag => (flag.fault, flag.stretch.start, flag.amount))
    == [(:hiss, 1, 44 * db), (:swallowed, 2, 5 * db)]
}

type Spacing = Int where 1000 <= it <= 70_000
type Loss = Int where 0 <= it <= 800

// `stretch` makes this reading last a little longer than the usual spacing.
data Sample { loss: Loss, stretch: u8 }

type Word = List<Sample> where 1 <= it.size <= 70

// Goes through the first 60 ms a microsecond at a time. `times` has the word's end too.
fn amounts_due(losses: [Int], times: [Int]) -> List<Int> {
  var total = 0, length = 0
  for at, loss in losses {
    for _ in times[at]..min(times[at + 1], times[0] + 60_000) {
      (total, length) = (total + loss, length + 1)
    }
  }

  if total >= 400 * length { [total / length] } else { [] }
}

test "however far apart the readings are, a word is flagged just when its first 60 ms lose 4 dB" (
  word: Word,
  spacing: Spacing,
  has_times: Bool,
) {
  step = (spacing + 500) / 1000
  var recording = recording_of([(pause, -70, 1), (ana, -20, word.size), (pause, -70, 1)], step)
  var times: List<Int> = [0, if has_times { spacing } else { 1000 * step }]
  for sample in word {
    length = if has_times { spacing + spacing * sample.stretch / 1000 } else { 1000 * step }
    times.push(times[times.size - 1] + length)
  }

  if has_times { recording.set_times(times) }
  losses = word.map(it => Int(it.loss))
  output = [-7000].list() + losses.map(loss => -2000 - loss) + [-7000]
  expect flags_for(recording, Curve.straight(), output).map(flag => flag.amount)
    == amounts_due(losses, times[1..])
}

test "a loss that's a hair under 4 dB isn't rounded up to it" {
  recording = recording_of([(ana, -20, 2)], step: 59)
  expect flags_for(recording, Curve.straight(), [-2400, -2399]).is_empty()
  expect flags_for(recording, Curve.straight(), [-2401, -2341]).map(flag => flag.amount) == [4 * db]
}
