// Finds the places where the compressor spoils the recording, or leaves it outside the limits.
import ./curve { Curve }
import ./level { Level, db, silence }
import ./measure { Limits }
import ./recording { Recording, Stretch }

pub table Fault | label: Str {
  swallowed     | "Swallowed beginning"
  hiss          | "Swelling hiss"
  peak          | "Over the ceiling"
}

// `amount` is how much gain the beginning loses, or how far the stretch goes over its limit.
pub data Flag { fault: Fault, stretch: Stretch, amount: Int }

const beginning_milliseconds = 60
const swallowed_loss = 4 * db

// The flags come in order of time.
pub fn find_flags(recording: Recording, curve: Curve, output: [Int], limits: Limits) -> List<Flag> {
  require output.size == recording.readings.size

  // Nothing that breaks a limit goes without a flag, and there are no false alarms about the
  // limits.
  claim every at in 0..output.size { is_reported(recording, output, limits, result, at) }
  claim if measure.is_within(recording, output, limits) {
    every flag in result { flag.fault == :swallowed }
  }

  var flags = List<Flag>()
  stretches = recording.stretches()
  for index, stretch in stretches {
    invariant every done in stretches[..index] {
      every at in done.start..done.end { is_reported(recording, output, limits, flags, at) }
    }

    flags.append(flags_in(stretch, recording, curve, output, limits))
  }

  flags
}

fn flags_in(
  stretch: Stretch,
  recording: Recording,
  curve: Curve,
  output: [Int],
  limits: Limits,
) -> List<Flag> {
  require stretch.end <= output.size == recording.readings.size
  claim every at in stretch.start..stretch.end {
    (output[at] <= limits.ceiling or is_flagged(result, :peak, at))
      and (stretch.mark != :pause or output[at] <= limits.noise or is_flagged(result, :hiss, at))
  }

  var flags = List<Flag>()
  peak = loudest(output, stretch)
  if stretch.mark != :pause {
    loss = loss_at_beginning(recording, curve, output, stretch)
    if loss >= swallowed_loss {
      flags.push(Flag { fault: :swallowed, stretch, amount: loss })
    }
  } else if peak > limits.noise {
    flags.push(Flag { fault: :hiss, stretch, amount: peak - limits.noise })
  }

  if peak > limits.ceiling {
    flags.push(Flag { fault: :peak, stretch, amount: peak - limits.ceiling })
  }

  flags
}

spec fn is_reported(
  recording: Recording,
  output: [Int],
  limits: Limits,
  flags: [Flag],
  at: Int,
) -> Bool {
  is_noisy = recording.readings[at].mark == :pause and output[at] > limits.noise
  (output[at] <= limits.ceiling or is_flagged(flags, :peak, at))
    and (not is_noisy or is_flagged(flags, :hiss, at))
}

spec fn is_flagged(flags: [Flag], fault: Fault, at: Int) -> Bool {
  any flag in flags {
    flag.fault == fault and flag.stretch.start <= at < flag.stretch.end
  }
}

fn loudest(levels: [Int], stretch: Stretch) -> Int {
  require stretch.end <= levels.size
  claim every at in stretch.start..stretch.end { levels[at] <= result }
  claim any at in stretch.start..stretch.end { levels[at] == result }

  levels[stretch.start..stretch.end].max() else panic("a stretch is never empty")
}

// Where the first 60 ms of a word end. They always have at least one reading.
fn end_of_beginning(recording: Recording, word: Stretch) -> Int {
  min(word.end, word.start + max(1, beginning_milliseconds / recording.step))
}

// How much less gain a word's beginning gets than the curve gives to its loudest moment. That
// happens when the compressor is still holding down a shout, or is slow to rise out of a pause.
fn loss_at_beginning(recording: Recording, curve: Curve, output: [Int], word: Stretch) -> Int {
  var peak: Level = silence
  for reading in recording.readings[word.start..word.end] { peak = max(peak, reading.level) }

  end = end_of_beginning(recording, word)
  var gain = 0
  for at in word.start..end { gain += output[at] - recording.readings[at].level }

  curve.gain_at(peak) - gain.floor_div(end - word.start)
}

pub fn count_of(flags: [Flag], fault: Fault) -> Int { flags.count(flag => flag.fault == fault) }
