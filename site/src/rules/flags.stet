// Finds the places where the compressor spoils the recording, or leaves it outside the limits.
import ./compressor { Settings, process }
import ./curve { Curve }
import ./figures { highest }
import ./level { Level, db, silence }
import ./limits { Limits }
import ./recording { Recording, Stretch, millisecond, time_goes_on }

pub table Fault | label: Str {
  swallowed     | "Swallowed beginning"
  hiss          | "Swelling hiss"
  peak          | "Over the ceiling"
}

// `amount` is how much gain the beginning loses, or how far the stretch goes over its limit.
pub data Flag { fault: Fault, stretch: Stretch, amount: Int }

const beginning_length = 60 * millisecond
const swallowed_loss = 4 * db

// A beginning is judged by the levels that the compressor made, and the limits by those that come
// out once any peaks are caught.
pub fn find_flags(
  recording: Recording,
  curve: Curve,
  compressed: [Int],
  output: [Int],
  limits: Limits,
) -> List<Flag> {
  require compressed.size == output.size == recording.readings.size

  // Nothing that breaks a limit goes without a flag.
  claim every at in 0..output.size { is_reported(recording, output, limits, result, at) }

  // Each flag is true, down to its amount, and every swallowed beginning has one.
  claim every flag in result { is_true(flag, recording, curve, compressed, output, limits) }
  claim every word: Stretch {
    if recording.is_whole(word) and is_swallowed(word, recording, curve, compressed) {
      any flag in result { flag.fault == :swallowed and flag.stretch == word }
    }
  }

  claim result.count(flag => flag.fault == :swallowed)
    == swallowed_words(recording, curve, compressed)

  // They're in order of time, and none is counted twice.
  claim every later in 0..result.size {
    every earlier in 0..later { comes_before(result[earlier], result[later]) }
  }

  var flags = List<Flag>()
  stretches = recording.stretches()
  for index, stretch in stretches {
    invariant every done in stretches[..index] {
      every at in done.start..done.end { is_reported(recording, output, limits, flags, at) }
    }

    invariant every word in stretches[..index] {
      if is_swallowed(word, recording, curve, compressed) {
        any flag in flags { flag.fault == :swallowed and flag.stretch == word }
      }
    }

    invariant every flag in flags {
      any done in 0..index { flag.stretch == stretches[done] }
    }

    invariant flags.count(flag => flag.fault == :swallowed)
      == stretches[..index].count(word => is_swallowed(word, recording, curve, compressed))

    flags.append(flags_in(stretch, recording, curve, compressed, output, limits))
  }

  flags
}

fn flags_in(
  stretch: Stretch,
  recording: Recording,
  curve: Curve,
  compressed: [Int],
  output: [Int],
  limits: Limits,
) -> List<Flag> {
  require stretch.end <= output.size == recording.readings.size and compressed.size == output.size
  proved require recording.is_whole(stretch)
  claim every flag in result {
    flag.stretch == stretch and is_true(flag, recording, curve, compressed, output, limits)
  }

  claim result.count(flag => flag.fault == :swallowed)
    == if is_swallowed(stretch, recording, curve, compressed) { 1 } else { 0 }
  claim if is_swallowed(stretch, recording, curve, compressed) {
    any flag in result { flag.fault == :swallowed }
  }

  claim every later in 0..result.size {
    every earlier in 0..later { result[earlier].fault != result[later].fault }
  }

  claim every at in stretch.start..stretch.end {
    (output[at] + recording.readings[at].crest <= limits.ceiling or is_flagged(result, :peak, at))
      and (stretch.mark != :pause or output[at] <= limits.noise or is_flagged(result, :hiss, at))
  }

  var flags = List<Flag>()
  (level, peak) = (loudest(output, stretch), highest_peak(recording, output, stretch))
  if stretch.mark != :pause {
    loss = loss_at_beginning(recording, curve, compressed, stretch)
    if loss >= swallowed_loss {
      flags.push(Flag { fault: :swallowed, stretch, amount: loss })
    }
  } else if level > limits.noise {
    flags.push(Flag { fault: :hiss, stretch, amount: level - limits.noise })
  }

  if peak > limits.ceiling {
    flags.push(Flag { fault: :peak, stretch, amount: peak - limits.ceiling })
  }

  flags
}

// How many words would be flagged as swallowed, which doesn't depend on the limits.
pub fn count_swallowed(recording: Recording, curve: Curve, compressed: [Int]) -> Int {
  require compressed.size == recording.readings.size
  claim result == swallowed_words(recording, curve, compressed)

  recording.stretches().count(word => {
    word.mark != :pause and loss_at_beginning(recording, curve, compressed, word) >= swallowed_loss
  })
}

// The spec functions below say what a flag means, for the claims. Of the code that finds the flags
// they call only `gain_at`, `time_at` and `stretches`, which have claims of their own.
spec fn is_true(
  flag: Flag,
  recording: Recording,
  curve: Curve,
  compressed: [Int],
  output: [Int],
  limits: Limits,
) -> Bool {
  require compressed.size == output.size == recording.readings.size

  Flag { stretch, amount, .. } = flag
  if not recording.is_whole(stretch) { return false }
  level = highest(output[stretch.start..stretch.end])
  match flag.fault {
    :peak => amount > 0 and is_highest_peak(limits.ceiling + amount, recording, output, stretch)
    :hiss => stretch.mark == :pause and amount > 0 and amount == level - limits.noise
    :swallowed => is_swallowed(stretch, recording, curve, compressed)
      and amount == gain_lost(stretch, recording, curve, compressed)
  }
}

spec fn is_highest_peak(peak: Int, recording: Recording, output: [Int], stretch: Stretch) -> Bool {
  require stretch.end <= output.size == recording.readings.size

  (every at in stretch.start..stretch.end { output[at] + recording.readings[at].crest <= peak })
    and any at in stretch.start..stretch.end { output[at] + recording.readings[at].crest == peak }
}

spec fn is_swallowed(word: Stretch, recording: Recording, curve: Curve, compressed: [Int]) -> Bool {
  require word.end <= compressed.size == recording.readings.size

  word.mark != :pause and gain_lost(word, recording, curve, compressed) >= 400
}

pub spec fn swallowed_words(recording: Recording, curve: Curve, compressed: [Int]) -> Int {
  require compressed.size == recording.readings.size

  recording.stretches().count(word => is_swallowed(word, recording, curve, compressed))
}

// The curve's gain at a word's loudest level, less the mean gain over its first 60 ms, or over all
// of a shorter word. It's rounded down, so it's 4 dB or more just when the exact loss is.
spec fn gain_lost(word: Stretch, recording: Recording, curve: Curve, compressed: [Int]) -> Int {
  require word.end <= compressed.size == recording.readings.size

  peak = highest(recording.readings[word.start..word.end].map(reading => Int(reading.level)))
  gains = range_list(word.start, word.end).sum(at => {
    (compressed[at] - recording.readings[at].level)
      * (time_into(word, recording, at + 1) - time_into(word, recording, at))
  })

  // Times go up, so no word is shorter than a microsecond.
  curve.gain_at(peak) + (-gains).floor_div(max(1, time_into(word, recording, word.end)))
}

// How many microseconds of a word's first 60 ms have gone by when a reading begins.
spec fn time_into(word: Stretch, recording: Recording, at: Int) -> Int {
  min(60_000, recording.time_at(at) - recording.time_at(word.start))
}

spec fn comes_before(a: Flag, b: Flag) -> Bool {
  a.stretch.end <= b.stretch.start or (a.stretch == b.stretch and a.fault != b.fault)
}

// Whatever the timing, a straight curve swallows no beginning.
pub proof fn straight_curve_swallows_nothing(
  recording: Recording,
  settings: Settings,
  output: [Int],
  limits: Limits,
) {
  require settings.curve.is_straight() and output.size == recording.readings.size
  claim if process(recording, settings) returns compressed
      and find_flags(recording, settings.curve, compressed, output, limits) returns flags {
    every flag in flags { flag.fault != :swallowed }
  }
}

spec fn is_reported(
  recording: Recording,
  output: [Int],
  limits: Limits,
  flags: [Flag],
  at: Int,
) -> Bool {
  is_noisy = recording.readings[at].mark == :pause and output[at] > limits.noise
  (output[at] + recording.readings[at].crest <= limits.ceiling or is_flagged(flags, :peak, at))
    and (not is_noisy or is_flagged(flags, :hiss, at))
}

spec fn is_flagged(flags: [Flag], fault: Fault, at: Int) -> Bool {
  any flag in flags {
    flag.fault == fault and flag.stretch.start <= at < flag.stretch.end
  }
}

fn loudest(levels: [Int], stretch: Stretch) -> Int {
  require stretch.end <= levels.size
  claim every at in stretch.start..stretch.end { levels[at] <= result }
  claim any at in stretch.start..stretch.end { levels[at] == result }

  levels[stretch.start..stretch.end].max() else panic("a stretch is never empty")
}

fn highest_peak(recording: Recording, output: [Int], stretch: Stretch) -> Int {
  require stretch.end <= output.size == recording.readings.size
  claim is_highest_peak(result, recording, output, stretch)

  var peak = output[stretch.start] + recording.readings[stretch.start].crest
  for at in stretch.start..stretch.end {
    peak = max(peak, output[at] + recording.readings[at].crest)
  }

  peak
}

// How much less gain a word's beginning gets than the curve gives to its loudest moment. That
// happens when the compressor is still holding down a shout, or is slow to rise out of a pause.
fn loss_at_beginning(recording: Recording, curve: Curve, compressed: [Int], word: Stretch) -> Int {
  require word.end <= compressed.size == recording.readings.size
  claim result == gain_lost(word, recording, curve, compressed)

  var peak: Level = silence
  for at in word.start..word.end {
    invariant every done in word.start..at { recording.readings[done].level <= peak }

    peak = max(peak, recording.readings[at].level)
  }

  spec levels = recording.readings[word.start..word.end].map(reading => Int(reading.level))
  prove peak == highest(levels)

  // Each reading's gain counts for as long as it lasts, until the beginning is over.
  began = recording.time_at(word.start)
  var gain = 0, elapsed = 0
  for at in word.start..word.end {
    invariant elapsed == time_into(word, recording, at)
    invariant gain == range_list(word.start, at).sum(i => {
      (compressed[i] - recording.readings[i].level)
        * (time_into(word, recording, i + 1) - time_into(word, recording, i))
    })

    next = min(beginning_length, recording.time_at(at + 1) - began)
    gain += (compressed[at] - recording.readings[at].level) * (next - elapsed)
    elapsed = next
  }

  proof time_goes_on(recording, word.start, word.end)
  curve.gain_at(peak) + (-gain).floor_div(elapsed)
}

pub fn count_of(flags: [Flag], fault: Fault) -> Int { flags.count(flag => flag.fault == fault) }
