// What a suggestion promises. Only claims use this, and it calls none of the code that searches or
// checks, so that a slip there can't change both.
import ./curve { Curve }
import ./figures { lowest, speaker_means, spread }
import ./limits { Limit, Limits }
import ./recording { Recording }
import ./suggest { Suggestion }

pub spec fn keeps_promises(recording: Recording, output: [Int], limits: Limits) -> Bool {
  is_within(recording, output, limits)
    and is_closer(recording, output)
    and mutes_nobody(recording, output)
}

// A level that was measured from a sound may have been rounded down, so it counts as 0.01 dB more
// against the noise limit.
pub spec fn loudest_it_may_be(recording: Recording, level: Int) -> Int {
  if recording.is_measured { level + 1 } else { level }
}

pub spec fn is_within(recording: Recording, levels: [Int], limits: Limits) -> Bool {
  levels.size == recording.readings.size and every at, level in levels {
    level + recording.readings[at].crest <= limits.ceiling
      and if recording.readings[at].mark == :pause {
        loudest_it_may_be(recording, level) <= limits.noise
      }
  }
}

pub spec fn means_before(recording: Recording) -> [Int] {
  speaker_means(recording, recording.readings.map(reading => reading.level))
}

// The speakers end up closer together than they were, or within 1 dB.
pub spec fn is_closer(recording: Recording, output: [Int]) -> Bool {
  require output.size == recording.readings.size

  gap = spread(speaker_means(recording, output))
  gap < spread(means_before(recording)) or gap <= 100
}

// Nobody is turned down to below -60 dB.
pub spec fn mutes_nobody(recording: Recording, output: [Int]) -> Bool {
  require output.size == recording.readings.size

  (before, after) = (means_before(recording), speaker_means(recording, output))
  before.size == after.size and every at, level in after { level >= -6000 or level >= before[at] }
}

// Either the output comes within half a decibel of the limit that's blamed, or the curve lifts the
// quietest speaker.
pub spec fn is_loud_enough(
  offer: Suggestion,
  recording: Recording,
  output: [Int],
  limits: Limits,
) -> Bool {
  match offer.held_back_by {
    some(:ceiling) => exceeds(recording, output, :ceiling, limits.ceiling - 50)
    some(:noise) => exceeds(recording, output, :noise, limits.noise - 50)
    none => lifts_quietest(offer.settings.curve, means_before(recording))
  }
}

// A peak comes out over `level`, or for the noise limit, the sound in a pause may.
pub spec fn exceeds(recording: Recording, output: [Int], limit: Limit, level: Int) -> Bool {
  output.size == recording.readings.size and any at, reading in recording.readings {
    if limit == :ceiling {
      output[at] + reading.crest > level
    } else {
      reading.mark == :pause and loudest_it_may_be(recording, output[at]) > level
    }
  }
}

// The curve has a point at the quietest speaker's level, with at least the gain that would bring
// the speakers' average to -20 dB. It can't have one within 4 dB of the graph's edges.
pub spec fn lifts_quietest(curve: Curve, voices: [Int]) -> Bool {
  voices.size > 0 and any point in curve.points {
    (point.input - max(-7600, min(lowest(voices), -400))).abs() <= 25
      and point.output - point.input >= -2000 - max(-7600, voices.sum() / voices.size)
  }
}
