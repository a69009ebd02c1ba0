// The figures that sum up a list of levels, which has one for each reading of a recording.
import json { Json }
import ./level { db, to_nearest_notch, to_nearest_tenth }
import ./recording { Mark, Recording }

pub table Limit | label: Str    | lowest: Int | highest: Int {
  ceiling       | "Ceiling"     | -24 * db    | 0
  noise         | "Noise limit" | -78 * db    | -30 * db
}

pub type Ceiling = Int where Limit.ceiling.lowest <= it <= Limit.ceiling.highest
pub type NoiseLimit = Int where Limit.noise.lowest <= it <= Limit.noise.highest

// No reading should come out over the ceiling, and no pause over the noise limit.
pub data Limits { ceiling: Ceiling, noise: NoiseLimit }

Limits is Json

pub fn Limits.level_of(self, limit: Limit) -> Int {
  if limit == :ceiling { @ceiling } else { @noise }
}

// Sets a limit to the nearest level that it can have.
pub fn Limits.set(edit self, limit: Limit, level: Int) {
  nearest = to_nearest_notch(level).clamp(limit.lowest, limit.highest)
  if limit == :ceiling { @ceiling = nearest } else { @noise = nearest }
}

pub spec fn is_within(recording: Recording, levels: [Int], limits: Limits) -> Bool {
  levels.size == recording.readings.size and every at, level in levels {
    level <= limits.ceiling and (recording.readings[at].mark != :pause or level <= limits.noise)
  }
}

// The average is of the levels in decibels, so one shout doesn't outweigh a sentence. It's rounded
// as it's shown, so that the figures on the page add up.
pub data Loudness { average: Int, peak: Int }

// Returns none if no reading has this mark.
pub fn loudness_of(recording: Recording, levels: [Int], mark: Mark) -> Loudness? {
  require levels.size == recording.readings.size
  claim every at, reading in recording.readings {
    reading.mark != mark or (result is some(loudness) and levels[at] <= loudness.peak)
  }

  var total = 0, count = 0, peak = Int.min_value()
  for at, reading in recording.readings {
    if reading.mark != mark { continue }
    total += levels[at]
    count += 1
    peak = max(peak, levels[at])
  }

  if count == 0 { return none }
  Loudness { average: to_nearest_tenth(total.floor_div(count)), peak }
}

// The average level of each speaker who says anything.
pub fn voice_levels(recording: Recording, levels: [Int]) -> List<Int> {
  require levels.size == recording.readings.size

  var averages = List<Int>()
  for speaker in 0..recording.speakers.size {
    if loudness_of(recording, levels, :speech(speaker)) is some(voice) {
      averages.push(voice.average)
    }
  }

  averages
}

// How far the loudest speaker is above the quietest, which takes at least two of them.
pub fn gap_between(voices: [Int]) -> Int? {
  claim (result is none) == (voices.size < 2)
  claim if result is some(gap) {
    every a in voices {
      every b in voices { a - b <= gap }
    }
  }

  claim if result is some(gap) {
    any a in voices {
      any b in voices { a - b == gap }
    }
  }

  if voices.size < 2 { return none }
  (try voices.max()) - (try voices.min())
}

// Each is none where the recording has nothing to measure it by.
pub data Summary { gap: Int?, voices: Int?, peak: Int?, pauses: Loudness? }

pub fn summarize(recording: Recording, levels: [Int]) -> Summary {
  require levels.size == recording.readings.size

  voices = voice_levels(recording, levels)
  Summary {
    gap: gap_between(voices),
    voices: if voices.is_empty() { none } else { voices.sum().floor_div(voices.size) },
    peak: levels.max(),
    pauses: loudness_of(recording, levels, :pause),
  }
}
