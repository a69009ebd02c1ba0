// The figures that sum up a list of levels, which has one for each reading of a recording.
import ./level { floor, to_nearest_tenth }
import ./limits { Limit }
import ./recording { Mark, Reading, Recording }

// The average is of the levels in decibels, so one shout doesn't outweigh a sentence. It's rounded
// as it's shown, so that the figures on the page add up.
pub data Loudness { average: Int, peak: Int }

// The spec functions below say what the averages and the gap are, for the claims. They call none of
// the code that works them out, so that a slip there can't change both.
pub spec fn is_heard(recording: Recording, mark: Mark) -> Bool {
  recording.readings.any(reading => counts_for(reading, mark))
}

// Every reading in a pause counts, but a speaker's has to come in at -80 dB or more.
spec fn counts_for(reading: Reading, mark: Mark) -> Bool {
  reading.mark == mark and (mark == :pause or reading.level >= -8000)
}

// The mean of the levels that count for this mark, to the nearest tenth of a decibel. A half rounds
// up.
pub spec fn mean_level(recording: Recording, levels: [Int], mark: Mark) -> Int {
  require levels.size == recording.readings.size

  count = recording.readings.count(reading => counts_for(reading, mark))
  total = range_list(0, levels.size)
    .sum(at => if counts_for(recording.readings[at], mark) { levels[at] } else { 0 })
  if count == 0 { 0 } else { (total + 5 * count).floor_div(10 * count) * 10 }
}

// The mean level of each speaker who can be heard.
pub spec fn speaker_means(recording: Recording, levels: [Int]) -> [Int] {
  require levels.size == recording.readings.size

  range_list(0, recording.speakers.size)
    .filter(speaker => is_heard(recording, :speech(speaker)))
    .map(speaker => mean_level(recording, levels, :speech(speaker)))
}

pub spec fn lowest(levels: [Int]) -> Int {
  claim every level in levels { result <= level }
  claim levels.size == 0 or any level in levels { level == result }

  last = levels.last() else return 0
  if levels.size == 1 { last } else { min(lowest(levels[..levels.size - 1]), last) }
}

pub spec fn highest(levels: [Int]) -> Int {
  claim every level in levels { level <= result }
  claim levels.size == 0 or any level in levels { level == result }

  last = levels.last() else return 0
  if levels.size == 1 { last } else { max(highest(levels[..levels.size - 1]), last) }
}

pub spec fn spread(levels: [Int]) -> Int { highest(levels) - lowest(levels) }

// A call or a gate leaves silence inside a turn, which says nothing about how loud the voice is.
fn is_silent(reading: Reading) -> Bool { reading.mark != :pause and reading.level < floor }

// Leaves out a speaker's silent readings, and returns none if that leaves none with this mark. It
// goes by how they came in, so the same ones are left out whichever `levels` it's given.
pub fn loudness_of(recording: Recording, levels: [Int], mark: Mark) -> Loudness? {
  require levels.size == recording.readings.size
  claim every at, reading in recording.readings {
    not counts_for(reading, mark) or (result is some(loudness) and levels[at] <= loudness.peak)
  }

  claim (result is not none) == is_heard(recording, mark)
  claim if result is some(loudness) {
    loudness.average == mean_level(recording, levels, mark)
      and any at, reading in recording.readings {
        counts_for(reading, mark) and levels[at] == loudness.peak
      }
  }

  var total = 0, count = 0, peak = Int.min_value()
  for at, reading in recording.readings {
    invariant count == recording.readings[..at].count(it => counts_for(it, mark))
    invariant total == range_list(0, at)
      .sum(i => if counts_for(recording.readings[i], mark) { levels[i] } else { 0 })
    invariant if count == 0 {
      peak == Int.min_value()
    } else {
      any i in 0..at {
        counts_for(recording.readings[i], mark) and levels[i] == peak
      }
    }

    if reading.mark != mark or is_silent(reading) { continue }
    total += levels[at]
    count += 1
    peak = max(peak, levels[at])
  }

  if count == 0 { return none }
  proof rounds_once(total, count)
  Loudness { average: to_nearest_tenth(total.floor_div(count)), peak }
}

// Rounding down to a hundredth first doesn't change which tenth is nearest.
proof fn rounds_once(total: Int, count: Int) {
  require count > 0
  claim (total.floor_div(count) + 5).floor_div(10) == (total + 5 * count).floor_div(10 * count)
}

// Whatever levels a speaker's silent readings come in or go out at, their average is the same.
pub proof fn silence_moves_no_average(
  one: Recording,
  levels: [Int],
  other: Recording,
  other_levels: [Int],
  speaker: Size,
) {
  require levels.size == one.readings.size == other.readings.size == other_levels.size
  require every at, reading in one.readings {
    reading.mark == other.readings[at].mark
      and if reading.level < -8000 {
        other.readings[at].level < -8000
      } else {
        other.readings[at].level == reading.level and other_levels[at] == levels[at]
      }
  }

  claim loudness_of(one, levels, :speech(speaker))?.average
    == loudness_of(other, other_levels, :speech(speaker))?.average
}

// The average level of each speaker who can be heard.
pub fn voice_levels(recording: Recording, levels: [Int]) -> List<Int> {
  require levels.size == recording.readings.size
  claim result == speaker_means(recording, levels)

  var averages = List<Int>()
  for speaker in 0..recording.speakers.size {
    invariant averages == range_list(0, speaker)
      .filter(it => is_heard(recording, :speech(it)))
      .map(it => mean_level(recording, levels, :speech(it)))

    if loudness_of(recording, levels, :speech(speaker)) is some(voice) {
      averages.push(voice.average)
    }
  }

  averages
}

// How far the loudest speaker is above the quietest, which takes at least two of them.
pub fn gap_between(voices: [Int]) -> Int? {
  claim (result is none) == (voices.size < 2) and (result else 0) == spread(voices)

  if voices.size < 2 { return none }
  (try voices.max()) - (try voices.min())
}

// Each is none where the recording has nothing to measure it by.
pub data Summary { gap: Int?, voices: Int?, peak: Int?, pauses: Loudness? }

// The highest that the recording's sound may come against a limit.
pub fn Summary.reach(self, recording: Recording, limit: Limit) -> Int? {
  if limit == :ceiling { @peak } else { (try @pauses).peak + recording.noise_margin() }
}

pub fn summarize(recording: Recording, levels: [Int]) -> Summary {
  require levels.size == recording.readings.size
  spec means = speaker_means(recording, levels)
  claim (result.gap is none) == (means.size < 2) and (result.gap else 0) == spread(means)
  claim (result.voices is none) == means.is_empty()
  claim if result.voices is some(mean) { 0 <= means.sum() - mean * means.size < means.size }
  claim result.peak == recording.peaks(levels).max()
  claim result.pauses == loudness_of(recording, levels, :pause)

  voices = voice_levels(recording, levels)
  Summary {
    gap: gap_between(voices),
    voices: if voices.is_empty() { none } else { voices.sum().floor_div(voices.size) },
    peak: recording.peaks(levels).max(),
    pauses: loudness_of(recording, levels, :pause),
  }
}
