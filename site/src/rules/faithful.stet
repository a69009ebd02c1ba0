// What it means for a recording to be true to the rows that were pasted. Only claims use this, and
// it calls none of the code that reads a paste, so that a slip there can't change both.
import unicode
import ./paste { Parsed }
import ./recording { Mark, Reading }
import ./rows { Row }

// Every level in the rows is a reading, in order and with its own time and mark, and there are no
// other readings.
pub spec fn is_faithful(parsed: Parsed, rows: [Row]) -> Bool {
  recording = parsed.recording
  written = if looks_timed(rows) { second_numbers(rows) } else { all_numbers(rows) }
  has_own_times = if looks_timed(rows) {
    are_times_of(recording.times, rows)
  } else {
    recording.times.is_empty()
  }

  has_own_marks = match parsed.guessed_below {
    none => are_marks_of(recording.readings, recording.speakers, written)
      and are_distinct(recording.speakers)
    some(below) =>
      rows.all(row => row.name.is_empty()) and are_pauses_below(recording.readings, below)
  }

  are_levels_of(recording.readings, written)
    and has_own_times
    and has_own_marks
    and parsed.has_times == looks_timed(rows)
}

// A level as it was pasted, with the name at the end of its line.
pub data Written { decibels: F64, name: Text }

pub spec fn all_numbers(rows: [Row]) -> [Written] {
  rows.flat_map(row => row.numbers.map(decibels => Written { decibels, name: row.name }))
}

pub spec fn second_numbers(rows: [Row]) -> [Written] {
  rows.map(row => Written { decibels: row.numbers.get(1) else 0.0, name: row.name })
}

pub spec fn looks_timed(rows: [Row]) -> Bool {
  rows.size >= 2
    and (every row in rows { row.numbers.size == 2 and not (row.numbers[0] < 0.0) })
    and not (rows[rows.size - 1].numbers[0] <= rows[0].numbers[0])
}

// Each is the microseconds from the first row's time to its own row's.
pub spec fn are_times_of(times: [Int], rows: [Row]) -> Bool {
  times.size == rows.size and every at, row in rows {
    row.numbers.first() is some(seconds)
      and rows[0].numbers.first() is some(start)
      and ((seconds - start) * 1e6).round().to_int() == times[at]
  }
}

// A pasted level is its own peak.
pub spec fn are_levels_of(readings: [Reading], written: [Written]) -> Bool {
  readings.size == written.size and every at, it in written {
    is_level_of(readings[at].level, it.decibels) and readings[at].crest == 0
  }
}

// It's the nearest hundredth of a decibel, with a little room for a float's rounding.
pub spec fn is_level_of(level: Int, decibels: F64) -> Bool {
  (if decibels < -120.0 { level == -12_000 })
    and (if decibels >= -120.0 { (F64(level) - 100.0 * decibels).abs() <= 0.501 })
}

pub spec fn are_marks_of(readings: [Reading], speakers: [Text], written: [Written]) -> Bool {
  readings.size == written.size
    and every at, it in written { is_mark_of(readings[at].mark, speakers, it.name) }
}

pub spec fn is_mark_of(mark: Mark, speakers: [Text], name: Str) -> Bool {
  key = unicode.name_key(name)
  means_pause = key is "pause" | "pauses" | "silence" | "noise" | "hiss"
  match mark {
    :pause => means_pause
    :speech(speaker) =>
      not means_pause and speaker < speakers.size and unicode.name_key(speakers[speaker]) == key
  }
}

// Nobody is listed twice, however their name is capitalized.
pub spec fn are_distinct(speakers: [Text]) -> Bool {
  every later in 0..speakers.size {
    every earlier in 0..later {
      unicode.name_key(speakers[earlier]) != unicode.name_key(speakers[later])
    }
  }
}

spec fn are_pauses_below(readings: [Reading], below: Int) -> Bool {
  every reading in readings { (reading.mark == :pause) == (reading.level < below) }
}

pub proof fn count_numbers(rows: [Row]) {
  claim all_numbers(rows).size == rows.sum(row => row.numbers.size)
}
