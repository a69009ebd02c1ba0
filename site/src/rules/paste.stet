// Turns pasted level readings into a recording.
import json { Json }
import unicode
import ./faithful {
  all_numbers, are_distinct, are_levels_of, are_marks_of, are_times_of, is_faithful, is_level_of,
  is_mark_of, looks_timed, second_numbers,
}
import ./guess
import ./level { Level, from_decibels, silence }
import ./recording { Mark, Reading, Recording, Step, max_readings, second }
import ./rows { Problem, Row, problem_on, read_rows }

pub const max_speakers = 12

// `step` is for text that has no times, and `pause_below` for text that has no marks. If that's
// none, it's guessed.
pub data Paste { text: Text = "", step: Step = 50, pause_below: Level? = none }

Paste is Json

// `guessed_below` is the level below which a reading was taken as a pause, if the marks were
// guessed.
pub data Parsed { recording: Recording, has_times: Bool, guessed_below: Level? }

pub fn Paste.parse(self) -> Parsed {
  claim if succeeds and read_rows(@text) returns rows { is_faithful(result, rows) }
  claim if succeeds { 1 <= result.recording.readings.size <= max_readings }
  claim if succeeds { result.recording.speakers.size <= max_speakers }
  claim if succeeds and not result.has_times { result.recording.step == @step }
  claim if succeeds and result.guessed_below is some(below) { below == (@pause_below else below) }

  @understand(read_rows(@text))
}

fn Paste.understand(self, take rows: List<Row>) -> Parsed {
  proved require every row in rows { row.numbers.size >= 1 }
  claim if succeeds { is_faithful(result, old rows) }

  if rows.is_empty() { fail Problem { message: "There are no readings here." } }

  timed_step = step_from_times(rows)
  has_times = timed_step is not none
  times: List<Int> = if has_times { take_times(edit rows) } else { [] }

  count = rows.sum(row => row.numbers.size)
  proof faithful.count_numbers(rows)
  if count > max_readings {
    fail Problem {
      message: "That's {count.with_commas()} readings. Paste a part with at most {max_readings.with_commas()}.",
    }
  }

  step = timed_step else @step
  if rows.any(row => not row.name.is_empty()) {
    var recording = marked_recording(rows, step)
    recording.set_times(times)
    return Parsed { recording, has_times, guessed_below: none }
  }

  levels = all_levels(rows)
  below = @pause_below else guess.pause_threshold(levels)
  var recording = guess.mark_by_loudness(levels, step, below)
  recording.set_times(times)
  Parsed { recording, has_times, guessed_below: below }
}

// Rows have times if each has two numbers, and the first ones start from 0 or more and go up.
fn step_from_times(rows: [Row]) -> Step? {
  claim if succeeds { (result is not none) == looks_timed(rows) }

  if rows.size < 2 { return none }
  if rows.first_where(row => row.numbers.size != 2 or row.numbers[0] < 0.0) is some(odd) {
    if not are_mostly_timed(rows) { return none }
    fail problem_on(odd.line, "give a time from 0 up and one level, as the other lines do.")
  }

  (first, last) = (rows[0].numbers[0], rows[rows.size - 1].numbers[0])
  gaps = List.filled_by(rows.size - 1, at => rows[at + 1].numbers[0] - rows[at].numbers[0])
  if last <= first {
    if not are_mostly_timed(rows) { return none }
    at = gaps.find_where(gap => gap <= 0.0) else panic("the last time is no later than the first")
    fail problem_on(rows[at + 1].line, "the times have to go up.")
  }

  // Times are often rounded, so they only have to be roughly even.
  seconds = (last - first) / F64(gaps.size)
  errors = gaps.map(gap => (gap - seconds).abs())
  if errors.any(error => error > 0.5 * seconds) {
    fail problem_on(rows[first_of_worst(errors) + 1].line, "the times aren't evenly spaced.")
  }

  Step.of((1000.0 * seconds).round().to_int_clamped(0, 1001))
    else fail Problem { message: "Times have to be in seconds, and from 0.001 to 1 apart." }
}

// If these weren't taken as times, they'd be refused as levels over 0 dB, though they're right.
fn are_mostly_timed(rows: [Row]) -> Bool {
  count =
    rows.count(row => row.numbers.size == 2 and row.numbers[0] > 0.0 and row.numbers[1] <= 0.0)
  count >= 2 and 2 * count >= rows.size
}

// A long jump moves the average away from every gap, so only the worst is to blame. A stray time
// makes two that are about as bad, and it ends the first.
fn first_of_worst(errors: [F64]) -> Int {
  var worst = 0.0
  for error in errors { worst = max(worst, error) }

  errors.find_where(error => error >= 0.75 * worst) else panic("one of them is the worst")
}

// Removes the column of times, and returns it counted from the first.
fn take_times(edit rows: List<Row>) -> List<Int> {
  proved require every row in rows { row.numbers.size == 2 }
  claim are_times_of(result, old rows)
  claim rows.size == (old rows).size
  claim every at, row in old rows {
    identical(rows[at], Row { ..row, numbers: [row.numbers[1]] })
  }

  claim identical(all_numbers(rows), second_numbers(old rows))

  first = rows[0].numbers[0]
  var times = List<Int>()
  for edit row in rows {
    time = ((row.numbers.remove(0) - first) * F64(second)).round()
    times.push(time.to_int() else panic("the times are about a second apart at most"))
  }

  times
}

fn all_levels(rows: [Row]) -> List<Level> {
  claim if succeeds { result.size == all_numbers(rows).size }
  claim if succeeds {
    every at, it in all_numbers(rows) { is_level_of(result[at], it.decibels) }
  }

  var levels = List<Level>()
  for row in rows { levels.append(levels_in(row)) }

  levels
}

fn levels_in(row: Row) -> List<Level> {
  claim if succeeds { result.size == row.numbers.size }
  claim if succeeds {
    every at, number in row.numbers { is_level_of(result[at], number) }
  }

  row.numbers.map(number => {
    Level.of(max(from_decibels(number), silence))
      else fail problem_on(row.line, "{number} is over 0 dB. Levels are in dBFS, such as -23.5.")
  })
}

fn marked_recording(rows: [Row], step: Step) -> Recording {
  claim if succeeds { result.step == step }
  claim if succeeds { are_levels_of(result.readings, all_numbers(rows)) }
  claim if succeeds {
    are_marks_of(result.readings, result.speakers, all_numbers(rows))
  }

  claim if succeeds {
    are_distinct(result.speakers) and result.speakers.size <= max_speakers
  }

  var speakers = List<Text>(), readings = List<Reading>()
  var marks = Map<Text, Mark>()
  for index, row in rows {
    invariant every name, mark in marks { is_mark_of(mark, speakers, name) }
    invariant are_marks_of(readings, speakers, all_numbers(rows[..index]))

    levels = levels_in(row)
    if not marks.has(row.name) { marks[row.name] = mark_for(row, edit speakers) }
    mark = marks.get(row.name) else panic("it was just added")
    readings.append(levels.map(level => Reading { level, mark }))
  }

  Recording(step, speakers, readings)
}

// Adds the row's speaker to the list, if they're new.
fn mark_for(row: Row, edit speakers: List<Text>) -> Mark {
  claim (old speakers).is_prefix_of(speakers)
  claim if are_distinct(old speakers) { are_distinct(speakers) }
  claim if (old speakers).size <= max_speakers { speakers.size <= max_speakers }
  claim if succeeds { is_mark_of(result, speakers, row.name) }

  if row.name.is_empty() {
    fail problem_on(row.line, "add who's speaking, or “pause”, as the other lines do.")
  }

  key = unicode.name_key(row.name)
  if key is "pause" | "pauses" | "silence" | "noise" | "hiss" { return :pause }
  if speakers.find_where(name => unicode.name_key(name) == key) is some(known) {
    return :speech(known)
  }

  if speakers.size == max_speakers {
    fail problem_on(row.line, "there can be at most {max_speakers} speakers.")
  }

  speakers.push(row.name)
  :speech(speakers.size - 1)
}
