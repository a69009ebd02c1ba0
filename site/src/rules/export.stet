// What the host takes away: the settings in words, and the levels as a spreadsheet.
import csv
import ./curve { Point }
import ./level { in_db, to_decibels }
import ./recording { Recording, millisecond }
import ./setup { Setup }

pub fn settings_in_words(setup: Setup) -> Text {
  settings = setup.settings
  var lines: List<Text> = [
    "Attack: {settings.timing.attack} ms",
    "Release: {settings.timing.release} ms",
    "Curve:",
  ]
  points = settings.curve.points
  for index, point in points {
    lines.push("  {in_db(point.input)} in, {in_db(point.output)} out")
    if points.get(index + 1) is some(next) { lines.push("    then {slope_between(point, next)}") }
  }

  if setup.catches_peaks { lines.push("Catch peaks at {in_db(setup.limits.ceiling)}") }

  // Other programs expect a plain hyphen in a number.
  lines.join("\n").replace("−", "-")
}

// The slope as a compressor's controls give it.
fn slope_between(left: Point, right: Point) -> Text {
  (run, rise) = (F64(right.input - left.input), F64(right.output - left.output))
  if rise == 0.0 { return "limit" }
  if rise == run { return "one to one" }
  if rise < run {
    "compress {(run / rise).to_fixed(2)}:1"
  } else {
    "expand 1:{(rise / run).to_fixed(2)}"
  }
}

pub fn levels_as_csv(recording: Recording, output: [Int]) -> Text {
  require output.size == recording.readings.size

  var sheet = csv.Writer.for_people(',')
  sheet.write_row(["seconds", "who", "before_db", "after_db"])
  for at, reading in recording.readings {
    milliseconds = (recording.time_at(at) + millisecond / 2) / millisecond
    seconds = (F64(milliseconds) / 1000.0).to_fixed(3)
    who = if reading.mark == :pause { "pause" } else { recording.name_of(reading.mark) }
    (before, after) = (to_decibels(reading.level), to_decibels(output[at]))
    sheet.write_row([seconds, who, before.to_fixed(2), after.to_fixed(2)])
  }

  sheet.take_text()
}
