import ./recording { ana, ben, pause }

fn parse(text: Str) -> Recording { Paste { text }.parse().recording }

fn problem_with(text: Str) -> Text {
  _ = parse(text) catch problem { return problem.message }
  "none"
}

test "levels can be separated in any of the usual ways" {
  text = each(
    "-23.5\n-20\n\n0\n",
    "-23.5, -20, 0",
    "-23.5,-20,0",
    "level\r\n-23.5\r\n-20\r\n0",
    "-23.5\r-20\r0",
    "−23.5 dB\t-20dBFS; +0",
    "-23,5\n-20,0\n0",
    "# From the meter\n\"-2.35e1\",\"-20\",\"0\"",
  )
  expect parse(text).levels() == [-2350, -2000, 0]
}

test "levels are kept to a hundredth, and silence is -120 dB" {
  expect parse("-23.456 -inf -300 -∞").levels() == [-2346, -12000, -12000, -12000]
}

test "a name marks all the levels on its line, however it's capitalized" {
  recording = parse("-20 -21 Zoë\n-60, Pause\n-30\tGuest 2\n-22,ZOË")
  expect recording.speakers == ["Zoë", "Guest 2"]
  expect recording.readings.map(reading => reading.mark) == [ana, ana, pause, ben, ana]
}

test "a column of times gives the step" {
  recording = parse("time,level,who\n0,-20,Ana\n0.033,-21,Ana\n0.067,-60,pause\n0.1,-61,pause")
  expect recording.step == 33 and recording.levels() == [-2000, -2100, -6000, -6100]
  expect parse("1,00;-20,5\n1,02;-21").step == 20
  expect parse("0 -20\n0 -21").levels() == [0, -2000, 0, -2100]
}

test "a mistake is explained, with its line" {
  expect problem_with(" \n") == "There are no readings here."
  expect problem_with("-20\n\n-2x -21") == "Line 3: “-2x” isn't a number."
  expect problem_with("-20\n65") == "Line 2: 65 is over 0 dB. Levels are in dBFS, such as -23.5."
  expect problem_with("Ana -20") == "Line 1: put the levels first, and then who's speaking."
  expect problem_with("-20 NaN -21") == "Line 1: put the levels first, and then who's speaking."
  expect problem_with("-20 Ana\n-21")
    == "Line 2: add who's speaking, or “pause”, as the other lines do."
  expect problem_with("0 -20\n0.1 -20\n0.2 -20\n0.5 -20")
    == "Line 4: the times aren't evenly spaced."
  expect problem_with("0 -20\n20 -20") == "Times have to be in seconds, and from 0.001 to 1 apart."
}

test "there's a limit to the readings and the speakers" {
  expect parse("-20 ".repeat(36_000)).readings.size == 36_000
  expect problem_with("-20 ".repeat(36_001)).starts_with("That's 36,001 readings.")
  crowd = List.filled_by(13, n => "-20 Guest {n}")
  expect problem_with(crowd.join("\n")) == "Line 13: there can be at most 12 speakers."
}

test "every level that's written is read back" (first: Level, rest: List<Level>, is_marked: Bool) {
  levels = [first].list() + rest
  lines = levels.map(it => level.to_decibels(it).to_fixed(2) + if is_marked { " Ana" } else { "" })
  expect parse(lines.join("\n")).levels() == levels.map(it => Int(it))
}

test "any text is either read or explained" (paste: Paste) {
  parsed = paste.parse() catch _ { return }
  expect not parsed.recording.readings.is_empty()
}

test "every level to a hundredth is read back exactly" {
  levels = List.filled_by(12_001, hundredths => -hundredths)
  text = levels.map(it => "-{-it / 100}.{(-it % 100).zero_pad(2)}").join(" ")
  expect parse(text).levels() == levels
}

test "times that rise too little to divide aren't taken for levels" {
  expect problem_with("0 -20\n0 -20\n5e-324 -20") == "Line 3: the times aren't evenly spaced."
}

test "a time may be off by up to half of the average spacing" {
  expect parse("0 -20\n0.149 -20\n0.2 -20").times == [0, 149_000, 200_000]
  expect problem_with("0 -20\n0.151 -20\n0.2 -20") == "Line 2: the times aren't evenly spaced."
}

test "times may be from a millisecond to a second apart" {
  expect parse("0 -20\n.001 -20").step == 1 and parse("0 -20\n1 -20").step == 1000
  expect problem_with("0 -20\n{each("0.0004", "1.001")} -20")
    == "Times have to be in seconds, and from 0.001 to 1 apart."
}

test "only the first line can be headings, so that a line that lost its level is noticed" {
  expect problem_with("-20 Ana\nBen\n-30 Ben")
    == "Line 2: put the levels first, and then who's speaking."
}

test "silence can be spelled out, but a number can't be endless" {
  expect parse("-Infinity -20").levels() == [-12_000, -2000]
  expect problem_with("-20 -1e999") == "Line 1: “-1e999” isn't a number."
}

test "bare levels are pauses below the guessed level, or below the one that's chosen" {
  text = "-20 -21 -58 -65 -20"
  guessed = Paste { text }.parse()
  expect guessed.guessed_below == -5900
  expect guessed.recording.readings.map(it => it.mark) == [ana, ana, ana, pause, ana]
  chosen = Paste { text, pause_below: -5000 }.parse()
  expect chosen.recording.readings.map(it => it.mark) == [ana, ana, pause, pause, ana]
}

test "a level with a word processor's dash is a level, and not a heading or part of a name" {
  expect parse("–2 Ana\n-30 Ben").levels() == [-200, -3000]
  expect parse("-20 –2 Ana\n-30 Ben").speakers == ["Ana", "Ben"]
}

test "a level that can't be read is pointed out, and not taken for a heading or a name" {
  expect problem_with("<-90 pause\n-30 Ben") == "Line 1: “<-90” isn't a number."
  expect problem_with("-20 (-2) Ana") == "Line 1: “(-2)” isn't a number."
  expect problem_with("-20 Ana -2x") == "Line 1: put the levels first, and then who's speaking."
}

test "a mistake in timed readings is blamed on its own line" {
  expect problem_with("0 -20\n0.1 -20\n0.2 -20\n0.3 -20\n10 -20\n10.1 -20")
    == "Line 5: the times aren't evenly spaced."
  expect problem_with("0 -20\n0.1 -20\n0.2 -20\n0 -20") == "Line 4: the times have to go up."
  expect problem_with("0,-20,Ana\n0.1,-20,Ana\n0.2,-20,Ana\n0.3,,Ana")
    == "Line 4: give a time from 0 up and one level, as the other lines do."
}
