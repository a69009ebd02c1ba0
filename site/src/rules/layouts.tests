// However a meter lays its readings out, each comes back with its own level, mark and time.
import ./level { Level }
import ./paste { Paste }

// A speaker is listed under whichever spelling is pasted first.
table Who | spelling: Str | other_spelling: Str | is_pause: Bool {
  ana     | "Ana"         | "ANA"               | false
  zoe     | "Zoë"         | "zoe\u{308}"        | false
  guest   | "Guest 2"     | "guest  2"          | false
  pause   | "pause"       | "Silence"           | true
  noise   | "Pauses"      | "NOISE"             | true
  hiss    | "hiss"        | "HISS"              | true
}

table Separator   | text: Str {
  space           | " "
  tab             | "\t"
  comma           | ","
  comma_and_space | ", "
  semicolon       | ";"
  unbreakable     | "\u{a0}"
}

table Ending | text: Str {
  unix       | "\n"
  windows    | "\r\n"
  old_mac    | "\r"
  spaced     | "\n \n"
  commented  | "\n# -1 is not a reading\n"
}

type Unit = bare | attached | apart | capitals

data Layout {
  separator: Separator,
  ending: Ending,
  unit: Unit,
  has_heading: Bool,
  has_quotes: Bool,
  has_decimal_commas: Bool,
  has_true_minus: Bool,
  has_names: Bool,
  has_times: Bool,
}

data Line { first: Level, rest: List<Level>, who: Who, is_respelled: Bool }

fn Line.name(self) -> Str {
  if @is_respelled { @who.other_spelling } else { @who.spelling }
}

fn Layout.number(self, hundredths: Int) -> Text {
  sign = if hundredths >= 0 { "" } else if @has_true_minus { "−" } else { "-" }
  point = if @has_decimal_commas and @separator is not (:comma | :comma_and_space) {
    ","
  } else {
    "."
  }

  "{sign}{hundredths.abs() / 100}{point}{(hundredths.abs() % 100).zero_pad(2)}"
}

fn Layout.level(self, level: Level) -> Text {
  @number(level) + match @unit {
    :bare => ""
    :attached => "dB"
    :apart => " dBFS"
    :capitals => "DBFS"
  }
}

// A line with a time has only one level. Without one, it has all of them, but a pair that begins
// with 0 would look like a time and a level, so that gets its first level again at the end.
fn Layout.levels(self, line: Line) -> List<Level> {
  if @has_times { return [line.first] }
  levels = [line.first].list() + line.rest
  if levels.size == 2 and line.first == 0 { levels + [line.first] } else { levels }
}

// The times start at 7.5 seconds, and are 90 and 110 ms apart by turns.
fn hundredths_after_start(index: Int) -> Int { 10 * index - index % 2 }

fn Layout.text(self, lines: [Line]) -> Text {
  var rows: List<Text> = if @has_heading { ["Level (dB){@separator.text}Who"] } else { [] }
  for index, line in lines {
    var cells = @levels(line).map(level => @level(level))
    if @has_times {
      cells.insert(0, @number(750 + hundredths_after_start(index)))
    }

    if @has_names { cells.push(line.name()) }
    rows.push(
      cells.map(cell => if @has_quotes { "\"{cell}\"" } else { cell }).join(@separator.text)
    )
  }

  rows.join(@ending.text)
}

test "a paste is read back as it was written" (layout: Layout, a: Line, b: Line, more: List<Line>) {
  lines = [a, b].list() + more
  recording = Paste { text: layout.text(lines) }.parse().recording

  var levels = List<Int>(), names = List<Text>(), speakers = Map<Who, Text>()
  for line in lines {
    if not line.who.is_pause {
      _ = speakers.get_or_insert(line.who, line.name().replace("  ", " "))
    }

    for level in layout.levels(line) {
      levels.push(level)
      names.push(speakers.get(line.who) else "Pauses")
    }
  }

  expect recording.levels() == levels
  if layout.has_names {
    expect recording.readings.map(reading => recording.name_of(reading.mark)) == names
    expect recording.speakers == speakers.values()
  }

  time_count = if layout.has_times { lines.size } else { 0 }
  expect recording.times
    == List.filled_by(time_count, index => 10_000 * hundredths_after_start(index))
}

// What a meter, a spreadsheet or a word processor may do to a level. Each dash is only a minus.
const dashes = ["-", "−", "–", "—", "‐", "‑", "‒"]

const wrappings = [
  ("", ""),
  ("<", ""),
  ("(", ")"),
  ("'", ""),
  ("peak:", ""),
  ("\u{200b}", ""),
  ("\u{200e}", ""),
  ("", "*"),
]

test "wherever a level is and however it's written, it's read or its line is refused" {
  (dash, (before, after)) = (each(dashes), each(wrappings))
  (digits, level) = each(("2", -200), (".5", -50), ("inf", -12_000), ("∞", -12_000))
  written = "{before}{dash}{digits}{after}"
  (text, line, levels) = each(
    ("{written} Ana\n-30 Ben", 1, [level, -3000].list()),
    ("{written}\n-30", 1, [level, -3000].list()),
    ("-20 {written} Ana", 1, [-2000, level].list()),
    ("-20 Ana\n-30 {written}\n", 2, [-2000, -3000, level].list()),
    ("-20 Ana\n-30 Ben {written}", 2, [-2000, -3000, level].list()),
  )

  parsed = Paste { text }.parse() catch problem {
    expect problem.message.starts_with("Line {line}:")

    // Only a line that lacks its name, or has it too soon, is refused for a level that's plain.
    expect before + after != "" or line == 2
    return
  }

  expect parsed.recording.levels() == levels
}

test "a hyphen or a number in a name or a heading isn't a level" {
  name = each("Guest-2", "Zoë-2", "Zoe\u{308}-2", "Anne-Marie", "Ana - host", "Guest 2", "R2-D2")
  expect Paste { text: "level_1 mic-1\n-20 {name}" }.parse().recording.speakers == [name]
}

type Slip = lost_level | extra_level | level_over_zero | stray_time | jump
type LineCount = Int where 6 <= it <= 40
type Tenths = Int where 10 <= it <= 5000

test "whichever timed line has a slip in it, that's the line that's named" (
  count: LineCount,
  place: u8,
  slip: Slip,
  shift: Tenths,
  is_earlier: Bool,
) {
  // A bad first time can't be told from a bad second one.
  bad = 1 + Int(place) % (count - 1)
  lines = List.filled_by(count, index => {
    is_shifted = (slip == :stray_time and index == bad) or (slip == :jump and index >= bad)
    tenths = 5000 + index + if not is_shifted { 0 } else if is_earlier { -shift } else { shift }
    levels = match slip {
      :lost_level if index == bad => ""
      :extra_level if index == bad => "-20,-21"
      :level_over_zero if index == bad => "3"
      else => "-20"
    }

    "{tenths / 10}.{tenths % 10},{levels},Ana"
  })

  _ = Paste { text: lines.join("\n") }.parse() catch problem {
    expect problem.message.starts_with("Line {bad + 1}:")
    return
  }

  panic("the slip wasn't noticed")
}
