// Whatever times a meter writes, they're the ones that come back.
import csv
import ./export { levels_as_csv }
import ./paste { Paste }
import ./plot { ticks }
import ./recording { Recording, max_readings }
import ./rows
import ./span { Span }

type Start = Int where 0 <= it <= 2_000_000_000_000_000
type Spacing = Int where 1000 <= it <= 800_000
type Percent = Int where 81 <= it <= 119
type Count = Int where 1 <= it <= 150

// For `count` readings, the spacing is this share of the usual one.
data Run { count: Count, share: Percent }

// Its times are in microseconds, and may start from a date.
data Meter { start: Start, spacing: Spacing, first: Run, rest: List<Run>, is_marked: Bool }

fn Meter.times(self) -> List<Int> {
  var times: List<Int> = [0]
  for run in [@first].list() + @rest {
    for _ in 0..run.count {
      times.push(times[times.size - 1] + @spacing * run.share / 100)
    }
  }

  times.truncate(max_readings)
  times
}

fn Meter.recording(self) -> Recording {
  lines = @times().map(time => {
    written = @start + time
    "{written / 1_000_000}.{(written % 1_000_000).zero_pad(6)} -20{if @is_marked { " Ana" } else { "" }}"
  })

  Paste { text: lines.join("\n") }.parse().recording
}

// Reads "1:05.20", "1:05" or "65.200" as microseconds.
fn read_back(text: Str) -> Int {
  var seconds = 0.0
  for part in text.split(':') {
    seconds = 60.0 * seconds + (part.to_float() else panic("no time"))
  }

  (1e6 * seconds).round().to_int() else panic("no time")
}

test "each reading is shown and downloaded at its pasted time" (meter: Meter) {
  recording = meter.recording()
  rows = csv.rows(levels_as_csv(recording, recording.levels()), ',')
  for at, time in meter.times() {
    expect 0 <= time - read_back(recording.time_of(at)) < 10_000
    expect (time - read_back(rows[at + 1][0])).abs() <= 500
  }
}

test "a recording lasts until one average spacing after its last time" (meter: Meter) {
  times = meter.times()
  length = times[times.size - 1] * times.size / (times.size - 1)
  expect 0 <= length - read_back(meter.recording().time_of(times.size)) < 10_000
}

test "each time on the axis stands at the reading that it falls in" (meter: Meter, a: u16, b: u16) {
  times = meter.times()
  start = Int(a) % (times.size - 1)
  span = Span { start, end: start + 1 + Int(b) % (times.size - 1 - start) }
  found = ticks(span, meter.recording())
  expect not found.is_empty() or times[span.end] - times[span.start] < 10_000
  for tick in found {
    time = read_back(tick.label)
    at = times.find_last_where(it => it <= time) else panic("the first time is 0")
    place = F64(span.start) + tick.percent / 100.0 * F64(span.size())
    expect span.has(at)
    expect (place - F64(at) - F64(time - times[at]) / F64(times[at + 1] - times[at])).abs() < 1e-6
  }
}

test "readings with no times are one step apart" (step: recording.Step, count: Count) {
  untimed = Paste { text: "-20 ".repeat(count), step }.parse().recording
  rows = csv.rows(levels_as_csv(untimed, untimed.levels()), ',')
  for at in 0..=count {
    expect read_back(untimed.time_of(at)) == at * step / 10 * 10_000
  }

  for at in 0..count { expect read_back(rows[at + 1][0]) == at * step * 1000 }
}

test "the widest space that a paste can have is kept, and any wider is refused" {
  widest = Paste { text: "0 -20\n1.5 -20\n2.0008 -20" }.parse().recording
  expect widest.times == [0, 1_500_000, 2_000_800]
  text = each("0 -20\n4611686018427.387904 -20", "0 -20\n1.001 -20", "0 -20\n1.51 -20\n2 -20")
  expect Paste { text }.parse() fails rows.Problem { .. }
}
