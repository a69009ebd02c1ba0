// The shapes of the timeline. In its SVG, x counts readings and y counts decibels down from 0.
import ./flags { Fault, Flag }
import ./level { db, floor, to_decibels }
import ./recording { Mark, Recording, millisecond }
import ./span { Span }

const fewest_in_view = 20

// The nearest span to these ends that lies in a recording of `count` readings and isn't too short.
pub fn nearest_view(count: Size, start: Int, end: Int) -> Span {
  require count > 0
  claim result.end <= count
  claim if 0 <= start and start + fewest_in_view <= end <= count {
    result.start == start and result.end == end
  }

  size = min(count, max(fewest_in_view, end - start))
  first = start.clamp(0, count - size)
  Span { start: first, end: first + size }
}

// How far across the plot a reading begins, from 0 to 100.
pub fn percent_along(span: Span, at: Int) -> F64 {
  100.0 * F64(at.clamp(span.start, span.end) - span.start) / F64(span.size())
}

// There's a little room over 0 dB, so that a peak that would clip can be seen to.
pub const top = 4 * db

pub fn y_of(level: Int) -> F64 { to_decibels(-level.clamp(floor, top)) }

// How far down the plot a level is, from 0 to 100.
pub fn percent_down(level: Int) -> F64 { 100.0 * F64(top - level) / F64(top - floor) }

pub fn level_at(percent: F64) -> Int {
  top - (percent / 100.0 * F64(top - floor)).round().to_int_clamped(0, top - floor)
}

const max_columns = 900

// Where there are too many readings to draw, several share a column.
fn columns(span: Span) -> List<Span> {
  width = span.size().ceil_div(max_columns)
  List.filled_by(span.size().ceil_div(width), index => {
    start = span.start + index * width
    Span { start, end: min(start + width, span.end) }
  })
}

// A line that steps from column to column, at the height that `y_for` gives each.
fn steps(span: Span, y_for: fn(Span) -> F64) -> Text {
  var path = "", previous: F64? = none
  for column in columns(span) {
    y = y_for(column)
    if previous is none {
      path.add("M{column.start} {y}")
    } else if previous != y {
      path.add("H{column.start}V{y}")
    }

    previous = y
  }

  path + "H{span.end}"
}

// A column shows its loudest reading, so that no peak is hidden.
pub fn outline(levels: [Int], span: Span) -> Text {
  steps(span, column => y_of(levels[column.start..column.end].max() else floor))
}

// The area under the readings that have one mark, down to `base`.
pub fn area_of_mark(
  recording: Recording,
  levels: [Int],
  mark: Mark,
  span: Span,
  base: Int = floor,
) -> Text {
  area(span, base, column => {
    var loudest = base
    for at in column.start..column.end {
      if recording.readings[at].mark == mark { loudest = max(loudest, levels[at]) }
    }

    loudest
  })
}

// The area under all the readings, down to `base`.
pub fn area_of_all(levels: [Int], span: Span, base: Int = floor) -> Text {
  area(span, base, column => levels[column.start..column.end].max() else base)
}

fn area(span: Span, base: Int, level_of: fn(Span) -> Int) -> Text {
  edge = steps(span, column => y_of(max(base, level_of(column))))
  "{edge}V{y_of(base)}H{span.start}Z"
}

// The area between the gain and zero. A column shows the gain that's furthest from zero.
pub fn gain_area(input: [Int], output: [Int], span: Span) -> Text {
  edge = steps(span, column => {
    var furthest = 0
    for at in column.start..column.end {
      gain = output[at] - input[at]
      if gain.abs() > furthest.abs() { furthest = gain }
    }

    to_decibels(-furthest)
  })

  "{edge}V0H{span.start}Z"
}

// Every other tick is minor, and a phone leaves it out.
pub data Tick { key milliseconds: Int, percent: F64, label: Text, is_minor: Bool }

const tick_gaps = [
  10, 20, 50, 100, 200, 500, 1000, 2000, 5000, 10_000, 30_000, 60_000, 120_000, 300_000, 600_000,
  1_800_000,
]

const max_ticks = 8

// How far across the plot a time is, from 0 to 100. Every reading is drawn as wide as the next,
// however long it lasts.
fn percent_across(span: Span, recording: Recording, time: Int) -> F64 {
  at = recording.position_at(time)
  (begins, ends) = (recording.time_at(at), recording.time_at(at + 1))
  100.0 * (F64(at - span.start) + F64(time - begins) / F64(ends - begins)) / F64(span.size())
}

// Round times to write along the bottom.
pub fn ticks(span: Span, recording: Recording) -> List<Tick> {
  (from, to) = (recording.time_at(span.start), recording.time_at(span.end))
  gap = tick_gaps.first_where(gap => to - from <= gap * millisecond * max_ticks) else 7_200_000
  var found = List<Tick>()
  for index in from.ceil_div(gap * millisecond)..to.ceil_div(gap * millisecond) {
    milliseconds = index * gap
    percent = percent_across(span, recording, milliseconds * millisecond)
    clock = "{milliseconds / 60_000}:{(milliseconds / 1000 % 60).zero_pad(2)}"
    label = if gap < 1000 { "{clock}.{(milliseconds / 10 % 100).zero_pad(2)}" } else { clock }
    found.push(Tick { milliseconds, percent, label, is_minor: index % 2 == 1 })
  }

  found
}

// A part of the plot's width, in pixels from its left edge.
pub data Extent { left: Int, right: Int }

// A flag's place above the plot. Each kind of flag has a row of its own, since one word may have
// two.
pub data Pin { flag: Flag, bar: Extent, icon: Extent }

// This includes a little room on each side.
const icon_pixels = 18

// A flag in view gets a pin if its icon is clear of the last one of its kind.
pub fn pins(flags: [Flag], span: Span, plot_pixels: Size) -> List<Pin> {
  // No icon covers another in its row.
  claim every later in 0..result.size {
    every earlier in 0..later {
      result[earlier].flag.fault != result[later].flag.fault
        or result[earlier].icon.right <= result[later].icon.left
    }
  }

  // Every kind of flag that's in view has a pin, and every pin is for a flag that's in view.
  claim every flag in flags {
    not is_in_view(flag, span) or any pin in result { pin.flag.fault == flag.fault }
  }

  claim every pin in result { flags.has(pin.flag) and is_in_view(pin.flag, span) }

  var found = List<Pin>(), free_from = Map<Fault, Int>()
  for flag in flags {
    invariant every pin in found {
      free_from.get(pin.flag.fault) is some(free) and pin.icon.right <= free
    }

    if not is_in_view(flag, span) { continue }
    pin = pin_for(flag, span, plot_pixels)
    if free_from.get(flag.fault) is some(free) and pin.icon.left < free { continue }
    free_from[flag.fault] = pin.icon.right
    found.push(pin)
  }

  found
}

fn is_in_view(flag: Flag, span: Span) -> Bool {
  claim result == (max(flag.stretch.start, span.start) < min(flag.stretch.end, span.end))

  span.overlaps(flag.stretch.start, flag.stretch.end)
}

fn pin_for(flag: Flag, span: Span, plot_pixels: Size) -> Pin {
  left = pixel_along(span, flag.stretch.start, plot_pixels)
  right = pixel_along(span, flag.stretch.end, plot_pixels)

  // The closest zoom has to show every flag, and on a phone a reading is narrower than an icon.
  width = if span.size() <= fewest_in_view { min(icon_pixels, right - left) } else { icon_pixels }
  icon_left = left + (right - left - width).floor_div(2)
  Pin {
    flag,
    bar: Extent { left, right },
    icon: Extent { left: icon_left, right: icon_left + width },
  }
}

fn pixel_along(span: Span, at: Int, plot_pixels: Size) -> Int {
  plot_pixels * (at.clamp(span.start, span.end) - span.start) / span.size()
}
