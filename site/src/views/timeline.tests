import random
import test_tabs { BoundingBox, BrowserTab, css, open_tab }
import ../helpers/results { in_view }
import ../helpers/steps { open_with }
import ../rules/compressor
import ../rules/flags { Fault, Flag, find_flags }
import ../rules/limits { Limits }
import ../rules/paste { Paste }
import ../rules/setup { first_guess }

with test_tabs

fn icons_apart(tab: BrowserTab) -> List<BoundingBox> {
  icons = tab.bounding_boxes(css(".pin svg"))
  for index, icon in icons { expect not icons[..index].any(other => other.overlaps(icon)) }
  icons
}

fn exchange(bens_last: Int) -> Text {
  hiss = "-45 ".repeat(5) + "pause\n"
  "{"-20 ".repeat(25)}Ana\n{hiss}{"-30 ".repeat(24)}{bens_last} Ben\n{hiss}"
}

test "with hiss in every pause, the icons go along the whole plot and none covers another" {
  tab = open_with(exchange(-30).repeat(100), step: 100)
  tab.click("Straighten")
  tab.resize(each(1440, 390), 900)
  expect tab.texts(css("#flags header .hint")) == ["200 to check"]
  expect tab.texts(css("#flags tbody button"))[0] == "0:02.50"
  (lane, icons) = (tab.bounding_box(css("#levels")), icons_apart(tab))
  var reached = lane.x
  for icon in icons {
    expect icon.x - reached < icon.width
    reached = icon.x + icon.width
  }

  expect lane.x + lane.width - reached < 2.0 * icons[0].width
}

test "one shout among the hiss has its own icon, and zooming in brings back the hiss beside it" {
  tab = open_with(exchange(-30).repeat(49) + exchange(-2) + exchange(-30).repeat(50), step: 100)
  tab.click("Straighten")
  tab.resize(each(1440, 390), 900)
  expect tab.texts(css("#flags header .hint")) == ["201 to check"]
  _ = icons_apart(tab)
  tab.click("Over the ceiling at 4:57.00")
  expect in_view(tab) == (2960, 45) and icons_apart(tab).size == 3
  expect tab.is_visible("Swelling hiss at 4:56.50") and tab.is_visible("Swelling hiss at 4:59.50")
}

// Words and pauses of any length and level, in any order. Most have only a reading or two.
fn jumble(edit rng: random.Rng) -> Text {
  var lines = List<Text>()
  for _ in 0..200 {
    length = 1 + rng.below(if rng.below(10) == 0 { 40 } else { 2 })
    lines.push("-{rng.below(60)} ".repeat(length) + ["Ana", "Ben", "pause"][rng.below(3)])
  }

  lines.join("\n")
}

test "at any width and zoom, the icons are apart, show each kind, and lead to their own flags" {
  set_time_limit(120s)
  var rng = random.new(each(0..3))
  text = jumble(edit rng)
  (recording, settings) = (Paste { text }.parse().recording, first_guess().settings)
  output = compressor.process(recording, settings)
  all = find_flags(recording, settings.curve, output, output, Limits {
    ceiling: -2000,
    noise: -5000,
  })

  tab = open_with(text)
  tab.type("Ceiling", "-20")
  tab.press("enter")
  for width in [320, 390, 700 + rng.below(600), 1440] {
    tab.resize(width, 900)
    for size in [output.size, 21 + rng.below(200), 20] {
      start = rng.below(output.size - size + 1)
      tab.type("Start of the view", "0")
      tab.type("End of the view", "{start + size}")
      tab.type("Start of the view", "{start}")
      due = all.filter(flag => flag.stretch.start < start + size and start < flag.stretch.end)
      for fault in Fault.all {
        (flagged, shown) = (due.count(it => it.fault == fault), tab.count(css(".pin.{fault.name}")))
        expect if size == 20 { shown == flagged } else { min(1, flagged) <= shown <= flagged }
      }

      if due.is_empty() { continue }
      _ = icons_apart(tab)
      titles = due.map(it => "{it.fault.label} at {recording.time_of(it.stretch.start)}")
      pinned = List.filled_by(due.size, it => it).filter(it => tab.is_visible(titles[it]))
      chosen = pinned[rng.below(pinned.size)]
      click_icon(tab, titles[chosen])
      stretch = due[chosen].stretch
      count = stretch.end - stretch.start + 40
      expect in_view(tab) == ((stretch.start - 20).clamp(0, output.size - count), count)
    }
  }
}

// The click goes to whatever is on top there.
fn click_icon(tab: BrowserTab, title: Str) {
  icon = css(".pin[aria-label='{title}'] svg")
  box = tab.bounding_box(icon)
  tab.point_at(icon, box.width - 1.0, box.height / 2.0)
  tab.pointer_down()
  tab.pointer_up()
}
