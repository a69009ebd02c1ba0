// What the host does on the page, for the page tests to share.
import test_tabs { BrowserTab, becomes_true, css, open_blank_tab, open_tab }
import ./results { verdict }
import ./sounds { talk_with_knock }

// Ana averages -16 dB and peaks at -4, Ben averages -36 dB, and the readings are 100 ms apart.
pub const short_talk = """
  seconds,level,who
  0.0,-60,pause
  0.1,-20,Ana
  0.2,-24,Ana
  0.3,-4,Ana
  0.4,-64,pause
  0.5,-40,Ben
  0.6,-32,Ben
  0.7,-62,pause
  """

// Each of these curves gives that many decibels to every level that has room for them.
pub const up_six = [(-80, -74), (-6, 0), (0, 0)]
pub const up_twelve = [(-80, -68), (-12, 0), (0, 0)]

// The curve's points are in decibels, and the attack is in milliseconds.
pub fn open_with_curve(corners: [(Int, Int)], attack: Int = 1) -> BrowserTab {
  points = corners.map(((input, output)) => "\{\"input\":{input * 100},\"output\":{output * 100}}")
  setup = `{"settings":{"curve":{"points":[POINTS]},"timing":{"attack":ATTACK,"release":500}},`
    + `"limits":{"ceiling":-600,"noise":-5000}}`
  tab = open_blank_tab()
  tab.store(
    :local,
    "setup",
    setup.replace("POINTS", points.join(",")).replace("ATTACK", "{attack}"),
  )
  tab.visit("/")
  tab
}

// Puts the readings in place of the dialog's text, and leaves it open. `step` is the milliseconds
// between them, and without one the dialog keeps its own.
pub fn paste_readings(tab: BrowserTab, readings: Str, step: Int? = none) {
  tab.click("Paste readings")
  tab.type("Readings", "")
  tab.paste("Readings", readings)
  if step is some(milliseconds) { tab.type("Milliseconds between readings", "{milliseconds}") }
}

pub fn use_readings(tab: BrowserTab, readings: Str, step: Int? = none) {
  paste_readings(tab, readings, step: step)
  tab.click("Use readings")
}

pub fn open_with(readings: Str, step: Int? = none) -> BrowserTab {
  tab = open_tab("/")
  use_readings(tab, readings, step: step)
  tab
}

pub fn drop_file(tab: BrowserTab, name: Str, bytes: [u8]) {
  tab.add_file(name, "audio/wav", bytes)
  tab.drop_files(css("h1"), [name])
}

// Leaves the dialog open, and returns what it says.
pub fn verdict_on(tab: BrowserTab, name: Str, bytes: [u8]) -> List<Text> {
  drop_file(tab, name, bytes)
  expect becomes_true(10s, () => tab.count(css(".verdict p")) == 1)
  verdict(tab)
}

pub fn use_file(tab: BrowserTab, name: Str, bytes: [u8]) {
  _ = verdict_on(tab, name, bytes)
  tab.click("Use readings")
}

// It starts from settings that were saved before there was a switch, and reacts in 10 ms.
pub fn open_with_caught_knock(corners: [(Int, Int)]) -> BrowserTab {
  tab = open_with_curve(corners, attack: 10)
  use_file(tab, "knock.wav", talk_with_knock().bytes())
  expect not tab.is_checked("Catch peaks")
  tab.click("Catch peaks")
  tab
}

// The graph has four units to a decibel, and 0 dB in and out is at (360, 10).
pub fn move_to(tab: BrowserTab, input: F64, output: F64) {
  tab.point_at(css("#curve-graph"), 360.0 + 4.0 * input, 10.0 - 4.0 * output)
}

pub fn take_hold(tab: BrowserTab, input: F64, output: F64) {
  move_to(tab, input, output)
  tab.pointer_down()
}
