import test_tabs { BrowserTab, css, open_tab }

with test_tabs

// The lane runs from +4 dB at its top to -80 dB at its bottom.
fn drag_limit(tab: BrowserTab, line: Str, decibels: F64) {
  lane = tab.bounding_box(css("#levels"))
  tab.point_at(css(line), 300.0, 6.0)
  tab.pointer_down()
  tab.point_at(css("#levels"), 300.0, lane.height * (4.0 - decibels) / 84.0)
  tab.pointer_up()
}

test "raising the noise limit over the hiss clears its flags" {
  tab = open_tab("/")
  expect tab.count(css(".pin.hiss")) > 0 and tab.has_text(css("#hiss"), "over your noise limit")
  drag_limit(tab, ".limit.noise", -40.0)
  expect tab.texts(css(".limit")) == ["Ceiling −6.0", "Noise limit −40.0"]
  expect tab.count(css(".pin.hiss")) == 0 and tab.has_text(css("#hiss"), "within your noise limit")
}

test "the ceiling stops at its lowest level, where the peaks are flagged" {
  tab = open_tab("/")
  expect tab.count(css(".pin.peak")) == 0
  drag_limit(tab, ".limit.ceiling", -70.0)
  expect tab.texts(css(".limit")) == ["Ceiling −24.0", "Noise limit −50.0"]
  expect tab.count(css(".pin.peak")) > 0
}
