import test_tabs { BrowserTab, css, open_blank_tab, open_tab }

with test_tabs

// The lane runs from +4 dB at its top to -80 dB at its bottom.
fn drag_limit(tab: BrowserTab, line: Str, decibels: F64) {
  lane = tab.bounding_box(css("#levels"))
  tab.point_at(css(line), 200.0, 6.0)
  tab.pointer_down()
  tab.point_at(css("#levels"), 200.0, lane.height * (4.0 - decibels) / 84.0)
  tab.pointer_up()
}

test "raising the noise limit over the hiss clears its flags" {
  tab = open_tab("/")
  expect tab.count(css(".pin.hiss")) > 0 and tab.has_text(css("#hiss"), "over your noise limit")
  drag_limit(tab, ".limit.noise", -40.0)
  expect tab.texts(css(".limit")) == ["Ceiling −6.0", "Noise limit −40.0"]
  expect tab.count(css(".pin.hiss")) == 0 and tab.has_text(css("#hiss"), "within your noise limit")
}

test "the ceiling stops at its lowest level, where the peaks are flagged" {
  tab = open_tab("/")
  expect tab.count(css(".pin.peak")) == 0
  drag_limit(tab, ".limit.ceiling", -70.0)
  expect tab.texts(css(".limit")) == ["Ceiling −24.0", "Noise limit −50.0"]
  expect tab.count(css(".pin.peak")) > 0
}

fn open_phone() -> BrowserTab {
  tab = open_blank_tab()
  tab.add_touch_screen()
  tab.resize(390, 800)
  tab.visit("/")
  tab
}

// Returns how far the page scrolled down.
fn swipe(tab: BrowserTab, target: Str, x: F64, y: F64, distance: F64) -> F64 {
  top = tab.bounding_box(css("h1")).y
  tab.finger_down(css(target), x, y)
  tab.finger_move(css(target), x, y - distance)
  tab.finger_up()
  top - tab.bounding_box(css("h1")).y
}

fn is_untouched(tab: BrowserTab) -> Bool {
  tab.texts(css(".limit")) == ["Ceiling −6.0", "Noise limit −50.0"] and tab.is_disabled("Undo")
}

test "a swipe that starts on a limit's line scrolls the page" {
  tab = open_phone()
  scrolled = swipe(tab, each(".limit.ceiling", ".limit.noise"), 140.0, 6.0, 80.0)
  expect is_untouched(tab) and scrolled > 0.0
}

test "a finger drags a limit by its label, and a mouse by its line" {
  tab = open_phone()
  (lane, label) = (tab.bounding_box(css("#levels")), tab.bounding_box(css(".limit.ceiling span")))
  scrolled =
    swipe(tab, ".limit.ceiling span", label.width / 2.0, label.height / 2.0, -lane.height / 14.0)
  expect tab.value("Ceiling") == "-12" and scrolled == 0.0
  drag_limit(tab, ".limit.ceiling", -20.0)
  expect tab.value("Ceiling") == "-20"
}

// The right edge is next to the labels, and a browser helps a finger that just misses a target.
test "wherever on the plot a swipe starts, up or down, it scrolls the page and moves no limit" {
  set_time_limit(120s)
  tab = open_phone()
  lane = tab.bounding_box(css("#levels"))
  x = each(1.0, lane.width / 2.0, lane.width - 8.0, lane.width - 1.0)
  for row in 0..21 {
    y = lane.height * (F64(row) + 0.5) / 21.0
    expect swipe(tab, "#levels", x, y, 60.0) > 0.0 and is_untouched(tab)
    expect swipe(tab, "#levels", x, y, -90.0) < 0.0 and is_untouched(tab)
  }
}

test "a finger that slides along a limit's line doesn't move it" {
  (tab, line) = (open_phone(), css(each(".limit.ceiling", ".limit.noise")))
  tab.finger_down(line, 40.0, 6.0)
  tab.finger_move(line, 240.0, 30.0)
  tab.finger_up()
  expect is_untouched(tab)
}
